// The ways in which someone may judge closeness. A way is known by its position in a list, from 0.

import ./collection { Collection }
import ./floats
import ./person { Person }
import ./weights { least_of, units_per_bit }

pub data Way {
  // What seems close to someone who judges this way. Each way has the same items in the same order.
  collection: Collection,
  person: Person,

  // How likely this way is before any answer. Only its ratio to the other ways' weights matters.
  starting_weight: F64 = 1.0,
}

// Says why a list of ways was refused. Each number is the position of the first way at fault.
pub type BadWays = empty | wrong_size(Int) | bad_weight(Int)

pub BadWays is Shown {
  fn text(self) -> Text {
    match self {
      :empty => "the list has no ways of judging in it"
      :wrong_size(way) => "way {way} doesn't have the same number of items as way 0"
      :bad_weight(way) => "way {way} has a starting weight that isn't finite and above 0"
    }
  }
}

pub fn check_ways(ways: [Way]) fails BadWays {
  claim succeeds == are_usable(ways)

  first = ways.first() else fail :empty
  for at, way in ways {
    if way.collection.size != first.collection.size { fail :wrong_size(at) }
    if not 0.0 < way.starting_weight <= F64.max_value() { fail :bad_weight(at) }
  }
}

// Returns how far each way starts behind the heaviest, in the units of a pick's surprise.
pub fn starting_surprises(ways: [Way]) -> List<Int> {
  proved require are_usable(ways)
  claim result.size == ways.size and every surprise in result { surprise >= 0 }
  claim every at, surprise in result { surprise == start_of(ways, at) }

  if ways.size == 1 { return [0] }

  // As a `map`, this couldn't be proved in a program that imports the package.
  var gaps = List<Gap>()
  for at, way in ways {
    invariant gaps.size == at and every done, gap in gaps {
      gap == gap_between(ways[0].starting_weight, ways[done].starting_weight)
    }

    gaps.push(units_behind(ways[0].starting_weight, way.starting_weight))
  }

  least = gaps.min() else never
  gaps.map(gap => gap - least)
}

// The largest float is 2,098 bits ahead of the smallest.
type Gap = Int where -2100 * units_per_bit <= it <= 2100 * units_per_bit

// Returns how far one weight is behind another, which is negative if it's ahead. It subtracts
// logarithms, since the ratio of two weights may not fit in a float.
fn units_behind(other: F64, weight: F64) -> Gap {
  proved require 0.0 < other <= F64.max_value() and 0.0 < weight <= F64.max_value()
  claim result == gap_between(other, weight)

  ((floats.log2(other) - floats.log2(weight)) * F64(units_per_bit)).round().to_int() else never
}

// Whether there are some ways, all with as many items, and with weights that are finite and
// above 0.
pub spec fn are_usable(ways: [Way]) -> Bool {
  ways.size > 0 and every way in ways {
    way.collection.size == ways[0].collection.size
      and way.starting_weight > 0.0
      and way.starting_weight.is_finite()
  }
}

// How far a way starts behind the heaviest.
pub spec fn start_of(ways: [Way], at: Int) -> Int {
  opaque

  if ways.size == 1 { return 0 }
  gaps = ways.map(way => gap_between(ways[0].starting_weight, way.starting_weight))
  if 0 <= at < gaps.size { gaps[at] - least_of(gaps) } else { 0 }
}

spec fn gap_between(other: F64, weight: F64) -> Int {
  ((other.log2() - weight.log2()) * F64(units_per_bit)).round().to_int() else 0
}
