// The ways in which someone may judge closeness. A way is known by its position in a list, from 0.

import ./collection { Collection }
import ./evidence { units_per_bit }
import ./floats
import ./person { Person }

pub data Way {
  // What seems close to someone who judges this way. Each way has the same items in the same order.
  collection: Collection,
  person: Person,

  // How likely this way is before any answer. Only its ratio to the other ways' weights matters.
  starting_weight: F64 = 1.0,
}

// Says why a list of ways was refused. Each number is the position of the first way at fault.
pub type BadWays = empty | wrong_size(Int) | bad_weight(Int)

pub BadWays is Shown {
  fn text(self) -> Text {
    match self {
      :empty => "the list has no ways of judging in it"
      :wrong_size(way) => "way {way} doesn't have the same number of items as way 0"
      :bad_weight(way) => "way {way} has a starting weight that isn't finite and above 0"
    }
  }
}

pub fn check_ways(ways: [Way]) fails BadWays {
  claim succeeds == are_usable(ways)

  first = ways.first() else fail :empty
  for at, way in ways {
    if way.collection.size != first.collection.size { fail :wrong_size(at) }
    if not 0.0 < way.starting_weight <= F64.max_value() { fail :bad_weight(at) }
  }
}

// Returns how far each way starts behind the heaviest, in the units of a pick's surprise. It
// subtracts logarithms, since the ratio of two weights may not fit in a float.
pub fn starting_surprises(ways: [Way]) -> List<Int> {
  proved require are_usable(ways)
  claim result.size == ways.size and every surprise in result { surprise >= 0 }
  claim every at, surprise in result { surprise == start_of(ways, at) }

  if ways.size == 1 { return [0] }

  logs = ways.map(way => floats.log2(way.starting_weight))
  heaviest = logs.max() else never
  logs.map(log => units_between(heaviest, log))
}

fn units_between(high: F64, low: F64) -> Int {
  proved require -1074.0 <= low <= high <= 1024.0
  claim result >= 0 and result == rounded_units(high - low)

  ((high - low) * F64(units_per_bit)).round().to_int() else never
}

// Whether there are some ways, all with as many items, and with weights that are finite and
// above 0.
pub spec fn are_usable(ways: [Way]) -> Bool {
  ways.size > 0 and every way in ways {
    way.collection.size == ways[0].collection.size
      and way.starting_weight > 0.0
      and way.starting_weight.is_finite()
  }
}

// How far a way starts behind the heaviest.
pub spec fn start_of(ways: [Way], at: Int) -> Int {
  opaque

  if ways.size == 1 { return 0 }
  logs = ways.map(way => way.starting_weight.log2())
  rounded_units((logs.max() else 0.0) - (logs.get(at) else 0.0))
}

spec fn rounded_units(bits: F64) -> Int { (bits * F64(units_per_bit)).round().to_int() else 0 }
