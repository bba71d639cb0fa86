import ./helpers { are_near, line }

fn chances_at(person: Person, distances: [F64]) -> List<F64> {
  var values = copy distances
  person.distances_to_chances(edit values)
  values
}

test "an item at half the distance is 2^sharpness times as appealing" {
  // The appeals are 4 to 1, and share the 0.8 that isn't a slip.
  chances = chances_at(Person { slip_rate: 0.2, sharpness: 2 }, [3.0, 6.0])
  expect are_near(chances, [0.1 + 0.64, 0.1 + 0.16])
}

test "the wanted item is only passed over by a slip, or for its twin" {
  person = Person { slip_rate: 0.3 }
  expect are_near(chances_at(person, [1e-9, 0.0, 5.0]), [0.1, 0.8, 0.1])
  expect are_near(chances_at(person, [0.0, 0.0, 5.0]), [0.45, 0.45, 0.1])
}

test "chances are read from the wanted item's distances, in the panel's order" {
  items = line([0.0, 3.0, 9.0])
  var chances = [0.0, 0.0]
  Person { slip_rate: 0.2, sharpness: 2 }.fill_chances(edit chances, items, [2, 0], wanted: 1)
  expect are_near(chances, [0.26, 0.74])
}

type Distance = F64 where 0.0 <= it <= F64.max_value()

test "every pick is possible, closer is likelier, and the chances add up to one" (
  person: Person,
  first: Distance,
  rest: List<Distance>,
) {
  var distances: List<F64> = [first]
  for distance in rest { distances.push(distance) }
  chances = chances_at(person, distances)

  expect chances.sum().is_near(1.0, 1e-12)
  for place, chance in chances {
    expect chance > 0.0 and chance >= person.slip_rate / F64(chances.size)
    if distances[place] >= first { expect chance <= chances[0] }
  }
}

type Ratio = F64 where 0.0 <= it <= 1.0

test "a power is the same as std's" (ratio: Ratio, exponent: Sharpness) {
  expect power(ratio, exponent) == ratio.powi(exponent)
}
