// How some items look to someone who judges in one way. A view of the whole collection works out
// each distance when it's needed. A view of a sample stores them, since drafting reads each many
// times.

import ./collection { Collection }
import ./lists { are_items, are_probabilities }
import ./person { Person }
import ./ways { Way }

pub type View {
  person: Person,

  // For each item, the probability of this way if that item is wanted.
  pub readonly shares: List<F64>,
  distances: Distances,
}

// A sample has a row for each item that may be wanted, and a column for each that may be shown.
type Distances = whole(Collection) | sample(List<List<F64>>)

pub fn View.new(way: Way, take shares: List<F64>) -> View {
  proved require shares.size == way.collection.size and are_probabilities(shares)
  claim result.fits(way.collection.size, way.collection.size)

  View { person: way.person, shares, distances: :whole(way.collection) }
}

// Returns a view in which a wanted item is known by its position in `items`, and one that's shown
// by its position in `candidates`.
pub fn View.sampled(self, items: [Int], candidates: [Int]) -> View {
  proved require @fits(@shares.size, @shares.size)
  proved require are_items(items, @shares.size) and are_items(candidates, @shares.size)
  claim result.fits(items.size, candidates.size)

  rows = items.map(wanted => match @distances {
    :whole(collection) => candidates.map(shown => collection.distance(wanted, shown))
    :sample(all_rows) => candidates.map(shown => all_rows[wanted][shown])
  })

  View { person: @person, shares: items.map(item => @shares[item]), distances: :sample(rows) }
}

// Fills in the chance that each of a panel's items is picked by someone who wants this item.
pub inline fn View.fill_chances(self, edit chances: [F64], panel: [Int], wanted: Int) {
  require chances.size == panel.size
  proved require @covers(panel, wanted)
  claim @person.allows_slips(chances)

  match @distances {
    :whole(collection) => @person.fill_chances(edit chances, collection, panel, wanted)
    :sample(rows) => {
      row = rows[wanted]
      for place, shown in panel { chances[place] = row[shown] }

      @person.distances_to_chances(edit chances)
    }
  }
}

// Whether this has a distance from each of so many items to each of so many candidates.
pub spec fn View.fits(self, item_count: Int, candidate_count: Int) -> Bool {
  @shares.size == item_count and are_probabilities(@shares) and match @distances {
    :whole(collection) => collection.size == item_count and collection.size == candidate_count
    :sample(rows) => rows.size == item_count and every row in rows {
      row.size == candidate_count and every distance in row { distance >= 0.0 }
    }
  }
}

// Whether this has the distance from the wanted item to each of a panel's.
pub spec fn View.covers(self, panel: [Int], wanted: Int) -> Bool {
  match @distances {
    :whole(collection) => 0 <= wanted < collection.size and are_items(panel, collection.size)
    :sample(rows) => 0 <= wanted < rows.size
      and are_items(panel, rows[wanted].size)
      and every distance in rows[wanted] { distance >= 0.0 }
  }
}
