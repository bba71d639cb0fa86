// Compares the offered panel with a good one, on collections that are several times the size of the
// sample that drafts are judged on. It does so as a search goes on, and the probabilities go from
// even to very uneven.

import closest { Collection, Options, Search }
import random { Rng }

const size = 1200
const panel_size = 3
const rounds = 7

// The least share of a good panel's information that's allowed, for one panel and on average.
const least_share = 0.9
const least_mean_share = 0.98

fn even_points(edit rng: Rng) -> List<List<F64>> {
  List.filled_by(size, _ => List.filled_by(3, _ => rng.float()))
}

// Most of these points crowd into one corner.
fn crowded_points(edit rng: Rng) -> List<List<F64>> {
  List.filled_by(size, _ => List.filled_by(2, _ => rng.float().powi(4)))
}

// Returns the information of a good panel, which is found slowly and with no sample. Starting from
// the favorites, it tries every item in every place, until that gains less than 1%.
fn good_information(search: Search) -> F64 {
  var panel = search.favorites(panel_size).map(favorite => favorite.item)
  var best = search.expected_information(panel)
  loop {
    before = best
    for place in 0..panel_size {
      for item in search.remaining() {
        if panel.has(item) { continue }
        var changed = copy panel
        changed[place] = item
        bits = search.expected_information(changed)
        if bits > best { (panel, best) = (changed, bits) }
      }
    }

    if best <= 1.01 * before { return best }
  }
}

// Returns the share of a good panel's information that each panel of one search has. The person
// slips on the second panel, which leaves the likely items in more than one place.
fn shares_in_search(points: [List<F64>], edit rng: Rng) -> List<F64> {
  collection = Collection.from_features(points)
  wanted = rng.below(size)

  var search = Search(collection, Options { panel_size }), shares = List<F64>()
  for round in 0..rounds {
    panel = search.next_panel() else panic("the wanted item is never rejected")
    shares.push(panel.information / good_information(search))

    by_distance = panel.items.sorted_by(item => collection.distance(wanted, item))
    search.pick(panel.items, by_distance[if round == 1 { 1 } else { 0 }])
    search.reject(panel.items.filter(item => item != wanted))
  }

  shares
}

fn main() -> u8 {
  var rng = random.new(1)
  shares = shares_in_search(even_points(edit rng), edit rng)
    + shares_in_search(crowded_points(edit rng), edit rng)

  mean = shares.sum() / F64(shares.size)
  Log.line("shares {shares.map(share => share.to_fixed(3)).join(" ")}, mean {mean.to_fixed(3)}")
  if shares.all(share => share >= least_share) and mean >= least_mean_share { 0 } else { 1 }
}
