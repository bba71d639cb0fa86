// Compares the offered panel with a good one, on collections that are several times the size of the
// sample that drafts are judged on. It does so as a search goes on, and the probabilities go from
// even to very uneven. If the latest pick is kept, the good panel has to have it too.

import closest { Collection, Options, Search }
import random { Rng }

const size = 1200
const panel_size = 3
const rounds = 7

// The least share of a good panel's information that's allowed, for one panel and on average.
const least_share = 0.9
const least_mean_share = 0.98

fn even_points(edit rng: Rng) -> List<List<F64>> {
  List.filled_by(size, _ => List.filled_by(3, _ => rng.float()))
}

// Most of these points crowd into one corner.
fn crowded_points(edit rng: Rng) -> List<List<F64>> {
  List.filled_by(size, _ => List.filled_by(2, _ => rng.float().powi(4)))
}

// Returns the information of a good panel, which is found slowly and with no sample. Starting from
// the favorites, it tries every item in every place, until that gains less than 1%.
fn good_information(search: Search, kept: Int?) -> F64 {
  var panel = search.favorites(panel_size).map(favorite => favorite.item)
  if kept is some(item) and not panel.has(item) { panel[0] = item }
  var best = search.expected_information(panel)
  loop {
    before = best
    for place in 0..panel_size {
      if kept == panel[place] { continue }
      for item in search.remaining() {
        if panel.has(item) { continue }
        var changed = copy panel
        changed[place] = item
        bits = search.expected_information(changed)
        if bits > best { (panel, best) = (changed, bits) }
      }
    }

    if best <= 1.01 * before { return best }
  }
}

// Returns the share of a good panel's information that each panel of one search has. The person
// slips on the second panel, which leaves the likely items in more than one place.
fn shares_in_search(points: [List<F64>], keeps_latest_pick: Bool, edit rng: Rng) -> List<F64> {
  collection = Collection.from_features(points)
  wanted = rng.below(size)

  var search = Search(collection, Options { panel_size, keeps_latest_pick })
  var shares = List<F64>(), kept: Int? = none
  for round in 0..rounds {
    panel = search.next_panel() else panic("the wanted item is never rejected")
    shares.push(panel.information / good_information(search, kept))

    by_distance = panel.items.sorted_by(item => collection.distance(wanted, item))
    picked = by_distance[if round == 1 { 1 } else { 0 }]
    search.pick(panel.items, picked)
    if keeps_latest_pick { kept = picked }
    search.reject(panel.items.filter(item => item != wanted and kept != item))
  }

  shares
}

fn are_panels_good(keeps_latest_pick: Bool) -> Bool {
  var rng = random.new(1)
  shares = shares_in_search(even_points(edit rng), keeps_latest_pick, edit rng)
    + shares_in_search(crowded_points(edit rng), keeps_latest_pick, edit rng)

  mean = shares.sum() / F64(shares.size)
  Log.line("shares {shares.map(share => share.to_fixed(3)).join(" ")}, mean {mean.to_fixed(3)}")
  shares.all(share => share >= least_share) and mean >= least_mean_share
}

fn main() -> u8 {
  if [false, true].all(keeps_latest_pick => are_panels_good(keeps_latest_pick)) { 0 } else { 1 }
}
