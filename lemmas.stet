// Rules about a search that aren't claims on any one call. Importers can cite the `pub` ones.

part of closest

// A search is settled by its answers, so it makes no difference what was undone along the way.
pub proof fn answers_settle_a_search(a: Search, b: Search) {
  require identical(a.collection, b.collection), identical(a.options, b.options)
  require identical(a.ways, b.ways)
  require a.answers == b.answers, a.adds_up(), b.adds_up()
  claim identical(a, b)
}

// The warning comes exactly when it would in a search with each way alone.
pub proof fn warns_as_each_way_alone(search: Search, alone: [Search]) {
  require search.adds_up(), alone.size == search.ways.size
  require every at, other in alone { other.adds_up() and other.follows_only(search, way: at) }
  claim if search.warning() returns warning {
    if every other in alone { other.warning() returns _ } {
      (warning is none) == any other in alone { other.warning() is none }
    }
  }

  prove every at, other in alone {
    identical(other.tallies[0].evidence, search.tallies[at].evidence)
      and other.remaining() == search.remaining()
  }
}

// For the same answers, keeping the latest pick changes no probability, favorite or warning.
pub proof fn keeping_changes_only_panels(a: Search, b: Search, count: Size) {
  require identical(a.collection, b.collection), identical(a.ways, b.ways)
  require identical(a.options, Options { ..b.options, keeps_latest_pick: true })
  require a.answers == b.answers, a.adds_up(), b.adds_up()
  claim identical(a.probabilities(), b.probabilities())
  claim identical(a.way_probabilities(), b.way_probabilities())
  claim identical(a.favorites(count), b.favorites(count))
  claim a.warning() == b.warning()

  prove identical(a.tallies, b.tallies)
}

// Items that tie under every way have the same weight.
pub proof fn ties_are_kept(search: Search, a: Int, b: Int) {
  require every way in 0..search.ways.size {
    search.pair_surprise(way, a) == search.pair_surprise(way, b)
  }

  claim search.surprise(a) == search.surprise(b)
}

// On a panel of two, an outsider only takes the likely item's place when that isn't needed.
proof fn variant_has_likely_companion(
  search: Search,
  panel: [Int],
  items: [Int],
  last_seen: [Int],
  keeping: Keeping,
  kept: Int,
  surprises: [Int],
) {
  require search.are_surprises(surprises)
  require panel.has(kept), panel.size == search.options.panel_size
  require are_items(panel, surprises.size), are_items(last_seen, surprises.size)
  require are_items(search.remaining(), surprises.size)
  require keeping.kept == kept, is_variant(items, panel, keeping, search.remaining(), surprises)
  require any way in search.ways {
    every seen in last_seen { way.collection.distance(seen, kept) == 0.0 }
  }

  require search.has_likely_companion_for(panel, kept, last_seen)
  claim search.has_likely_companion_for(items, kept, last_seen)

  // A program that imports the package can't prove the claim without these steps.
  if search.needs_likely_item(kept, last_seen) {
    prove panel.size > 2
    likely = panel.first_where(item => item != kept and search.is_likely(item, kept)) else never
    heavier =
      items.first_where(item => item != kept and surprises[item] <= surprises[likely]) else never
    prove items.has(heavier) and heavier != kept and search.is_likely(heavier, kept)
  }
}

// So undo never takes back more than was added.
proof fn evidence_includes_latest_answer(search: Search) {
  require search.adds_up()
  claim if search.answers.last() is some(:picked(panel, closest)) {
    every at, way in search.ways {
      if known_news(way.collection, way.person, panel, closest) returns some(news) {
        every item, total in search.tallies[at].evidence { total.includes(news[item]) }
      }
    }
  }
}
