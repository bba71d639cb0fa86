// How a panel is chosen.

part of closest

// Returns a panel to offer in place of one whose items are alike. With nothing kept, that means
// alike in every way, since callers rely on getting the other panels that they always have.
fn Search.varied(
  self,
  panel: [Int],
  last_seen: [Int],
  keeping: Keeping,
  remaining: [Int],
) -> List<Int>? {
  proved require remaining == @remaining() and are_items(last_seen, @collection.size)
  proved require @may_offer(panel)
    and @has_kept_item(panel)
    and @has_likely_companion(panel, last_seen)
  proved require every item: Int { (keeping.kept == item) == @keeps(item) }
  claim if result is some(items) { @may_offer(items) and @has_kept_item(items) }
  claim if result is some(items) { @has_likely_companion(items, last_seen) }

  // This is the usual case, and it needs no pass over the collection.
  if panel.size == remaining.size or not @ways.any(way => is_crowded([way], panel, last_seen)) {
    return none
  }

  // Beside a kept item, one way is enough if it's the likeliest. The kept item is left out of that,
  // since picking it from a crowd again and again makes it fit the ways in which it stands out.
  surprises = @surprises()
  if keeping.kept is some(kept) and @likeliest_way(keeping.others(remaining)) is some(way) {
    varied = with_outsider([@ways[way]], panel, last_seen, keeping, remaining, surprises)
    if varied is some(items) {
      proof variant_is_good_company(self, way, panel, items, last_seen, keeping, kept, surprises)
      return items
    }
  }

  items = try with_outsider(@ways, panel, last_seen, keeping, remaining, surprises)
  if keeping.kept is some(kept) {
    proof variant_is_good_company(self, 0, panel, items, last_seen, keeping, kept, surprises)
  }

  items
}

// Returns the way that's likeliest if one of these items is wanted.
fn Search.likeliest_way(self, items: [Int]) -> Int? {
  proved require are_items(items, @collection.size)
  claim if result is some(way) { 0 <= way < @ways.size }

  if items.is_empty() { return none }
  tallies.way_surprises(@tallies, @collection.size, items).find_min_by(surprise => surprise)
}

// Returns the kept item, if there is one, and what the panels need beside it.
fn Search.keeping(self, remaining: [Int], last_seen: [Int]) -> Keeping {
  proved require remaining == @remaining() and are_items(last_seen, @collection.size)
  claim result.fits(remaining, @collection.size)
  claim every item: Int { (result.kept == item) == @keeps(item) }
  claim if result.kept is some(kept) {
    every item, is_due in result.are_due {
      if is_due { item != kept and @is_likely(item, kept) }
    }
  }

  claim if result.kept is some(kept)
      and remaining.size > 1
      and @needs_likely_item(kept, last_seen) {
    result.due_places > 0
  }

  kept = @kept_item(remaining) else return Keeping.nothing(@collection.size)
  prove remaining.size < 2 or remaining[0] != kept or remaining[1] != kept
  Keeping.of(kept, remaining, @surprises(), @times_shown(), last_seen, @options.panel_size)
}

fn Search.way_shares(self) -> List<List<F64>> { tallies.way_shares(@tallies, @collection.size) }

fn Search.information(self, panel: [Int], probabilities: [F64], way_shares: [List<F64>]) -> Bits {
  proved require way_shares.size == @ways.size and tallies.are_shares(way_shares, @collection.size)
  proved require probabilities.size == @collection.size
  proved require are_probabilities(probabilities)
  proved require are_items(panel, @collection.size)

  var forecast = Forecast(panel.size)
  var chances = List.filled(panel.size, 0.0), mixed = List.filled(panel.size, 0.0)
  for wanted, probability in probabilities {
    if probability == 0.0 { continue }

    // Mixing would give the same for one way, but more slowly.
    if @ways is [way] {
      way.person.fill_chances(edit mixed, way.collection, panel, wanted)
    } else {
      mixed.fill(0.0)
      for at, way in @ways {
        way.person.fill_chances(edit chances, way.collection, panel, wanted)
        mix_in(edit mixed, way_shares[at][wanted], chances)
      }
    }

    forecast.add(probability, mixed)
  }

  forecast.information()
}
