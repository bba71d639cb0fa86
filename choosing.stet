// How a panel is chosen. `Search.choice` takes these steps, in this order:
//
// 1. Read from the answers what the person saw last, and which item is kept (history.stet).
// 2. Set places aside for the kept item, and for likely items beside it (keeping.stet).
// 3. Draft some panels that fill those places, judging them on a sample of the items (drafts.stet).
// 4. Work out over the whole collection how much each draft tells (information.stet), and take the
//    best.
// 5. Offer that, unless it's *crowded*: its items are all alike, and so were those seen last. Then
//    one place goes to an item that differs (alike.stet), and no other panel is considered.

part of closest

type Choice { offered: Panel, considered: List<Panel> }

// Returns none if every item has been rejected.
fn Search.choice(self) -> Choice? {
  claim (result is none) == @remaining().is_empty()
  claim if result is some(choice) {
    (any panel in choice.considered { identical(panel, choice.offered) })
      and every panel in choice.considered { panel.information <= choice.offered.information }
  }

  claim if result is some(choice) {
    every panel in choice.considered {
      @may_offer(panel.items)
        and @has_kept_item(panel.items)
        and @has_likely_companion(panel.items, @last_seen())
        and identical(panel.information, @information(panel.items, @probabilities(), @views()))
    }
  }

  remaining = @remaining()
  if remaining.is_empty() { return none }

  surprises = @surprises()
  (probabilities, views) = (weights.probabilities(surprises, remaining), @views())
  last_seen = @last_seen()
  keeping = @keeping(remaining, surprises, last_seen)

  var rng = random.stream(@options.seed, @answers.size)
  proposed = drafts.propose(
    remaining,
    probabilities,
    views,
    keeping,
    @options.panel_size,
    @options.drafts,
    edit rng,
  )

  prove every items in proposed { @has_kept_item(items) }
  panels =
    proposed.map(items => Panel { items, information: @information(items, probabilities, views) })

  best = panels.max_by(panel => panel.information) else never
  if @uncrowded(best.items, last_seen, keeping, remaining, surprises) is some(items) {
    offered = Panel { items, information: @information(items, probabilities, views) }
    return Choice { offered, considered: [offered] }
  }

  Choice { offered: best, considered: panels }
}

// Returns the kept item, if there is one, and what the panels need beside it.
fn Search.keeping(self, remaining: [Int], surprises: [Int], last_seen: [Int]) -> Keeping {
  proved require remaining == @remaining() and @are_surprises(surprises)
  proved require are_items(last_seen, @collection.size)
  claim result.fits(remaining, @collection.size)
  claim every item: Int { (result.kept == item) == @keeps(item) }
  claim if result.kept is some(kept) {
    every item, is_due in result.are_due {
      if is_due { item != kept and @is_likely(item, kept) }
    }
  }

  claim if result.kept is some(kept)
      and remaining.size > 1
      and @needs_likely_item(kept, last_seen) {
    result.due_places > 0
  }

  kept = @kept_item(remaining) else return Keeping.nothing(@collection.size)
  prove remaining.size < 2 or remaining[0] != kept or remaining[1] != kept
  Keeping.of(kept, remaining, surprises, @times_shown(), last_seen, @options.panel_size)
}

// Returns a panel to offer in place of a crowded one. It's none if this one isn't crowded, or no
// item differs.
fn Search.uncrowded(
  self,
  panel: [Int],
  last_seen: [Int],
  keeping: Keeping,
  remaining: [Int],
  surprises: [Int],
) -> List<Int>? {
  proved require remaining == @remaining() and @are_surprises(surprises)
  proved require are_items(last_seen, @collection.size)
  proved require @may_offer(panel)
    and @has_kept_item(panel)
    and @has_likely_companion(panel, last_seen)
  proved require every item: Int { (keeping.kept == item) == @keeps(item) }
  claim if result is some(items) { @may_offer(items) and @has_kept_item(items) }
  claim if result is some(items) { @has_likely_companion(items, last_seen) }

  if panel.size == remaining.size { return none }

  // Usually it's crowded in no way, and then there's no need for a pass over the collection.
  are_crowded = @ways.map(way => is_crowded(way, panel, last_seen))
  if not are_crowded.has(true) { return none }

  for ways in @ways_to_differ_in(are_crowded, keeping, remaining) {
    items = with_outsider(ways, panel, keeping, remaining, surprises) else continue
    if keeping.kept is some(kept) {
      proof variant_has_likely_companion(self, panel, items, last_seen, keeping, kept, surprises)
    }

    return items
  }

  none
}

// Given the ways in which a panel is crowded, returns each set of ways in which to look for an item
// that differs, in the order to try them.
fn Search.ways_to_differ_in(
  self,
  are_crowded: [Bool],
  keeping: Keeping,
  remaining: [Int],
) -> List<List<Way>> {
  proved require are_crowded.size == @ways.size and are_items(remaining, @collection.size)
  claim every ways in result {
    every way in ways {
      any at, listed in @ways { are_crowded[at] and identical(way, listed) }
    }
  }

  var sets = List<List<Way>>()

  // Beside a kept item, one way is enough if it's the likeliest. The kept item is left out of that,
  // since picking it from a crowd again and again makes it fit the ways in which it stands out.
  if keeping.kept is not none
      and @likeliest_way(keeping.others(remaining)) is some(way)
      and are_crowded[way] {
    sets.push([@ways[way]])
  }

  // If it's crowded in every way, its answer can tell nothing, however the person judges.
  if not are_crowded.has(false) { sets.push(@ways) }
  sets
}

// Returns the way that's likeliest if one of these items is wanted.
fn Search.likeliest_way(self, items: [Int]) -> Int? {
  proved require are_items(items, @collection.size)
  claim if result is some(way) { 0 <= way < @ways.size }

  if items.is_empty() { return none }
  tallies.way_surprises(@tallies, @collection.size, items).find_min_by(surprise => surprise)
}

// Returns each way's view of the whole collection.
fn Search.views(self) -> List<View> {
  claim result.size == @ways.size
  claim every view in result { view.fits(@collection.size, @collection.size) }

  var views = List<View>()
  for way, shares in take tallies.way_shares(@tallies, @collection.size) {
    views.push(View(@ways[way], shares))
  }

  views
}

// Claims call this, since the proof that every call ends doesn't go through if they call the inline
// function.
fn Search.information(self, panel: [Int], probabilities: [F64], views: [View]) -> Bits {
  proved require views.size == @ways.size
  proved require every view in views { view.fits(@collection.size, @collection.size) }
  proved require probabilities.size == @collection.size and are_probabilities(probabilities)
  proved require are_items(panel, @collection.size)

  panel_information(panel, probabilities, views)
}
