// The terms that a search's claims are written in. Each says what a rule means, apart from the code
// that carries it out, so that one slip can't change both. Importers can use the `pub` ones too.

part of closest

// Whether an item is in the collection, and no answer rejects it.
pub spec fn Search.is_remaining(self, item: Int) -> Bool {
  0 <= item < @collection.size and every answer in @answers { not answer.rejects(item) }
}

// Whether the running totals of the evidence come to just what the answers say, under each way.
pub spec fn Search.adds_up(self) -> Bool {
  every at, way in @ways {
    @tallies[at].start == start_of(@ways, at)
      and adds_up_under(way, @answers, @tallies[at].evidence)
  }
}

spec fn adds_up_under(way: Way, answers: [Answer], totals: [Evidence]) -> Bool {
  every item, total in totals {
    total.surprise == answers.sum(answer => answer.news(way.collection, way.person, item).surprise)
      and total.surprise_if_guessing
        == answers.sum(answer => answer.news(way.collection, way.person, item).surprise_if_guessing)
  }
}

// Whether one answer is all that separates two of a way's tallies.
spec fn differ_by(answer: Answer, way: Way, before: Tally, after: Tally) -> Bool {
  after.start == before.start
    and after.evidence.size == before.evidence.size
    and every item, total in after.evidence {
      total.is_sum_of(before.evidence[item], answer.news(way.collection, way.person, item))
    }
}

// The weight of a way and an item, as -log2 of it in units of 2^-24 bits. It's the way's starting
// weight, times the chance of the picks under that way if this were the wanted item.
pub spec fn Search.pair_surprise(self, way: Int, item: Int) -> Int {
  tally = @tallies.get(way) else return 0
  tally.pair(item)
}

// The mean weight of an item's pairs, in the same units. With one way, it's how unlikely the picks
// would be if this were the wanted item.
pub spec fn Search.surprise(self, item: Int) -> Int {
  surprise_of_mean(tallies.pairs_of_item(@tallies, item))
}

spec fn Search.are_surprises(self, surprises: [Int]) -> Bool {
  surprises.size == @collection.size
    and every item, surprise in surprises { surprise >= 0 and surprise == @surprise(item) }
}

// Whether the picks favor one item over another, or they tie and it's the earlier.
pub spec fn Search.ranks_above(self, item: Int, other: Int) -> Bool {
  @surprise(item) < @surprise(other) or (@surprise(item) == @surprise(other) and item < other)
}

// Whether one of an item's pairs weighs at least 2^-bits times as much as each pair that remains.
pub spec fn Search.trails_by_at_most(self, item: Int, bits: Int) -> Bool {
  any way in 0..@ways.size { @leads(@pair_surprise(way, item) - bits * units_per_bit) }
}

// Whether no pair whose item remains is heavier than this.
pub spec fn Search.leads(self, surprise: Int) -> Bool {
  every way in 0..@ways.size {
    every item in 0..@collection.size {
      if @is_remaining(item) { surprise <= @pair_surprise(way, item) }
    }
  }
}

// Whether this search has just one of another's ways, at any starting weight, and has the same
// answers and false-alarm rate.
pub spec fn Search.follows_only(self, search: Search, way: Int) -> Bool {
  @ways.size == 1
    and 0 <= way < search.ways.size
    and identical(@ways[0].collection, search.ways[way].collection)
    and identical(@ways[0].person, search.ways[way].person)
    and @answers == search.answers
    and identical(@options.false_alarm_rate, search.options.false_alarm_rate)
}

pub spec fn Answer.rejects(self, item: Int) -> Bool { self is :rejected(items) and items.has(item) }

// Whether a panel is as full as it can be, with no repeats and nothing that was rejected.
pub spec fn Search.may_offer(self, panel: [Int]) -> Bool {
  panel.size == min(@options.panel_size, @remaining().size)
    and has_no_repeats(panel)
    and every item in panel { @is_remaining(item) }
}

// Whether the option is on, and this item was picked last and hasn't been rejected.
pub spec fn Search.keeps(self, item: Int) -> Bool {
  @options.keeps_latest_pick and @is_remaining(item) and any at, answer in @answers {
    answer is :picked(_, closest)
      and closest == item
      and every later in at + 1..@answers.size { @answers[later] is not :picked(_, _) }
  }
}

pub spec fn Search.has_kept_item(self, panel: [Int]) -> Bool {
  every item: Int {
    if @keeps(item) { panel.has(item) }
  }
}

// Whether a panel shows a likely *companion*, which is an item beside the kept one, if it has to.
pub spec fn Search.has_likely_companion(self, panel: [Int], last_seen: [Int]) -> Bool {
  every kept: Int {
    if @keeps(kept) and @remaining().size > 1 { @has_likely_companion_for(panel, kept, last_seen) }
  }
}

spec fn Search.has_likely_companion_for(self, panel: [Int], kept: Int, last_seen: [Int]) -> Bool {
  if @needs_likely_item(kept, last_seen) {
    any item in panel { item != kept and @is_likely(item, kept) }
  }
}

// This is an older name for the same rule, which is only here for importers.
pub spec fn Search.is_good_company(self, panel: [Int], kept: Int, last_seen: [Int]) -> Bool {
  @has_likely_companion_for(panel, kept, last_seen)
}

// A panel of two needs a likely companion if the person has just seen an unlikely item, unless what
// they saw was all like the kept item in some way. A larger panel always does.
pub spec fn Search.needs_likely_item(self, kept: Int, last_seen: [Int]) -> Bool {
  @options.panel_size > 2
    or ((any seen in last_seen { not @is_likely(seen, kept) }) and every way in @ways {
      any seen in last_seen { way.collection.distance(seen, kept) != 0.0 }
    })
}

// Whether no remaining item but the kept one weighs over 2^5 times as much as this one.
pub spec fn Search.is_likely(self, item: Int, kept: Int) -> Bool {
  every other in @remaining() {
    other == kept or @surprise(item) <= @surprise(other) + 5 * units_per_bit
  }
}

spec fn Answer.is_valid_in(self, collection: Collection) -> Bool {
  match self {
    :picked(panel, closest) => is_panel_of(collection, panel) and panel.has(closest)
    :rejected(items) => are_items(items, collection.size)
  }
}

// What one answer adds to an item's evidence under one way.
spec fn Answer.news(self, collection: Collection, person: Person, item: Int) -> Evidence {
  claim result.is_valid()

  :picked(panel, closest) = self else return Evidence {}
  if not collection.has(item) { return Evidence {} }
  news = known_news(collection, person, panel, closest) else return Evidence {}
  news[item]
}

// Only proofs call this, and to them it's none if the call would panic. It tests its arguments,
// since a `proved require` here can't be proved in a program that imports the package.
fn known_news(
  collection: Collection,
  person: Person,
  panel: [Int],
  closest: Int,
) -> List<Evidence>? {
  if not panel.has(closest) or not panel.all(shown => collection.has(shown)) { return none }
  evidence.of_pick(collection, person, panel, closest)
}

spec fn is_panel_of(collection: Collection, panel: [Int]) -> Bool {
  has_no_repeats(panel) and are_items(panel, collection.size)
}
