// The weight of each pair of a way and an item, and what those weights come to.

import ./evidence { Evidence }
import ./lists { are_items, are_probabilities }
import ./weights { is_pooled, pooled, shares_of, too_many_picks }

// What's known under one way of judging.
pub data Tally {
  // The way's starting weight, as a surprise. It's kept apart from the evidence, which is then just
  // what a search with this way alone would have.
  start: Int,

  // What the picks say about each item.
  evidence: List<Evidence>,
}

pub fn Tally.new(start: Int, size: Size) -> Tally {
  Tally { start, evidence: List.filled(size, Evidence {}) }
}

pub fn Tally.add(edit self, news: [Evidence]) {
  require news.size == @evidence.size
  claim @start == old @start and @evidence.size == news.size
  claim every item, total in @evidence { total.is_sum_of((old @evidence)[item], news[item]) }

  for item in 0..@evidence.size { @evidence[item] = @evidence[item].plus(news[item]) }
}

pub fn Tally.take_back(edit self, news: [Evidence]) {
  require news.size == @evidence.size
  proved require every item, total in @evidence {
    news[item].is_valid() and total.includes(news[item])
  }

  claim @start == old @start and @evidence.size == news.size
  claim every item, total in @evidence {
    total.is_valid() and (old @evidence)[item].is_sum_of(total, news[item])
  }

  for item in 0..@evidence.size { @evidence[item] = @evidence[item].minus(news[item]) }
}

// Returns the weight of this way and one item, as a surprise.
fn Tally.surprise(self, item: Int) -> Int {
  proved require 0 <= item < @evidence.size
  claim result == @pair(item)

  @start.checked_add(@evidence[item].surprise) else too_many_picks()
}

// Returns each item's weight over all of the ways, as a surprise. Every item has as many pairs, so
// their means are in the same proportions as their sums.
pub fn item_surprises(tallies: [Tally], size: Size) -> List<Int> {
  proved require are_for(tallies, size)
  claim result.size == size
  claim every item, surprise in result { is_pooled(surprise, pairs_of_item(tallies, item)) }

  if tallies is [only] { return List.filled_by(size, item => only.surprise(item)) }

  var pairs = List.filled(tallies.size, 0), surprises = List.filled(size, 0)
  for item in 0..size {
    for way, tally in tallies { pairs[way] = tally.surprise(item) }

    surprises[item] = pooled(pairs)
  }

  surprises
}

// Returns each way's weight over these items, as a surprise.
pub fn way_surprises(tallies: [Tally], size: Size, items: [Int]) -> List<Int> {
  proved require are_for(tallies, size)
  proved require not items.is_empty() and are_items(items, size)
  claim result.size == tallies.size
  claim every way, surprise in result { is_pooled(surprise, tallies[way].pairs_of(items)) }

  tallies.map(tally => pooled(items.map(item => tally.surprise(item))))
}

// Returns a row for each way, which has that way's probability if each item is the one that's
// wanted. These differ between items, since picks that suit one item by color may suit another by
// weave.
pub fn way_shares(tallies: [Tally], size: Size) -> List<List<F64>> {
  proved require are_for(tallies, size)
  claim result.size == tallies.size and are_shares(result, size)

  var shares = List.filled_by(tallies.size, _ => List.filled(size, 1.0))
  if tallies.size == 1 { return shares }

  for item in 0..size {
    for way, share in shares_of(tallies.map(tally => tally.surprise(item))) {
      shares[way][item] = share
    }
  }

  shares
}

// The claims above are written in these terms.

// The surprise of the pair of this way and an item.
pub spec fn Tally.pair(self, item: Int) -> Int { @start + (@evidence.get(item)?.surprise else 0) }

pub spec fn Tally.pairs_of(self, items: [Int]) -> [Int] { items.map(item => @pair(item)) }

pub spec fn pairs_of_item(tallies: [Tally], item: Int) -> [Int] {
  tallies.map(tally => tally.pair(item))
}

// Whether each way has a probability for each of this many items.
pub spec fn are_shares(rows: [List<F64>], size: Int) -> Bool {
  every row in rows { row.size == size and are_probabilities(row) }
}

// Whether there are some tallies, and each has evidence for this many items.
pub spec fn are_for(tallies: [Tally], size: Int) -> Bool {
  tallies.size > 0 and every tally in tallies {
    tally.start >= 0
      and tally.evidence.size == size
      and every total in tally.evidence { total.is_valid() }
  }
}
