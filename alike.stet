// Gets a search out of a crowd of items that are at distance 0 from each other. A panel of those
// tells nothing, so it can't correct a mistake that favored them, and a large crowd can fill the
// sample that panels are drafted from.

import ./keeping { Keeping }
import ./lists { are_items, has_no_repeats }
import ./ways { Way }

// Whether a panel's items and those that the person saw last are all alike in this way. So a crowd
// may fill every other panel, and is still quick to go through.
pub fn is_crowded(way: Way, panel: [Int], last_seen: [Int]) -> Bool {
  proved require are_items(panel, way.collection.size) and are_items(last_seen, way.collection.size)
  claim result == (are_alike(way, panel, panel) and are_alike(way, last_seen, panel))

  panel.all(item => is_like_all(way, item, panel))
    and last_seen.all(item => is_like_all(way, item, panel))
}

// Gives the least likely item's place on a crowded panel to the likeliest item that differs from
// those that stay, in any of these ways. It returns none if no item does.
pub fn with_outsider(
  ways: [Way],
  panel: [Int],
  keeping: Keeping,
  remaining: [Int],
  surprises: [Int],
) -> List<Int>? {
  proved require every way in ways { way.collection.size == surprises.size }
  proved require are_items(remaining, surprises.size)
  proved require has_no_repeats(panel) and every item in panel { remaining.has(item) }
  proved require every way in ways { are_alike(way, panel, panel) }
  claim if result is some(items) { is_variant(items, panel, keeping, remaining, surprises) }

  leaving = try least_likely(panel, keeping, surprises)
  staying = without(panel, leaving)
  outsider = try likeliest_outsider(ways, staying, remaining, surprises)
  items = with_item(staying, outsider)
  prove every item in items { remaining.has(item) }
  prove if panel.size > 2 {
    (keeping.kept != staying[0]
        and items.has(staying[0])
        and surprises[staying[0]] <= surprises[leaving])
      or (keeping.kept != staying[1]
        and items.has(staying[1])
        and surprises[staying[1]] <= surprises[leaving])
  }

  items
}

fn least_likely(panel: [Int], keeping: Keeping, surprises: [Int]) -> Int? {
  proved require are_items(panel, surprises.size)
  claim if result is some(least) {
    panel.has(least)
      and keeping.kept != least
      and every item in panel { keeping.kept == item or surprises[item] <= surprises[least] }
  }

  keeping.others(panel).max_by(item => surprises[item])
}

fn likeliest_outsider(ways: [Way], crowd: [Int], remaining: [Int], surprises: [Int]) -> Int? {
  proved require every way in ways { way.collection.size == surprises.size }
  proved require are_items(crowd, surprises.size) and are_items(remaining, surprises.size)
  claim if result is some(outsider) {
    remaining.has(outsider) and is_outsider(ways, outsider, crowd)
  }

  remaining.filter(item => differs(ways, item, crowd)).min_by(item => surprises[item])
}

fn differs(ways: [Way], item: Int, crowd: [Int]) -> Bool {
  proved require every way in ways {
    way.collection.has(item) and are_items(crowd, way.collection.size)
  }

  claim result == is_outsider(ways, item, crowd)

  ways.any(way => not is_like_all(way, item, crowd))
}

fn without(items: [Int], leaving: Int) -> List<Int> {
  proved require has_no_repeats(items) and items.has(leaving)
  claim result.size == items.size - 1 and has_no_repeats(result)
  claim every item in result { items.has(item) and item != leaving }
  claim every item in items { result.has(item) or item == leaving }

  var staying = copy items
  staying.remove(items.find(leaving) else never)
  staying
}

// Returns these items and one more, in the collection's order.
fn with_item(items: [Int], extra: Int) -> List<Int> {
  proved require has_no_repeats(items) and not items.has(extra)
  claim result.size == items.size + 1 and has_no_repeats(result)
  claim every item in result { items.has(item) or item == extra }
  claim every item in items { result.has(item) }

  (items + [extra]).sorted()
}

fn is_like_all(way: Way, item: Int, others: [Int]) -> Bool {
  proved require way.collection.has(item) and are_items(others, way.collection.size)
  claim result == every other in others { is_like(way, item, other) }

  others.all(other => {
    way.collection.distance(item, other) == 0.0 and way.collection.distance(other, item) == 0.0
  })
}

// Whether these items could be offered in place of a panel. They have its kept item, and unless
// that leaves just one place, another that's as likely as any that it had.
pub spec fn is_variant(
  items: [Int],
  panel: [Int],
  keeping: Keeping,
  remaining: [Int],
  surprises: [Int],
) -> Bool {
  items.size == panel.size
    and has_no_repeats(items)
    and (every item in items { remaining.has(item) })
    and every item in panel {
      if keeping.kept == item {
        items.has(item)
      } else {
        panel.size <= 2 or any other in items {
          keeping.kept != other and surprises[other] <= surprises[item]
        }
      }
    }
}

spec fn is_outsider(ways: [Way], item: Int, crowd: [Int]) -> Bool {
  any way in ways {
    any other in crowd { not is_like(way, item, other) }
  }
}

spec fn are_alike(way: Way, items: [Int], others: [Int]) -> Bool {
  every item in items {
    every other in others { is_like(way, item, other) }
  }
}

spec fn is_like(way: Way, a: Int, b: Int) -> Bool {
  way.collection.distance(a, b) == 0.0 and way.collection.distance(b, a) == 0.0
}
