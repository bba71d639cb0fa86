// Times each call on a collection of random points, for a simulated person who never slips.
// Its arguments are the number of items, the number of features, the panel's size and, if there's
// more than one, the number of ways. Each way has its own points, and the person follows the first.

import closest { Collection, Options, PanelSize, Person, Search, Way }
import random

const most_panels = 40

fn main() -> u8 {
  var numbers = Env.args().map(arg => arg.to_int())
  if numbers.size == 3 { numbers.push(1) }
  [some(size), some(width), some(shown), some(way_count)] = numbers else {
    Log.line("usage: bench ITEMS FEATURES PANEL_SIZE [WAYS]")
    return 2
  }

  var rng = random.new(1)
  ways = List.filled_by(way_count, _ => {
    rows = List.filled_by(size, _ => List.filled_by(width, _ => rng.float()))
    Way { collection: Collection.from_features(rows), person: Person {} }
  })

  wanted = rng.below(size)
  var search = Search.from_ways(ways, Options { panel_size: PanelSize(shown) })
  collection = search.collection

  for round in 1..=most_panels {
    start = Clock.monotonic()
    panel = search.next_panel() else panic("the wanted item is never rejected")
    offered = Clock.monotonic()
    if panel.items.has(wanted) {
      Console.print("found on panel {round}")
      return 0
    }

    nearest = panel.items.min_by(item => collection.distance(wanted, item)) else panic("no items")
    search.pick(panel.items, nearest)
    search.reject(panel.items)
    answered = Clock.monotonic()
    lead = search.favorites(1)[0].probability
    is_warned = search.warning() is not none
    Console.print(
      "panel {(offered - start).ms()} ms, answers {(answered - offered).ms()} ms, "
        + "favorites and warning {(Clock.monotonic() - answered).ms()} ms, "
        + "{panel.information.to_fixed(2)} bits, lead {lead.to_fixed(3)}, warned {is_warned}"
    )
  }

  Log.line("the item wasn't found in {most_panels} panels")
  1
}
