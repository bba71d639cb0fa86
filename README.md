# closest

A Stet package that helps someone find an item they can't describe, such as a typeface or a fabric. It offers a few candidates at a time, and learns from which one they say is closest, allowing for mistakes.

Add it to a program with `stet add PATH_TO_THIS_FOLDER local/closest`.

```stet
import local/closest { Collection, Search }

fn main() {
  // Each fabric has a weight and a sheen. An item is known by its position, from 0.
  names = ["voile", "satin", "poplin", "taffeta", "denim", "velvet", "tweed", "brocade"]
  fabrics = Collection.from_features([
    [1.0, 2.0], [3.0, 9.0], [3.0, 3.0], [4.0, 7.0], [8.0, 1.0], [7.0, 6.0], [9.0, 0.0], [8.0, 8.0],
  ])

  var search = Search(fabrics)
  while search.next_panel() is some(panel) {
    Console.print("Which is closest: {panel.items.map(item => names[item]).join(", ")}?")

    // A real program would ask. This person is thinking of tweed.
    picked = panel.items.min_by(item => fabrics.distance(6, item)) else panic("an empty panel")
    search.pick(panel.items, closest: picked)

    if search.warning() is some(warning) {
      Console.print("Giving up: {warning}.")
      return
    }

    if search.favorites(1).first() is some(best) and best.probability > 0.9 {
      Console.print("It's probably {names[best.item]}.")
      return
    }
  }
}
```

To play with it, think of a color and run the demo: `stet build demo/main.stet -o tmp/demo && tmp/demo`.

## Calls
| Call | What it does |
|-|-|
| `Collection.from_features(rows)` | Takes a row of numbers for each item, and compares them by straight-line distance. Scale each column by how much people notice it. |
| `Collection.from_distances(rows)` | Takes a square table of your own distances, with 0 on its diagonal. |
| `Search(collection, options)` | Starts with every item equally likely. Many searches can share a collection. |
| `next_panel()` | Returns the items to show and their expected information in bits, or none if all are rejected. |
| `pick(panel, closest)` | Records which item is closest. The panel may be one of your own. |
| `reject(items)` | Rules items out. If people would know their item on sight, reject each panel that lacks it, so that those items aren't shown again. |
| `undo()` | Takes back the latest pick or rejection, and returns it. |
| `favorites(count)`, `probabilities()`, `remaining()` | Return the likeliest items, every item's probability, and the items that aren't rejected. |
| `warning()` | Returns `:nothing_fits`, `:all_rejected` or none. |
| `considered_panels()`, `expected_information(panel)` | Return the panels that `next_panel` chooses among, and the worth of any panel. |
| `answers` | Lists the answers so far. Giving them to a new search with the same options resumes it. |

## The model, and its options
Someone who wants an item picks each of a panel's items in proportion to 1 / distance^`sharpness`, except that with a chance of `slip_rate` they pick at random. Only ratios of distances matter, so their unit doesn't. Panels are drafted on a sample of the likely items, and the drafts are then compared over the whole collection.

| Option | Default | |
|-|-|-|
| `panel_size` | 4 | At least 2. |
| `person: Person { slip_rate }` | 0.1 | From 1e-100 to below 1. |
| `person: Person { sharpness }` | 6 | Lower it if your distances match people's judgment only roughly. If all distances are much alike, as with hundreds of independent features, an answer tells little, so reduce the features first. |
| `false_alarm_rate` | 0.05 | At most this share of searches are ever warned, averaged over the collection's items, if the answers follow the model. A true warning can take ten or more answers, and comes sooner if shown items are rejected. |
| `drafts` | 6 | How many panels are drafted each time. |
| `seed` | 0 | The same seed and answers give the same panels. |

With the defaults, a panel took about 30 ms for 1,000 items of 4 features, 100 ms for 100,000 of 16, and 750 ms for a million of 8. Panels of 24 took 700 ms for 10,000 items. bench/main.stet times other sizes.

## What's proved
These hold for every call that returns.
- No pick eliminates an item. An item's probability is above 0 unless it was rejected, and then it's exactly 0. (One that's too small for a float is reported as about 2e-308.)
- A rejected item is on no panel and among no favorites, whatever is picked, rejected or undone later, unless that rejection itself is undone.
- Undoing a pick or a rejection restores the whole search exactly.
- A panel has no repeats, and is as full as the remaining items allow.
- The offered panel is one of those considered, and none of them has a higher figure for expected information. That the figure is right is only tested.
- An answer is refused exactly when it names an unknown item, has a panel with a repeat, or picks an item that isn't on its panel. A refused answer changes nothing.

## What's only tested
- The probabilities, the order of the favorites, the expected information and the warning agree with a plain model of Bayes' rule.
- One pick leaves every item at least `slip_rate / panel_size` of its probability.
- On a few collections of 16, the offered panel is within 2% of the best of all panels.
- Simulated people find their item, or are warned when it's missing, and false alarms stay within their rate on a collection of two.
- Distances are worked out correctly, bad collections are refused, and odd input causes no panic.

An option outside its range, or an unknown item given to `Collection.distance`, is checked at run time and panics.
