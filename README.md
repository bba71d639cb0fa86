# closest

This Stet package helps someone find an item that they can't describe, such as a typeface or a fabric. Your program shows them a small *panel* of items, and they pick the one that's closest to what they want. The package keeps a probability for every item, allowing for mistakes, and chooses each panel to learn as much as it can. It gives you the next panel, the current favorites, and a warning when the answers fit nothing in the collection.

## Running a search
Add the package to a program with `stet add PATH_TO_THIS_FOLDER local/closest`. Then describe your items in a `Collection`, start a `Search`, and report a pick from each panel until one item stands out. Put this in src/main.stet, and `stet run` ends by printing "It's probably tweed."

```stet
import local/closest { Collection, Search }

fn main() {
  // Each fabric has a weight and a sheen. An item is known by its position, from 0.
  names = ["voile", "satin", "poplin", "taffeta", "denim", "velvet", "tweed", "brocade"]
  fabrics = Collection.from_features([
    [1.0, 2.0], [3.0, 9.0], [3.0, 3.0], [4.0, 7.0], [8.0, 1.0], [7.0, 6.0], [9.0, 0.0], [8.0, 8.0],
  ])

  // Picks can't separate items that have the same features, so the questions need a limit.
  var search = Search(fabrics)
  for _ in 0..30 {
    panel = search.next_panel() else break
    Console.print("Which is closest: {panel.items.map(item => names[item]).join(", ")}?")

    // A real program would ask. This person is thinking of tweed.
    picked = panel.items.min_by(item => fabrics.distance(6, item)) else panic("an empty panel")
    search.pick(panel.items, closest: picked)

    if search.warning() is some(warning) {
      Console.print("Giving up: {warning}.")
      return
    }

    if search.favorites(1).first() is some(best) and best.probability > 0.9 {
      Console.print("It's probably {names[best.item]}.")
      return
    }
  }

  leaders = search.favorites(3).map(favorite => names[favorite.item])
  Console.print("It may be one of these: {leaders.join(", ")}.")
}
```

**Ask the person whether the favorite is right, and reject it if it isn't.** If their item is missing and nothing is rejected, the search often settles on its nearest neighbor, with a high probability and no warning. If people would know their item on sight, reject each panel that lacks it.

To try a search yourself, think of a color and run `stet build demo/main.stet -o tmp/demo && tmp/demo`.

## What's proved
The compiler proves these rules for every search, including one with [several ways of judging](#several-ways-of-judging). An item's *weight* is how well it explains the picks so far.

- **No pick eliminates an item or a way of judging.** At worst, it counts against them as much as a random slip would.
- **A rejected item is on no panel and among no favorites,** unless that very rejection is undone.
- **Undo restores the whole search exactly.** Two searches with the same ways, options and answers are the same.
- **A panel has no repeats,** and is as full as the remaining items allow.
- **The offered panel has the highest figure for expected information** among those considered, though there may be just one of those.
- **The items' probabilities are in proportion to their weights,** and so are the ways', down to a floor of about 2e-308. A rejected item's is exactly 0, and any other's is above 0.
- **The favorites are the remaining items with the most weight,** best first, and ties go to the earlier item.
- **The warning is `:all_rejected` exactly when no item remains.** Otherwise it's `:nothing_fits` exactly when the [odds of guessing](#the-model-and-its-warning) reach 1 / `false_alarm_rate` under every way, which never happens before the first pick.
- **With `keeps_latest_pick`, the latest pick is on every panel,** unless it's rejected. A panel of 3 or more also has a likely item beside it, if any other item remains, and so does a panel of 2 in the case that NOTES.md gives. For the same answers, the option changes no probability, favorite or warning.
- **An answer, a collection or a list of ways is refused exactly when** it breaks a rule under [Calls](#calls). A refused answer changes nothing.
- **No call runs forever, and none panics unless a run-time check fails.** Those checks are that an option, a count or an item given to `distance` is in range, that a search's totals fit in 64 bits, which lasts for over a billion picks, and that std's `log2`, `exp2` and `ldexp` give plausible results. No input is known to fail the last of these.

The proofs take those three functions, and std's sorts and random numbers, as given. They don't cover running out of memory.

## What's only tested
- **That a search finds the item is only tested,** on simulated people who slip, who were misled at first, or who search among alike items. So is the rule that they're warned when their item is missing.
- **The model's arithmetic is only tested.** The distances are checked on examples, and the probabilities, the expected information and the odds of guessing agree with a plain model of Bayes' rule.
- **The rate of false alarms is only tested,** over every way that the first 6 to 12 picks can go in a few collections.
- **That the panels are good ones is only tested.** In the tests, which have one way and 2 or 3 features, they're within 10% of the best that a slow search finds. Trials with more features found gaps of up to 13%.
- Working out what the person saw last is only tested, as are the rest of how a panel's places are filled and the reason that each refusal gives.
- The three examples on this page are proved and run in a program that imports the package.

## Calls
| Call | What it does |
|-|-|
| `Collection.from_features(rows)` | Takes a row of finite numbers for each item, and compares the rows by straight-line distance. There has to be at least one number, and the rows have to be equally long. Scale each column by how much people notice it. |
| `Collection.from_distances(rows)` | Takes a square table of finite distances for at least one item, with exactly 0 on its diagonal and nothing negative. Rounding can break both rules, as in cosine distances, so tidy those first. |
| `collection.distance(wanted, shown)` | Returns how far apart two items are. For features, rely only on the ratios of these. |
| `Search(collection, options)` | Starts with every item equally likely. Many searches can share a collection. |
| `Search.from_ways(ways, options)` | Starts with one or more ways of judging. Their collections have to be the same size, and their starting weights finite and above 0. |
| `next_panel()` | Returns the items to show and their expected information in bits, or none if all are rejected. |
| `pick(panel, closest)` | Records which of a panel's items is closest. The panel may be your own, but it can't have a repeat or an unknown item. |
| `reject(items)` | Rules items out. They have to be in the collection. |
| `undo()` | Takes back the latest pick or rejection, and returns it. |
| `favorites(count)`, `probabilities()`, `remaining()` | Return the likeliest items, every item's probability, and the items that aren't rejected. |
| `way_probabilities()` | Returns each way's probability. They're all 0 if every item is rejected. |
| `warning()` | Returns `:nothing_fits`, `:all_rejected` or none. |
| `considered_panels()`, `expected_information(panel)` | Return the panels that `next_panel` chooses among, and the worth of any panel. |
| `ways`, `collection`, `options`, `answers` | Hold what the search started with, and its answers. Giving those answers to a new search with the same ways and options resumes it. |

| Option | Default | Meaning |
|-|-|-|
| `panel_size` | 4 | A panel has this many items, which is at least 2. |
| `person: Person { slip_rate }` | 0.1 | This share of picks are random. It's from 1e-100 to below 1. |
| `person: Person { sharpness }` | 6 | Lower this if your distances match people's judgment only roughly. |
| `false_alarm_rate` | 0.05 | At most this share of searches are ever warned, if the picks follow the model and the wanted item is there and isn't rejected. |
| `drafts` | 6 | This many panels are drafted each time, and the best is offered. |
| `seed` | 0 | The same seed and answers give the same panels. |
| `keeps_latest_pick` | false | The item that was picked last stays on the panel. |

## The model and its warning
Unless they slip, someone picks each of a panel's items in proportion to 1 / distance^`sharpness`. If all distances are much alike, as with hundreds of features, an answer tells little, so reduce the features first.

An item's *odds of guessing* are how many times likelier the picks are from someone who guesses half the time than from someone who wants that item. The answers fit nothing when those odds reach 1 / `false_alarm_rate` for every remaining item. Either the item is missing, or the person is much less careful than the model says. A warning stops nothing, and later answers can clear it.

A true warning takes a while. With 3 features, and each panel rejected, it came after about 9 panels among 100 items, and 25 among 10,000. With 64 features, even 60 random picks brought none.

## Several ways of judging
If you don't know what this person minds, or how careful they are, list the ways in which they might judge. Each has its own collection of the same items in the same order, its own `person`, and a `starting_weight`, which is 1 by default. A person keeps to one way. Panels are chosen to find the item, so a search may find it and leave the way in doubt.

```stet
import local/closest { Collection, Person, Search, Way }

fn main() {
  // Some people compare fabrics by color, and others by weave, though less surely.
  names = ["voile", "satin", "poplin", "taffeta", "denim", "velvet", "tweed", "brocade"]
  colors = Collection.from_features([[1.0], [8.0], [2.0], [9.0], [3.0], [7.0], [5.0], [6.0]])
  weaves = Collection.from_features([[1.0], [5.0], [2.0], [3.0], [7.0], [6.0], [9.0], [8.0]])
  way_names = ["color", "weave"]
  var search = Search.from_ways([
    Way { collection: colors, person: Person {} },
    Way { collection: weaves, person: Person { slip_rate: 0.2, sharpness: 4 } },
  ])

  for _ in 0..30 {
    panel = search.next_panel() else break
    Console.print("Which is closest: {panel.items.map(item => names[item]).join(", ")}?")

    // A real program would ask. This person is thinking of taffeta, and goes by weave.
    picked = panel.items.min_by(item => weaves.distance(3, item)) else panic("an empty panel")
    search.pick(panel.items, closest: picked)

    if search.warning() is some(warning) {
      Console.print("Giving up: {warning}.")
      return
    }

    if search.favorites(1).first() is some(best) and best.probability > 0.9 { break }
  }

  for favorite in search.favorites(2) {
    Console.print("It's {names[favorite.item]}: {favorite.probability.to_fixed(2)}")
  }

  for way, probability in search.way_probabilities() {
    Console.print("They go by {way_names[way]}: {probability.to_fixed(2)}")
  }
}
```

Listing the right way makes a favorite worth trusting. For simulated people who minded two of six features most, the first favorite above 90% was right in 43 of 100 searches with one way that minds all six alike, and in 92 with three more ways. Those cost about two more panels if the first way was right all along.

**A careless way delays a true warning a great deal,** however low its starting weight, since the warning waits until each way alone would give it. Adding a way with a slip rate of 0.5 and a sharpness of 2 stopped the false alarms for people that careless. But a missing item among 500 was then reported in only 63 of 100 searches within 100 panels, where it had always been reported, after about 20.

## Keeping the latest pick in view
With `keeps_latest_pick: true`, the item that was picked last stays on every panel, so the person can hold the new ones against it. That costs a search under one more panel with panels of 4, and about four more with panels of 2.

The other places go to *likely* items, which have at least 1/32 of the probability of the best one that isn't kept. They take turns, even if unlikely items would tell more. After a panel of only likely items, one place is open to any item, so that a mistake can be corrected.

A rejected item is never kept, and no earlier pick takes its place, so leave out the pick when you reject a panel. **But reject the pick too once it's a favorite above 90%,** if the person has said that it isn't their item. Otherwise a missing item's nearest neighbor wins every panel, and holds off the warning for good.

```stet
import local/closest { Collection, Options, Search }

fn main() {
  // There are 100 shades of gray, and this person would know shade 70 on sight.
  shades = Collection.from_features(List.filled_by(100, shade => [F64(shade)]))
  var search = Search(shades, Options { keeps_latest_pick: true })

  while search.next_panel() is some(panel) {
    Console.print("Which is closest: {panel.items}?")
    if panel.items.has(70) {
      Console.print("It's shade 70.")
      return
    }

    picked = panel.items.min_by(item => shades.distance(70, item)) else panic("an empty panel")
    search.pick(panel.items, closest: picked)
    search.reject(panel.items.filter(item => item != picked))

    // The pick isn't their shade either. If it stayed, it would hide that nothing else fits.
    if search.probabilities()[picked] > 0.9 { search.reject([picked]) }

    if search.warning() is some(warning) {
      Console.print("Giving up: {warning}.")
      return
    }
  }
}
```

## Items that are alike
Items are *alike* if they're at distance 0 from each other, and a panel of them tells nothing. So if one such panel would follow another, one place goes to the likeliest item that differs. Two limits are left.

- **Picks can't separate alike items, so they have to be shown one by one,** and every other panel spends a place on something else. Among five groups of 200, with each panel rejected, an item was shown after about 35 panels. A panel of 2 with a kept pick takes two panels for each alike item.
- **With several ways and nothing kept, items only count as alike if they are in every way.** So those that are alike in just the person's way can fill panel after panel. After a mistake in favor of 1,000 of them, the item that differed took about 200 panels to appear. With `keeps_latest_pick`, being alike in the likeliest way is enough, and it took 2.

## Time and memory
These rough times are from bench/main.stet, with the default options. The other programs in bench/ repeat the simulated searches for several ways and for keeping.

| Ways | 1 | 2 | 4 |
|-|-|-|-|
| A panel, for 1,000 items of 4 features | 35 ms | 60 ms | 90 ms |
| A panel, for a million items of 8 | 0.8 s | 1.3 s | 2.4 s |
| A pick and a rejection, for that million | 0.1 s | 0.2 s | 0.4 s |

**A panel's time stays in proportion to the number of ways only up to a few dozen.** For 2,000 items of 8 features, it was 0.2 s with 10 ways and 0.6 s with 30, but 3 s with 100, and about a minute with 1,000. It also grows quickly with `panel_size`. For 10,000 items, a panel of 24 took under a second, and one of 100 took 10 s. Fewer `drafts` cut that in proportion.

Besides the collections, a search keeps 16 bytes for each item in each way.

## Changing the package
Start with closest.stet, which has the public calls and their claims, and choosing.stet, which lists the steps by which a panel is chosen. NOTES.md has the rules that must always hold, and some finer ones. A change has to pass `stet prove --thorough` and `stet test --thorough --scripts`.
