# closest

A Stet package that helps someone find an item they can't describe, such as a typeface or a fabric. It offers a few candidates at a time, and learns from which one they say is closest, allowing for mistakes.

Add it to a program with `stet add PATH_TO_THIS_FOLDER local/closest`.

```stet
import local/closest { Collection, Search }

fn main() {
  // Each fabric has a weight and a sheen. An item is known by its position, from 0.
  names = ["voile", "satin", "poplin", "taffeta", "denim", "velvet", "tweed", "brocade"]
  fabrics = Collection.from_features([
    [1.0, 2.0], [3.0, 9.0], [3.0, 3.0], [4.0, 7.0], [8.0, 1.0], [7.0, 6.0], [9.0, 0.0], [8.0, 8.0],
  ])

  // Picks can't separate items that have the same features, so the questions need a limit.
  var search = Search(fabrics)
  for _ in 0..30 {
    panel = search.next_panel() else break
    Console.print("Which is closest: {panel.items.map(item => names[item]).join(", ")}?")

    // A real program would ask. This person is thinking of tweed.
    picked = panel.items.min_by(item => fabrics.distance(6, item)) else panic("an empty panel")
    search.pick(panel.items, closest: picked)

    if search.warning() is some(warning) {
      Console.print("Giving up: {warning}.")
      return
    }

    if search.favorites(1).first() is some(best) and best.probability > 0.9 {
      Console.print("It's probably {names[best.item]}.")
      return
    }
  }

  leaders = search.favorites(3).map(favorite => names[favorite.item])
  Console.print("It may be one of these: {leaders.join(", ")}.")
}
```

To play with it, think of a color and run the demo: `stet build demo/main.stet -o tmp/demo && tmp/demo`.

## Several ways of judging
If you don't know what this person minds, or how careful they are, list the ways that they might judge. Each has its own collection of the same items in the same order, its own `person`, and a `starting_weight`, which is 1 by default. A person keeps to one way, and the search learns which as it goes.

```stet
import local/closest { Collection, Person, Search, Way }

fn main() {
  // Some people compare fabrics by color, and others by weave, though less surely.
  names = ["voile", "satin", "poplin", "taffeta", "denim", "velvet", "tweed", "brocade"]
  colors = Collection.from_features([[1.0], [8.0], [2.0], [9.0], [3.0], [7.0], [5.0], [6.0]])
  weaves = Collection.from_features([[1.0], [5.0], [2.0], [3.0], [7.0], [6.0], [9.0], [8.0]])
  way_names = ["color", "weave"]
  var search = Search.from_ways([
    Way { collection: colors, person: Person {} },
    Way { collection: weaves, person: Person { slip_rate: 0.2, sharpness: 4 } },
  ])

  for _ in 0..30 {
    panel = search.next_panel() else break
    Console.print("Which is closest: {panel.items.map(item => names[item]).join(", ")}?")

    // A real program would ask. This person is thinking of taffeta, and goes by weave.
    picked = panel.items.min_by(item => weaves.distance(3, item)) else panic("an empty panel")
    search.pick(panel.items, closest: picked)

    if search.warning() is some(warning) {
      Console.print("Giving up: {warning}.")
      return
    }

    if search.favorites(1).first() is some(best) and best.probability > 0.9 { break }
  }

  for favorite in search.favorites(2) {
    Console.print("It's {names[favorite.item]}: {favorite.probability.to_fixed(2)}")
  }

  for way, probability in search.way_probabilities() {
    Console.print("They go by {way_names[way]}: {probability.to_fixed(2)}")
  }
}
```

Each pair of a way and an item has a weight: the way's starting weight, times the chance of the picks under that way if that item is wanted. An item's probability is its pairs' share of the weight of all pairs whose item remains, and so is a way's. Only the ratios of the starting weights matter. Panels are chosen to find the item, and learning only the way counts for nothing, so a search may well find the item and leave the way in doubt.

## Keeping the latest pick in view
With `keeps_latest_pick: true`, the item that was picked last stays on every panel until another pick replaces it, so the person has it to hold the new ones against. A pick from a panel of your own counts too. It takes one of the panel's places, in the collection's order as usual, and the others are chosen to go with it. For the same answers, only the panels differ.

**The other places go to likely items,** even if unlikely ones would tell more, as they do beside a far-off pick or one that has look-alikes. An item is likely if it has at least 1/32 of the probability of the best one that isn't kept. Likely items take turns, so that one which was shown and not rejected doesn't keep another waiting. After a panel whose items are all still likely, one place is open to any item, so that a mistake can be corrected. So are any places that the drafts have too few likely items for. A panel may therefore tell far less than the best one with the kept item would.

**A rejected item is never kept,** and no earlier pick takes its place. So if you reject what people have seen, leave out their pick.

**But a pick that's never rejected can hold off the warning for good.** If the item is missing, its nearest neighbor wins every panel and fits the answers, so the person goes through the whole collection and is left with a wrong favorite at 100%. So **reject the pick too once it's a favorite above 90%,** if the person has said that it isn't their item. With 1,000 shades and one that's missing, this example then gives up after about 11 panels.

```stet
import local/closest { Collection, Options, Search }

fn main() {
  // There are 100 shades of gray, and this person would know shade 70 on sight.
  shades = Collection.from_features(List.filled_by(100, shade => [F64(shade)]))
  var search = Search(shades, Options { keeps_latest_pick: true })

  while search.next_panel() is some(panel) {
    Console.print("Which is closest: {panel.items}?")
    if panel.items.has(70) {
      Console.print("It's shade 70.")
      return
    }

    picked = panel.items.min_by(item => shades.distance(70, item)) else panic("an empty panel")
    search.pick(panel.items, closest: picked)
    search.reject(panel.items.filter(item => item != picked))

    // The pick isn't their shade either. If it stayed, it would hide that nothing else fits.
    if search.probabilities()[picked] > 0.9 { search.reject([picked]) }

    if search.warning() is some(warning) {
      Console.print("Giving up: {warning}.")
      return
    }
  }
}
```

**With the default panel of 4, a search takes under one panel more,** and with a panel of 2 about four more. Each figure here is the mean of 500 simulated searches among 500 random items with six features, for the default `person`. bench/keeping.stet repeats them.

| `panel_size` | 2 | 3 | 4 | 6 |
|-|-|-|-|-|
| Panels until a favorite is above 90%, with the option off | 22.5 | 14.4 | 11.1 | 8.0 |
| With it on | 26.9 | 15.6 | 11.7 | 8.5 |
| Panels until the item is shown, with the option off | 14.5 | 9.1 | 7.0 | 5.4 |
| With it on | 18.1 | 10.5 | 7.9 | 5.9 |

In the first two rows nothing is rejected, and that favorite was right in 92% to 96% of searches, with the option on or off. In the last two, each panel is rejected, but for a kept pick.

A panel is usually quicker with the option on, as there's one place fewer to fill. A panel of 4 took 18 ms in place of 24 for 1,000 items, and 340 ms in place of 570 for a million. The exception is a panel of 2 with `drafts: 1`, which took about 10% longer for a million items, and 25% longer for 200,000 with four ways.

## Items that are alike
Items that are at distance 0 from each other in every way are *alike*, and a panel of them tells nothing. So if the best draft has only alike items, and those that the person saw last were like them too, one place goes to the likeliest item that differs. That's then the one panel considered, and it lets the person correct a mistake. While a pick is kept, it's enough that they're alike in the way that's likeliest for the other items. Two limits are left.

- **Picks can't separate alike items, so they have to be shown one by one,** and every other panel spends a place on something else. A panel of 4 goes through 3.5 of them on average, or 2.5 beside a kept pick. A panel of 2 with a kept pick takes two panels for each. Among five groups of 200, with the option off and each panel rejected, an item was shown after a mean of 35 panels.
- **With several ways and nothing kept, items that are alike in only the person's way can still fill panel after panel.** After a mistake in favor of 1,000 such items, the one that differed took about 200 panels to appear. With `keeps_latest_pick` it took 2.

## Calls
| Call | What it does |
|-|-|
| `Collection.from_features(rows)` | Takes a row of numbers for each item, and compares them by straight-line distance. Scale each column by how much people notice it. |
| `Collection.from_distances(rows)` | Takes a square table of your own distances, with exactly 0 on its diagonal and nothing negative. Rounding can break both rules, as it does in cosine distances, so tidy those first. |
| `collection.distance(wanted, shown)` | Returns how far apart two items are. For features, rely only on the ratios of these, since the unit may not be yours. |
| `Search(collection, options)` | Starts with every item equally likely. Many searches can share a collection. |
| `Search.from_ways(ways, options)` | Starts with several ways of judging, and uses each one's `person` in place of the options'. It fails with `:empty`, or with `:wrong_size(way)` or `:bad_weight(way)` for the first way whose collection differs in size from way 0's, or whose starting weight isn't finite and above 0. |
| `next_panel()` | Returns the items to show and their expected information in bits, or none if all are rejected. |
| `pick(panel, closest)` | Records which item is closest. The panel may be one of your own. |
| `reject(items)` | Rules items out. If people would know their item on sight, reject each panel that lacks it, so that those items aren't shown again. Leave out a pick that you want kept. |
| `undo()` | Takes back the latest pick or rejection, and returns it. |
| `favorites(count)`, `probabilities()`, `remaining()` | Return the likeliest items, every item's probability, and the items that aren't rejected. |
| `way_probabilities()` | Returns each way's probability, in the list's order. They're all 0 if every item is rejected. |
| `warning()` | Returns `:nothing_fits`, `:all_rejected` or none. |
| `considered_panels()`, `expected_information(panel)` | Return the panels that `next_panel` chooses among, and the worth of any panel. |
| `answers` | Lists the answers so far. Giving them to a new search with the same ways and options resumes it. |
| `ways`, `collection`, `options` | Hold what the search started with. A plain search has one way, and `collection` is the first way's. |

## The model, and its options
Someone who wants an item picks each of a panel's items in proportion to 1 / distance^`sharpness`, except that with a chance of `slip_rate` they pick at random. Only ratios of distances matter, so their unit doesn't. Panels are drafted on a sample of the likely items, and the drafts are then compared over the whole collection.

| Option | Default | |
|-|-|-|
| `panel_size` | 4 | At least 2. |
| `person: Person { slip_rate }` | 0.1 | From 1e-100 to below 1. |
| `person: Person { sharpness }` | 6 | Lower it if your distances match people's judgment only roughly. If all distances are much alike, as with hundreds of independent features, an answer tells little, so reduce the features first. |
| `false_alarm_rate` | 0.05 | At most this share of searches are ever warned, whichever item is wanted, if the picks follow the model and that item isn't rejected. With several ways, they may follow any one, however low its starting weight. |
| `drafts` | 6 | How many panels are drafted each time. A panel of 2 with a kept item needs only one. |
| `seed` | 0 | The same seed and answers give the same panels. |
| `keeps_latest_pick` | false | Keeps the item that was picked last on every panel, unless it's rejected. |

The warning compares each remaining item with a guesser, who picks at random half the time and otherwise follows the model. **The guesser wants either that same item or, just as likely, one drawn evenly from the whole collection,** rejected items included. The answers fit nothing when, for every remaining item, the picks are at least 1 / `false_alarm_rate` times likelier from the guesser than from someone who wants that item. With several ways, each has its own guesser, and the warning comes exactly when a search with each way alone would give it.

A true warning takes a while. With 3 features, and each panel rejected, a missing item brought one after about 9 answers among 100 items, 17 among 1,000 and 25 among 10,000. With 64 features, even 60 random picks brought none. **If nothing is rejected, the search often settles on the item that's nearest to the missing one, with a high probability and no warning.** So ask the person whether the favorite is right, and reject it if it isn't.

With the defaults, a panel took about 30 ms for 1,000 items of 4 features, 100 ms for 100,000 of 16, and 750 ms for a million of 8. The time grows faster than the square of `panel_size`: for 10,000 items, a panel of 24 took about 1 s, one of 64 took 6 s, and one of 100 took 16 s. Fewer `drafts` cut that in proportion. bench/main.stet times other sizes.

## What several ways gain and cost
Each figure is from 100 simulated searches among 500 random items with six features, with equal starting weights and at most 100 panels. bench/ways.stet repeats them. The default way minds every feature alike and has the default `person`.

**Ways that mind different features** make a favorite worth trusting, for about two more panels if the default was right all along. This shows how often the first favorite above 90% was right, with nothing rejected. Each of the three added ways scales one pair of features by 5.

| The person | Default way alone | With three more ways |
|-|-|-|
| Minds every feature alike | 94 of 100, after 10.5 panels | 93 of 100, after 12.3 |
| Minds two features most | 43 of 100, after 13.2 panels | 92 of 100, after 10.5 |

**A careless way,** with a slip rate of 0.5 and a sharpness of 2, keeps false alarms within their rate for someone that careless. When they rejected each panel that lacked their item, 58 of 100 were told that nothing fits under the default way alone, and none with both ways. With nothing rejected, their first favorite above 90% was right in 15 of 100 searches under the default way, and with both in 56 of the 72 that got that far, after 55 panels. A careful person took 12.2 panels in place of 10.5.

**But a careless way delays a true warning a great deal,** since it explains almost any picks nearly as well as a guesser does. A low starting weight doesn't shorten that. Here a careful person's item is missing, and they reject each panel.

| The ways | Warned within 100 panels | Mean panels, for those warned |
|-|-|-|
| The default alone | 100 of 100 | 20 |
| With the three that mind two features most | 100 of 100 | 23 |
| With one of slip rate 0.25 and sharpness 4 | 100 of 100 | 37 |
| With the careless one | 63 of 100 | 94 |

**Time and memory** grow at most about in proportion to the number of ways, **but for a panel's time that only holds up to a few dozen.** For 2,000 items of 8 features, a panel took 0.13 s with 10 ways and 0.4 s with 30, but 2 to 3 s with 100, 13 s with 300, and from 44 to 92 s in different runs with 1,000. A search keeps 16 bytes for each pair of a way and an item, besides the collections, which ways can share. These are from bench/main.stet, where each way has its own collection.

| Ways | 1 | 2 | 4 | 8 |
|-|-|-|-|-|
| A panel, for 1,000 items of 4 features | 22 ms | 32 ms | 49 ms | 84 ms |
| A panel, for a million items of 8 | 0.6 s | 0.9 s | 1.7 s | 3.6 s |
| A pick, for that million | 74 ms | 150 ms | 350 ms | 710 ms |
| The program's peak memory, for that million | 180 MB | 240 MB | 410 MB | 750 MB |

## What's proved
These hold for any number of ways. **None of them says that a search finds the item.** That's only tested.

Several rules speak of weights. Each pair of a way and an item has one, which every pick multiplies by a chance. An item's weight is the mean of its pairs', and a way's is the mean of its pairs' whose item remains. Each pick and each mean is rounded by about 2 parts in 10^8, so items whose weights are that close may tie.

**The model's arithmetic is only tested:** that those chances are the model's and favor closer items, that the ways start in the ratios of their starting weights, that probabilities add up to one, and that the expected information and the odds of guessing are right.

- **No pick eliminates an item or a way.** A pick multiplies each pair's weight by at least that way's `slip_rate` divided by the size of the panel.
- **The items' probabilities are in proportion to their weights.** A rejected item's is exactly 0, and any other is above 0 and at most 1. One that's too small for a float is reported as about 2e-308, but only if another item is about 2^800 times as likely, or more.
- **The ways' probabilities are in proportion to their weights.** They're all 0 if every item is rejected, and otherwise each is above 0 and at most 1. A way too may be reported as about 2e-308, but there it's only tested that it has to be far behind.
- **A rejected item is on no panel and among no favorites,** whatever is picked, rejected or undone later, unless that rejection itself is undone.
- **Undoing a pick or a rejection restores the whole search exactly.** Two searches with the same ways, options and answers are the same, whatever was undone along the way.
- **A panel has no repeats,** and is as full as the remaining items allow.
- **The offered panel is the best of those considered,** by its figure for expected information, which is never negative or NaN. There may be just one to consider, and that any of them is a good panel is only tested.
- **With `keeps_latest_pick`, the latest pick is on the offered panel and on every one considered,** unless it's rejected. That the panels are unchanged while nothing is kept is only tested.
- **Beside a kept item, a panel of 3 or more always has a likely one,** if any other remains. That's one with at least 1/32 of the weight of each remaining item but the kept one. So does a panel of 2 if the person has just seen an item that isn't likely, unless all that they saw was at distance 0 from the kept item in some way. Working out what they saw last is only tested, and so is how the other places are filled.
- **For the same answers, that option changes no probability, favorite or warning.**
- **The favorites are the remaining items with the most weight,** best first, each once and with its own probability. Items that tie under every way have the same weight, and ties go to the earlier item.
- **The warning is `:all_rejected` exactly when no item remains.** Otherwise it's `:nothing_fits` exactly when the odds of guessing reach 1 / `false_alarm_rate` under every way. The odds of guessing are how many times likelier the picks are from the guesser described above, for the remaining item that fits best. That they ever get so high, and the rate of false alarms, are only tested.
- **`:nothing_fits` never comes before the first pick,** or while some remaining item, under some way, explains the picks at least as well as the guesser does, whichever item the guesser wants. With several ways, it comes exactly when it would for each of them alone, whatever the starting weights.
- **An answer is refused exactly when** it names an unknown item, has a panel with a repeat, or picks an item that isn't on its panel. A refused answer changes nothing, and any other is added to `answers`.
- **A collection is refused exactly when** it has no numbers, a row of the wrong length or a number that isn't finite, or is a table with a negative distance or anything but 0 on its diagonal. A table's distances are read back as they were given, and no distance is negative or NaN.
- **A list of ways is refused exactly when** it's empty, its collections differ in size, or a starting weight isn't finite and above 0. Which way the error names is only tested.
- **No call runs forever or panics,** whether it makes a collection, starts a search or is a call on a search, except for the checks in the next section.

The proofs are about calls that get past those checks, and don't run out of memory. They take std's sorts and random numbers as given, and also its `log2` and `exp2`, which are used because weights are kept as logarithms.

## What's checked at run time
Each of these panics if it fails.
- An option has to be in its range, a count of favorites can't be negative, and an item given to `Collection.distance` has to be in the collection.
- The prover can't follow std's `log2`, `exp2` and `ldexp`, so floats.stet checks on every call that their results are in the ranges that the proofs need. No input is known to fail those checks.
- The logarithm of a weight has to fit in 64 bits. It takes over a billion picks in one search to outgrow that.

Undo also checks that it takes back only what was added, but that's proved to pass.

## What's only tested
- The items' and ways' probabilities, the expected information and the warning agree with a plain model of Bayes' rule, for one to three ways, and the favorites' probabilities never rise down the list.
- A list of one way gives exactly a plain search's probabilities, panels and warnings.
- The drafts follow every way at its present probability, and the caller's `person`, `seed` and `drafts`, and read a table that isn't symmetric the right way round.
- With one way, on a few collections of 16, the offered panel is within 2% of the best of all panels. In two searches of 1,200 items, where drafts are judged on a sample, it's within 10% of a panel found by trying every item in every place, and within 2% on average. With more features it can fall further short: trials with 12 and 64 found gaps of about 6% on average, and up to 13%.
- Those two searches meet the same limits with the latest pick kept, against panels that have it too.
- With the latest pick kept, no two panels in a row have only items that are all but ruled out while a likely one waits, whether the caller picks, rejects or does both. An item is soon shown when it's like the kept one, in every way or just the person's, and after a far-off pick. People who were misled at first find their item, with or without rejections.
- With one way, no two panels in a row have only a crowd's alike items while a different one remains, and someone who wants that one finds it despite mistakes.
- With `keeps_latest_pick` off, three searches' panels are those that were recorded from earlier versions, two of them among items that are partly alike. With it on and nothing to keep, they're the same as with it off.
- False alarms stay within their rate, over every way that the first 6 to 12 picks can go: on a collection of 2, for each item in collections of 6 and 9, for an item that's unlike 100 others, and for someone who follows a way whose starting weight is as low as 1e-200. On all but the first, that includes people who reject the panel, the favorite, or the item that's farthest from theirs.
- Simulated people who reject each panel that lacks their item find it, or are warned when it's missing. With three ways, the search finds their item, and can learn their way.
- Straight-line distances are worked out correctly, and each refusal gives the right reason.
- A program that imports the package passes `stet prove`, and the examples above find their items. The first ends if there's a tie, and the third at a warning if the item is missing.
