# Reviews

## 2027-01-09, at ea7591b
One bug, and four gaps for the owner to decide. Options are the defaults unless they're given. A simulated person follows the default model, and a never-slipping one always picks the nearest item.

### What I tried
All but the demo went through a program that imports the package.
- 1,600 random searches of 20 steps, against a separate model written from README.md. They had 1 to 5 ways, ties, lopsided tables, -0, distances from 5e-324 to 1.7e308, extreme people, weights and seeds, the caller's own panels, rejections and undo, with keeping on and off. Every probability, information figure and warning agreed, and so did the rules for panels, favorites and undo.
- Whole searches with keeping on and off, on lines, planes, clusters and identical items, and each kept pair against the best of all pairs.
- Missing items, random picks, a million items after 300 picks, rejecting nearly all of those, panels of 100, and 384 features.
- The demo, with bad replies and with every color rejected.

### Bug: with `keeps_latest_pick` and panels of 2, a search can get stuck on items that it knows are wrong
**Input.** Seven items with one feature, at 0, 100, 101, 102, 103, 104 and 204, with `panel_size: 2` and `keeps_latest_pick: true`. The person wants item 3. Pick 3 from [0, 3, 6] three times, and then 0 from [0, 6], which are equally far from it. Items 1 to 5 now have 99.998% of the probability. Answer the offered panels from there.

**The right answer.** The search soon shows some of items 1 to 5, and finds item 3. That's what the package is for, and the ticket asks for the option so that a search won't feel like going backwards. With the option off, or with panels of 3, each of 100 simulated people was shown item 3 within 3 panels.

**What it did.** It offered [0, 6], worth 0.004 bits, again and again. Picking 6, 0, 6, 0 and so on got that same panel 1,000 times in a row, with no warning, though by then both items' probabilities were 2e-308. Of 100 simulated people, 99 were shown none of items 1 to 5 in 200 panels.

It also happens in large collections, after just one pick from a panel of the caller's own:
- Take 3,000 items, at 0 to 999, 2000 to 2999 and 4000 to 4999, and someone who wants item 1474. Answer ten offered panels with the nearest item, and then pick 2500 from [500, 2500], which is nearly a toss-up. Of 100 simulated people, 14 weren't shown their item in 200 more panels, and 13 of those saw nothing within 100 of it. Rejecting each item that wasn't picked still left 7 stuck. Given the same eleven answers with the option off, none took over 15 panels.
- Take 10,000 items at 0 to 9,999, and a never-slipping person who wants 4321. Answer twelve offered panels, and then pick 1000 from [1000, 9000]. The item is shown 54 panels later, or 567 with `sharpness: 20`. With the option off it's 2 in both cases.

Each of these panels is the best of those considered, so no claim is broken, and NOTES.md allows one unlikely companion. Neither it nor README.md, which gives the cost as about four panels, says that the search may never come back. I didn't see it get stuck when every pick was from an offered panel.

### For the owner to decide
1. **With the latest pick kept, a missing item may never bring a warning.** README.md says to reject all but the pick. I did that for 20 never-slipping people whose item was missing, among 1,000 items of 3 features. None was warned. Each went through the whole collection, in 334 panels, and was left with a wrong favorite at 100%. With the option off and whole panels rejected, all 20 were warned, after 15.5 panels on average. NOTES.md says that a close neighbor holds off the warning until it's rejected, but README.md's section on keeping doesn't mention it. Should a caller be able to say "it's the closest, but it's not the one"?
2. **A favorite can pass 90% with no warning when the answers fit nothing,** as README.md partly says. Among 500 items of 3 features, with nothing rejected, that happened in 20 of 20 searches for a missing item, and in 13 of 20 with random picks. Listing a careless way, even at a starting weight of 1e-9, left 7 of 20 missing items with no warning after 100 rejected panels (6 features), where all 20 were warned without it.
3. **Many identical items can fill a panel, which then tells nothing.** Take 1,000 items at 0 and one at 1, and pick 0 from [0, 1000] by mistake. Over 20 seeds, item 1000 next appeared after 27 to 613 panels, and about 225 at the median. Every panel until then was four identical items. A kept pair among identical items can likewise be worth 0 bits when the best pair has 0.056, which is below the worst of 44% in README.md's trials.
4. **The ticket's "no longer than today" is missed for a panel of 2 with `drafts: 1`,** as README.md says, and by more than its 30% when there are many features. For 20,000 items of 384 features, a panel took about 40 ms in place of 28.

## 2027-01-09, at 0001df7
One more bug, and one small gap. I looked where the review above didn't, and its findings still stand, since the code is the same. The terms are as above.

### What I tried
Everything went through a program that imports the package, and every pick in a whole search was from an offered panel.
- About 2,000 whole searches among 1,000 items of 11 kinds, with keeping on and off and panels of 2 to 4. The kinds included skewed features, sparse tags, categories, families of near copies, 32 features, and tables for a tree, a one-way ring, and neighbors with 1e9 for "far". Every item was shown within 166 panels, and there was one false alarm.
- Collections in which groups of 2 to 20 items have the same features. That found the bug.
- Among 200,000 items, scaling the features by 2^-1060 to 2^1020, and adding a constant column of up to 1.7e308. The panel was the same, and took about as long.
- Times for the largest sharpness, 150,000 separate rejections and undoing them all, panels as large as the collection, and up to 1,000 ways.
- Saving the answers and options as JSON and resuming, loading options that are out of range, and 16 tasks that share a collection. That caller also passes `stet test` and `stet prove`.

### Bug: with `keeps_latest_pick`, items that have the kept item's features are held back, sometimes until nearly everything else has been shown
This needs only the default panel of 4, picks from offered panels, and no mistakes.

**Input.** Take README.md's example for keeping, and change only its collection, to 1,000 items in 100 groups of ten that are alike:

```stet
shades = Collection.from_features(List.filled_by(1000, shade => [F64(shade / 10)]))
```

**The right answer.** Item 70 is shown within a few more panels than with the option off, where it's on the 9th if each panel is rejected. After six panels, items 70 to 79 have over 99.9% of the probability, and each panel has three free places. NOTES.md allows such items, and says that they stay tied until one is rejected, but a person can't reject or recognize what isn't shown. README.md gives the option's cost as about half a panel, and the ticket's aim is that a search shouldn't feel like going backwards.

**What it did.** It kept item 71 from the third panel on, and filled the other places with items that it had all but ruled out, as in [69, 71, 85, 137]. **Item 70 came on panel 331,** when 990 of the 1,000 items had been rejected, though it was a joint favorite at 10% or more. There was no warning.

It's common wherever features repeat, as ratings and categories do. These are the panels until the item is shown. Each panel is rejected, but for a kept pick, unless the row says otherwise.

| Collection and people | Option off | Option on |
|-|-|-|
| README.md's 100 shades, with item 71 changed to equal 70. One never-slipping person, who wants 71 | 3 | 16 |
| The 1,000 above. 28 never-slipping people, who want every 37th item | mean 8, most 14 | mean 166, most 333 |
| 999 on a line in groups of three, with panels of 2. 100 never-slipping people, who want every 10th item | median 10, most 23 | median 997 |
| The 1,000 above. 100 simulated people | median 9, most 15 | median 27, most 97 |
| 1,000 items with three random ratings from 1 to 5. 100 simulated people | median 8, most 17 | median 29, most 87 |
| The same, with nothing rejected | median 10, most 66 | median 29, and 5 reached my limit of 200 |

So someone who never slips can fare far worse than someone who does. With each group's items moved 1e-6 apart, the fourth row's figures with the option on fall to a median of 5, and at most 14.

No claim is broken, since each of these panels is the best of those considered. But in a search that I traced, the winning figure was 3e-16 bits on panel 50, and the same on panel 330.

### For the owner to decide
1. **With very many ways, a panel's time grows faster than README.md's "at most about in proportion".** In one run among 2,000 items of 8 features, a panel took 0.17 s with 10 ways, 3.3 s with 100, and 60 s with 1,000.
