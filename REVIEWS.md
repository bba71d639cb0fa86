# Reviews

## 2027-01-09, at ea7591b
One bug, and four gaps for the owner to decide. Options are the defaults unless they're given. A simulated person follows the default model, and a never-slipping one always picks the nearest item.

### What I tried
All but the demo went through a program that imports the package.
- 1,600 random searches of 20 steps, against a separate model written from README.md. They had 1 to 5 ways, ties, lopsided tables, -0, distances from 5e-324 to 1.7e308, extreme people, weights and seeds, the caller's own panels, rejections and undo, with keeping on and off. Every probability, information figure and warning agreed, and so did the rules for panels, favorites and undo.
- Whole searches with keeping on and off, on lines, planes, clusters and identical items, and each kept pair against the best of all pairs.
- Missing items, random picks, a million items after 300 picks, rejecting nearly all of those, panels of 100, and 384 features.
- The demo, with bad replies and with every color rejected.

### Bug: with `keeps_latest_pick` and panels of 2, a search can get stuck on items that it knows are wrong
**Input.** Seven items with one feature, at 0, 100, 101, 102, 103, 104 and 204, with `panel_size: 2` and `keeps_latest_pick: true`. The person wants item 3. Pick 3 from [0, 3, 6] three times, and then 0 from [0, 6], which are equally far from it. Items 1 to 5 now have 99.998% of the probability. Answer the offered panels from there.

**The right answer.** The search soon shows some of items 1 to 5, and finds item 3. That's what the package is for, and the ticket asks for the option so that a search won't feel like going backwards. With the option off, or with panels of 3, each of 100 simulated people was shown item 3 within 3 panels.

**What it did.** It offered [0, 6], worth 0.004 bits, again and again. Picking 6, 0, 6, 0 and so on got that same panel 1,000 times in a row, with no warning, though by then both items' probabilities were 2e-308. Of 100 simulated people, 99 were shown none of items 1 to 5 in 200 panels.

It also happens in large collections, after just one pick from a panel of the caller's own:
- Take 3,000 items, at 0 to 999, 2000 to 2999 and 4000 to 4999, and someone who wants item 1474. Answer ten offered panels with the nearest item, and then pick 2500 from [500, 2500], which is nearly a toss-up. Of 100 simulated people, 14 weren't shown their item in 200 more panels, and 13 of those saw nothing within 100 of it. Rejecting each item that wasn't picked still left 7 stuck. Given the same eleven answers with the option off, none took over 15 panels.
- Take 10,000 items at 0 to 9,999, and a never-slipping person who wants 4321. Answer twelve offered panels, and then pick 1000 from [1000, 9000]. The item is shown 54 panels later, or 567 with `sharpness: 20`. With the option off it's 2 in both cases.

Each of these panels is the best of those considered, so no claim is broken, and NOTES.md allows one unlikely companion. Neither it nor README.md, which gives the cost as about four panels, says that the search may never come back. I didn't see it get stuck when every pick was from an offered panel.

### For the owner to decide
1. **With the latest pick kept, a missing item may never bring a warning.** README.md says to reject all but the pick. I did that for 20 never-slipping people whose item was missing, among 1,000 items of 3 features. None was warned. Each went through the whole collection, in 334 panels, and was left with a wrong favorite at 100%. With the option off and whole panels rejected, all 20 were warned, after 15.5 panels on average. NOTES.md says that a close neighbor holds off the warning until it's rejected, but README.md's section on keeping doesn't mention it. Should a caller be able to say "it's the closest, but it's not the one"?
2. **A favorite can pass 90% with no warning when the answers fit nothing,** as README.md partly says. Among 500 items of 3 features, with nothing rejected, that happened in 20 of 20 searches for a missing item, and in 13 of 20 with random picks. Listing a careless way, even at a starting weight of 1e-9, left 7 of 20 missing items with no warning after 100 rejected panels (6 features), where all 20 were warned without it.
3. **Many identical items can fill a panel, which then tells nothing.** Take 1,000 items at 0 and one at 1, and pick 0 from [0, 1000] by mistake. Over 20 seeds, item 1000 next appeared after 27 to 613 panels, and about 225 at the median. Every panel until then was four identical items. A kept pair among identical items can likewise be worth 0 bits when the best pair has 0.056, which is below the worst of 44% in README.md's trials.
4. **The ticket's "no longer than today" is missed for a panel of 2 with `drafts: 1`,** as README.md says, and by more than its 30% when there are many features. For 20,000 items of 384 features, a panel took about 40 ms in place of 28.
