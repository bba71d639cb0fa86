# Notes

## Open questions about the spec
- **With several ways and nothing kept, are items "alike" if they're at distance 0 in only the person's way?** Taken as no, since the panel has to stay as it was unless it has only alike items. So there a large crowd of such items can still hold up the correction of a mistake, as README.md says. With a kept item, being alike in the likeliest way is enough.

## Rules that must always hold
1. No pick rules out my item, or my way of judging. Only rejecting an item takes its probability to zero, and only rejecting them all does that to a way.
2. Once I've rejected an item, it's never on a panel or among the favorites again, unless I undo that rejection.
3. Undo puts everything back exactly as it was before my last answer, including the ways' probabilities.
4. A panel never shows me the same item twice.
5. The panel that I'm offered tells the search at least as much about my item, on average, as any other that it considered. Learning only my way of judging counts for nothing.
6. While any item remains, the items' probabilities add up to one, and so do the ways'. Both follow from the starting weights and my answers by Bayes' rule.
7. I'm warned when my answers fit nothing in the collection under any of the listed ways. If I follow one of them, I'm falsely warned no more often than the false-alarm rate, however unusual my item is and however low that way's starting weight.
8. With `keeps_latest_pick` on, the item that I picked last is on every panel that's considered, unless I've rejected it (rule 2).
9. For the same answers, that option makes no difference to my probabilities, favorites or warning. While it has no item to keep, it makes none to my panels.
10. Keeping never leaves me answering panel after panel of items that are all but ruled out, while a likely one waits. That comes before how much one panel tells.
11. I'm never offered panel after panel of items that are alike in every way, while a different one remains.

## Other rules that a user would notice
- A rejection is an answer, so undoing that very rejection brings the item back. Nothing else does.
- The caller says what makes two items close, by a row of numbers for each item or the distance between each pair.
- Under one way, the answers fit nothing when, for each item that remains, the picks are 20 times likelier (by default) from someone who guesses half the time than from someone who wants that item and follows the model. Each item is judged by itself, though that makes true warnings later.
- With several ways, "nothing fits" comes exactly when a search with each way alone would give it.
- Picks that all point to a missing item's close neighbor count as fitting that neighbor, so there's often no warning until it's rejected.
- A table with rounding errors, such as ±2e-16 where 0 is meant, is refused.
- A panel's size has no upper limit.
- A person keeps to one way for the whole search. Only the ratios of the starting weights matter, and a way that fell far behind can catch up exactly.
- A list of ways is refused if it's empty, if a collection's size differs from the first's, or if a starting weight isn't finite and above 0. The error names the first way at fault, and its size if both are wrong.
- A list of one way gives exactly the probabilities, panels and warnings of a plain search.
- Picking an item doesn't say that it's the one, and showing an item doesn't say that it isn't. The caller decides when the search is over.
- A pick may name an item that was rejected. It counts in favor of that item's neighbors, and the item stays out.
- The kept item is the latest pick among the answers that stand, from any panel. Rejecting other items leaves it, undoing a pick brings back the one before, and undoing its rejection keeps it again.
- A pick of an item that was already rejected still replaces the pick before it, so nothing is kept.
- The kept item takes one of the panel's places, and the others are chosen to go with it, however unlikely it is. A panel of the caller's own needn't have it.
- What I saw last is taken from my answers: the latest pick's panel, unless a later rejection has items that no earlier answer named, and then it's those. Only a pick's panel counts as a turn for its items.
- Every call of `reject` that succeeds is one answer to undo, even if its list is empty or its items were already out.
- A warning stops nothing, and later answers or an undo can clear it. It also comes when the item is there but the person is much less careful than any of the ways says.
- A rejection says only "not this one", and doesn't count against the item's neighbors.
- A panel lists its items in the collection's order. Favorites that tie come in that order too, but items that only look tied, because both are too unlikely for a float, keep their true order.
- Items that tie under every way stay tied. An item's weight over several ways is rounded as a pick's chance is, so items whose weights differ by under 5 parts in 10^8 may tie too.
- Items at distance 0 from each other in every way's features can't be told apart by picks, and stay tied until one is rejected. Features that differ by less than about 1e-297 may be compared only roughly, or not at all.
- A collection needs at least one item and one feature.
