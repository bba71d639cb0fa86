# Notes

## Rules that must always hold
1. No pick rules out my item, or my way of judging. Only rejecting an item takes its probability to zero, and only rejecting them all does that to a way.
2. Once I've rejected an item, it's never on a panel or among the favorites again, unless I undo that very rejection.
3. Undo puts everything back exactly as it was before my last answer, including the ways' probabilities and the kept item.
4. A panel never shows me the same item twice.
5. The panel that I'm offered tells the search at least as much about my item, on average, as any other that it considered. Learning only my way of judging counts for nothing.
6. While any item remains, the items' probabilities add up to one, and so do the ways'. Both follow from the starting weights and my answers by Bayes' rule.
7. I'm warned when my answers fit nothing in the collection under any of the listed ways. If I follow one of them, I'm falsely warned no more often than the false-alarm rate, however unusual my item is and however low that way's starting weight.
8. With `keeps_latest_pick` on, the item that I picked last is on every panel that's considered, unless I've rejected it. For the same answers, the option changes only my panels, and only while it has an item to keep.
9. Keeping never leaves me answering panel after panel of items that are all but ruled out, while a likely one waits. That comes before how much one panel tells.
10. I'm never offered panel after panel of items that are alike in every way, while a different one remains.

## Other rules that a user would notice
- Picking an item doesn't say that it's the one, showing an item doesn't say that it isn't, and rejecting an item doesn't count against its neighbors.
- A pick may name an item that was rejected. It counts in favor of that item's neighbors, and it replaces the pick before it, so nothing is kept.
- The guesser that the warning compares an item with wants either that same item or, just as likely, one drawn evenly from the whole collection, rejected items included.
- Beside a kept item, a panel of 2 has a likely item if I've just seen an unlikely one, unless all that I saw was like the kept item in some way. A place that the drafts have no likely item for is open to any item.
- When a place goes to an item that differs from a panel of alike ones, that's the only panel considered.
- Every call of `reject` that succeeds is one answer to undo, even if its list is empty or its items were already out.
- What I saw last is taken from my answers: the latest pick's panel, unless a later rejection has items that no earlier answer named, and then it's those. Only a pick's panel counts as a turn for its items.
- A panel lists its items in the collection's order, and its size has no upper limit.
- Favorites that tie come in the collection's order, but items that only look tied, because both are too unlikely for a float, keep their true order.
- Items that tie under every way stay tied, and items whose weights differ by under 5 parts in 10^8 may tie too. A way that fell far behind can catch up exactly.
- A list of one way gives exactly a plain search's answers. Only the ratios of the starting weights matter, and each way's `person` is used in place of the options'.
- A refused list of ways names the first way at fault, and its size if both that and its starting weight are wrong.
- Features that differ by less than about 1e-297 may be compared only roughly, or not at all.
