# Notes

## Open questions about the spec
- **Can a rejection be undone?** The spec says that a rejected item never returns, and also that undoing an answer restores the earlier state exactly. Here a rejection is an answer, so undoing that very rejection brings the item back. Nothing else does.
- **What makes two items close?** The spec doesn't say. The caller gives either a row of numbers for each item, or the distance between each pair.
- **When do the answers "fit nothing"?** The spec gives no test. Here it's when every item has been rejected, or when, for each item that remains, the picks are 20 times likelier (by default) from someone who guesses half the time than from someone who wants that item and follows the model. Judging the items together would warn in about two thirds as many answers, but would nearly always warn someone who wants an unusual item in a large collection.
- **Should the search notice a missing item that has a close neighbor?** Picks that all point to one item count as fitting it, so until it's rejected there's often no warning. Noticing sooner would need a new kind of answer, such as "none of these is close".
- **Should a table be forgiven its rounding errors?** Cosine distances often have ±2e-16 where 0 is meant, and such a table is refused. Accepting it would take a tolerance, and its distances would no longer be read back just as they were given.
- **How large may a panel be?** The spec says "small". There's no limit, but a panel of 64 takes seconds to draft. Trying fewer swaps would be quicker, and give panels that tell less.

## Rules that must always hold
1. A wrong pick never loses my item. Only rejecting it takes its probability to zero.
2. Once I've rejected an item, it's never on a panel or among the favorites again, unless I undo that rejection.
3. Undo puts everything back exactly as it was before my last answer.
4. A panel never shows me the same item twice.
5. The panel that I'm offered tells the search at least as much, on average, as any other that it considered.
6. The probabilities add up to one, and follow from my answers by Bayes' rule.
7. I'm warned when my answers fit nothing in the collection, and seldom when they do fit, however unusual my item is.

## Other rules that a user would notice
- Picking an item doesn't say that it's the one, and showing an item doesn't say that it isn't. The caller decides when the search is over.
- A pick may name an item that was rejected. It counts in favor of that item's neighbors, and the item stays out.
- Every call of `reject` that succeeds is one answer to undo, even if its list is empty or its items were already out.
- A warning stops nothing, and later answers or an undo can clear it. It also comes when the item is there but the person is much less careful than the model says.
- A rejection says only "not this one", and doesn't count against the item's neighbors.
- A panel lists its items in the collection's order. Favorites that tie come in that order too, but items that only look tied, because both are too unlikely for a float, keep their true order.
- Items at distance 0 from each other in a collection of features can't be told apart by picks, and stay tied until one is rejected. Features that differ by less than about 1e-297 may be compared only roughly, or not at all.
- A collection needs at least one item and one feature.
