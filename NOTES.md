# Notes

## Open questions about the spec
- **Can a rejection be undone?** The spec says that a rejected item never returns, and also that undoing an answer restores the earlier state exactly. Here a rejection is an answer, so undoing that very rejection brings the item back. Nothing else does.
- **What makes two items close?** The spec doesn't say. The caller gives either a row of numbers for each item, or the distance between each pair.
- **When do the answers "fit nothing"?** The spec gives no test. Here it's when every item has been rejected, or when the picks are 20 times likelier (by default) from someone who guesses half the time than from someone who wants a remaining item and follows the model.

## Rules that must always hold
1. A wrong pick never loses my item. Only rejecting it takes its probability to zero.
2. Once I've rejected an item, it's never on a panel or among the favorites again, unless I undo that rejection.
3. Undo puts everything back exactly as it was before my last answer.
4. A panel never shows me the same item twice.
5. The panel that I'm offered tells the search at least as much, on average, as any other that it considered.
6. The probabilities add up to one, and follow from my answers by Bayes' rule.
7. I'm warned when my answers fit nothing in the collection, and seldom when they do fit.
