# Notes

## Open questions about the spec
- **Should a run also protect the total from an answer that there's no room for?** Here it only stops the making up. A full histogram still carves at most three holes from a bucket, and still merges. So a box that crosses most of the buckets is learned roughly, and each refit to it moves records outside it too. In one two-column case, emptying a tenth of a table during a run took the total from 1,049,000 to 578,000, where a copy with room said 948,000, and 50 answers later it was 87,000. Carving without that limit only put this off by a few answers, and made an eight-column purge take 6 s in place of 0.3 ms.
- **Should a shown change outdate the answers for boxes around it?** Here it doesn't, since a loss doesn't contradict them. So while the table's old size is remembered, refitting to it still moves purged records to the rest of the table, whether or not the budget is full. Teaching the new size mends it.

## Rules that must always hold
1. Any two buckets nest or stay apart.
2. No bucket holds a negative count, and no prediction is negative.
3. There are never more buckets than the budget.
4. Feedback that matches the current estimate creates no new bucket.
5. Merging buckets preserves the whole-number total exactly.
6. Feedback that's refused changes nothing, including how later answers are learned.
7. Each bucket's `parent` is the smallest bucket around it, no two buckets have the same box, and no bucket's own region is empty.
8. No call panics or runs forever.
9. During the run after a shown change, no gain or loss is made up elsewhere just because the budget is full.
10. An answer adds its full overlap to support only if the buckets now predict its count, with 0 treated as 1.

## Other rules that a user would notice
- Feedback matches when its count equals the prediction, which is the estimate rounded to a whole number. There's no tolerance beyond that.
- The total starts at 0, and is learned like any other count. Only merging has to preserve it, and some drift is accepted. Outside a run, it keeps the highest value that the searched places ever needed, and records can leak into a large bucket that the searches overlap but don't lie inside.
- A box is clipped to the domain. One that's then empty is predicted to have 0 records, with no support.
- A count of 0 for such a box is ignored, and doesn't count toward the recent error. A count above 0 is refused.
- A box with the wrong number of spans, a negative count, and an answer that would take the total past 2^53 at any step of learning it are all refused.
- If an answer's box lies in one bucket's own region, or takes in less than 1% of one, the rest of that bucket keeps what's left of its count. Otherwise the box's gain or loss changes the total, apart from the next rule.
- Outside a run, once the budget is full, whatever an answer and its refits would add to the total, or take from it, is made up by the fullest unexplored bucket around its box. That bucket can't go below 0, and an empty one isn't used. A bucket is unexplored if the remembered boxes' shares of its own region, each counted once, add up to less than half.
- An answer can show a change even if it matches its prediction, or the budget has room. The answer that it contradicts may be the one that's about to be forgotten.
- Each answer that's remembered uses up one place in a run. Refused or ignored feedback neither starts a run nor uses it up, and changing the budget leaves it alone.
- After a wrong prediction, the buckets are refitted to the remembered answers, newest last. That includes the one that's about to be forgotten. So predictions for other boxes can move too.
- An answer is outdated once a later one contradicts it, by giving a box more records than one around it, or the same box another count. It's then neither refitted nor counted as support, but stays in the recent error.
- "Most alike" means the merge that misplaces the fewest records. A bucket may merge with its parent, or with the nearest sibling that's alike enough, if the box around the two crosses no other bucket.
- Changing the budget leaves the remembered answers alone, though their fits follow the merged buckets. Fit changes no predicted count, and no recent error.
- The recent error's factors treat a count of 0 as 1, whether it was found or predicted.
- Once the budget is full, an answer may be learned only roughly, or its buckets merged away at once.
