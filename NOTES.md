# Notes

## Rules that must always hold
1. Any two buckets nest or stay apart.
2. No bucket holds a negative count, and no prediction is negative.
3. There are never more buckets than the budget.
4. Feedback that matches the current estimate creates no new bucket.
5. Merging buckets preserves the whole-number total exactly.
6. A call that's refused changes nothing, including how later answers are learned.
7. Each bucket's `parent` is the smallest bucket around it, no two buckets have the same box, and no bucket's own region is empty.
8. No call panics or runs forever.
9. During the run after a shown change, no gain or loss is made up elsewhere just because the budget is full.
10. An answer adds its full overlap to support only if the buckets now predict its count, with 0 treated as 1.
11. A write that's accepted moves the total by exactly its count.
12. While the size is known, the total equals it after every call.
13. If a bucket around a delete's box has enough records, counting the buckets inside it, the delete takes none from outside that bucket. Only merging to fit the budget may then move any.
14. Widening leaves the total exactly as it was.
15. After a widening is accepted, the domain holds every point of the old domain and of the box, and is the smallest box that does. So it never narrows.
16. While the budget has room, a few true answers about an unchanging table, repeated in turn, all come to be predicted closely.
17. A change that's taught a row at a time is shared about as it would be in one step.
18. Refitting or repeating one answer doesn't keep draining records from outside its box.
19. Inserts never move records from one key or range that has its own bucket to another, except by merging those buckets to fit the budget. Widening a growing part's own bucket counts as such a merge.
20. A search or a delete that's far from some rows doesn't make later inserts take those rows from their place.

## Other rules that a user would notice
- Feedback matches when its count equals the prediction, which is the estimate rounded to a whole number. There's no tolerance beyond that.
- The total starts at 0. While no size is known, it's learned like any other count, and some drift is accepted. Outside a run, it keeps the highest value that the searched places ever needed, and records can leak into a large bucket that the searches overlap but don't lie inside.
- A box is clipped to the domain. One that's then empty is predicted to have 0 records, with no support.
- A count of 0 for such a box is ignored, and doesn't count toward the recent error. A count above 0 is refused.
- A box with the wrong number of spans and a negative count are refused. While no size is known, so is an answer that would take the total past 2^53 at any step of learning it.
- If an answer's box lies in one bucket's own region, or takes in less than 1% of one, the rest of that bucket keeps what's left of its count. Otherwise the box's gain or loss changes the total, unless it's made up as below.
- If a box has had an answer before, even an outdated one, no more than the change in its count is such a gain or loss. The rest of each bucket that it's partly in makes up for the remainder of the error.
- Outside a run and with no known size, once the budget is full, whatever an answer and its refits would add to the total, or take from it, is made up by the fullest unexplored bucket around its box. That bucket can't go below 0, and an empty one isn't used. A bucket is unexplored if the remembered boxes' shares of its own region, each counted once, add up to less than half.
- An answer can show a change even if it matches its prediction, or the budget has room. The answer that it contradicts may be the one that's about to be forgotten.
- Each answer that's remembered uses up one place in a run. Refused or ignored feedback neither starts a run nor uses it up, and changing the budget leaves it alone.
- After a wrong prediction, the buckets are refitted to the remembered answers, newest last. That includes the one that's about to be forgotten. So predictions for other boxes can move too.
- An answer isn't refitted while its buckets reach so far outside its box that fitting it would take more records than the box is thought to hold, or add more than twice its count.
- Each bucket keeps the fraction of a record that learning has rounded off. No count or prediction includes it, but it decides which bucket gets the next record.
- An answer is outdated by a write or a size, as below, or once a later one contradicts it, by giving a box more records than one around it, or the same box another count. It's then neither refitted nor counted as support, but stays in the recent error.
- "Most alike" means the merge that misplaces the fewest records. A bucket may merge with its parent, or with the nearest sibling that's alike enough, if the box around the two crosses no other bucket.
- Changing the budget leaves the remembered answers alone, though their fits follow the merged buckets. Fit changes no predicted count, and no recent error.
- The recent error's factors treat a count of 0 as 1, whether it was found or predicted.
- Once the budget is full, an answer may be learned only roughly, or its buckets merged away at once.

### Writes
- A write's box is clipped, and its box and count are refused, as an answer's are.
- An insert also spreads one record's weight evenly over its box, as an answer does. So empty buckets get a noticeable part of it only if the box held very few records.
- While there's room, boxes apart from a write keep their predictions, give or take rounding, unless it deletes more than its box's whole-number prediction.
- Where a delete's other records come from goes by the buckets as they stood before it, and not by any that it carves. A bucket whose box is the same as the delete's is around it.
- Shares are rounded differently from one write or size to the next, so that records that are written one at a time are shared in proportion too. The same calls always give the same results.
- With a full budget, the latest rows are checked every 4 inserts. Those that were spread over one bucket are gathered into a new one inside it, by the small box around them, so their places within that box are lost. Up to 3% of them may wait, and they're spread again if they aren't worth a bucket.
- Rows that are mixed with others are gathered only if the latest inserts are in one small part, or in no more than two buckets. Inserts at a key that has its own bucket don't count.
- Rows are far from a box if taking them in would make it over 3 times as wide in some column.
- One merge needn't be the most alike. Rows that weren't worth a bucket are merged with the one that was gathered last, if they aren't far from it, are at least 3% as many, and widen no column by more than 1.5 times the share that they add to its records. A bucket that an answer made is never merged in this way.
- Refits, fit and contradictions use an answer's moved count. One that a write would move below 0 or above 2^53 is outdated instead, and one that's already outdated doesn't move.

### A known size
- An answer's gain or loss is made up in a run or not. It comes first from the buckets that the remembered answers overlap, in proportion to what each has outside the answer that covers most of it. What they can't make up comes from all that's outside the box, in proportion, and as a last resort from every bucket.
- Answers still start runs and use them up, so a run can outlast the size.
- A count below 0 or above 2^53, or one outside the domain, gets its usual error, and not `:contradicts_size`.

### Widening
- From then on, every rule that speaks of the domain means the new one. But remembered answers keep their boxes as they were clipped at the time, so one for the whole domain is now for the old part alone. None becomes outdated.
- A box with the wrong number of spans is refused, even if it's empty.
- A widening is refused if `Histogram.new` would refuse the new domain, for having more than 10^300 points. That's compared in floats, so a domain that's over by about one part in 10^16 or less gets through.
- Unless the first bucket just grows, it becomes the only child of a new one.
