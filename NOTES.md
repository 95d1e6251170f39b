# Notes

## Rules that must always hold
1. Any two buckets nest or stay apart, and no two have the same box. Each bucket's `parent` is the smallest bucket around it, and no bucket's own region is empty.
2. No bucket holds a negative count, and no prediction is negative.
3. There are never more buckets than the budget.
4. Feedback that matches the current estimate creates no new bucket.
5. Merging buckets and widening the domain preserve the whole-number total exactly.
6. A call that's refused changes nothing, including how later answers are learned.
7. No call panics or runs forever.
8. During the run after a shown change, no gain or loss is made up elsewhere just because the budget is full.
9. An answer adds its full overlap to support only if the buckets now predict its count, with 0 treated as 1.
10. A write that's accepted moves the total by exactly its count.
11. While the size is known, the total equals it after every call.
12. If a bucket around a delete's box has enough records, counting the buckets inside it, the delete takes none from outside that bucket. Only merging to fit the budget may then move any.
13. After a widening is accepted, the domain holds every point of the old domain and of the box, and is the smallest box that does. So it never narrows.
14. While the budget has room, a few true answers about an unchanging table, repeated in turn, all come to be predicted closely, if the memory holds them all.
15. A change that's taught a row at a time is shared about as it would be in one step, and a count that goes up and down leaves the records where they were. Two things may differ: only the step that carves a box out of a bucket takes from the rest of that bucket, and answers are forgotten along the way.
16. Refitting or repeating one answer doesn't keep draining records from outside its box. It may lower the total once, by about what its box was thought to hold, or by nearly twice that if the box isn't empty. A repeat is only recognized if it has just the same box as a remembered answer, or as one of the 128 forgotten ones that were predicted too high by the most.
17. Inserts never move records from one key or range that has its own bucket to another, and a search or a delete that's far from some rows doesn't make later inserts take them from their place. Merging their buckets to fit the budget may still move them, and so may refitting the answers. Widening a growing area's own bucket counts as such a merge.

## Other rules that a user would notice
README.md defines the terms, and gives the rules that aren't here.

### Boxes and refusals
- A box is clipped to the domain. One that's then empty is predicted to have 0 records, with no support. An answer of 0 for it is ignored, and an answer above 0 is refused.
- A box with the wrong number of spans is refused even if it's empty.
- An answer that's below 0, is above 2^53 or has records outside the domain is refused as such, and never with `:contradicts_size`. While no size is known, an answer is refused if it would take the total past 2^53 at any step of learning it.
- The limit of 10^300 points is compared in floats, so a domain that's over by about one part in 10^16 or less gets through.

### Answers
- Feedback matches when its count equals the prediction, which is the estimate rounded to a whole number. There's no tolerance beyond that.
- If an answer's box lies in one bucket's own region, or takes in less than 1% of one, the rest of that bucket keeps what's left of its count. Otherwise the box's gain or loss changes the total, unless it's made up as below.
- If a box has had an answer before, even an outdated one, no more than the change in its count is such a gain or loss. The rest of each bucket that it's partly in makes up for the remainder of the error.
- Refits go through the answers that aren't outdated, newest last, including the one that's about to be forgotten. They skip an answer whose buckets reach so far outside its box that fitting it would take more records than the box is thought to hold, or add more than twice its count.
- Each bucket keeps the fraction of a record that has been rounded off. No count or prediction includes it, but it decides which bucket gets an answer's next record.
- An outdated answer stays in the recent error. That error's factors treat a count of 0 as 1, whether it was found or predicted.

### The total
- The total starts at 0. Outside a run and with no known size, it keeps the highest value that the searched places ever needed, and records can leak into a large bucket that the searches overlap but don't lie inside.
- The bucket that makes up the gain or loss of an answer and its refits is the fullest unexplored one around its box. It can't go below 0, and an empty one isn't used. A bucket is unexplored if the remembered boxes' shares of its own region, each counted once, add up to less than half.
- With a known size, a gain or loss is made up in a run or not. It comes first from the buckets that the remembered answers overlap, in proportion to what each has outside the answer that covers most of it. What they can't make up comes from all that's outside the box, in proportion, and as a last resort from every bucket.
- An answer can show a change even if it matches its prediction, the budget has room or the size is known, so a run can outlast the size. The answer that it contradicts may be the one that's about to be forgotten. An answer that's ignored neither starts a run nor uses it up.

### Merging
- "Most alike" means the merge that misplaces the fewest records. A bucket may merge with its parent, or with the nearest sibling that's alike enough, if the box around the two crosses no other bucket.
- Once the budget is full, an answer may be learned only roughly, or its buckets merged away at once.

### Writes
- An insert or an answer also spreads one record's weight evenly over its box. So empty buckets get a noticeable share only if the box held very few records.
- While there's room, boxes apart from a write keep their predictions, give or take rounding, unless it deletes more than its box's whole-number prediction.
- The rest of such a delete comes from these, each used up before the next. They go by the buckets as they stood before it, and a bucket whose box is the same as the delete's is around it.
  1. The buckets whose own regions the box reaches into, in proportion to what they have left.
  2. The smallest bucket around the box: first its own records, and then those of all the buckets inside it, in proportion.
  3. Each bucket further out, in the same way.
- Shares are rounded differently from one write or size to the next, so that records that are written one at a time are shared in proportion too. The same calls always give the same results.
- Once a write has moved an answer's count, refits, fit and contradictions use the new one.

### Gathering rows
- With a full budget, the latest rows are checked every 4 inserts. Those that were spread over one bucket are gathered by the small box around them, so their places within that box are lost. Up to 3% of them may wait.
- Rows that are mixed with others are gathered only if the latest inserts are in one small area, or in no more than two buckets. Inserts at a key that has its own bucket don't count, and nor does one that reaches into more than 32 buckets.
- Rows are far from a box if taking them in would make it over 3 times as wide in some column.
- Only the bucket that was gathered last is widened, and never one that an answer made. The next rows have to be at least 3% as many as it has, and widen no column by more than 1.5 times the share that they add to its records.

### Widening
- Either end of any column may grow, and an open end goes as far as it can. Unless the first bucket just grows, it becomes the only child of a new one.
- Remembered answers keep their boxes as they were clipped at the time, so one for the whole domain is then for the old area alone.
