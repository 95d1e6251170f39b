# Notes

## Open questions about the spec
- **What is a coordinate?** The spec doesn't say. Here it's a whole number, and a range includes both of its ends, as SQL's BETWEEN does. A caller scales prices or times to whole numbers.
- **When does feedback "match" the estimate?** Here, when the count equals the prediction, which is the estimate rounded to a whole number. There's no tolerance beyond that.
- **Is the total fixed?** Here it isn't. It starts at 0 and is learned like any other count, since the package is only given boxes and counts. Only merging has to preserve it.

## Rules that must always hold
1. Any two buckets nest or stay apart.
2. No bucket holds a negative count, and no prediction is negative.
3. There are never more buckets than the budget.
4. Feedback that matches the current estimate creates no new bucket.
5. Merging buckets preserves the whole-number total exactly.
6. Feedback that's refused changes nothing.
