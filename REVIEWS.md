# Reviews

## 2027-01-09, of aacc3f9

I tried the package through a caller that isn't committed. Two bugs are below.

- About 390,000 drawn calls of every kind but `set_budget`, in 1 to 15 columns, with the ends of Int, counts up to 10^12 and budgets of 2 to 400. None panicked. While there was room, each answer was predicted right after it was learned, each write moved its own box's prediction (and no box apart from it, unless it deleted more than that), and widening kept the predictions and their support.
- True answers repeated in turn, and tables that grow row by row, with and without widening, a known size and room in the budget.
- Times for crossing boxes in up to 15 columns, which were in line with README.md.

### Bug 1: records in an empty part are never learned from the searches that reach into it
With a budget of 100 and no known size:

1. The domain is 0 to 999. Teach it 20,000.
2. Widen to the point 1,499.
3. Teach 0 to 999 as 20,000, and then 0 to 1,499 as 30,000. Do this step 1,000 times.

**Right:** 0 to 999 is 20,000, and 1,000 to 1,499 is 10,000. Nothing else fits the two answers. Both are true and remembered, neither is outdated, and only 2 of the 100 buckets are in use. SPEC.md says that the package learns where records lie, and NOTES.md that it refits the buckets to the remembered answers.

**Got:** 0 to 999 is 30,000, with a support of 85, and 1,000 to 1,499 is 0. Every search of the two is mispredicted by 10,000 rows. It's the same after 10,000 rounds.

- Every widening makes such an empty part, and "day 500 or later" is such a search. I widened the table of step 1 to 1,099, with 20 rows on each day. Then I taught 1,000 true answers for varied ranges, half of them open-ended and half within the old days. The new days were still 0 and not 2,000, and the old ones were 22,434.
- It happens without widening too. In a domain of 0 to 1,099, take turns to teach 0 to 999 as 20,000 and 0 to 1,099 as 22,000. The last 100 days stay at 0.
- With the size set to 30,000 after step 2, the predictions come out right.

### Bug 2: with a full budget, rows that are inserted one at a time end up outside their boxes
With a budget of 100:

1. The domain is 0 to 9,999. For each i from 0 to 99, teach 10i to 10i + 9 as 100 + 10i. That fills the budget.
2. For each day from 1,000 to 1,099, call `insert` 100 times, with that day's point and a count of 1.

**Right:** about 10,000 for 1,000 to 1,099, and about 0 for 1,100 to 9,999. README.md says that a write's records are shared within its box, and that a single row is a box of one point. It gives this limit for deletes alone. The budget is enough: with one `insert` of 100 for each day, the answers are exactly 10,000 and 0.

**Got:** 111 for 1,000 to 1,099, and 9,889 for 1,100 to 9,999, where no row was ever put. The total is right.

- In place of step 2, insert a row at the point 5,000, 10,000 times. That point is then predicted as 1, with or without a known size.
- It's the same if the domain starts as 0 to 999, and is widened to 9,999 before step 2. Widening by one day at a time gives the right answers here.
- The ticket on writes only promised a box's exact prediction while there's room. But a histogram that's in use is usually full, and here 99% of the reported rows are misplaced.

### For the owner to decide
These are gaps that README.md or NOTES.md names, and that could hurt a user.

- **Widening a full histogram moves old predictions** (the open question in NOTES.md). Teach 0 to 99 as 1,000 and 0 to 9 as 400, and widen to an open box. With a budget of 2, 0 to 9 goes from 400 to 100. With a budget of 1, the whole old domain goes from 1,000 to 0.
- **Without a known size, the total drifts further if the domain is widened row by row,** even though every insert is reported. A table of days and keys grew from 4,000 rows to 24,000, with a search after every tenth row. At a budget of 100, in two runs, the total ended at 28,308 and 29,752. With the final domain from the start, it ended at 23,595 and 23,443.

One crossing answer took 23 s at a budget of 1,000. An earlier ticket accepted that.
