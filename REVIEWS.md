# Reviews

## 2027-01-09, of aacc3f9

I tried the package through a caller that isn't committed. Two bugs are below.

- About 390,000 drawn calls of every kind but `set_budget`, in 1 to 15 columns, with the ends of Int, counts up to 10^12 and budgets of 2 to 400. None panicked. While there was room, each answer was predicted right after it was learned, each write moved its own box's prediction (and no box apart from it, unless it deleted more than that), and widening kept the predictions and their support.
- True answers repeated in turn, and tables that grow row by row, with and without widening, a known size and room in the budget.
- Times for crossing boxes in up to 15 columns, which were in line with README.md.

### Bug 1: records in an empty part are never learned from the searches that reach into it
With a budget of 100 and no known size:

1. The domain is 0 to 999. Teach it 20,000.
2. Widen to the point 1,499.
3. Teach 0 to 999 as 20,000, and then 0 to 1,499 as 30,000. Do this step 1,000 times.

**Right:** 0 to 999 is 20,000, and 1,000 to 1,499 is 10,000. Nothing else fits the two answers. Both are true and remembered, neither is outdated, and only 2 of the 100 buckets are in use. SPEC.md says that the package learns where records lie, and NOTES.md that it refits the buckets to the remembered answers.

**Got:** 0 to 999 is 30,000, with a support of 85, and 1,000 to 1,499 is 0. Every search of the two is mispredicted by 10,000 rows. It's the same after 10,000 rounds.

- Every widening makes such an empty part, and "day 500 or later" is such a search. I widened the table of step 1 to 1,099, with 20 rows on each day. Then I taught 1,000 true answers for varied ranges, half of them open-ended and half within the old days. The new days were still 0 and not 2,000, and the old ones were 22,434.
- It happens without widening too. In a domain of 0 to 1,099, take turns to teach 0 to 999 as 20,000 and 0 to 1,099 as 22,000. The last 100 days stay at 0.
- With the size set to 30,000 after step 2, the predictions come out right.

### Bug 2: with a full budget, rows that are inserted one at a time end up outside their boxes
With a budget of 100:

1. The domain is 0 to 9,999. For each i from 0 to 99, teach 10i to 10i + 9 as 100 + 10i. That fills the budget.
2. For each day from 1,000 to 1,099, call `insert` 100 times, with that day's point and a count of 1.

**Right:** about 10,000 for 1,000 to 1,099, and about 0 for 1,100 to 9,999. README.md says that a write's records are shared within its box, and that a single row is a box of one point. It gives this limit for deletes alone. The budget is enough: with one `insert` of 100 for each day, the answers are exactly 10,000 and 0.

**Got:** 111 for 1,000 to 1,099, and 9,889 for 1,100 to 9,999, where no row was ever put. The total is right.

- In place of step 2, insert a row at the point 5,000, 10,000 times. That point is then predicted as 1, with or without a known size.
- It's the same if the domain starts as 0 to 999, and is widened to 9,999 before step 2. Widening by one day at a time gives the right answers here.
- The ticket on writes only promised a box's exact prediction while there's room. But a histogram that's in use is usually full, and here 99% of the reported rows are misplaced.

### For the owner to decide
These are gaps that README.md or NOTES.md names, and that could hurt a user.

- **Widening a full histogram moves old predictions** (the open question in NOTES.md). Teach 0 to 99 as 1,000 and 0 to 9 as 400, and widen to an open box. With a budget of 2, 0 to 9 goes from 400 to 100. With a budget of 1, the whole old domain goes from 1,000 to 0.
- **Without a known size, the total drifts further if the domain is widened row by row,** even though every insert is reported. A table of days and keys grew from 4,000 rows to 24,000, with a search after every tenth row. At a budget of 100, in two runs, the total ended at 28,308 and 29,752. With the final domain from the start, it ended at 23,595 and 23,443.

One crossing answer took 23 s at a budget of 1,000. An earlier ticket accepted that.

## 2027-01-09, of 9640250

I looked where the review above didn't, through a caller that isn't committed. Two more bugs are below. Both take many answers that each differ by a row or two, as a live table's do if its writes aren't reported.

- 200,000 drawn calls of every kind, now with `set_budget`, and memories from 1 to the largest Int. I compared support and the recent error with a plain list of answers, and predictions with exact fractions of the buckets. All agreed, and none panicked.
- The same change taught in one step and in many small ones, and counts that go up and down.
- An unchanging table of orders in 1 to 8 columns, searched as a planner would, by equality, open ends and a few columns at a time. I varied the budget, the memory (1 to 2,000), the width of the domain, and whether the size is known.
- 6,000 small known tables, with a few true answers for each, repeated in turn.
- README.md's three programs, from another project after `stet add`, and the demo. The three print what it says.

### Bug 3: a change that's taught a row at a time all lands in the middle buckets
With a budget of 100 and no known size:

1. The domain is 0 to 9,999. Teach each tenth of it (0 to 999, 1,000 to 1,999 and so on) as 2,000.
2. Teach the domain 20,000, 128 times, so that step 1 is forgotten.
3. Teach the domain 19,999, then 19,998, and so on down to 15,000.

**Right:** about 1,500 for each tenth. Nothing tells them apart, and README.md says that an answer's records are shared where records are already thought to be. Steps of 10, or one step of 5,000, give exactly 1,500 each. So do 5,000 deletes of 1 from the domain, give or take 2.

**Got:** 2,000, 2,000, 2,000, 1,500, **0, 0,** 1,500, 2,000, 2,000 and 2,000. So 4,000 to 5,999 is predicted to be empty. Only 10 buckets are in use.

- Steps of 2 empty the third and the eighth tenth instead. It's much the same without step 2, and growth is as lopsided.
- It happens with a known size too, to ranges that the answers don't touch. In a domain of 0 to 3,999, teach each of the first three thousands as 10,000. Then for each n from 1 to 6,000, set the size to 30,000 + n, as README.md advises, and teach 3,000 to 3,999 as n. The three should stay at 10,000, since NOTES.md says that a gain is made up in proportion. They become 11,951, **6,102** and 11,947. With steps of 10, they're within 15 of 10,000.

### Bug 4: a count that goes up and down by one row moves half the table to where there are no rows
With a budget of 100 and no known size:

1. The domain is 0 to 9,999. Teach 0 to 999 as 5,000, and 1,000 to 9,999 as 0.
2. Teach the domain 5,001, and then 5,000. Do this step 5,000 times.

**Right:** about 5,000 for 0 to 999, and about 0 for the rest. No answer differed from its prediction by more than one row. NOTES.md says that a growing answer gives empty buckets a noticeable part only if the box held very few records. With an `insert` and a `delete` of 1 in the domain in place of the two answers, they're 4,999 and 1.

**Got:** 2,500 and 2,500. Only 2 buckets are in use. After 500 rounds, 436 rows have already moved.

- A widened domain has such an empty part. Teach a domain of 0 to 999 as 20,000, and widen it to 1,999. Then teach "500 or later" as 10,001 and 10,000, 5,000 times each in turn. The new part ends with 5,000 rows.
- In place of step 2, teach the domain 5,001, 5,002 and so on up to 7,000. The empty part gets 1,872 of the 2,000 new rows. Taught in one step, it gets none.
- Setting the size before each answer in step 2 gives 5,000 and 0.
- Here an empty part gets too much, and in bug 1 too little, so try a fix for either on both.

### Bug 1 happens with a known size too
The domain is 0 to 999,999, the budget 100 and the size 1,300. Teach the domain 1,300, 0 to 89 as 300, and 30 to 99 as 1,200, in turn, 10,000 times. Then 90 to 99 has to hold at least 900. It's predicted as 0, and 0 to 89 as 1,200, with 4 buckets in use. A domain of 0 to 9,999 comes out right.

### For the owner to decide
- **In a wide domain with no known size, open-ended searches may never be learned.** README.md only says that a tight domain is learned faster, and that the total can drift. Take two columns of any signed 32-bit number, and a table with one row at each point of 0 to 99 by 0 to 99. Teach the domain 10,000. Then for each i from 0, teach the true count of a search whose first span starts at 37i mod 97 if i is even, and otherwise ends there, and whose second starts at 61i mod 89 if i mod 4 is below 2, and otherwise ends there. Their other ends are open. At a budget of 100, the error was 74% over answers 1,001 to 2,000, and 75% over the last 1,000 of 20,000. In those, the total swung between 2,610 and 21,806. With columns of -1,000 to 1,000, the error was 2%. With columns of any Int, it was 75% too, and 6% with the size set.
- **Searches on one column of several are routinely slow at large budgets.** README.md warns of the slowest answer, but its table gives 27 ms at a budget of 1,000, from searches that bound every column. Take 8 columns of 0 to 999, and teach the domain 1,000,000. For each i from 0, with x = 137i mod 800, teach x to x + 199 in column i mod 8 as 400x + 40,000. At a budget of 1,000, each answer from the 8th to the 60th took 0.1 to 2.7 s. At 5,000, the 14th took 67 s. Room doesn't help: at a budget of a million, the 15th took 67 s, and left 93,751 buckets.
- **Repeats can give a wrong prediction high support.** In the case of bug 1 just above, 0 to 89 is four times too high, with a support of 37. That follows the rule, since each repeat adds its fit. But a planner can't take a support above 1 to mean that an answer agrees.
