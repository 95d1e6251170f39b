# histogram

A Stet package that learns where records lie in several dimensions from range queries and their true counts, without ever looking at the records. A query planner passes in each box that it searched and how many rows it found. The histogram carves nested buckets where its estimate was wrong, adjusts their counts, and merges the most alike when it runs out of room.

## Using it

Add it to a project with `stet add PATH/TO/THIS/FOLDER stats/histogram`.

```stet
import stats/histogram { Histogram, Span }

fn main() {
  // A box has a span for each column. Here they're age and income.
  domain = [Span { low: 0, high: 99 }, Span { low: 0, high: 999_999 }]
  var people = Histogram.new(domain, budget: 100)
  people.learn(domain, 10_000)

  // A span includes both of its ends, and an end that's left out is open.
  people.learn([Span { high: 19 }, Span {}], 4_000)

  adults = people.predict([Span { low: 20 }, Span {}])
  Console.print("{adults.count} adults, support {adults.support}")  // 6000 adults, support 0.8
}
```

To watch it learn a table, and see the two drawn side by side, run `stet run demo/main.stet`.

| Call | What it does |
|-|-|
| `Histogram.new(domain, budget, memory = 128)` | Makes an empty histogram of at most `budget` buckets, which remembers its last `memory` answers. |
| `learn(box, count)` | Tells it that a search of `box` found `count` records. |
| `predict(box)` | Returns a whole-number `count`, and its `support`. |
| `recent_error()` | Says how far off it was on the remembered answers, before it learned each: the mean in records, and the typical and worst factor. |
| `set_budget(budget)` | Changes the budget, and merges buckets to fit. |
| `buckets()`, `total()` | Return each bucket's `box`, `count` and `parent`, and the sum of the counts. A bucket's count leaves out the buckets inside it. |

- **Support** counts the answers that bear on a box, and only remembered ones give any. One for the same box adds 1, and one that overlaps it adds the fraction of their joint volume that they share. Each is multiplied by its *fit*, which is the smaller over the larger of its own count and the one that's now predicted for its box, with 0 treated as 1. An answer that a later one has contradicted is *outdated*, and adds nothing. At 0, the prediction rests on older answers or on none.
- **If you know the table's size, teach it now and then,** with `learn(domain, rows)`. The total is an estimate like any other. Searches that all land on dense spots make it drift high. After 40,000 of them at a budget of 100, it was about 25% too high on a table of four columns, and 2.6 times the size on one of eight. Teach it again after a purge, since an old size that's still remembered moves the purged records elsewhere.
- **When the table changes, repeat a search that shows it.** With a full budget, a box's gain or loss is normally made up by an unexplored bucket around it, so that the ups and downs of learning don't add up. An answer *shows a change* if it contradicts a remembered one that isn't outdated, by more than 1% of the total as it stood. That starts a *run* of as many answers as the memory holds, counting that one, and each further change starts it again. During a run nothing is made up, so the total moves as it does while there's room. This has two limits:
  - **A change that no answer shows is still made up elsewhere.** New rows that are only searched by a window that moves on each day contradict nothing, so they're taken from the old ones.
  - **The total of a table that keeps showing changes can drift.** Even one run can take it far up or down, if a remembered box crosses most of the buckets.
- **Coordinates are Ints, and a span includes both of its ends,** so scale prices and times to whole numbers. Every record has to lie in the domain, and a tight one is learned faster.
- **Limits** come from the floats that estimates are made in: 2^53 records, and a domain of 10^300 points, which is 15 columns of any Int.

## Speed

These are from bench/main.stet, on clustered tables of 20,000 rows. The error is on new searches after 1,000 answers, as a share of the rows that they find. The time to predict grows with the budget, and the usual time to learn with about its square, so budgets in the hundreds suit it best.

| Columns | Budget | Predict | Learn | Error |
|-|-|-|-|-|
| 2 | 100 | 4 µs | 0.5 ms | 2% |
| 4 | 100 | 4 µs | 0.6 ms | 9% |
| 8 | 100 | 4 µs | 0.6 ms | 25% |
| 4 | 1,000 | 20 µs | 27 ms | 5% |

**One answer has no time limit, and the slowest take time that grows with the cube of the budget.** A box that crosses every bucket of a full histogram needs about as many merges as there are buckets. In the benchmark, one such `learn` takes 30 ms at a budget of 100, 0.7 s at 300 and 27 s at 1,000. A `set_budget` from 1,000 down to 1 can take seconds too. So with a large budget, don't make a query wait for either.

## What's proved

These hold for any domain, any number of columns and any series of calls.

**Calls**
- No call panics, and every call ends.
- Feedback that's refused changes nothing.
- A count of 0 or more, for a box that reaches into the domain, is only refused for making too many records. It's always accepted if the total, plus 129 times the sum of its count and the remembered ones, is at most 2^53.
- Feedback that matches the prediction leaves every bucket as it was.
- Each accepted answer for a box that reaches into the domain is remembered, with its clipped box and what was predicted. Only the oldest is forgotten, when the memory is full, and only those that it contradicts become outdated.
- A run starts at each accepted answer that shows a change, and at no other. It lasts for as many answers as the memory holds, and in it, the step that makes up a gain or loss is never taken. What the total then does is only tested.
- The prediction that's kept for an answer's fit is never stale, after `learn` or `set_budget`, unless the answer is outdated. Turning it into support is only tested.
- Merging keeps the total exactly, whether `learn` or `set_budget` asks for it.
- `set_budget` leaves any run alone, and the remembered answers apart from their fits. It leaves the buckets alone too if there's room for them.

**Buckets**
- Any two nest or stay apart, and no two have the same box. The first one's box is the domain.
- Each `parent` is the smallest bucket around.
- Each bucket has a point of its own, which is in no bucket inside it.
- No count is negative, and there are never more buckets than the budget.
- The size of each bucket's own region, and how many of a box's points are in it, are counted exactly. Turning those into a prediction is only tested.

### Where the proofs stop
- **They stop at floats.** An estimate, and the change that a refit makes, are worked out in floats and then clamped to a range. So "no prediction is negative" and "no call panics" hold whatever the floats do. That the clamps never have to act is only tested.
- **They don't say that anything is learned.** A `learn` that only remembered its answers, or a `predict` that always said 0, would meet them. The tests below cover that.
- They don't say how long a call takes, or that there's enough memory for it.
- A budget or a memory below 1 is the caller's mistake, which panics at the call unless the caller's code is proved to avoid it.
- They rely on the claims of Stet's own `big` and std.
- This package has `must not panic`, but Stet doesn't carry that proof over to a program that imports it. Such a program can't put its calls of `learn` or `predict` under that line.

### What's only tested
- The counts that predictions give are compared with exact models, on an 8 by 8 grid and in three columns of any Int. The choice of which buckets merge is compared on the grid.
- While there's room in the budget, an answer of up to 10^12 is predicted exactly right after it's learned, even for a sliver of a huge domain.
- The values of support and the recent error are compared with a plain list of answers, in three columns. That an answer counts in full only if its count is predicted is tested for counts up to 2^53.
- How an answer's records are shared among the buckets, which domains and boxes are refused, and the default memory are tested on examples.
- In one column, a full histogram's total is compared with that of a copy that has room during a run, and with what it was before outside one. Records that nobody touches are checked to stay put while others change.
- Accuracy, catching up when the records change, and how far the total drifts over long runs are tested on made-up tables.

The claims are on the calls in histogram.stet, and in proved.stet. core/points.stet, core/nesting.stet and core/regions.stet define their terms.
