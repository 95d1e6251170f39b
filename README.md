# histogram

This Stet package estimates how many rows a search of a table will find, without ever looking at the rows. It's for a query planner that can't afford to scan its tables for statistics.

After each search, you tell the histogram which *box* was searched, and how many records it had. A box is a range in each column, and a box with its count is an *answer*. The histogram keeps its estimates in nested boxes, called *buckets*. It carves a new bucket where it was wrong, and merges the most alike when it has more than its *budget*.

Read [Using it](#using-it) to get started, [What's proved](#whats-proved) to see what you can rely on, and [Limits](#limits) if a result surprises you.

## Using it

Add the package to a project with `stet add PATH/TO/THIS/FOLDER stats/histogram`. Make a histogram for the *domain*, which is the box that holds every record. Then call `learn` after each search, and `predict` before the next.

```stet
import stats/histogram { Histogram, Span }

fn main() {
  // A box has a span for each column. Here they're age and income.
  domain = [Span { low: 0, high: 99 }, Span { low: 0, high: 999_999 }]
  var people = Histogram.new(domain, budget: 100)
  people.learn(domain, 10_000)

  // A span includes both of its ends, and an end that's left out is open.
  people.learn([Span { high: 19 }, Span {}], 4_000)

  adults = people.predict([Span { low: 20 }, Span {}])
  Console.print("{adults.count} adults, support {adults.support}")  // 6000 adults, support 0.8
}
```

A prediction's `support` says how many recent answers bear on its box. An answer for the same box adds up to 1, and one that only overlaps it adds less.

To watch it learn a table, and see the two drawn side by side, run `stet run demo/main.stet`.

### Reporting writes and the table's size
If you see the table's writes, or know its size, pass those on too. Otherwise the histogram can only guess at them from searches.

```stet
import stats/histogram { Histogram, Span }

fn days(low: Int, high: Int) -> List<Span> { [Span { low, high }] }

fn main() {
  var orders = Histogram.new(days(0, 999), budget: 100)
  orders.set_size(20_000)             // From now on, only writes move the total.
  orders.learn(days(0, 499), 20_000)  // A search.
  orders.insert(days(500, 500), 100)  // A day's new orders.
  orders.delete(days(0, 99), 4_000)   // A purge.

  // An update is a delete and an insert. A single row is a box of one point.
  orders.delete(days(499, 499), 1)
  orders.insert(days(501, 501), 1)

  recent = orders.predict([Span { low: 500 }])
  Console.print("{recent.count} of {orders.total()} are recent")  // 101 of 16100 are recent
}
```

### Widening the domain
A tight domain is learned faster. If a table's days or keys keep growing, start with a tight one, and widen it well ahead of the rows.

```stet
import stats/histogram { Histogram, Span }

fn main() {
  var orders = Histogram.new([Span { low: 0, high: 999 }], budget: 100)
  orders.set_size(20_000)

  orders.widen([Span { low: 1_000, high: 1_364 }])  // The coming year.
  orders.insert([Span { low: 1_000, high: 1_000 }], 1)

  recent = orders.predict([Span { low: 900 }])
  Console.print("{recent.count} of {orders.total()} are recent")  // 2001 of 20001 are recent
}
```

### All the calls

| Call | What it does |
|-|-|
| `Histogram.new(domain, budget, memory = 128)` | Makes an empty histogram of at most `budget` buckets, which remembers its last `memory` answers. A budget in the hundreds suits it best. |
| `learn(box, count)` | Tells it that a search of `box` found `count` records. |
| `predict(box)` | Returns a whole-number `count`, and its `support`. |
| `insert(box, count)`, `delete(box, count)` | Tell it that `count` records were inserted in `box`, or deleted from it. |
| `set_size(rows)`, `size`, `clear_size()` | Set, read and clear the table's known size, which is none at first. Setting it scales every bucket in proportion. |
| `widen(box)` | Widens the domain to the smallest box around both it and `box`. The new area starts with no records. |
| `recent_error()` | Says how far off it was on the remembered answers, before it learned each: the mean in records, and the typical and worst factor. |
| `set_budget(budget)` | Changes the budget, and merges buckets to fit. |
| `buckets()`, `total()` | Return each bucket's `box`, `count` and `parent`, and the sum of the counts. A bucket's count is for its *own region*, which leaves out the buckets inside it. |

## What's proved

The bookkeeping is proved, for any domain, any number of columns and any series of calls. How well the histogram predicts is only tested.

**Every call**
- No call panics, every call ends, and a call that's refused changes nothing.
- There are never more buckets than the budget, and no count or prediction is negative.
- Any two buckets nest or stay apart, and no two have the same box. The first one's box is the domain, and each `parent` is the smallest bucket around.
- No bucket's own region is empty. Its points, and how many of them are in a box, are counted exactly.
- Merging keeps the total exactly. `set_budget` leaves the buckets alone if there's room for them.

**Answers**
- An answer that matches the prediction leaves every bucket as it was.
- While the size is known, an answer of 0 to 2^53, for a box that reaches into the domain, is refused just when the size rules it out. With no size, it's only refused for making too many records, and never if the total, plus 129 times the sum of its count and the remembered ones, is at most 2^53.
- Each such answer that's accepted is remembered, and only the oldest is forgotten, when the memory is full.
- Answers are moved and outdated just as [Support](#support) says, and the fit of any that isn't outdated goes by what's now predicted for its box. Working out the fit and the support from that is only tested.
- A run starts and lasts just as [Changes that aren't reported](#changes-that-arent-reported) says, and during it, `learn` skips the step in which an unexplored bucket makes up a gain or loss. What the total then does is only tested.
- Only `learn` uses up a run, or changes the counts behind the recent error.

**Writes and the size**
- A write that's accepted moves the total, and any known size, by exactly its count. One of 0 records changes nothing.
- A write is refused just when its box has the wrong number of spans, its count is negative, it has records but no point of the domain, or it would take the total below 0 or past 2^53.
- An insert's records count for each bucket that's around its box, and for none that's apart from it, counting the buckets inside each. Giving earlier rows a bucket removes no bucket, and leaves each with as many records within it. Both are proved of those steps, and not of the merges after them.
- If a bucket around a delete's box has enough records, counting the buckets inside it, every bucket outside it keeps its box and its count. That's proved up to where the delete merges buckets, and of the whole call if it leaves the budget with room.
- While the size is known, the total equals it after every call. Only writes, `set_size` and `clear_size` change it, and `clear_size` changes nothing else.
- `set_size` accepts just 0 to 2^53, and makes no bucket. If there were any records, it leaves each bucket less than 1 from its share of the size.

**Widening**
- Once it's accepted, the new domain is the smallest box that holds every point of the old domain and of the box. The total, the size and the budget stay as they were.
- A box with the right number of spans changes nothing if it's empty or already within the domain. Any other is refused just when the new domain fails the check on its size that `Histogram.new` makes.
- With a budget above 1, every bucket that has records lies within the old domain.
- If the budget has room, or the first bucket has no records of its own, each bucket that has records keeps its box, its count and the size of its own region.

The claims are on the calls in histogram.stet, on `insert` and `delete` in core/writing.stet, on `carve_due` in core/gathering.stet, and in proved.stet.

### Where the proofs stop
- **They don't say that anything is learned.** A `learn` that only remembered its answers, or a `predict` that always said 0, would meet them.
- **They stop at floats.** An estimate, and the change that a refit makes, are worked out in floats and then clamped to a range. That the clamps never have to act is only tested.
- **They don't say where a merge puts records.** Once the budget is full, an answer, a write or a widening can merge buckets anywhere in the domain, and so move predictions for other boxes.
- They don't say how long a call takes, or that there's enough memory for it.
- A budget or a memory below 1 is the caller's mistake, which panics at the call unless the caller's code is proved to avoid it.
- They rely on the claims of Stet's own `big` and std.
- Stet doesn't carry this package's `must not panic` over to a program that imports it, so that program can't put its calls of `learn` or `predict` under that line.

### What's only tested
- **Exact models check the arithmetic.** Predictions are compared with them on an 8 by 8 grid, and in three columns of any Int. On the grid, so are the choice of which buckets merge, what widening does to each point, and while there's room, what a write or a size does. Support and the recent error are compared with a plain list of answers.
- **Generated calls check what's learned while there's room.** An answer of up to 10^12 is predicted exactly right after it's learned, even for a sliver of a huge domain. A write of up to 10^12 moves its box's prediction by its count, give or take 1, and widening leaves predictions as they were. True answers come to agree, and a change that's taught a row at a time is compared with one step.
- **Generated calls check a full histogram too.** They cover its total during a run and outside one, in one column. They also cover how much a repeated band can take, where rows that are inserted one at a time end up, and that keys, ranges and earlier loads keep their rows.
- **Made-up tables check the accuracy,** with and without a known size. They also cover catching up when the records change, and how far the total drifts.
- **Examples check the rest.** That includes how records are shared among the buckets, which buckets make up for an answer, the default memory and the limit of 10^300 points.

## Limits

### Coordinates and counts
- Coordinates are Ints, and a span includes both of its ends, so scale prices and times to whole numbers. Every record has to lie in the domain.
- Estimates are made in floats, so a histogram holds at most 2^53 records. Its domain has at most 10^300 points, which is 15 columns of any Int, and a larger one is refused with `:too_large`.
- A box with the wrong number of spans is refused with `WrongDimensions`.

### Predictions that stay wrong
After a wrong prediction, the histogram *refits* its buckets to all the answers that it remembers. So while the budget has room, a few true answers about an unchanging table, repeated in turn, all come to be predicted closely.

- **The memory has to hold all of those answers.**
- **With a full budget, a box that crosses many buckets may stay mispredicted.** The counts can't say whether an empty band across every bucket was purged, or was always empty. So such an answer lowers the total once, by about what its box was thought to hold, and neither repeating it nor refitting it takes more. For a band that isn't empty, the refits can bring that to nearly twice as much.
- **Only some repeats are recognized.** A repeat has to have just the same box as an answer that's remembered, or as one of the 128 forgotten ones that were predicted too high by the most. Any other can lower the total again.

### Support
An answer adds the fraction of the two boxes' joint volume that they share, times its *fit*. That's the smaller over the larger of its own count and the one that's now predicted for its box, with 0 treated as 1.

- **Only remembered answers give support,** and writes give none. At 0, a prediction rests on older answers or on none.
- **Each repeat of a search counts,** so repeats can give a wrong prediction high support.
- **An answer that's *outdated* adds nothing.** It's outdated once a known [size](#the-total-and-the-size) rules it out, or a later answer *contradicts* it. Two answers contradict each other if one's box is within the other's and has more records.
- **A write can outdate answers, so report it by a tight box.** An answer whose box contains the write's has its count moved, unless it's already outdated. It's outdated instead if that would take it below 0 or past 2^53, and so is any other that overlaps the write's box.

### The total and the size
- **Without a known size, the total is an estimate like any other.** Searches that all land on dense spots make it drift high. After 40,000 of them at a budget of 100, it was about a third too high on a table of four columns, and 3.5 times the size on one of eight.
- **With a known size, only writes move the total.** What an answer's box gains or loses comes from, or goes to, the rest of the domain. The size *rules out* an answer above it, and one for the whole domain that isn't the size. Those are refused with `:contradicts_size`. So if you don't report every write, keep setting the size.

### Changes that aren't reported
With a full budget and no known size, a box's gain or loss is normally made up by an unexplored bucket around it, so that the ups and downs of learning don't add up. So if you can't report a change, repeat a search that shows it.

An answer *shows a change* if it contradicts a remembered one that isn't outdated, by more than 1% of the total as it stood. That starts a *run* of as many answers as the memory holds, counting that one, and each further change starts it again. During a run nothing is made up, so the total moves as it does while there's room.

- **A change that no answer shows is still made up elsewhere.** New rows that are only searched by a window that moves on each day contradict nothing, so they're taken from the old ones. Report them with `insert`.
- **The total of a table that keeps showing changes can drift.** `set_size` prevents that.
- **A shown change only outdates the answers that it contradicts.** So after a purge, an answer for the whole domain that's still remembered moves the purged records elsewhere. Report the purge with `delete`, or teach the domain its new count.
- **If a table grows and the budget is full, a search that keeps finding nothing can be predicted far too high.** One status in the last 50 days was predicted as 2,388 rows, and had none. Reporting the inserts, by rows or by tight boxes, avoided that.
- **A change that's taught a row at a time is shared about as it would be in one step, with two differences.** Only the step that carves a box out of a bucket takes from the rest of that bucket, and later steps move the total. And answers are forgotten along the way. If the table grows while an answer for one area is remembered, the growth so far goes to the other areas, even one that a forgotten answer found empty.

### Inserts into a full histogram
A write's records are shared within its box where records are already thought to be, or evenly if none are. But a full histogram can't keep every row's place.

A row that's inside a key or range with a bucket of its own counts for that key or range. Other rows that come one after another in one small area are *gathered* into a bucket, so they end up about where one insert by a tight box would put them. They then keep it, whatever is inserted, deleted or searched far from them.

- **Merging a bucket to fit the budget may still move its rows,** and so may refitting the answers.
- **Scattered rows are each spread over the bucket that they fall in.** A small area has up to a quarter of the domain, and cuts through up to 32 buckets, not counting those that are wholly inside it. Its rows are spread too if there are too few to be worth a bucket, and an earlier row just beside it widens its box.
- **Days with gaps between them can count as areas of their own.** Like separate batches, they can then push each other out of the budget.
- **An area that keeps growing may share one bucket.** If its next rows are near that bucket, about as dense in each column, and not worth one of their own, the bucket is widened to take them in. That counts as merging to fit the budget. So rows along a diagonal are spread over the box around it.
- **Other calls can restart the count of an area's rows.** A delete or a mispredicted answer does if it's near them. So do a widening, a size that isn't the total, and a budget that merges buckets. A call that changes nothing doesn't.

### Deletes
- **A delete of more than the total is refused** with `:more_than_total`, so set or teach the size before you report deletes.
- **A delete of more than its box's prediction empties the box, and takes the rest from the nearest buckets.** If the box is predicted as 0, as a single row's usually is, it makes no bucket.
- **A purge is best reported by its box.** A bucket loses those other records evenly over its own region. So if you report a purge of one end of a bucket row by row, the whole bucket thins out, and that end isn't emptied.

### Widening
- **With a full budget, some old predictions can move.** The new area takes one bucket, unless the first has no records of its own, and can just grow. The two most alike of the old buckets merge to make room, which moves predictions near those two.
- **With a budget of 1, the records are spread over the whole new domain.**
- **Widening before each row is less accurate,** and lets an unknown total drift.

### Speed
These figures are from bench/main.stet, on clustered tables of 20,000 rows, with searches that bound every column. The error is on new searches after 1,000 answers, as a share of the rows that they find.

| Columns | Budget | Predict | Learn | Error |
|-|-|-|-|-|
| 2 | 100 | 4 µs | 0.5 ms | 3% |
| 4 | 100 | 4 µs | 0.6 ms | 10% |
| 8 | 100 | 4 µs | 0.6 ms | 25% |
| 4 | 1,000 | 20 µs | 27 ms | 4% |

With a known size, learning takes about a quarter longer, and the errors at a budget of 100 are 2%, 11% and 22%. A write takes about 0.15 ms at a budget of 100, and at 1,000, 1.5 ms for a row and up to 9 ms for a box. Widening takes about as long as writing a row, and under 1 µs if the box is already within the domain.

- **The time to predict grows with the budget, and the usual time to learn with about its square.**
- **At large budgets, searches on one column of many are often slow,** since each crosses most of the buckets.
- **One call has no time limit, and the slowest grow with the cube of the budget.** A box that crosses every bucket of a full histogram needs about as many merges as there are buckets. One such `learn` or write takes 30 ms at a budget of 100, 0.7 s at 300 and 27 s at 1,000. Now and then a single row's insert takes as long as one for the whole small area that it's in, and a `set_budget` from 1,000 down to 1 can take seconds. So with a large budget, don't make a query wait for any of them.
