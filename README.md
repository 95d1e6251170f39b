# histogram

A Stet package that learns where records lie in several dimensions from range queries and their true counts, without ever looking at the records. A query planner passes in each box that it searched and how many rows it found. The histogram carves nested buckets where its estimate was wrong, adjusts their counts, and merges the most alike when it runs out of room.

## Using it

Add it to a project with `stet add PATH/TO/THIS/FOLDER stats/histogram`.

```stet
import stats/histogram { Histogram, Span }

fn main() {
  // A box has a span for each column. Here they're age and income.
  domain = [Span { low: 0, high: 99 }, Span { low: 0, high: 999_999 }]
  var people = Histogram.new(domain, budget: 100)
  people.learn(domain, 10_000)

  // A span includes both of its ends, and an end that's left out is open.
  people.learn([Span { high: 19 }, Span {}], 4_000)

  adults = people.predict([Span { low: 20 }, Span {}])
  Console.print("{adults.count} adults, support {adults.support}")  // 6000 adults, support 0.8
}
```

A planner that sees the writes, or knows the table's size, should pass those on too.

```stet
import stats/histogram { Histogram, Span }

fn days(low: Int, high: Int) -> List<Span> { [Span { low, high }] }

fn main() {
  var orders = Histogram.new(days(0, 999), budget: 100)
  orders.set_size(20_000)             // From now on, only writes move the total.
  orders.learn(days(0, 499), 20_000)  // A search.
  orders.insert(days(500, 500), 100)  // A day's new orders.
  orders.delete(days(0, 99), 4_000)   // A purge.

  // An update is a delete and an insert. A single row is a box of one point.
  orders.delete(days(499, 499), 1)
  orders.insert(days(501, 501), 1)

  recent = orders.predict([Span { low: 500 }])
  Console.print("{recent.count} of {orders.total()} are recent")  // 101 of 16100 are recent
}
```

If a table's days or keys keep growing, start with a tight domain, and widen it well ahead of the rows.

```stet
import stats/histogram { Histogram, Span }

fn main() {
  var orders = Histogram.new([Span { low: 0, high: 999 }], budget: 100)
  orders.set_size(20_000)

  orders.widen([Span { low: 1_000, high: 1_364 }])  // The coming year.
  orders.insert([Span { low: 1_000, high: 1_000 }], 1)

  recent = orders.predict([Span { low: 900 }])
  Console.print("{recent.count} of {orders.total()} are recent")  // 2001 of 20001 are recent
}
```

To watch it learn a table, and see the two drawn side by side, run `stet run demo/main.stet`.

| Call | What it does |
|-|-|
| `Histogram.new(domain, budget, memory = 128)` | Makes an empty histogram of at most `budget` buckets, which remembers its last `memory` answers. |
| `learn(box, count)` | Tells it that a search of `box` found `count` records. |
| `insert(box, count)`, `delete(box, count)` | Tell it that `count` records were inserted in `box`, or deleted from it. |
| `set_size(rows)`, `size`, `clear_size()` | Set, read and clear the table's known size, which is none at first. |
| `widen(box)` | Widens the domain to the smallest box around both it and `box`. |
| `predict(box)` | Returns a whole-number `count`, and its `support`. |
| `recent_error()` | Says how far off it was on the remembered answers, before it learned each: the mean in records, and the typical and worst factor. |
| `set_budget(budget)` | Changes the budget, and merges buckets to fit. |
| `buckets()`, `total()` | Return each bucket's `box`, `count` and `parent`, and the sum of the counts. A bucket's count leaves out the buckets inside it. |

- **Support** counts the answers that bear on a box, and only remembered ones give any. One for the same box adds 1, and one that overlaps it adds the fraction of their joint volume that they share. Each is multiplied by its *fit*, which is the smaller over the larger of its own count and the one that's now predicted for its box, with 0 treated as 1. An answer that a later one has contradicted is *outdated*, and adds nothing. A write or a size can outdate one too. At 0, the prediction rests on older answers or on none. Each repeat of a search counts, so repeats can give a wrong prediction high support.
- **True answers come to agree.** While the budget has room, a few true answers about an unchanging table, repeated in turn, all come to be predicted closely, even if that takes records in a part that was thought to be empty. The memory has to hold them all. In a huge domain, open-ended searches may never be learned unless the size is set.
- **A change that's taught a row at a time is shared about as it would be in one step,** and a count that goes up and down leaves the records where they were. Two things still differ:
  - **Remembered answers are forgotten along the way.** If the domain grows while an answer for a part of it is remembered, the growth so far goes to the other parts, even one that a forgotten answer found empty.
  - **Only the step that carves a box out of a bucket takes from the rest of that bucket.** Later steps move the total.
- **With a full budget, a box that crosses many buckets may stay mispredicted.** The counts can't say whether an empty band across every bucket was purged, or was always empty. So such an answer lowers the total once, by about what its box was thought to hold, and neither repeating it nor refitting it takes more. For a band that isn't empty, the refits can bring that to nearly twice as much. A repeat has to have just the same box. It's recognized while it's remembered, and after that if it was among the 128 that were predicted too high by the most.
- **A write moves the total by exactly its count,** whatever the budget. Its records are shared within its box as an answer's are, where records are already thought to be, or evenly if none are. A delete of more than the total is refused with `:more_than_total`, so set or teach the size before you report deletes. An update is a delete and an insert.
- **Rows that have a place keep it.** A row that's inserted inside a key or range with a bucket of its own counts for that key or range, however other rows are mixed in. Rows that have gained a bucket keep it, whatever is later inserted, deleted or searched far from them. Merging that bucket to fit the budget may still move its rows, and so may refitting the answers.
- **Other rows that are inserted one after another in one small part end up about where one insert by a tight box would put them,** even with a full budget. A small part has up to a quarter of the domain, and reaches into up to 32 buckets. A full histogram can't keep every row's place, so there are limits:
  - **Scattered rows are each spread over the bucket that they fall in.** So are the rows of a part that has too few to be worth a bucket, and an earlier row just beside a part widens its box.
  - **Days with gaps between them can count as parts of their own.** Like separate batches, they can then push each other out of the budget.
  - **A part that keeps growing may share one bucket.** If its next rows are near that bucket, about as dense in each column, and not worth one of their own, the bucket is widened to take them in. So rows along a diagonal are spread over the box around it.
  - **Other calls can make the count start again.** A delete or a mispredicted answer does if it's near the rows. So do a widening, a new size and a budget that merges buckets.
- **A delete of more than its box's prediction empties the box, and takes the rest from nearby.** If the box is predicted as 0, as a single row's usually is, it makes no bucket. The rest comes from these, each used up before the next:
  1. The buckets whose own regions the box reaches into, in proportion to what they have left.
  2. The smallest bucket around the box: first its own records, and then those of all the buckets inside it, in proportion.
  3. Each bucket further out, in the same way.
- **A purge is best reported by its box.** A bucket loses those other records evenly over its own region, wherever in it the delete was. So if you report a purge of one end of a bucket row by row, the whole bucket thins out, and that end isn't emptied.
- **Tight boxes keep more answers.** A remembered answer whose box contains a write's has its count moved. Any other that overlaps the write's box is outdated, since nobody knows its count now. A write isn't an answer, so it adds no support, and leaves the recent error and any run alone.
- **If you know the table's size, set it.** That scales every bucket in proportion. The total then stays at the size, and writes move both. What an answer's box gains or loses comes from, or goes to, the rest of the domain. An answer above the size, or one for the whole domain that isn't the size, is refused with `:contradicts_size`, so if you don't report every write, keep setting the size.
- **Without a known size, the total is an estimate like any other.** Searches that all land on dense spots make it drift high. After 40,000 of them at a budget of 100, it was about a third too high on a table of four columns, and 3.5 times the size on one of eight.
- **If you can't report a change, repeat a search that shows it.** With a full budget and no known size, a box's gain or loss is normally made up by an unexplored bucket around it, so that the ups and downs of learning don't add up. An answer *shows a change* if it contradicts a remembered one that isn't outdated, by more than 1% of the total as it stood. That starts a *run* of as many answers as the memory holds, counting that one, and each further change starts it again. During a run nothing is made up, so the total moves as it does while there's room. This has three limits:
  - **A change that no answer shows is still made up elsewhere.** New rows that are only searched by a window that moves on each day contradict nothing, so they're taken from the old ones. Report them with `insert`.
  - **The total of a table that keeps showing changes can drift.** `set_size` prevents that.
  - **A shown change only outdates the answers that it contradicts.** So after a purge, an answer for the whole domain that's still remembered moves the purged records elsewhere. Report the purge with `delete`, or teach the domain its new count.
- **If a table grows with nothing reported and the budget is full, a search that keeps finding nothing can be predicted far too high.** One status in the last 50 days was predicted as 2,388 rows, and had none. Reporting the inserts, by rows or by tight boxes, avoided that.
- **Widening keeps what was learned.** The new part starts with no records, and boxes in the old domain keep their predictions. The total, any known size, the remembered answers, the recent error and any run stay as they are. Either end of any column may grow, and an open end goes as far as it can. A box that's empty, or already within the domain, changes nothing. One with the wrong number of spans is refused with `WrongDimensions`, and one that would make the domain too large with `:too_large`.
  - **The new part takes one bucket,** unless the first has no records of its own, and can just grow. If the budget is full, the two most alike of the old buckets merge to make room, so predictions near those two can move.
  - **Widen well ahead.** Widening before each row is less accurate, and lets an unknown total drift.
  - **With a budget of 1,** the records are spread over the whole new domain.
- **Coordinates are Ints, and a span includes both of its ends,** so scale prices and times to whole numbers. Every record has to lie in the domain, and a tight one is learned faster.
- **Limits** come from the floats that estimates are made in: 2^53 records, and a domain of 10^300 points, which is 15 columns of any Int.

## Speed

These are from bench/main.stet, on clustered tables of 20,000 rows. The error is on new searches after 1,000 answers, as a share of the rows that they find. The time to predict grows with the budget, and the usual time to learn with about its square, so budgets in the hundreds suit it best.

| Columns | Budget | Predict | Learn | Error |
|-|-|-|-|-|
| 2 | 100 | 4 µs | 0.5 ms | 3% |
| 4 | 100 | 4 µs | 0.6 ms | 10% |
| 8 | 100 | 4 µs | 0.6 ms | 25% |
| 4 | 1,000 | 20 µs | 27 ms | 4% |

A write usually takes less time than an answer: about 0.15 ms at a budget of 100, and at 1,000, 1.5 ms for a row and up to 9 ms for a box. Widening takes about as long as writing a row, and under 1 µs if the box is already within the domain. With a known size, learning takes about a quarter longer, and the errors at a budget of 100 are 2%, 11% and 22%.

Those searches bound every column. **At large budgets, searches on one column of many are often slow,** since each crosses most of the buckets.

**One answer has no time limit, and the slowest take time that grows with the cube of the budget.** A box that crosses every bucket of a full histogram needs about as many merges as there are buckets. In the benchmark, one such `learn` takes 30 ms at a budget of 100, 0.7 s at 300 and 27 s at 1,000. A write in such a box takes as long, and now and then a single row's insert takes as long as one for the whole small part that it's in. A `set_budget` from 1,000 down to 1 can take seconds too. So with a large budget, don't make a query wait for any of them.

## What's proved

These hold for any domain, any number of columns and any series of calls.

**Calls**
- No call panics, and every call ends.
- A call that's refused changes nothing.
- While no size is known, an answer of 0 or more, for a box that reaches into the domain, is only refused for making too many records. It's always accepted if the total, plus 129 times the sum of its count and the remembered ones, is at most 2^53.
- Feedback that matches the prediction leaves every bucket as it was.
- Each accepted answer for a box that reaches into the domain is remembered, with its clipped box and what was predicted. Only the oldest is forgotten, when the memory is full, and only those that it contradicts become outdated.
- A run starts at each accepted answer that shows a change, and at no other. It lasts for as many answers as the memory holds. During it, `learn` skips the step in which an unexplored bucket makes up a gain or loss. What the total then does is only tested.
- An answer's fit always goes by what's now predicted for its box, unless the answer is outdated. Working out the fit and the support from that is only tested.
- Merging keeps the total exactly, whichever call asks for it.
- `set_budget` leaves any run alone, and the remembered answers apart from their fits. It leaves the buckets alone too if there's room for them.

**Writes and the size**
- A write that's accepted moves the total, and any known size, by exactly its count. One of 0 records changes nothing.
- An insert's records count for each bucket that's around its box, and for none that's apart from it, counting the buckets inside each. Giving earlier rows a bucket of their own removes no bucket, and leaves each with as many records within it, whatever calls came before. Both are proved of those steps, and not of the merges after them.
- If a bucket around a delete's box has enough records, counting the buckets inside it, every bucket outside it keeps its box and its count. That's proved of the delete up to where it merges buckets to fit the budget, and of the whole call if it leaves the budget with room. Beyond that, which buckets gain or lose a write's records is only tested.
- A write is refused just when its box has the wrong number of spans, its count is negative, it has records but no point of the domain, or it would take the total below 0 or past 2^53.
- A write moves the count of each remembered answer whose box contains its own, and outdates any other that it overlaps. An answer that's already outdated doesn't move, and one that would go below 0 or past 2^53 is outdated instead. A write leaves the counts behind the recent error, and any run, alone.
- While the size is known, the total equals it after every call, and each remembered answer that it rules out is outdated. Only writes, `set_size` and `clear_size` change it.
- While it's known, an answer of 0 to 2^53, for a box that reaches into the domain, is refused just when the size rules it out.
- `set_size` accepts just 0 to 2^53. It makes no bucket, leaves any run alone, and outdates only the answers that the size rules out. If there were any records, it leaves each bucket less than 1 from its share of the size.
- `clear_size` changes nothing else.

**Widening**
- It leaves the total exactly as it was. It leaves the size, the budget and any run alone too, and the remembered answers apart from their fits.
- After it's accepted, the domain holds every point of the old domain and of the box, and is the smallest box that does.
- A box that's empty, or already within the domain, is accepted and changes nothing, if it has the right number of spans. Any other with the right number is refused just when the new domain fails the check on its size that `Histogram.new` makes. That this check is at 10^300 points is only tested.
- With a budget above 1, every bucket that then has records lies within the old domain.
- If the budget has room, or the first bucket has no records of its own, each bucket that has records keeps its box, its count and the size of its own region. That predictions are then the same is only tested.

**Buckets**
- Any two nest or stay apart, and no two have the same box. The first one's box is the domain.
- Each `parent` is the smallest bucket around.
- Each bucket has a point of its own, which is in no bucket inside it.
- No count or prediction is negative, and there are never more buckets than the budget.
- The size of each bucket's own region, and how many of a box's points are in it, are counted exactly. Turning those into a prediction is only tested.

### Where the proofs stop
- **They stop at floats.** An estimate, and the change that a refit makes, are worked out in floats and then clamped to a range. So "no prediction is negative" and "no call panics" hold whatever the floats do. That the clamps never have to act is only tested.
- **They don't say that anything is learned.** A `learn` that only remembered its answers, or a `predict` that always said 0, would meet them. Nor do they say that the buckets come to agree with the remembered answers.
- **They don't say where a merge puts records.** Once the budget is full, an answer, a write or a widening can merge buckets anywhere in the domain, and so move predictions for other boxes.
- They don't say how long a call takes, or that there's enough memory for it.
- A budget or a memory below 1 is the caller's mistake, which panics at the call unless the caller's code is proved to avoid it.
- They rely on the claims of Stet's own `big` and std.
- This package has `must not panic`, but Stet doesn't carry that proof over to a program that imports it. Such a program can't put its calls of `learn` or `predict` under that line.

### What's only tested
- The counts that predictions give are compared with exact models, on an 8 by 8 grid and in three columns of any Int. The choice of which buckets merge is compared on the grid.
- While there's room in the budget, an answer of up to 10^12 is predicted exactly right after it's learned, even for a sliver of a huge domain, and whether or not the size is known. A write of up to 10^12 moves its box's prediction by its count, give or take 1.
- While there's room, what a write does to each point is compared with a model on the grid, including the order in which a delete takes from the buckets, and so is spreading a size over empty buckets. That a delete from a box that's predicted as 0 makes no bucket is tested there too. That records written one at a time to the same box are shared in proportion, and which buckets make up for an answer under a known size, are tested on examples.
- What widening does to each point is compared with a model on the grid, with and without room in the budget. Predictions are compared before and after it there, and in three columns of any Int.
- The values of support and the recent error are compared with a plain list of answers, in three columns. That an answer counts in full only if its count is predicted is tested for counts up to 2^53.
- How an answer's records are shared among the buckets, which domains and boxes are refused, and the default memory are tested on examples.
- In one column, a full histogram's total is compared with that of a copy that has room during a run, and with what it was before outside one. Records that nobody touches are checked to stay put while others change.
- That true answers come to agree is tested on drawn tables, in tight and huge domains. While there's room, a change that's taught a row at a time is compared with one step, point by point on the grid, and so is a count that goes up and down.
- How much a band that's repeated and refitted can take is tested on drawn bands. So is where rows that are inserted one at a time end up, against one insert of them all.
- That whole inserts, with their merges, leave keys, ranges and earlier loads their rows is tested on drawn mixes of rows, and on drawn loads with far calls between them.
- Accuracy with and without a known size, catching up when the records change, and how far the total drifts over long runs are tested on made-up tables.

The claims are on the calls in histogram.stet, on `insert` and `delete` in core/writing.stet, on `check` in core/streaks.stet, and in proved.stet. core/history.stet, core/points.stet, core/nesting.stet, core/regions.stet and core/tree.stet define their terms.
