// Plays a query planner. It runs searches on a table, passes each one's count to a histogram, and
// then draws where the rows really are beside where the histogram thinks they are.

import histogram { Histogram, Span }
import ./sample { Sample, top }

const rows = 20_000
const shades = " .:-=+*#%@"
const picture_width = 40
const picture_height = 20

fn main() {
  var sample = Sample.new(columns: 2, rows, seed: 3)
  var histogram = Histogram.new(sample.domain, budget: 100, memory: 100)
  histogram.learn(sample.domain, rows)

  Console.print("searches  buckets  typical error")
  for searches in 1..=500 {
    box = sample.next_search()
    histogram.learn(box, sample.count(box))
    if searches is 5 | 25 | 100 | 200 | 500 { print_progress(histogram, searches) }
  }

  Console.print("\n{"The table".pad_end(picture_width + 3)}The histogram")
  for y in reverse 0..picture_height {
    var truth = "", guess = ""
    for x in 0..picture_width {
      cell = [slice(x, picture_width), slice(y, picture_height)]
      truth.add(shade(sample.count(cell)))
      guess.add(shade(histogram.predict(cell).count))
    }

    Console.print("|{truth}| |{guess}|")
  }

  Console.print("")
  typical = sample.next_search()
  print_prediction(histogram, sample, "A typical search", typical)
  print_prediction(histogram, sample, "A quiet corner", [Span { high: 99 }, Span { high: 99 }])
}

fn print_progress(histogram: Histogram, searches: Int) {
  error = histogram.recent_error() else return
  buckets = histogram.buckets().size
  factor = "{error.typical_factor.to_fixed(2)}x"
  Console.print("{"{searches}".pad_start(8)}{"{buckets}".pad_start(9)}{factor.pad_start(15)}")
}

fn print_prediction(histogram: Histogram, sample: Sample, name: Str, box: [Span]) {
  prediction = histogram.predict(box)
  support = prediction.support.to_fixed(1)
  Console.print(
    "{name}: predicted {prediction.count} with support {support}, and found {sample.count(box)}"
  )
}

// Returns one of `count` equal slices of a column.
fn slice(index: Int, count: Int) -> Span {
  width = (top + 1) / count
  Span { low: index * width, high: (index + 1) * width - 1 }
}

// The square root lets thin edges show beside dense centers, and the darkest shade has no limit.
fn shade(count: Int) -> Str {
  level = min((count / 5).isqrt(), shades.size - 1)
  shades[level..level + 1]
}
