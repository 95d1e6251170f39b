// The last few answers, and what was predicted for each before it was learned.

import ./boxes { Span }

pub data Answer { box: List<Span>, count: Int, predicted: Int }

// The oldest answer is first.
pub type History { capacity: Int, answers: List<Answer> }
  claim @answers.size <= @capacity and @capacity >= 1

// A factor says how many times too high or too low a prediction was, so 1 is perfect. It treats a
// count of 0 as 1. This is often called the q-error.
pub data RecentError {
  answers: Int,         // How many answers this covers.
  mean_records: F64,    // The mean number of records that a prediction was off by.
  typical_factor: F64,  // The geometric mean of the factors.
  worst_factor: F64,
}

pub fn History.new(capacity: Int) -> History {
  require capacity >= 1

  History { capacity, answers: [] }
}

pub fn History.record(edit self, take answer: Answer) {
  if @answers.size == @capacity { _ = @answers.remove(0) }
  @answers.push(answer)
}

pub fn History.recent_error(self) -> RecentError? {
  factors = @answers.map(answer => answer.error_factor())
  worst_factor = try factors.max_by(factor => factor)
  size = F64(@answers.size)
  RecentError {
    answers: @answers.size,
    mean_records: @answers.sum(answer => F64((answer.predicted - answer.count).abs())) / size,
    typical_factor: (factors.sum(factor => factor.ln()) / size).exp(),
    worst_factor,
  }
}

fn Answer.error_factor(self) -> F64 {
  count = F64(max(@count, 1))
  predicted = F64(max(@predicted, 1))
  max(count, predicted) / min(count, predicted)
}
