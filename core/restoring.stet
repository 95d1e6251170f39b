// How a full histogram keeps its total from drifting while no size is known.

import ./boxes { Span }
import ./history { Answer }
import ./tree { Tree, max_records }

// A bucket is unexplored if the answers' shares of its own region add up to less than this.
const explored_share = 0.5

// Brings the total back to `total`, as far as one unexplored bucket around `box` can make up the
// difference.
//
// Once the budget is full, refits and merges keep spilling records into the large buckets around
// the searches. No answer bears on those, so nothing else would ever take the records out again. A
// loss has to be given back too, or the answers' ups and downs would drain such a bucket.
pub fn restore_total(edit tree: Tree, total: Int, box: [Span], answers: [Answer]) {
  proved require 0 <= total <= max_records and tree.exact_total() <= max_records
  proved require tree.is_within_domain(box)
  proved require every answer in answers { answer.is_within(tree.domain()) }
  claim tree.domain() == (old tree).domain()

  spec learned = (old tree).exact_total()
  claim min(total, learned) <= tree.exact_total() <= max(total, learned)

  index = fullest_unexplored(tree, around: box, answers) else return
  tree.set_count(index, max(tree.buckets[index].count + total - tree.total(), 0))
}

// Returns none if no such bucket has any records.
fn fullest_unexplored(tree: Tree, around: [Span], answers: [Answer]) -> Size? {
  proved require around.size == tree.domain().size
  proved require every answer in answers { answer.is_within(tree.domain()) }
  claim if result is some(index) { index < tree.buckets.size }

  var fullest: Size? = none, most = 0
  for index, bucket in tree.buckets {
    if bucket.count <= most or not boxes.contains(bucket.box, around) { continue }
    if searched_share(tree, index, answers) >= explored_share { continue }
    fullest = index
    most = bucket.count
  }

  fullest
}

// Adds up the answers' shares of a bucket's own region. A box that's repeated only counts once.
fn searched_share(tree: Tree, index: Size, answers: [Answer]) -> F64 {
  proved require index < tree.buckets.size
  proved require every answer in answers { answer.is_within(tree.domain()) }

  bucket = tree.buckets[index]
  var seen = Set<List<Span>>(), share = 0.0
  for answer in answers {
    if not seen.add(answer.box) { continue }
    searched = tree.own_volume_in(index, boxes.intersection(bucket.box, answer.box))
    share += searched.fraction_of(bucket.own_volume)
  }

  share
}
