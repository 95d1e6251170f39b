// Makes room by merging the buckets that are most alike.
//
// The cost of a merge is how many records it misplaces: the sum, over the regions that it joins, of
// how far each one's estimate moves. So buckets of equal density merge for nothing.

import ./apportion { portion_of }
import ./boxes { Span }
import ./nesting
import ./points { encloses }
import ./records { Records }
import ./regions { own_points_in }
import ./tree { Tree }

// A bucket's own region, or a piece of one.
data Region { count: F64, volume: F64 }

pub fn shrink_to(edit tree: Tree, budget: Int) {
  require budget >= 1
  claim tree.buckets.size == min(old tree.buckets.size, budget)
  claim tree.exact_total() == (old tree).exact_total()
  claim tree.domain() == (old tree).domain()
  claim if old tree.buckets.size <= budget { identical(tree, old tree) }

  while tree.buckets.size > budget {
    decreases tree.buckets.size

    regions = tree.buckets.map(bucket => Region {
      count: F64(bucket.count),
      volume: bucket.own_volume.to_float(),
    })

    fold = cheapest_fold(tree, regions)
    if cheapest_join(tree, regions, below: fold.cost) is some(join) {
      apply_join(edit tree, join)
    } else {
      tree.fold(fold.index)
    }
  }
}

data Fold { index: Size, cost: F64 }

// Finds the bucket that's most like its parent.
fn cheapest_fold(tree: Tree, regions: [Region]) -> Fold {
  require tree.buckets.size >= 2, regions.size == tree.buckets.size
  claim 1 <= result.index < tree.buckets.size

  var best = Fold { index: 1, cost: F64.infinity() }
  for index in 1..tree.buckets.size {
    cost = merge_cost([regions[index], regions[tree.parent_of(index)]])
    if cost < best.cost { best = Fold { index, cost } }
  }

  best
}

// Two siblings that become one bucket, whose box is the smallest around both. That box can take in
// a gap, which is a piece of their parent's own region.
data Join { first: Size, second: Size, box: List<Span>, gap_count: Int, cost: F64 }

spec fn can_apply(tree: Tree, join: Join) -> Bool {
  tree.are_siblings(join.first, join.second)
    and tree.buckets[join.first].parent is some(parent)
    and parent < join.first
    and 0 <= join.gap_count <= tree.buckets[parent].count
    and tree.has_place_for(join.box)
    and encloses(tree.buckets[parent].box, join.box)
    and encloses(join.box, tree.buckets[join.first].box)
    and own_points_in(tree.buckets, parent, join.box) < tree.buckets[parent].own_volume.value()
}

// Finds the neighbors that are most alike, if joining them costs less than `below`.
fn cheapest_join(tree: Tree, regions: [Region], below: F64) -> Join? {
  require regions.size == tree.buckets.size
  claim if result is some(join) { can_apply(tree, join) }

  var best: Join? = none, limit = below
  for siblings in tree.children() {
    for (first, second) in nearest_alike(tree, regions, siblings, below) {
      if merge_cost([regions[first], regions[second]]) >= limit { continue }

      // Most joins are blocked, and looking at just the siblings is the quickest way to find out.
      box = boxes.hull(tree.buckets[first].box, tree.buckets[second].box)
      if siblings.any(sibling => boxes.cross(tree.buckets[sibling].box, box)) { continue }

      join = plan_join(tree, regions, first, second, box) else continue
      if join.cost < limit {
        limit = join.cost
        best = join
      }
    }
  }

  best
}

data Neighbor { at: Size, distance: F64 }

// Pairs each sibling with the nearest of those that are alike enough to join for less than `below`.
// Planning a join looks at every bucket, so planning one for every pair would take cubic time.
fn nearest_alike(
  tree: Tree,
  regions: [Region],
  siblings: [Size],
  below: F64,
) -> List<(Size, Size)> {
  require regions.size == tree.buckets.size
  proved require every j in 0..siblings.size {
    every i in 0..j { tree.are_siblings(siblings[i], siblings[j]) }
  }

  claim every pair in result { tree.are_siblings(pair.0, pair.1) }

  var nearest = List<Neighbor?>.filled(siblings.size, none)
  for j, second in siblings {
    invariant nearest.size == siblings.size and name_others(nearest)

    for i, first in siblings[..j] {
      // A gap could only add to this cost.
      if merge_cost([regions[first], regions[second]]) >= below { continue }
      distance = boxes.space_between(tree.buckets[first].box, tree.buckets[second].box)
      keep_nearer(edit nearest[i], Neighbor { at: j, distance })
      keep_nearer(edit nearest[j], Neighbor { at: i, distance })
    }
  }

  var pairs = List<(Size, Size)>()
  for i, neighbor in nearest {
    j = neighbor?.at else continue
    is_repeat = j < i and nearest[j]?.at == i
    if not is_repeat { pairs.push((siblings[min(i, j)], siblings[max(i, j)])) }
  }

  pairs
}

spec fn name_others(nearest: [Neighbor?]) -> Bool {
  every i in 0..nearest.size {
    if nearest[i] is some(neighbor) { neighbor.at < nearest.size and neighbor.at != i }
  }
}

fn keep_nearer(edit nearest: Neighbor?, other: Neighbor) {
  if other.distance < (nearest?.distance else F64.infinity()) { nearest = other }
}

// Returns none if the joined box would cross a bucket, or leave the parent no region of its own.
fn plan_join(
  tree: Tree,
  regions: [Region],
  first: Size,
  second: Size,
  take box: List<Span>,
) -> Join? {
  require regions.size == tree.buckets.size
  proved require tree.are_siblings(first, second)
  proved require box == boxes.hull(tree.buckets[first].box, tree.buckets[second].box)
  claim if result is some(join) { can_apply(tree, join) }

  if tree.find_crossing(box) is not none { return none }

  parent = tree.parent_of(first)
  proof nesting.parent_is_right(tree.buckets, second)
  gap_volume = tree.own_volume_in(parent, box)
  proof gap_volume.equals_by_value(tree.buckets[parent].own_volume)
  proof tree.has_at_most_own_volume(parent, box)
  if gap_volume == tree.buckets[parent].own_volume { return none }

  share = gap_volume.fraction_of(tree.buckets[parent].own_volume)
  gap = Region { count: regions[parent].count * share, volume: gap_volume.to_float() }
  cost = merge_cost([regions[first], regions[second], gap])
  Join { first, second, box, gap_count: portion_of(tree.buckets[parent].count, share), cost }
}

fn apply_join(edit tree: Tree, join: Join) {
  proved require can_apply(tree, join)
  claim tree.buckets.size == old tree.buckets.size - 1
    and tree.exact_total() == (old tree).exact_total()
  claim tree.domain() == (old tree).domain()

  parent = tree.parent_of(join.first)
  count = tree.buckets[join.first].count + tree.buckets[join.second].count + join.gap_count

  // The siblings go first. Carving first could make a bucket that has no region of its own.
  proof tree.has_at_most_own_volume(join.second, join.box)
  tree.fold(join.second)
  proof tree.has_at_most_own_volume(join.first, join.box)
  tree.fold(join.first)
  tree.carve(parent, join.box, Records.whole(count))
}

fn merge_cost(regions: [Region]) -> F64 {
  density = regions.sum(region => region.count) / regions.sum(region => region.volume)
  regions.sum(region => (region.count - density * region.volume).abs())
}
