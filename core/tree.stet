// The buckets, and the few edits that may be made to them. What to edit is decided elsewhere.

import ./boxes { Span }
import ./nesting
import ./points { encloses, has_points, shared_points }
import ./records { Records }
import ./regions { kept_points_in, own_points_in }
import ./volume { Volume }

// Estimates are worked out in floats, which can't tell larger counts apart.
pub const max_records = 1 << 53

// A bucket's own region is its box without the boxes of the buckets nested in it. Its `count`
// records are taken to be spread evenly over that region, which is never empty.
pub type Bucket {
  pub readonly box: List<Span>,
  pub readonly count: Int,
  // The position of the smallest bucket around this one. Only the first bucket has none.
  pub readonly parent: Size?,
  internal own_volume: Volume,
  // What rounding has kept out of `count`. It's stored apart, so that it stays when only the count
  // is set. Other modules read and write the two together, as `Records`.
  internal fraction: F64 = 0.0,
}

pub Bucket is Equal

// The first bucket's box is the whole domain, and each bucket comes after its parent.
pub type Tree { pub readonly buckets: List<Bucket> }
  claim @buckets.size >= 1
  claim every bucket in @buckets { bucket.count >= 0 }
  claim every bucket in @buckets { bucket.box.size == @buckets[0].box.size }
  // An answer may take the total past the limit, until that's noticed and the answer is refused.
  claim @buckets.sum(bucket => bucket.count) <= 2 * max_records
  claim nesting.are_nested(@buckets)
  claim regions.have_exact_volumes(@buckets)

// The piece of one bucket's own region that lies in some box. `share` is its fraction of the
// region.
pub data Part { index: Size, volume: Volume, share: F64 }

pub fn Tree.new(domain: [Span]) -> Tree {
  proved require has_points(domain)
  claim result.buckets.size == 1 and result.exact_total() == 0 and result.domain() == domain

  root = Bucket { box: domain, count: 0, parent: none, own_volume: boxes.volume_of(domain) }
  proof points.widths_multiply(domain, domain)
  Tree { buckets: [root] }
}

pub fn Tree.domain(self) -> [Span] { @buckets[0].box }

pub spec fn Tree.exact_total(self) -> Int { @buckets.sum(bucket => bucket.count) }

pub fn Tree.total(self) -> Int {
  claim result == @exact_total()

  var total = 0
  for at, bucket in @buckets {
    // No count is negative, so the sum so far is within the limit on the total.
    invariant total == @buckets[..at].sum(earlier => earlier.count)

    // What's left to add can't be negative.
    proof sum_join(@buckets[..at + 1], @buckets[at + 1..], other => other.count)
    total += bucket.count
  }

  total
}

pub fn Tree.parent_of(self, index: Size) -> Size {
  proved require 1 <= index < @buckets.size
  claim result < index and @buckets[index].parent == result
  claim encloses(@buckets[result].box, @buckets[index].box)

  @buckets[index].parent else never
}

pub spec fn Tree.are_siblings(self, first: Int, second: Int) -> Bool {
  1 <= first < second < @buckets.size and @buckets[first].parent == @buckets[second].parent
}

// Says whether a list has only children of `parent` that come before `end`, in order.
pub spec fn Tree.are_children(self, list: [Size], parent: Int, end: Int) -> Bool {
  end <= @buckets.size
    and (every at in 0..list.size { 1 <= list[at] < end and @buckets[list[at]].parent == parent })
    and every later in 0..list.size {
      every earlier in 0..later { list[earlier] < list[later] }
    }
}

// Returns the positions of each bucket's children, in order.
pub fn Tree.children(self) -> List<List<Size>> {
  claim every parent in 0..result.size { @are_children(result[parent], parent, @buckets.size) }

  var children = List.filled(@buckets.size, List<Size>())
  for index in 1..@buckets.size {
    invariant every parent in 0..children.size { @are_children(children[parent], parent, index) }

    children[@parent_of(index)].push(index)
  }

  children
}

// Returns how much of each bucket's own region is in `box`.
fn Tree.own_volumes_in(self, box: [Span]) -> List<Volume> {
  proved require box.size == @domain().size
  claim result.size == @buckets.size
  claim every index in 0..result.size {
    result[index].value() == own_points_in(@buckets, index, box)
  }

  var volumes = @buckets.map(bucket => boxes.shared_volume(bucket.box, box))
  for index, bucket in @buckets {
    invariant every at in 0..index {
      volumes[at].value() == kept_points_in(@buckets, at, index, box)
    }

    invariant every at in index..volumes.size {
      volumes[at].value() == shared_points(@buckets[at].box, box)
    }

    proof nesting.parent_is_right(@buckets, index)
    prove every at in 0..index {
      kept_points_in(@buckets, at, index + 1, box)
        == kept_points_in(@buckets, at, index, box)
          - if bucket.parent == at { volumes[index].value() } else { 0 }
    } by {
      regions.loses_each_child(@buckets, at, index, box)
    }

    // Most buckets are apart from the box, and skipping them was measured to be faster.
    if volumes[index].is_empty() { continue }

    // A bucket's children come after it, so its volume is still that of its whole box.
    if bucket.parent is some(parent) { volumes[parent] = volumes[parent].minus(volumes[index]) }
  }

  volumes
}

pub spec fn Tree.is_part_of(self, part: Part, box: [Span]) -> Bool {
  part.index < @buckets.size and 0 < part.volume.value() == own_points_in(@buckets, part.index, box)
}

pub spec fn are_in_order(parts: [Part]) -> Bool {
  every later in 0..parts.size {
    every earlier in 0..later { parts[earlier].index < parts[later].index }
  }
}

// Divides a box among the buckets' own regions. The parts are in the buckets' order.
pub fn Tree.parts(self, box: [Span]) -> List<Part> {
  proved require box.size == @domain().size
  claim if @is_within_domain(box) { result.size >= 1 }
  claim every part in result { @is_part_of(part, box) }
  claim are_in_order(result)
  claim every index in 0..@buckets.size {
    if own_points_in(@buckets, index, box) > 0 { result.any(part => part.index == index) }
  }

  proof if @is_within_domain(box) { regions.has_an_owner(@buckets, box) }
  volumes = @own_volumes_in(box)
  var parts = List<Part>()
  for index, volume in volumes {
    invariant every part in parts { part.index < index and @is_part_of(part, box) }

    invariant every at in 0..index {
      if own_points_in(@buckets, at, box) > 0 { parts.any(part => part.index == at) }
    }

    if volume.is_empty() { continue }
    share = volume.fraction_of(@buckets[index].own_volume)
    parts.push(Part { index, volume, share })
  }

  parts
}

// Says whether a part is all of its bucket's own region. Its share can round to 1 when it isn't.
pub fn Tree.is_whole(self, part: Part) -> Bool {
  proved require part.index < @buckets.size
  claim result == (part.volume.value() == @buckets[part.index].own_volume.value())

  proof part.volume.equals_by_value(@buckets[part.index].own_volume)
  part.volume == @buckets[part.index].own_volume
}

pub fn Tree.estimate_of(self, part: Part) -> F64 {
  proved require part.index < @buckets.size

  F64(@buckets[part.index].count) * part.share
}

pub fn Tree.estimate(self, parts: [Part]) -> F64 {
  proved require every part in parts { part.index < @buckets.size }

  parts.sum(part => @estimate_of(part))
}

// Returns the estimate for a box, rounded to a whole number.
pub fn Tree.predict(self, box: [Span]) -> Size {
  proved require box.size == @domain().size

  // Each part is proved to be no more than its region, so an estimate is between 0 and the total.
  // The prover can't follow that through floats, so refitting.tests checks it before this clamp.
  @estimate(@parts(box)).round().to_int_clamped(0, max_records)
}

// Says whether each bucket before `end` has as much of `box` in its own region in both trees.
pub spec fn Tree.starts_like(self, other: Tree, end: Int, box: [Span]) -> Bool {
  end <= min(@buckets.size, other.buckets.size) and every at in 0..end {
    own_points_in(@buckets, at, box) == own_points_in(other.buckets, at, box)
  }
}

// Says whether each bucket before `end` has the same box, count and volume in both trees.
pub spec fn Tree.counts_like(self, other: Tree, end: Int) -> Bool {
  end <= min(@buckets.size, other.buckets.size)
    and every at in 0..end { has_same_contents(@buckets[at], other.buckets[at]) }
}

// Counts the records of the buckets that are within `box`.
pub spec fn Tree.records_within(self, box: [Span]) -> Int { records_among(@buckets, box) }

pub spec fn records_among(buckets: [Bucket], box: [Span]) -> Int {
  buckets.sum(bucket => if encloses(box, bucket.box) { bucket.count } else { 0 })
}

pub spec fn Tree.has_bucket(self, box: [Span]) -> Bool {
  any bucket in @buckets { identical(bucket.box, box) }
}

// Says whether this has each of `other`'s buckets, with as many records within it.
pub spec fn Tree.refines(self, other: Tree) -> Bool {
  every box: List<Span> {
    if other.has_bucket(box) {
      @has_bucket(box) and @records_within(box) == other.records_within(box)
    }
  }
}

// Says whether this has each of `other`'s buckets that isn't within `box`, with as many records in
// as large a region.
pub spec fn Tree.is_like_outside(self, other: Tree, box: [Span]) -> Bool {
  every theirs in other.buckets {
    encloses(box, theirs.box) or any ours in @buckets { has_same_contents(ours, theirs) }
  }
}

pub proof fn likeness_outside_carries(first: Tree, second: Tree, third: Tree, box: [Span]) {
  about second.is_like_outside(first, box), third.is_like_outside(second, box)
  claim if second.is_like_outside(first, box) and third.is_like_outside(second, box) {
    third.is_like_outside(first, box)
  }
}

// Says whether two trees differ in nothing but their counts.
pub spec fn Tree.has_same_regions(self, other: Tree) -> Bool {
  nesting.have_same_layout(other.buckets, @buckets)
    and every at, bucket in @buckets { identical(bucket.own_volume, other.buckets[at].own_volume) }
}

// Returns a bucket's count, and what that would be if records could be split.
pub fn Tree.records_of(self, index: Size) -> Records {
  proved require index < @buckets.size

  count = @buckets[index].count
  Records { count, unrounded: max(F64(count) + @buckets[index].fraction, 0.0) }
}

pub fn Tree.set_records(edit self, index: Size, records: Records) {
  proved require index < @buckets.size and records.count >= 0
  proved require @exact_total() - @buckets[index].count + records.count <= 2 * max_records
  claim @has_new_count(old self, index, records.count)

  @buckets[index].count = records.count
  @buckets[index].fraction = records.fraction()
  proof regions.same_layout_keeps_volumes(old @buckets, @buckets)
}

// The bucket keeps the fraction that it had.
pub fn Tree.set_count(edit self, index: Size, count: Int) {
  proved require index < @buckets.size and count >= 0
  proved require @exact_total() - @buckets[index].count + count <= 2 * max_records
  claim @has_new_count(old self, index, count)

  @buckets[index].count = count
  proof regions.same_layout_keeps_volumes(old @buckets, @buckets)
}

// Says whether this is `before` with another count for the bucket at `index`.
pub spec fn Tree.has_new_count(self, before: Tree, index: Size, count: Int) -> Bool {
  index < @buckets.size == before.buckets.size
    and @buckets[index].count == count
    and @exact_total() == before.exact_total() - before.buckets[index].count + count
    and identical(@buckets[index].own_volume, before.buckets[index].own_volume)
    and @domain() == before.domain()
    and (every box: List<Span> { @starts_like(before, @buckets.size, box) })
    and @counts_like(before, index)
    and @has_same_regions(before)
}

pub fn Tree.counts(self) -> List<Int> { @buckets.map(bucket => bucket.count) }

pub fn Tree.set_counts(edit self, counts: [Int]) {
  proved require counts.size == @buckets.size and counts.sum() <= 2 * max_records
  proved require every count in counts { count >= 0 }
  claim @exact_total() == counts.sum() and @has_same_regions(old self)
  claim every at, bucket in @buckets { bucket.count == counts[at] }

  for at, edit bucket in @buckets { bucket.count = counts[at] }
  proof regions.same_layout_keeps_volumes(old @buckets, @buckets)
}

// Returns how much of a bucket's own region is in `box`, which has to be within the bucket's box.
pub fn Tree.own_volume_in(self, index: Size, box: [Span]) -> Volume {
  proved require index < @buckets.size and encloses(@buckets[index].box, box)
  claim result.value() == own_points_in(@buckets, index, box)

  // Taking each child's points from the whole box leaves those of the own region.
  proof regions.starts_with_whole_box(@buckets, index, box)
  proof regions.ends_with_own_region(@buckets, index, box)
  var left = boxes.volume_of(box)
  for at, bucket in @buckets[index + 1..] {
    invariant left.value() == kept_points_in(@buckets, index, index + 1 + at, box)

    proof regions.loses_each_child(@buckets, index, index + 1 + at, box)
    if bucket.parent == index { left = left.minus(boxes.shared_volume(bucket.box, box)) }
  }

  left
}

pub proof fn Tree.has_at_most_own_volume(self, index: Size, box: [Span]) {
  require index < @buckets.size, box.size == @domain().size

  spec own = @buckets[index].own_volume.value()
  claim 0 < own and own_points_in(@buckets, index, box) <= own
  claim if encloses(box, @buckets[index].box) { own_points_in(@buckets, index, box) == own }

  regions.volume_is_exact(@buckets, index)
}

pub spec fn Tree.is_within_domain(self, box: [Span]) -> Bool {
  has_points(box) and encloses(@domain(), box)
}

pub spec fn Tree.has_place_for(self, box: [Span]) -> Bool {
  every bucket in @buckets { points.nest_or_stay_apart(bucket.box, box) }
}

// Finds a bucket that keeps `box` from being one. No bucket around the one that's found crosses it.
pub fn Tree.find_crossing(self, box: [Span]) -> Size? {
  require box.size == @domain().size
  claim (result is none) == @has_place_for(box)
  claim if result is some(index) {
    index < @buckets.size and not points.nest_or_stay_apart(@buckets[index].box, box)
  }

  @buckets.find_where(bucket => boxes.cross(bucket.box, box))
}

// Returns the position of the smallest bucket around a box that's within the domain.
pub fn Tree.smallest_around(self, box: [Span]) -> Size {
  require box.size == @domain().size
  claim result < @buckets.size

  for index in reverse 1..@buckets.size {
    if boxes.contains(@buckets[index].box, box) { return index }
  }

  0
}

// Makes a new bucket inside `parent`, and moves `records` from the parent to it. It goes right
// after its parent, and adopts the parent's children that are inside it.
pub fn Tree.carve(edit self, parent: Size, box: [Span], records: Records) {
  proved require parent < @buckets.size and 0 <= records.count <= @buckets[parent].count
  proved require @has_place_for(box) and encloses(@buckets[parent].box, box)
  proved require 0 < own_points_in(@buckets, parent, box) < @buckets[parent].own_volume.value()
  claim @buckets.size == old @buckets.size + 1 and @exact_total() == (old self).exact_total()
  claim @buckets[parent].count == old @buckets[parent].count - records.count
  claim @domain() == (old self).domain() and @buckets[parent].box == old @buckets[parent].box
  claim every other: List<Span> { @starts_like(old self, parent, other) }
  claim @counts_like(old self, parent) and @is_like_outside(old self, @buckets[parent].box)
  claim @refines(old self)

  // The parent loses as many points as the hole gets, and all of them are in the hole.
  spec taken = own_points_in(old @buckets, parent, box)
  claim @buckets[parent].own_volume.value() == (old @buckets)[parent].own_volume.value() - taken
  claim every outer: List<Span> {
    if encloses(outer, box) {
      own_points_in(@buckets, parent, outer) == own_points_in(old @buckets, parent, outer) - taken
    }
  }

  spec before = @buckets
  proof regions.is_not_inside_later(before, parent, box)
  prove every at in 0..before.size {
    if before[at].parent is some(around) { around < at }
  }

  own_volume = @own_volume_in(parent, box)
  hole = parent + 1
  for done, edit bucket in @buckets {
    invariant every at in 0..done {
      has_same_contents(@buckets[at], before[at])
        and @buckets[at].parent == nesting.parent_after_carving(before[at], parent, box)
    }

    around = bucket.parent else continue
    if around > parent {
      bucket.parent = around + 1
    } else if around == parent and boxes.contains(box, bucket.box) {
      bucket.parent = hole
    }
  }

  fraction = records.fraction()
  @buckets[parent].count -= records.count
  @buckets[parent].fraction -= fraction
  @buckets[parent].own_volume = @buckets[parent].own_volume.minus(own_volume)
  @buckets.insert(hole, Bucket { box, count: records.count, parent, own_volume, fraction })

  proof nesting.carving_keeps_nesting(before, @buckets, parent, box)
  proof regions.carving_keeps_volumes(before, @buckets, parent, box)
  prove every other: List<Span> {
    every at in 0..parent {
      own_points_in(@buckets, at, other) == own_points_in(before, at, other)
    }
  } by {
    regions.carving_keeps_other_region(before, @buckets, parent, box, at, other)
  }

  prove every outer: List<Span> {
    if encloses(outer, box) {
      own_points_in(@buckets, parent, outer) == own_points_in(before, parent, outer) - taken
    }
  } by {
    regions.carving_divides_region(before, @buckets, parent, box, outer)
  }

  // Records only move from the parent to the hole, and each old bucket is around both or neither.
  prove every around: List<Span> {
    if (old self).has_bucket(around) {
      encloses(around, box) == encloses(around, before[parent].box)
    }
  }

  prove every around: List<Span> {
    if (old self).has_bucket(around) {
      @records_within(around) == (old self).records_within(around)
    }
  }
}

spec fn has_same_contents(a: Bucket, b: Bucket) -> Bool {
  identical(a.box, b.box) and a.count == b.count and identical(a.own_volume, b.own_volume)
}

// Merges a bucket into its parent, which gets its records, its region and its children.
pub fn Tree.fold(edit self, index: Size) {
  proved require 1 <= index < @buckets.size
  claim @buckets.size == old @buckets.size - 1 and @exact_total() == (old self).exact_total()
  claim @domain() == (old self).domain()
  claim every box: List<Span> {
    if (old self).has_place_for(box) { @has_place_for(box) }
  }

  // Only the parent's contents change.
  spec before = old @buckets
  spec heir = before[index].parent else 0
  claim every at in 0..index { at == heir or identical(@buckets[at], before[at]) }
  claim every at in index..@buckets.size { has_same_contents(@buckets[at], before[at + 1]) }
  claim @buckets[heir].box == before[heir].box
  claim @buckets[heir].count == before[heir].count + before[index].count
  claim @buckets[heir].own_volume.value()
    == before[heir].own_volume.value() + before[index].own_volume.value()
  claim every box: List<Span> {
    own_points_in(@buckets, heir, box)
      == own_points_in(before, heir, box) + own_points_in(before, index, box)
  }

  prove every at in 0..before.size {
    if before[at].parent is some(around) { around < at }
  }

  parent = @parent_of(index)
  folded = @buckets.remove(index)
  @buckets[parent].count += folded.count
  @buckets[parent].fraction += folded.fraction
  @buckets[parent].own_volume = @buckets[parent].own_volume.plus(folded.own_volume)
  for edit bucket in @buckets {
    around = bucket.parent else continue
    if around == index {
      bucket.parent = parent
    } else if around > index {
      bucket.parent = around - 1
    }
  }

  proof nesting.folding_keeps_nesting(before, @buckets, index, parent)
  proof regions.folding_keeps_volumes(before, @buckets, index, parent)
  prove every box: List<Span> {
    own_points_in(@buckets, parent, box)
      == own_points_in(before, parent, box) + own_points_in(before, index, box)
  } by {
    regions.folding_joins_regions(before, @buckets, index, parent, box)
  }
}

// Puts a new, empty first bucket around all the others. Its own region is what `domain` adds.
pub fn Tree.surround(edit self, domain: [Span]) {
  proved require encloses(domain, @domain()) and not encloses(@domain(), domain)
  claim @domain() == domain and @exact_total() == (old self).exact_total()
  claim @is_empty_bucket_around(old self) and @buckets[1].parent == 0

  spec before = @buckets
  prove every at in 0..before.size {
    if before[at].parent is some(around) { around < at }
  }

  own_volume = boxes.volume_of(domain).minus(boxes.volume_of(@domain()))
  for edit bucket in @buckets {
    bucket.parent = if bucket.parent is some(around) { around + 1 } else { 0 }
  }

  @buckets.insert(0, Bucket { box: domain, count: 0, parent: none, own_volume })

  proof nesting.surrounding_keeps_nesting(before, @buckets)
  proof regions.surrounding_keeps_volumes(before, @buckets)
}

// Says whether this has a first bucket with no records, and then just the buckets of `inner`.
pub spec fn Tree.is_empty_bucket_around(self, inner: Tree) -> Bool {
  @buckets.size == inner.buckets.size + 1
    and @buckets[0].count == 0
    and every at in 1..@buckets.size { has_same_contents(@buckets[at], inner.buckets[at - 1]) }
}

// Says whether each bucket that has records is within `box`.
pub spec fn Tree.is_empty_outside(self, box: [Span]) -> Bool {
  every bucket in @buckets { bucket.count == 0 or encloses(box, bucket.box) }
}

// Says whether each of `other`'s buckets that has records is here too, with as many records in as
// large a region.
pub spec fn Tree.has_records_of(self, other: Tree) -> Bool {
  every theirs in other.buckets {
    theirs.count == 0 or any ours in @buckets { has_same_contents(ours, theirs) }
  }
}
