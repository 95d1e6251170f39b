// The buckets, and the few edits that may be made to them. What to edit is decided elsewhere.

import ./boxes { Span }
import ./volume { Volume }

// A bucket's own region is its box without the boxes of the buckets nested in it. Its `count`
// records are taken to be spread evenly over that region, which is never empty.
pub type Bucket {
  pub readonly box: List<Span>,
  pub readonly count: Int,
  // The position of the smallest bucket around this one. Only the first bucket has none.
  pub readonly parent: Size?,
  internal own_volume: Volume,
}

pub Bucket is Equal

// The first bucket's box is the whole domain, and each bucket comes after its parent.
pub type Tree { pub readonly buckets: List<Bucket> }
  claim @buckets.size >= 1
  claim every index, bucket in @buckets {
    if bucket.parent is some(parent) { parent < index } else { index == 0 }
  }

  claim every bucket in @buckets { bucket.count >= 0 }
  claim every bucket in @buckets { bucket.box.size == @buckets[0].box.size }
  claim every a in @buckets {
    every b in @buckets { not boxes.cross(a.box, b.box) }
  }

// The piece of one bucket's own region that lies in some box. `share` is its fraction of the
// region.
pub data Part { index: Size, volume: Volume, share: F64 }

pub fn Tree.new(domain: [Span]) -> Tree {
  claim result.buckets.size == 1 and result.exact_total() == 0

  root = Bucket { box: domain, count: 0, parent: none, own_volume: boxes.volume_of(domain) }
  Tree { buckets: [root] }
}

pub fn Tree.domain(self) -> [Span] { @buckets[0].box }

pub spec fn Tree.exact_total(self) -> Int { @buckets.sum(bucket => bucket.count) }

pub fn Tree.total(self) -> Int {
  claim result == @exact_total()

  @buckets.sum(bucket => bucket.count)
}

pub fn Tree.parent_of(self, index: Size) -> Size {
  require index >= 1
  claim result < index and @buckets[index].parent == result

  @buckets[index].parent else panic("only the first bucket has no parent")
}

// Returns the positions of each bucket's children, in order.
pub fn Tree.children(self) -> List<List<Size>> {
  var children = List.filled(@buckets.size, List<Size>())
  for index in 1..@buckets.size { children[@parent_of(index)].push(index) }
  children
}

// Divides a box among the buckets' own regions. The parts are in the buckets' order.
pub fn Tree.parts(self, box: [Span]) -> List<Part> {
  var volumes = @buckets.map(bucket => boxes.shared_volume(bucket.box, box))
  for index, bucket in @buckets {
    // A bucket's children come after it, so its volume is still that of its whole box.
    if bucket.parent is some(parent) { volumes[parent] = volumes[parent].minus(volumes[index]) }
  }

  var parts = List<Part>()
  for index, volume in volumes {
    if volume.is_empty() { continue }
    share = volume.fraction_of(@buckets[index].own_volume)
    parts.push(Part { index, volume, share })
  }

  parts
}

// Says whether a part is all of its bucket's own region. Its share can round to 1 when it isn't.
pub fn Tree.is_whole(self, part: Part) -> Bool { part.volume == @buckets[part.index].own_volume }

pub fn Tree.estimate_of(self, part: Part) -> F64 { F64(@buckets[part.index].count) * part.share }

pub fn Tree.estimate(self, parts: [Part]) -> F64 { parts.sum(part => @estimate_of(part)) }

pub fn Tree.set_count(edit self, index: Size, count: Int) {
  proved require count >= 0
  claim @buckets.size == old @buckets.size and @buckets[index].count == count

  @buckets[index].count = count
}

// Returns how much of a bucket's own region is in `box`, which has to be within the bucket's box.
pub fn Tree.own_volume_in(self, index: Size, box: [Span]) -> Volume {
  var left = boxes.volume_of(box)
  for bucket in @buckets[index + 1..] {
    if bucket.parent == index { left = left.minus(boxes.shared_volume(bucket.box, box)) }
  }

  left
}

pub spec fn Tree.has_place_for(self, box: [Span]) -> Bool {
  box.size == @domain().size and every bucket in @buckets { not boxes.cross(bucket.box, box) }
}

// Finds a bucket that keeps `box` from being one. No bucket around the one that's found crosses it.
pub fn Tree.find_crossing(self, box: [Span]) -> Size? {
  require box.size == @domain().size
  claim (result is none) == @has_place_for(box)

  @buckets.find_where(bucket => boxes.cross(bucket.box, box))
}

// Makes a new bucket inside `parent`, and moves `count` of the parent's records to it. It goes
// right after its parent, and adopts the parent's children that are inside it.
pub fn Tree.carve(edit self, parent: Size, take box: List<Span>, count: Int) {
  proved require parent < @buckets.size and 0 <= count <= @buckets[parent].count
  proved require @has_place_for(box)
  claim @buckets.size == old @buckets.size + 1 and @exact_total() == (old self).exact_total()
  claim @buckets[parent].count == old @buckets[parent].count - count

  own_volume = @own_volume_in(parent, box)
  hole = parent + 1
  for edit bucket in @buckets {
    around = bucket.parent else continue
    if around > parent {
      bucket.parent = around + 1
    } else if around == parent and boxes.contains(box, bucket.box) {
      bucket.parent = hole
    }
  }

  @buckets[parent].count -= count
  @buckets[parent].own_volume = @buckets[parent].own_volume.minus(own_volume)
  @buckets.insert(hole, Bucket { box, count, parent, own_volume })
}

// Merges a bucket into its parent, which gets its records, its region and its children.
pub fn Tree.fold(edit self, index: Size) {
  proved require 1 <= index < @buckets.size
  claim @buckets.size == old @buckets.size - 1 and @exact_total() == (old self).exact_total()

  parent = @parent_of(index)
  folded = @buckets.remove(index)
  @buckets[parent].count += folded.count
  @buckets[parent].own_volume = @buckets[parent].own_volume.plus(folded.own_volume)
  for edit bucket in @buckets {
    around = bucket.parent else continue
    if around == index {
      bucket.parent = parent
    } else if around > index {
      bucket.parent = around - 1
    }
  }
}
