// What's done when a search is mispredicted again, though an earlier answer told its count.
//
// With a full budget, the buckets that were carved for a box may be merged back, and then its next
// answer finds the same error. If that were taught as a new one, each repeat would move the total
// again. So the rest of each bucket makes up for it, and the box may be left out of the refits.

import ./boxes { Span }
import ./tree { Tree }

// An error is mostly repeated if an earlier answer told more than this share of it.
const mostly = 0.5

// The share of a wrong prediction's error that an earlier answer for the same box already told.
pub data Repeat { share: F64 }

pub const first_time = Repeat { share: 0.0 }

// The box was `predicted`, and has `count` records. The earlier answer said `earlier`.
pub fn Repeat.new(predicted: Size, count: Size, earlier: Size) -> Repeat {
  Repeat { share: (F64(predicted - earlier) / F64(predicted - count)).clamp(0.0, 1.0) }
}

// Says whether the rest of a bucket makes up for all that its part of the box gains or loses.
pub fn Repeat.is_whole(self) -> Bool { @share == 1.0 }

// Returns how much the rest of a bucket gains when its part of the box loses `lost` records.
pub fn Repeat.made_up(self, lost: F64) -> F64 { @share * lost }

// Says whether a box that has just been taught `count` has to be left out of the refits.
//
// If there was no room to carve all of it, refitting it makes the carved pieces make up for the
// others. Once those are merged back, each repeat would have moved the total after all.
pub fn Repeat.is_stuck(self, tree: Tree, box: [Span], count: Int) -> Bool {
  proved require box.size == tree.domain().size

  @share > mostly and tree.predict(box) != count
}
