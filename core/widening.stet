// How the buckets take in a wider domain, within the budget.

import ./boxes { Span }
import ./merging
import ./points { encloses }
import ./tree { Tree }

pub fn widen(edit tree: Tree, domain: [Span], budget: Int) {
  require budget >= 1
  proved require encloses(domain, tree.domain()) and not encloses(tree.domain(), domain)

  if tree.buckets[0].count == 0 or budget == 1 {
    // The first bucket grows, since it has no records to spread, or there can't be another.
    tree.surround(domain)
    tree.fold(1)
  } else {
    // Merging afterward could fold the old first bucket into the new one, and fill the new part.
    merging.shrink_to(edit tree, budget - 1)
    tree.surround(domain)
  }
}
