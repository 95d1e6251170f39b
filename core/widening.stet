// How the buckets take in a wider domain, within the budget.

import ./boxes { Span }
import ./merging
import ./nesting
import ./points { encloses }
import ./tree { Tree }

pub fn widen(edit tree: Tree, domain: [Span], budget: Int) {
  require budget >= 1
  proved require encloses(domain, tree.domain()) and not encloses(tree.domain(), domain)
  proved require tree.buckets.size <= budget
  claim tree.domain() == domain and tree.exact_total() == (old tree).exact_total()
  claim tree.buckets.size <= budget
  claim if budget > 1 { tree.is_empty_outside((old tree).domain()) }
  claim if old tree.buckets.size < budget or (old tree).buckets[0].count == 0 {
    tree.has_records_of(old tree)
  }

  if tree.buckets[0].count == 0 or budget == 1 {
    // The first bucket grows, since it has no records to spread, or there can't be another.
    prove every at, bucket in tree.buckets { encloses(tree.domain(), bucket.box) } by {
      nesting.first_encloses(tree.buckets, at)
    }

    tree.surround(domain)
    tree.fold(1)
  } else {
    // Merging afterward could fold the old first bucket into the new one, and fill the new area.
    merging.shrink_to(edit tree, budget - 1)
    prove every at, bucket in tree.buckets { encloses(tree.domain(), bucket.box) } by {
      nesting.first_encloses(tree.buckets, at)
    }

    tree.surround(domain)
  }
}
