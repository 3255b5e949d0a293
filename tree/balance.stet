// Makes nodes and takes them apart, and keeps the tree balanced as it does.

part of tree

// Whether two trees are near enough in height to be the sides of a node.
fn are_level<K: Ordered + Copy + Owned, V: Ordered + Copy + Owned>(
  left: Tree<K, V>,
  right: Tree<K, V>,
) -> Bool {
  (left.height() - right.height()).abs() <= 1
}

// Joins two trees whose heights differ by at most 2, and rotates them if it's as much as that.
fn balanced<K: Ordered + Copy + Owned, V: Ordered + Copy + Owned>(
  take left: Tree<K, V>,
  take middle: Observation<K, V>,
  take right: Tree<K, V>,
) -> Tree<K, V> {
  spec taller = max((old left).height(), (old right).height())
  spec gap = ((old left).height() - (old right).height()).abs()

  proved require are_in_order(left, middle, right), gap <= 2
  proved require left.count() + right.count() < max_id
  claim every seen: Observation<K, V> {
    result.holds(seen) == ((old left).holds(seen) or seen == old middle or (old right).holds(seen))
  }

  claim every seen: Observation<K, V> {
    if result.stores(seen) {
      (old left).stores(seen) or identical(seen, old middle) or (old right).stores(seen)
    }
  }

  claim result.count() == (old left).count() + 1 + (old right).count()
  claim result.height() == taller + 1 or (gap == 2 and result.height() == taller)

  if left.height() > right.height() + 1 {
    (outer, top, inner) = left.parts()

    // `top` can go above `right`. Without this step, an importer's proof needs a long search.
    proof order_carries_on(outer, top, middle, right)
    if outer.height() >= inner.height() { return joined(outer, top, joined(inner, middle, right)) }
    (before, pivot, after) = inner.parts()
    proof order_carries_on(outer, top, pivot, after)
    proof order_carries_on(before, pivot, middle, right)
    joined(joined(outer, top, before), pivot, joined(after, middle, right))
  } else if right.height() > left.height() + 1 {
    (inner, top, outer) = right.parts()

    // Likewise, `top` can go above `left`.
    proof order_carries_on(left, middle, top, outer)
    if outer.height() >= inner.height() { return joined(joined(left, middle, inner), top, outer) }
    (before, pivot, after) = inner.parts()
    proof order_carries_on(left, middle, pivot, after)
    proof order_carries_on(before, pivot, top, outer)
    joined(joined(left, middle, before), pivot, joined(after, top, outer))
  } else {
    joined(left, middle, right)
  }
}

// This is inline because `adding` makes a node at every level.
inline fn joined<K: Ordered + Copy + Owned, V: Ordered + Copy + Owned>(
  take left: Tree<K, V>,
  take observation: Observation<K, V>,
  take right: Tree<K, V>,
) -> Tree<K, V> {
  proved require are_in_order(left, observation, right)
  proved require (left.height() - right.height()).abs() <= 1
  proved require left.count() + right.count() < max_id
  claim every seen: Observation<K, V> {
    result.holds(seen)
      == ((old left).holds(seen) or seen == old observation or (old right).holds(seen))
  }

  claim every seen: Observation<K, V> {
    if result.stores(seen) {
      (old left).stores(seen) or identical(seen, old observation) or (old right).stores(seen)
    }
  }

  claim result.count() == (old left).count() + 1 + (old right).count()
  claim result.height() == max((old left).height(), (old right).height()) + 1

  (height, highest_floor, lowest_ceiling) = summary_of(left, observation, right)
  :branch(Node { left, observation, right, height, highest_floor, lowest_ceiling })
}

fn Tree.parts(take self) -> (Tree<K, V>, Observation<K, V>, Tree<K, V>) {
  :branch(node) = take self else panic("an empty tree has no parts")
  Node { left, observation, right, .. } = take node
  (left, observation, right)
}
