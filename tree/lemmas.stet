// Facts about trees that proofs cite. Nothing here runs.

part of tree

// A tree's highest floor and lowest ceiling are those of observations that it holds.
proof fn summaries_are_exact<K: Ordered + Copy + Owned, V: Ordered + Copy + Owned>(
  tree: Tree<K, V>,
) {
  claim every seen: Observation<K, V> {
    if tree.holds(seen) and seen.is_floor() { is_at_least(tree.highest_floor(), seen.value) }
  }

  claim every seen: Observation<K, V> {
    if tree.holds(seen) and seen.is_ceiling() { is_at_most(tree.lowest_ceiling(), seen.value) }
  } by {
    // An importer's proof needs these steps if its values are lists of records.
    if tree is :branch(node) {
      rest = lower(ceiling_of(node.observation), node.right.lowest_ceiling())
      lower_is_no_higher(ceiling_of(node.observation), node.right.lowest_ceiling(), seen.value)
      lower_is_no_higher(node.left.lowest_ceiling(), rest, seen.value)
    }
  }

  claim if tree.highest_floor() is some(value) {
    any seen: Observation<K, V> { tree.holds(seen) and seen.is_floor() and seen.value == value }
  }

  claim if tree.lowest_ceiling() is some(value) {
    any seen: Observation<K, V> {
      tree.holds(seen) and seen.is_ceiling() and seen.value == value
    }
  }

  if tree is :branch(node) {
    summaries_are_exact(node.left)
    summaries_are_exact(node.right)
  }
}

// If either ceiling is at most a limit, so is the lower of the two.
proof fn lower_is_no_higher<V: Ordered + Copy + Owned>(a: V?, b: V?, limit: V) {
  require a == a, b == b, limit == limit
  claim if is_at_most(a, limit) or is_at_most(b, limit) { is_at_most(lower(a, b), limit) }
}

// An observation can only be in the part of a node that a search for it goes to.
proof fn only_one_part_can_hold<K: Ordered + Copy + Owned, V: Ordered + Copy + Owned>(
  node: Node<K, V>,
  sought: Observation<K, V>,
) {
  spec is_here = sought == node.observation
  spec is_left = sought.comes_before(node.observation)

  claim every seen: Observation<K, V> {
    if node.observation == seen { (seen == sought) == is_here }
  }

  claim every seen: Observation<K, V> {
    if node.left.holds(seen) and seen == sought { is_left and not is_here }
  }

  claim every seen: Observation<K, V> {
    if node.right.holds(seen) and seen == sought { not is_left and not is_here }
  }
}

// If `left`, `first`, `second` and `right` each come before the next, then either observation can
// stand between the two trees. For keys that hold a list, the prover needs this for a rotation.
proof fn order_carries_on<K: Ordered + Copy + Owned, V: Ordered + Copy + Owned>(
  left: Tree<K, V>,
  first: Observation<K, V>,
  second: Observation<K, V>,
  right: Tree<K, V>,
) {
  require are_in_order(left, first, :empty), are_in_order(:empty, second, right)
  require first.comes_before(second)
  claim are_in_order(left, first, right) and are_in_order(left, second, right)
}

// If observations have different ids from 1 to `last_id`, and none has the id `free`, then there
// are fewer than `last_id` of them.
internal proof fn a_free_id_leaves_room<K: Ordered + Copy + Owned, V: Ordered + Copy + Owned>(
  tree: Tree<K, V>,
  last_id: Int,
  free: Int,
) {
  require 1 <= free <= last_id
  require every seen: Observation<K, V> {
    if tree.holds(seen) { 1 <= seen.id <= last_id and seen.id != free }
  }

  require every a: Observation<K, V> {
    every b: Observation<K, V> {
      if tree.holds(a) and tree.holds(b) and a.id == b.id { a == b }
    }
  }

  claim tree.count() < last_id

  pigeonhole_in_range(tree.in_order(), seen => seen.id, 1, last_id + 1)
}
