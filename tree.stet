// An AVL tree of observations, in the order of `Observation.comes_before`.
//
// It keeps every observation, even one that stronger ones make redundant. Each node knows the
// highest floor and the lowest ceiling in its subtree, so a search follows a single path down.
//
// This file adds, finds, removes and lists observations. The other jobs are in tree/, where
// specs.stet and lemmas.stet are only for proofs, and never run.
//
// A user's release that has any claim proves most of these again, for its own keys and values. That
// takes a longer search if they hold lists or arrays, so some steps are here only for those types.
// slow/importer_types.sh tries them.

part tree/balance, tree/summaries, tree/bounds, tree/opponents, tree/specs, tree/lemmas

import ./ids { max_id }
import ./observation { Observation, is_by_key_and_age, joining_keeps_order }

internal type Tree<K: Ordered + Copy + Owned, V: Ordered + Copy + Owned> =
  | empty
  | branch(Node<K, V>)

internal type Node<K: Ordered + Copy + Owned, V: Ordered + Copy + Owned> {
  left: Tree<K, V>,
  observation: Observation<K, V>,
  right: Tree<K, V>,
  height: Size,
  highest_floor: V?,
  lowest_ceiling: V?,
}
  claim are_in_order(@left, @observation, @right)
  claim @height == max(@left.height(), @right.height()) + 1
  claim (@left.height() - @right.height()).abs() <= 1
  claim @highest_floor
    == higher(higher(@left.highest_floor(), floor_of(@observation)), @right.highest_floor())
  claim @lowest_ceiling
    == lower(@left.lowest_ceiling(), lower(ceiling_of(@observation), @right.lowest_ceiling()))

// Returns the tree with one more observation, whose id mustn't be in it yet.
internal fn Tree.adding(take self, take added: Observation<K, V>) -> Tree<K, V> {
  proved require every seen: Observation<K, V> {
    if @holds(seen) { seen.id != added.id }
  }

  proved require added.is_ordered(), @count() < max_id
  claim every seen: Observation<K, V> {
    result.holds(seen) == ((old self).holds(seen) or seen == old added)
  }

  claim every seen: Observation<K, V> {
    if result.stores(seen) { (old self).stores(seen) or identical(seen, old added) }
  }

  claim result.count() == (old self).count() + 1
  claim 0 <= result.height() - (old self).height() <= 1

  if self is :empty { return joined(:empty, added, :empty) }
  (left, observation, right) = @parts()
  if added.comes_before(observation) {
    balanced(left.adding(added), observation, right)
  } else {
    balanced(left, observation, right.adding(added))
  }
}

internal fn Tree.has(self, sought: Observation<K, V>) -> Bool {
  claim result == @holds(sought)

  // Equal floats needn't be identical, as 0.0 and -0.0 aren't.
  claim every seen: Observation<K, V> {
    if seen == sought { result == @holds(seen) }
  }

  :branch(node) = self else return false
  if sought == node.observation { return true }
  if sought.comes_before(node.observation) { node.left.has(sought) } else { node.right.has(sought) }
}

// Returns the tree's own observation that equals `sought`, which may have the other sign of a zero.
//
// `has` makes the same search, but doesn't call this. It would be slower, even if this lent the
// observation and didn't copy it. And nearly every claim is written with `has`, so their proofs
// would all have to deal with `stores` too, which makes them much longer searches.
internal fn Tree.find(self, sought: Observation<K, V>) -> Observation<K, V>? {
  claim (result is not none) == @holds(sought)
  claim if result is some(found) { found == sought and @stores(found) }

  :branch(node) = self else return none
  if sought == node.observation { return node.observation }
  if sought.comes_before(node.observation) {
    node.left.find(sought)
  } else {
    node.right.find(sought)
  }
}

// Takes out an observation, and returns whether it was there. It edits the nodes above that one in
// place, which is much faster than making them again.
internal fn Tree.remove(edit self, removed: Observation<K, V>) -> Bool {
  proved require @count() <= max_id
  claim result == (old self).holds(removed)
  claim every seen: Observation<K, V> {
    @holds(seen) == ((old self).holds(seen) and seen != removed)
  }

  claim every seen: Observation<K, V> {
    if @stores(seen) { (old self).stores(seen) }
  }

  claim @count() == (old self).count() - Int(result)
  claim 0 <= (old self).height() - @height() <= 1
  claim result or identical(self, old self)

  :branch(node) = edit self else return false

  // An importer's proof needs this step if its keys are lists or arrays of floats.
  proof only_one_part_can_hold(node, removed)
  if removed == node.observation {
    self = replace(edit self, :empty).without_top()
    return true
  }

  was_held = if removed.comes_before(node.observation) {
    node.left.remove(removed)
  } else {
    node.right.remove(removed)
  }

  if not was_held { return false }

  // The node's claims don't hold again until one of these is done, so no helper can be given it.
  if are_level(node.left, node.right) {
    (node.height, node.highest_floor, node.lowest_ceiling) =
      summary_of(node.left, node.observation, node.right)
  } else {
    self =
      balanced(replace(edit node.left, :empty), node.observation, replace(edit node.right, :empty))
  }

  true
}

// Returns a tree without the observation at its top, whose place goes to the next one in order.
inline fn Tree.without_top(take self) -> Tree<K, V> {
  proved require self is :branch(_), @count() <= max_id
  claim if (old self) is :branch(node) {
    every seen: Observation<K, V> {
      result.holds(seen) == (node.left.holds(seen) or node.right.holds(seen))
    }
  }

  claim every seen: Observation<K, V> {
    if result.stores(seen) { (old self).stores(seen) }
  }

  claim result.count() == (old self).count() - 1
  claim 0 <= (old self).height() - result.height() <= 1

  (left, _, right) = @parts()
  if right is :empty { return left }
  (successor, rest) = right.split_first()
  balanced(left, successor, rest)
}

// Returns the first observation of a tree that isn't empty, and a tree of the others.
fn Tree.split_first(take self) -> (Observation<K, V>, Tree<K, V>) {
  proved require self is :branch(_), @count() <= max_id
  claim every seen: Observation<K, V> {
    (old self).holds(seen) == (seen == result.0 or result.1.holds(seen))
  }

  claim every seen: Observation<K, V> {
    if result.1.holds(seen) { result.0.comes_before(seen) }
  }

  claim every seen: Observation<K, V> {
    if result.1.stores(seen) { (old self).stores(seen) }
  }

  claim (old self).holds(result.0) and (old self).stores(result.0)
  claim result.1.count() == (old self).count() - 1
  claim 0 <= (old self).height() - result.1.height() <= 1

  (left, observation, right) = @parts()
  if left is :empty { return (observation, right) }
  (first, rest) = left.split_first()

  // An importer's proof needs this step if its keys are lists of lists.
  proof order_carries_on(:empty, first, observation, right)
  (first, balanced(rest, observation, right))
}

// Pushes a copy of each observation, in order.
internal fn Tree.append_to(self, edit list: List<Observation<K, V>>) {
  claim identical(list, old list + @in_order())

  :branch(node) = self else return
  node.left.append_to(edit list)
  list.push(node.observation)
  node.right.append_to(edit list)
}
