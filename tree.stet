// An AVL tree of observations, in the order of `Observation.comes_before`.
//
// It keeps every observation, even one that stronger ones make redundant. Each node knows the
// highest floor and the lowest ceiling in its subtree, so a search follows a single path down.
//
// A user's release that has any claim proves most of these again, for its own keys and values. That
// takes a longer search if they hold lists or arrays, so some steps are here only for those types.
// slow/importer_types.sh tries them.

import ./ids { max_id }
import ./observation { Observation, is_by_key_and_age, joining_keeps_order }

internal type Tree<K: Ordered + Copy + Owned, V: Ordered + Copy + Owned> =
  | empty
  | branch(Node<K, V>)

internal type Node<K: Ordered + Copy + Owned, V: Ordered + Copy + Owned> {
  left: Tree<K, V>,
  observation: Observation<K, V>,
  right: Tree<K, V>,
  height: Size,
  highest_floor: V?,
  lowest_ceiling: V?,
}
  claim are_in_order(@left, @observation, @right)
  claim @height == max(@left.height(), @right.height()) + 1
  claim (@left.height() - @right.height()).abs() <= 1
  claim @highest_floor
    == higher(higher(@left.highest_floor(), floor_of(@observation)), @right.highest_floor())
  claim @lowest_ceiling
    == lower(@left.lowest_ceiling(), lower(ceiling_of(@observation), @right.lowest_ceiling()))

// Whether an observation is anywhere in the tree. Unlike `has`, it doesn't rely on their order.
internal spec fn Tree.holds(self, seen: Observation<K, V>) -> Bool {
  claim if result { seen.is_ordered() }

  self is :branch(node)
    and (node.left.holds(seen) or node.observation == seen or node.right.holds(seen))
}

// Like `holds`, but it tells apart observations that are only equal, as those with 0.0 and -0.0
// are.
internal spec fn Tree.stores(self, seen: Observation<K, V>) -> Bool {
  claim if result { @holds(seen) }

  self is :branch(node)
    and (node.left.stores(seen) or identical(node.observation, seen) or node.right.stores(seen))
}

internal spec fn Tree.count(self) -> Int {
  claim result >= @height()

  // So even the largest tree is at most 113 levels deep, and it's safe to recurse down it.
  claim result + 1 >= (1 << (@height() / 2))

  if self is :branch(node) { node.left.count() + 1 + node.right.count() } else { 0 }
}

spec fn Tree.in_order(self) -> [Observation<K, V>] {
  claim result.size == @count()
  claim every seen: Observation<K, V> { result.has(seen) == @holds(seen) }
  claim is_by_key_and_age(result)

  :branch(node) = self else return []
  prove every seen in node.left.in_order() { node.left.holds(seen) }
  prove every seen in node.right.in_order() { node.right.holds(seen) }

  // An importer's proof needs this step if its keys are arrays of floats.
  proof joining_keeps_order(node.left.in_order(), node.observation, node.right.in_order())
  node.left.in_order() + [node.observation] + node.right.in_order()
}

spec fn are_in_order<K: Ordered + Copy + Owned, V: Ordered + Copy + Owned>(
  left: Tree<K, V>,
  middle: Observation<K, V>,
  right: Tree<K, V>,
) -> Bool {
  middle.is_ordered()
    and (every seen: Observation<K, V> {
      if left.holds(seen) { seen.comes_before(middle) }
    })
    and every seen: Observation<K, V> {
      if right.holds(seen) { middle.comes_before(seen) }
    }
}

// Returns the tree with one more observation, whose id mustn't be in it yet.
internal fn Tree.adding(take self, take added: Observation<K, V>) -> Tree<K, V> {
  proved require every seen: Observation<K, V> {
    if @holds(seen) { seen.id != added.id }
  }

  proved require added.is_ordered(), @count() < max_id
  claim every seen: Observation<K, V> {
    result.holds(seen) == ((old self).holds(seen) or seen == old added)
  }

  claim every seen: Observation<K, V> {
    if result.stores(seen) { (old self).stores(seen) or identical(seen, old added) }
  }

  claim result.count() == (old self).count() + 1
  claim 0 <= result.height() - (old self).height() <= 1

  if self is :empty { return joined(:empty, added, :empty) }
  (left, observation, right) = @parts()
  if added.comes_before(observation) {
    balanced(left.adding(added), observation, right)
  } else {
    balanced(left, observation, right.adding(added))
  }
}

internal fn Tree.has(self, sought: Observation<K, V>) -> Bool {
  claim result == @holds(sought)

  // Equal floats needn't be identical, as 0.0 and -0.0 aren't.
  claim every seen: Observation<K, V> {
    if seen == sought { result == @holds(seen) }
  }

  :branch(node) = self else return false
  if sought == node.observation { return true }
  if sought.comes_before(node.observation) { node.left.has(sought) } else { node.right.has(sought) }
}

// Returns the tree's own observation that equals `sought`.
internal fn Tree.find(self, sought: Observation<K, V>) -> Observation<K, V>? {
  claim (result is not none) == @holds(sought)
  claim if result is some(found) { found == sought and @stores(found) }

  :branch(node) = self else return none
  if sought == node.observation { return node.observation }
  if sought.comes_before(node.observation) {
    node.left.find(sought)
  } else {
    node.right.find(sought)
  }
}

// Takes out an observation, and returns whether it was there. It edits the nodes above that one in
// place, which is much faster than making them again.
internal fn Tree.remove(edit self, removed: Observation<K, V>) -> Bool {
  proved require @count() <= max_id
  claim result == (old self).holds(removed)
  claim every seen: Observation<K, V> {
    @holds(seen) == ((old self).holds(seen) and seen != removed)
  }

  claim every seen: Observation<K, V> {
    if @stores(seen) { (old self).stores(seen) }
  }

  claim @count() == (old self).count() - Int(result)
  claim 0 <= (old self).height() - @height() <= 1
  claim result or identical(self, old self)

  if edit self is :branch(node) {
    // An importer's proof needs this step if its keys are lists or arrays of floats.
    proof only_one_part_can_hold(node, removed)
    if removed == node.observation {
      (left, _, right) = replace(edit self, :empty).parts()
      if right is :empty {
        self = left
      } else {
        (successor, rest) = right.split_first()
        self = balanced(left, successor, rest)
      }

      return true
    }

    was_held = if removed.comes_before(node.observation) {
      node.left.remove(removed)
    } else {
      node.right.remove(removed)
    }

    if not was_held { return false }
    if (node.left.height() - node.right.height()).abs() > 1 {
      self = balanced(
        replace(edit node.left, :empty),
        node.observation,
        replace(edit node.right, :empty),
      )
    } else {
      (node.height, node.highest_floor, node.lowest_ceiling) =
        summary_of(node.left, node.observation, node.right)
    }

    return true
  }

  false
}

// Returns the first observation of a tree that isn't empty, and a tree of the others.
fn Tree.split_first(take self) -> (Observation<K, V>, Tree<K, V>) {
  proved require self is :branch(_), @count() <= max_id
  claim every seen: Observation<K, V> {
    (old self).holds(seen) == (seen == result.0 or result.1.holds(seen))
  }

  claim every seen: Observation<K, V> {
    if result.1.holds(seen) { result.0.comes_before(seen) }
  }

  claim every seen: Observation<K, V> {
    if result.1.stores(seen) { (old self).stores(seen) }
  }

  claim (old self).holds(result.0) and (old self).stores(result.0)
  claim result.1.count() == (old self).count() - 1
  claim 0 <= (old self).height() - result.1.height() <= 1

  (left, observation, right) = @parts()
  if left is :empty { return (observation, right) }
  (first, rest) = left.split_first()

  // An importer's proof needs this step if its keys are lists of lists.
  proof order_carries_on(:empty, first, observation, right)
  (first, balanced(rest, observation, right))
}

// Returns the highest value of any floor at `key` or a smaller key.
internal fn Tree.lower_bound(self, key: K) -> V? {
  proved require key == key
  claim every seen: Observation<K, V> {
    if @holds(seen) and seen.is_floor() and seen.key <= key { is_at_least(result, seen.value) }
  }

  claim if result is some(bound) {
    any seen: Observation<K, V> {
      @holds(seen) and seen.is_floor() and seen.key <= key and seen.value == bound
    }
  }

  :branch(node) = self else return none
  proof summaries_are_exact(node.left)
  if key < node.observation.key { return node.left.lower_bound(key) }
  higher(higher(node.left.highest_floor(), floor_of(node.observation)), node.right.lower_bound(key))
}

// Returns the lowest value of any ceiling at `key` or a larger key.
internal fn Tree.upper_bound(self, key: K) -> V? {
  proved require key == key
  claim every seen: Observation<K, V> {
    if @holds(seen) and seen.is_ceiling() and seen.key >= key { is_below(result, seen.value, true) }
  }

  claim if result is some(bound) {
    any seen: Observation<K, V> {
      @holds(seen) and seen.is_ceiling() and seen.key >= key and seen.value == bound
    }
  }

  :branch(node) = self else return none
  proof summaries_are_exact(node.right)
  if key > node.observation.key { return node.right.upper_bound(key) }
  lower(
    node.left.upper_bound(key),
    lower(ceiling_of(node.observation), node.right.lowest_ceiling()),
  )
}

// Returns the first floor whose value is at least `limit`.
internal fn Tree.first_floor(self, limit: V) -> Observation<K, V>? {
  claim if result is some(found) { @holds(found) and found.is_floor() and found.value >= limit }
  claim every seen: Observation<K, V> {
    if @holds(seen) and seen.is_floor() and seen.value >= limit {
      result is some(found) and found.key <= seen.key
    }
  }

  :branch(node) = self else return none
  proof summaries_are_exact(node.left)
  if is_at_least(node.left.highest_floor(), limit) { return node.left.first_floor(limit) }
  if is_at_least(floor_of(node.observation), limit) { return node.observation }
  node.right.first_floor(limit)
}

// Returns the last ceiling whose value is below `limit`, or equal to it if that's allowed.
internal fn Tree.last_ceiling(self, limit: V, or_equal: Bool) -> Observation<K, V>? {
  claim if result is some(found) {
    @holds(found) and is_below(ceiling_of(found), limit, or_equal)
  }

  claim every seen: Observation<K, V> {
    if @holds(seen) and is_below(ceiling_of(seen), limit, or_equal) {
      result is some(found) and found.key >= seen.key
    }
  }

  :branch(node) = self else return none
  proof summaries_are_exact(node.right)
  if is_below(node.right.lowest_ceiling(), limit, or_equal) {
    return node.right.last_ceiling(limit, or_equal)
  }

  if is_below(ceiling_of(node.observation), limit, or_equal) { return node.observation }
  node.left.last_ceiling(limit, or_equal)
}

// Pushes a copy of each observation, in order.
internal fn Tree.append_to(self, edit list: List<Observation<K, V>>) {
  claim identical(list, old list + @in_order())

  :branch(node) = self else return
  node.left.append_to(edit list)
  list.push(node.observation)
  node.right.append_to(edit list)
}

// Pushes, in order, a copy of each floor at `key` or a smaller key whose value is above `limit`.
internal fn Tree.append_floors_above(self, key: K, limit: V, edit list: List<Observation<K, V>>) {
  proved require key == key, limit == limit
  claim identical(list, old list + @floors_above(key, limit))

  :branch(node) = self else return
  if not is_above(node.highest_floor, limit) { return }
  node.left.append_floors_above(key, limit, edit list)

  // If this key is too large, so are all those to its right.
  spec later = node.right.floors_above(key, limit)
  prove if not later.is_empty() { node.right.holds(later[0]) and node.observation.key <= key }
  if node.observation.key > key { return }
  if is_above(floor_of(node.observation), limit) { list.push(node.observation) }
  node.right.append_floors_above(key, limit, edit list)
}

// Pushes, in order, a copy of each ceiling at `key` or a larger key whose value is below `limit`.
internal fn Tree.append_ceilings_below(self, key: K, limit: V, edit list: List<Observation<K, V>>) {
  proved require key == key, limit == limit
  claim identical(list, old list + @ceilings_below(key, limit))

  :branch(node) = self else return
  if not is_below(node.lowest_ceiling, limit, or_equal: false) { return }

  // If this key is too small, so are all those to its left.
  spec earlier = node.left.ceilings_below(key, limit)
  prove if not earlier.is_empty() { node.left.holds(earlier[0]) and node.observation.key >= key }
  if node.observation.key >= key {
    node.left.append_ceilings_below(key, limit, edit list)
    if is_below(ceiling_of(node.observation), limit, or_equal: false) {
      list.push(node.observation)
    }
  }

  node.right.append_ceilings_below(key, limit, edit list)
}

// What `append_floors_above` pushes, found by looking at every node.
internal spec fn Tree.floors_above(self, key: K, limit: V) -> [Observation<K, V>] {
  require key == key, limit == limit
  claim every seen: Observation<K, V> {
    result.has(seen) == (@holds(seen) and is_floor_above(seen, key, limit))
  }

  claim every seen in result { @holds(seen) and is_floor_above(seen, key, limit) }
  claim is_by_key_and_age(result)
  claim result.is_empty() or is_above(@highest_floor(), limit)

  :branch(node) = self else return []
  left = node.left.floors_above(key, limit)
  right = node.right.floors_above(key, limit)
  proof joining_keeps_order(left, node.observation, right)
  if is_floor_above(node.observation, key, limit) {
    left + [node.observation] + right
  } else {
    left + right
  }
}

// What `append_ceilings_below` pushes, found by looking at every node.
internal spec fn Tree.ceilings_below(self, key: K, limit: V) -> [Observation<K, V>] {
  require key == key, limit == limit
  claim every seen: Observation<K, V> {
    result.has(seen) == (@holds(seen) and is_ceiling_below(seen, key, limit))
  }

  claim every seen in result { @holds(seen) and is_ceiling_below(seen, key, limit) }
  claim is_by_key_and_age(result)
  claim result.is_empty() or is_below(@lowest_ceiling(), limit, or_equal: false)

  :branch(node) = self else return []
  left = node.left.ceilings_below(key, limit)
  right = node.right.ceilings_below(key, limit)
  proof joining_keeps_order(left, node.observation, right)
  if is_ceiling_below(node.observation, key, limit) {
    left + [node.observation] + right
  } else {
    left + right
  }
}

spec fn is_floor_above<K: Ordered, V: Ordered>(seen: Observation<K, V>, key: K, limit: V) -> Bool {
  seen.is_floor() and seen.key <= key and seen.value > limit
}

spec fn is_ceiling_below<K: Ordered, V: Ordered>(
  seen: Observation<K, V>,
  key: K,
  limit: V,
) -> Bool {
  seen.is_ceiling() and seen.key >= key and seen.value < limit
}

fn Tree.height(self) -> Size {
  if self is :branch(node) { node.height } else { 0 }
}

fn Tree.highest_floor(self) -> V? {
  if self is :branch(node) { node.highest_floor } else { none }
}

fn Tree.lowest_ceiling(self) -> V? {
  if self is :branch(node) { node.lowest_ceiling } else { none }
}

// Joins two trees whose heights differ by at most 2, and rotates them if it's as much as that.
fn balanced<K: Ordered + Copy + Owned, V: Ordered + Copy + Owned>(
  take left: Tree<K, V>,
  take middle: Observation<K, V>,
  take right: Tree<K, V>,
) -> Tree<K, V> {
  spec taller = max((old left).height(), (old right).height())
  spec gap = ((old left).height() - (old right).height()).abs()

  proved require are_in_order(left, middle, right), gap <= 2
  proved require left.count() + right.count() < max_id
  claim every seen: Observation<K, V> {
    result.holds(seen) == ((old left).holds(seen) or seen == old middle or (old right).holds(seen))
  }

  claim every seen: Observation<K, V> {
    if result.stores(seen) {
      (old left).stores(seen) or identical(seen, old middle) or (old right).stores(seen)
    }
  }

  claim result.count() == (old left).count() + 1 + (old right).count()
  claim result.height() == taller + 1 or (gap == 2 and result.height() == taller)

  if left.height() > right.height() + 1 {
    (outer, top, inner) = left.parts()

    // `top` can go above `right`. Without this step, an importer's proof needs a long search.
    proof order_carries_on(outer, top, middle, right)
    if outer.height() >= inner.height() { return joined(outer, top, joined(inner, middle, right)) }
    (before, pivot, after) = inner.parts()
    proof order_carries_on(outer, top, pivot, after)
    proof order_carries_on(before, pivot, middle, right)
    joined(joined(outer, top, before), pivot, joined(after, middle, right))
  } else if right.height() > left.height() + 1 {
    (inner, top, outer) = right.parts()

    // Likewise, `top` can go above `left`.
    proof order_carries_on(left, middle, top, outer)
    if outer.height() >= inner.height() { return joined(joined(left, middle, inner), top, outer) }
    (before, pivot, after) = inner.parts()
    proof order_carries_on(left, middle, pivot, after)
    proof order_carries_on(before, pivot, top, outer)
    joined(joined(left, middle, before), pivot, joined(after, top, outer))
  } else {
    joined(left, middle, right)
  }
}

// This is inline because `adding` makes a node at every level.
inline fn joined<K: Ordered + Copy + Owned, V: Ordered + Copy + Owned>(
  take left: Tree<K, V>,
  take observation: Observation<K, V>,
  take right: Tree<K, V>,
) -> Tree<K, V> {
  proved require are_in_order(left, observation, right)
  proved require (left.height() - right.height()).abs() <= 1
  proved require left.count() + right.count() < max_id
  claim every seen: Observation<K, V> {
    result.holds(seen)
      == ((old left).holds(seen) or seen == old observation or (old right).holds(seen))
  }

  claim every seen: Observation<K, V> {
    if result.stores(seen) {
      (old left).stores(seen) or identical(seen, old observation) or (old right).stores(seen)
    }
  }

  claim result.count() == (old left).count() + 1 + (old right).count()
  claim result.height() == max((old left).height(), (old right).height()) + 1

  (height, highest_floor, lowest_ceiling) = summary_of(left, observation, right)
  :branch(Node { left, observation, right, height, highest_floor, lowest_ceiling })
}

// Returns the height, the highest floor and the lowest ceiling of a node with these parts.
inline fn summary_of<K: Ordered + Copy + Owned, V: Ordered + Copy + Owned>(
  left: Tree<K, V>,
  middle: Observation<K, V>,
  right: Tree<K, V>,
) -> (Size, V?, V?) {
  (
    max(left.height(), right.height()) + 1,
    higher(higher(left.highest_floor(), floor_of(middle)), right.highest_floor()),
    lower(left.lowest_ceiling(), lower(ceiling_of(middle), right.lowest_ceiling())),
  )
}

fn Tree.parts(take self) -> (Tree<K, V>, Observation<K, V>, Tree<K, V>) {
  :branch(node) = take self else panic("an empty tree has no parts")
  Node { left, observation, right, .. } = take node
  (left, observation, right)
}

fn floor_of<K, V: Copy>(observation: Observation<K, V>) -> V? {
  if observation.is_floor() { observation.value } else { none }
}

fn ceiling_of<K, V: Copy>(observation: Observation<K, V>) -> V? {
  if observation.is_ceiling() { observation.value } else { none }
}

fn higher<V: Ordered>(take a: V?, take b: V?) -> V? {
  if a is some(first) and (b is none or (b is some(second) and first >= second)) { a } else { b }
}

fn lower<V: Ordered>(take a: V?, take b: V?) -> V? {
  if a is some(first) and (b is none or (b is some(second) and first <= second)) { a } else { b }
}

fn is_at_least<V: Ordered>(floor: V?, limit: V) -> Bool { floor is some(value) and value >= limit }

fn is_above<V: Ordered>(floor: V?, limit: V) -> Bool { floor is some(value) and value > limit }

fn is_below<V: Ordered>(ceiling: V?, limit: V, or_equal: Bool) -> Bool {
  ceiling is some(value) and (value < limit or (or_equal and value == limit))
}

// A tree's highest floor and lowest ceiling are those of observations that it holds.
proof fn summaries_are_exact<K: Ordered + Copy + Owned, V: Ordered + Copy + Owned>(
  tree: Tree<K, V>,
) {
  claim every seen: Observation<K, V> {
    if tree.holds(seen) and seen.is_floor() { is_at_least(tree.highest_floor(), seen.value) }
  }

  claim every seen: Observation<K, V> {
    if tree.holds(seen) and seen.is_ceiling() { is_below(tree.lowest_ceiling(), seen.value, true) }
  }

  claim if tree.highest_floor() is some(value) {
    any seen: Observation<K, V> { tree.holds(seen) and seen.is_floor() and seen.value == value }
  }

  claim if tree.lowest_ceiling() is some(value) {
    any seen: Observation<K, V> {
      tree.holds(seen) and seen.is_ceiling() and seen.value == value
    }
  }

  if tree is :branch(node) {
    summaries_are_exact(node.left)
    summaries_are_exact(node.right)
  }
}

// An observation can only be in the part of a node that a search for it goes to.
proof fn only_one_part_can_hold<K: Ordered + Copy + Owned, V: Ordered + Copy + Owned>(
  node: Node<K, V>,
  sought: Observation<K, V>,
) {
  spec is_here = sought == node.observation
  spec is_left = sought.comes_before(node.observation)

  claim every seen: Observation<K, V> {
    if node.observation == seen { (seen == sought) == is_here }
  }

  claim every seen: Observation<K, V> {
    if node.left.holds(seen) and seen == sought { is_left and not is_here }
  }

  claim every seen: Observation<K, V> {
    if node.right.holds(seen) and seen == sought { not is_left and not is_here }
  }
}

// If `left`, `first`, `second` and `right` each come before the next, then either observation can
// stand between the two trees. For keys that hold a list, the prover needs this for a rotation.
proof fn order_carries_on<K: Ordered + Copy + Owned, V: Ordered + Copy + Owned>(
  left: Tree<K, V>,
  first: Observation<K, V>,
  second: Observation<K, V>,
  right: Tree<K, V>,
) {
  require are_in_order(left, first, :empty), are_in_order(:empty, second, right)
  require first.comes_before(second)
  claim are_in_order(left, first, right) and are_in_order(left, second, right)
}

// If observations have different ids from 1 to `last_id`, and none has the id `free`, then there
// are fewer than `last_id` of them.
internal proof fn a_free_id_leaves_room<K: Ordered + Copy + Owned, V: Ordered + Copy + Owned>(
  tree: Tree<K, V>,
  last_id: Int,
  free: Int,
) {
  require 1 <= free <= last_id
  require every seen: Observation<K, V> {
    if tree.holds(seen) { 1 <= seen.id <= last_id and seen.id != free }
  }

  require every a: Observation<K, V> {
    every b: Observation<K, V> {
      if tree.holds(a) and tree.holds(b) and a.id == b.id { a == b }
    }
  }

  claim tree.count() < last_id

  pigeonhole_in_range(tree.in_order(), seen => seen.id, 1, last_id + 1)
}
