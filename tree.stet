// An AVL tree of observations, in the order of `Observation.comes_before`.

import ./observation { Observation }

pub type Tree<K: Ordered + Copy + Owned, V: Ordered + Copy + Owned> = empty | branch(Node<K, V>)

pub type Node<K: Ordered + Copy + Owned, V: Ordered + Copy + Owned> {
  left: Tree<K, V>,
  observation: Observation<K, V>,
  right: Tree<K, V>,
  height: Size,
}

// Returns the tree with one more observation, whose id mustn't be in it yet.
pub fn Tree.adding(take self, take added: Observation<K, V>) -> Tree<K, V> {
  :branch(node) = take self else return joined(:empty, added, :empty)
  Node { left, observation, right, .. } = take node
  if added.comes_before(observation) {
    balanced(left.adding(added), observation, right)
  } else {
    balanced(left, observation, right.adding(added))
  }
}

// Pushes a copy of each observation, in order.
pub fn Tree.append_to(self, edit list: List<Observation<K, V>>) {
  :branch(node) = self else return
  node.left.append_to(edit list)
  list.push(node.observation)
  node.right.append_to(edit list)
}

fn Tree.height(self) -> Size {
  if self is :branch(node) { node.height } else { 0 }
}

// Joins two trees whose heights differ by at most 2, and rotates them if it's as much as that.
fn balanced<K: Ordered + Copy + Owned, V: Ordered + Copy + Owned>(
  take left: Tree<K, V>,
  take middle: Observation<K, V>,
  take right: Tree<K, V>,
) -> Tree<K, V> {
  if left.height() > right.height() + 1 {
    (outer, top, inner) = left.parts()
    if outer.height() >= inner.height() { return joined(outer, top, joined(inner, middle, right)) }
    (before, pivot, after) = inner.parts()
    joined(joined(outer, top, before), pivot, joined(after, middle, right))
  } else if right.height() > left.height() + 1 {
    (inner, top, outer) = right.parts()
    if outer.height() >= inner.height() { return joined(joined(left, middle, inner), top, outer) }
    (before, pivot, after) = inner.parts()
    joined(joined(left, middle, before), pivot, joined(after, top, outer))
  } else {
    joined(left, middle, right)
  }
}

// Every node is made here, and none is edited, so what it records of its children can't go stale.
fn joined<K: Ordered + Copy + Owned, V: Ordered + Copy + Owned>(
  take left: Tree<K, V>,
  take observation: Observation<K, V>,
  take right: Tree<K, V>,
) -> Tree<K, V> {
  height = max(left.height(), right.height()) + 1
  :branch(Node { left, observation, right, height })
}

fn Tree.parts(take self) -> (Tree<K, V>, Observation<K, V>, Tree<K, V>) {
  :branch(node) = take self else panic("a tree that's taller than another isn't empty")
  Node { left, observation, right, .. } = take node
  (left, observation, right)
}
