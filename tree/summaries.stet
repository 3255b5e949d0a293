// What a node knows of its subtree, and how to compare floors and ceilings. A `V?` here is none if
// there's no floor or no ceiling.

part of tree

// Returns the height, the highest floor and the lowest ceiling of a node with these parts.
inline fn summary_of<K: Ordered + Copy + Owned, V: Ordered + Copy + Owned>(
  left: Tree<K, V>,
  middle: Observation<K, V>,
  right: Tree<K, V>,
) -> (Size, V?, V?) {
  (
    max(left.height(), right.height()) + 1,
    higher(higher(left.highest_floor(), floor_of(middle)), right.highest_floor()),
    lower(left.lowest_ceiling(), lower(ceiling_of(middle), right.lowest_ceiling())),
  )
}

fn Tree.height(self) -> Size {
  if self is :branch(node) { node.height } else { 0 }
}

fn Tree.highest_floor(self) -> V? {
  if self is :branch(node) { node.highest_floor } else { none }
}

fn Tree.lowest_ceiling(self) -> V? {
  if self is :branch(node) { node.lowest_ceiling } else { none }
}

fn floor_of<K, V: Copy>(observation: Observation<K, V>) -> V? {
  if observation.is_floor() { observation.value } else { none }
}

fn ceiling_of<K, V: Copy>(observation: Observation<K, V>) -> V? {
  if observation.is_ceiling() { observation.value } else { none }
}

fn higher<V: Ordered>(take a: V?, take b: V?) -> V? {
  if a is some(first) and (b is none or (b is some(second) and first >= second)) { a } else { b }
}

fn lower<V: Ordered>(take a: V?, take b: V?) -> V? {
  if a is some(first) and (b is none or (b is some(second) and first <= second)) { a } else { b }
}

fn is_at_least<V: Ordered>(floor: V?, limit: V) -> Bool { floor is some(value) and value >= limit }

fn is_above<V: Ordered>(floor: V?, limit: V) -> Bool { floor is some(value) and value > limit }

fn is_at_most<V: Ordered>(ceiling: V?, limit: V) -> Bool {
  ceiling is some(value) and value <= limit
}

fn is_below<V: Ordered>(ceiling: V?, limit: V) -> Bool { ceiling is some(value) and value < limit }
