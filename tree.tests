// The whole tree is checked after each step, so longer lists would be slow.
type Numbers = List<u8> where it.size <= 300

// Measures the tree without trusting its nodes, and expects each of them to be balanced.
fn checked_height(tree: Tree<Int, Int>) -> Int {
  :branch(node) = tree else return 0
  left = checked_height(node.left)
  right = checked_height(node.right)
  expect (left - right).abs() <= 1
  max(left, right) + 1
}

fn reading(id: Int, key: Int) -> Observation<Int, Int> {
  Observation { id, key, relation: :exactly, value: key }
}

test "a tree stays in order and balanced as it grows" (keys: Numbers) {
  var tree = Tree<Int, Int>.empty
  for id, key in keys {
    tree = tree.adding(reading(id, key))
    expect checked_height(tree) == tree.height()
  }

  var listed = List<Observation<Int, Int>>()
  tree.append_to(edit listed)
  expect listed
    == List.filled_by(keys.size, id => reading(id, keys[id])).sorted_by(each => each.key)
}

test "rising, falling and equal keys all make a shallow tree" {
  step = each(1, -1, 0)
  var tree = Tree<Int, Int>.empty
  for id in 0..1023 { tree = tree.adding(reading(id, id * step)) }
  expect checked_height(tree) == 10
}

test "a tree stays balanced as it shrinks" (keys: Numbers, picks: Numbers) {
  var tree = Tree<Int, Int>.empty, left = List.filled_by(keys.size, id => reading(id, keys[id]))
  for added in left { tree = tree.adding(added) }
  for pick in picks.first_items(keys.size) {
    removed = left.remove(Int(pick) % left.size)
    expect tree.remove(removed) and not tree.remove(removed)
    expect checked_height(tree) == tree.height()
    expect not tree.has(removed) and left.all(kept => tree.has(kept))
  }
}
