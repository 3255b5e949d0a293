import random

// Counts the blocks that take up memory, and expects none of them to be empty.
fn Subset.checked_blocks(self) -> Int {
  :branch(set) = self else return 0
  expect set.bits != 0
  set.checked_blocks()
}

fn IdSet.checked_blocks(self) -> Int {
  Int(@bits != 0) + @below.sum(subset => subset.checked_blocks())
}

fn IdSet.depth(self) -> Int {
  1 + (@below.map(subset => if subset is :branch(set) { set.depth() } else { 0 }).max() else 0)
}

test "a set of ids agrees with a hash set, and keeps only the blocks that have an id" {
  // With the longest stride, the blocks' numbers differ only in their highest digits.
  stride = each(1, 23, 64, 1000, 64 * run, 1 << 48)
  var rng = random.new(1), ids = IdSet.new(), model = Set<Int>()
  for chance_of_adding in [0.9, 0.5, 0.0, 0.5] {
    for _ in 0..1500 {
      id = rng.below(257) * stride
      expect ids.has(id) == model.has(id)
      if rng.chance(chance_of_adding) {
        ids.add(id)
        model.add(id)
      } else {
        ids.remove(id)
        model.swap_remove(id)
      }
    }

    for n in 0..=256 { expect ids.has(n * stride) == model.has(n * stride) }
    expect ids.checked_blocks() == Set.of(model.map(id => id / 64)).size
  }
}

test "consecutive ids make a shallow tree, which is gone once they're removed" {
  var ids = IdSet.new()
  for id in 0..64 * 256 { ids.add(id) }
  expect ids.checked_blocks() == 256 and ids.depth() == 5
  for id in 0..64 * 256 { ids.remove(id) }
  expect ids.checked_blocks() == 0 and ids.depth() == 1
}

// Returns the digits that a search follows to a block.
fn IdSet.path_to(self, block: Size) -> List<Int> {
  if block == @block { return [] }
  :branch(set) = @below[digit_of(block)] else panic("the block isn't in the set")
  [digit_of(block)] + set.path_to(rest_of(block))
}

test "blocks that follow each other are close together in a large tree, which is still shallow" {
  var ids = IdSet.new()
  for block in 0..16_384 { ids.add(block * 64) }
  expect ids.checked_blocks() == 16_384 and ids.depth() <= 8

  // There are 64 branches at this depth, and a run of blocks keeps to one of them.
  branches = Set.of(List.filled_by(run, i => copy ids.path_to(12_800 + i).first_items(3)))
  expect branches.size == 1
}

test "ids that come and go leave nothing behind" {
  var ids = IdSet.new()
  ids.add(1)
  for id in 2..10_000 {
    ids.add(id)
    ids.remove(id)
    expect ids.has(1) and ids.checked_blocks() == 1
  }
}
