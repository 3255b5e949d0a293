import random

// Counts the blocks that take up memory, and expects none of them to be empty.
fn Subset.checked_blocks(self) -> Int {
  :branch(set) = self else return 0
  expect set.bits != 0
  set.checked_blocks()
}

fn IdSet.checked_blocks(self) -> Int {
  Int(@bits != 0) + @below.sum(subset => subset.checked_blocks())
}

fn IdSet.depth(self) -> Int {
  1 + (@below.map(subset => if subset is :branch(set) { set.depth() } else { 0 }).max() else 0)
}

test "a search takes a long number's fourth digit, and a short one's lowest" {
  var block = Size("123012".parse_digits(base) else panic("those are digits"))
  for (digit, rest) in [(3, "12012"), (2, "1012"), (2, "101"), (1, "10"), (0, "1"), (1, "0")] {
    expect digit_of(block) == digit and rest_of(block).to_radix(base, 1) == rest
    expect with_digit(rest_of(block), digit_of(block)) == block
    block = rest_of(block)
  }
}

test "a set of ids agrees with a hash set, and keeps only the blocks that have an id" {
  // With the longest stride, the blocks' numbers differ only in their highest digits.
  stride = each(1, 23, ids_per_block, 1000, ids_per_block * blocks_per_run, 1 << 48)
  var rng = random.new(1), ids = IdSet.new(), model = Set<Int>()
  for chance_of_adding in [0.9, 0.5, 0.0, 0.5] {
    for _ in 0..1500 {
      id = rng.below(257) * stride
      expect ids.has(id) == model.has(id)
      if rng.chance(chance_of_adding) {
        ids.add(id)
        model.add(id)
      } else {
        ids.remove(id)
        model.swap_remove(id)
      }
    }

    for n in 0..=256 { expect ids.has(n * stride) == model.has(n * stride) }
    expect ids.checked_blocks() == Set.of(model.map(id => id / ids_per_block)).size
  }
}

test "consecutive ids make a shallow tree, which is gone once they're removed" {
  var ids = IdSet.new()
  for id in 0..ids_per_block * 256 { ids.add(id) }
  expect ids.checked_blocks() == 256 and ids.depth() == 5
  for id in 0..ids_per_block * 256 { ids.remove(id) }
  expect ids.checked_blocks() == 0 and ids.depth() == 1
}

// Returns the digits that a search follows to a block.
fn IdSet.path_to(self, block: Size) -> List<Int> {
  if block == @block { return [] }
  :branch(set) = @below[digit_of(block)] else panic("the block isn't in the set")
  [digit_of(block)] + set.path_to(rest_of(block))
}

test "blocks that follow each other are close together in a large tree, which is still shallow" {
  var ids = IdSet.new()
  for block in 0..16_384 { ids.add(block * ids_per_block) }
  expect ids.checked_blocks() == 16_384 and ids.depth() <= 8

  // There are 64 branches three steps down, and a run of blocks keeps to one of them. This run was
  // added late, when the places nearer the top were taken, so each of its paths is that long.
  first_block = 200 * blocks_per_run
  paths = List.filled_by(blocks_per_run, i => ids.path_to(first_block + i))
  branches = Set.of(paths.map(path => copy path.first_items(3)))
  expect branches.size == 1
}

test "ids that come and go leave nothing behind" {
  var ids = IdSet.new()
  ids.add(1)
  for id in 2..10_000 {
    ids.add(id)
    ids.remove(id)
    expect ids.has(1) and ids.checked_blocks() == 1
  }
}
