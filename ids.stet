// The range of ids, and the set of those that a map's current observations have.
//
// Ids are given out in order, so they're kept in blocks, with a bit for each. The blocks form a
// tree, in which a search follows the digits of a block's number until it meets that block. So the
// tree needs no balancing, and no call ever has to rebuild it, as it would a hash table. A block is
// dropped with its last id, so there are never more blocks than ids.

// The id of an observation that has only been offered, and has none of its own yet. Real ids start
// at 1. It's just a placeholder, since ids play no part in which observations oppose each other.
internal const no_id = 0

// The largest Size. At ten million observations a second, the ids last for over 200 years. Each
// observation has its own, so this also limits a tree's count, and with it its height.
internal const max_id = 1 << 56

// One for each bit of a u64.
const ids_per_block = 64

// The base of a block number's digits. With 2, the tree is so deep that withdrawing scattered ids
// is slow.
const base = 4

// A run is this many consecutive blocks, whose numbers differ only in their lowest three digits.
const blocks_per_run = base * base * base

// One block, and the sets below it. The block numbered n is numbered `rest_of(n)` within
// `below[digit_of(n)]`.
internal type IdSet { block: Size, bits: u64, below: [Subset; base] }
  // No memory goes to an empty block, apart from the top one of an empty set.
  claim every digit in 0..base {
    if @below[digit] is :branch(set) { set.bits != 0 and @bits != 0 }
  }
  // No block is kept twice.
  claim @below[digit_of(@block)].bits_of(rest_of(@block)) == 0
  // A block's number is still a Size when it moves up.
  claim every digit in 0..base {
    every block: Size {
      if @below[digit].bits_of(block) != 0 { with_digit(block, digit) < max_id }
    }
  }

type Subset = empty | branch(IdSet)

internal fn IdSet.new() -> IdSet {
  claim every id: Size { not result.has(id) }

  IdSet { block: 0, bits: 0, below: [:empty; base] }
}

internal fn IdSet.has(self, id: Size) -> Bool { (@bits_of(block_of(id)) & bit_of(id)) != 0 }

internal fn IdSet.add(edit self, id: Size) {
  claim every other: Size { @has(other) == ((old self).has(other) or other == id) }

  @set_bits(block_of(id), bit_of(id))
}

internal fn IdSet.remove(edit self, id: Size) {
  claim every other: Size { @has(other) == ((old self).has(other) and other != id) }

  @clear_bits(block_of(id), bit_of(id))
}

fn block_of(id: Size) -> Size { id / ids_per_block }

fn bit_of(id: Size) -> u64 { u64(1) << (id % ids_per_block) }

// Each step of a search takes one digit out of a block's number. That digit chooses the branch, and
// the digits that are left are the block's number within that branch.
//
// Taking the lowest digit would spread the blocks evenly, but would put neighbors far apart. So as
// long as a number has more than four digits, the step takes the fourth lowest, and leaves the
// lowest three for later. A whole run then goes the same way. A copy lays out a branch's blocks
// side by side, so going through the ids in order stays in cache.
//
// In base 4, a search for block 123012 takes 3 and leaves 12012, and then takes 2 and leaves 1012.
// From there on it takes the lowest digit, so it goes by 2, 1, 0 and 1.

// Returns the digit that the next step takes.
fn digit_of(block: Size) -> Size {
  if block < blocks_per_run * base { block % base } else { block / blocks_per_run % base }
}

// Returns the number with that digit taken out, and the digits above it moved down a place.
fn rest_of(block: Size) -> Size {
  if block < blocks_per_run * base { return block / base }
  block / (blocks_per_run * base) * blocks_per_run + block % blocks_per_run
}

// Puts the digit back, for a block that moves up out of a branch. So for any block,
// `with_digit(rest_of(block), digit_of(block)) == block`.
fn with_digit(rest: Size, digit: Size) -> Int {
  if rest < blocks_per_run { return rest * base + digit }
  (rest / blocks_per_run * base + digit) * blocks_per_run + rest % blocks_per_run
}

fn IdSet.bits_of(self, block: Size) -> u64 {
  if block == @block { @bits } else { @below[digit_of(block)].bits_of(rest_of(block)) }
}

fn Subset.bits_of(self, block: Size) -> u64 {
  if self is :branch(set) { set.bits_of(block) } else { 0 }
}

fn IdSet.set_bits(edit self, block: Size, bits: u64) {
  proved require bits != 0, block < max_id
  claim @bits_of(block) == ((old self).bits_of(block) | bits)
  claim every other: Size {
    other == block or @bits_of(other) == (old self).bits_of(other)
  }

  claim @bits != 0

  if block == @block or @bits == 0 {
    @block = block
    @bits |= bits
  } else {
    @below[digit_of(block)].set_bits(rest_of(block), bits)
  }
}

fn Subset.set_bits(edit self, block: Size, bits: u64) {
  proved require bits != 0, block < max_id
  claim @bits_of(block) == ((old self).bits_of(block) | bits)
  claim every other: Size {
    other == block or @bits_of(other) == (old self).bits_of(other)
  }

  claim self is :branch(set) and set.bits != 0

  if edit self is :branch(set) {
    set.set_bits(block, bits)
  } else {
    self = :branch(IdSet { block, bits, below: [:empty; base] })
  }
}

fn IdSet.clear_bits(edit self, block: Size, bits: u64) {
  claim @bits_of(block) == ((old self).bits_of(block) & ~bits)
  claim every other: Size {
    other == block or @bits_of(other) == (old self).bits_of(other)
  }

  if block != @block {
    return @below[digit_of(block)].clear_bits(rest_of(block), bits)
  }

  @bits &= ~bits
  if @bits != 0 { return }

  // This block has no ids left, so one from below takes its place.
  digit = @below.find_where(subset => subset is :branch(_)) else return
  if @below[digit] is :branch(next) {
    @block = with_digit(next.block, digit)
    @bits = next.bits
    @below[digit].clear_bits(rest_of(@block), @bits)
  }
}

fn Subset.clear_bits(edit self, block: Size, bits: u64) {
  claim @bits_of(block) == ((old self).bits_of(block) & ~bits)
  claim every other: Size {
    other == block or @bits_of(other) == (old self).bits_of(other)
  }

  claim if self is :branch(set) { set.bits != 0 }

  if edit self is :branch(set) {
    set.clear_bits(block, bits)
    if set.bits == 0 { self = :empty }
  }
}
