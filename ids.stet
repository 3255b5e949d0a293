// The set of ids that a map's current observations have.
//
// Ids are given out in order, so they're kept in blocks of 64, with a bit for each. The blocks form
// a tree, in which a search follows the digits of a block's number until it meets that block. So
// the tree needs no balancing, and no call ever has to rebuild it, as it would a hash table. A
// block is dropped with its last id, so there are never more blocks than ids.

// The base of those digits. With 2, the tree is so deep that withdrawing scattered ids is slow.
const base = 4

// A search takes the lowest digits first, which spreads the blocks evenly. But in a long number it
// saves the lowest three for later, so that each run of this many blocks shares a branch. A copy
// lays out a branch's blocks side by side, so going through the ids in order then stays in cache.
const run = base * base * base

// One block, and the sets below it. The block numbered n is numbered `rest_of(n)` within
// `below[digit_of(n)]`.
internal type IdSet { block: Size, bits: u64, below: [Subset; base] }
  // No memory goes to an empty block, apart from the top one of an empty set.
  claim every digit in 0..base {
    if @below[digit] is :branch(set) { set.bits != 0 and @bits != 0 }
  }
  // No block is kept twice.
  claim @below[digit_of(@block)].bits_of(rest_of(@block)) == 0
  // A block's number still fits when it moves up.
  claim every digit in 0..base {
    every block: Size {
      if @below[digit].bits_of(block) != 0 { with_digit(block, digit) < 1 << 56 }
    }
  }

type Subset = empty | branch(IdSet)

internal fn IdSet.new() -> IdSet {
  claim every id: Size { not result.has(id) }

  IdSet { block: 0, bits: 0, below: [:empty; base] }
}

internal fn IdSet.has(self, id: Size) -> Bool { (@bits_of(id / 64) & bit_of(id)) != 0 }

internal fn IdSet.add(edit self, id: Size) {
  claim every other: Size { @has(other) == ((old self).has(other) or other == id) }

  @set_bits(id / 64, bit_of(id))
}

internal fn IdSet.remove(edit self, id: Size) {
  claim every other: Size { @has(other) == ((old self).has(other) and other != id) }

  @clear_bits(id / 64, bit_of(id))
}

fn bit_of(id: Size) -> u64 { u64(1) << (id % 64) }

fn digit_of(block: Size) -> Size {
  if block < run * base { block % base } else { block / run % base }
}

fn rest_of(block: Size) -> Size {
  if block < run * base { block / base } else { block / (run * base) * run + block % run }
}

// Undoes those two.
fn with_digit(rest: Size, digit: Size) -> Int {
  if rest < run { rest * base + digit } else { (rest / run * base + digit) * run + rest % run }
}

fn IdSet.bits_of(self, block: Size) -> u64 {
  if block == @block { @bits } else { @below[digit_of(block)].bits_of(rest_of(block)) }
}

fn Subset.bits_of(self, block: Size) -> u64 {
  if self is :branch(set) { set.bits_of(block) } else { 0 }
}

fn IdSet.set_bits(edit self, block: Size, bits: u64) {
  proved require bits != 0, block < 1 << 56
  claim @bits_of(block) == ((old self).bits_of(block) | bits)
  claim every other: Size {
    other == block or @bits_of(other) == (old self).bits_of(other)
  }

  claim @bits != 0

  if block == @block or @bits == 0 {
    @block = block
    @bits |= bits
  } else {
    @below[digit_of(block)].set_bits(rest_of(block), bits)
  }
}

fn Subset.set_bits(edit self, block: Size, bits: u64) {
  proved require bits != 0, block < 1 << 56
  claim @bits_of(block) == ((old self).bits_of(block) | bits)
  claim every other: Size {
    other == block or @bits_of(other) == (old self).bits_of(other)
  }

  claim self is :branch(set) and set.bits != 0

  if edit self is :branch(set) {
    set.set_bits(block, bits)
  } else {
    self = :branch(IdSet { block, bits, below: [:empty; base] })
  }
}

fn IdSet.clear_bits(edit self, block: Size, bits: u64) {
  claim @bits_of(block) == ((old self).bits_of(block) & ~bits)
  claim every other: Size {
    other == block or @bits_of(other) == (old self).bits_of(other)
  }

  if block != @block {
    return @below[digit_of(block)].clear_bits(rest_of(block), bits)
  }

  @bits &= ~bits
  if @bits != 0 { return }

  // This block has no ids left, so one from below takes its place.
  digit = @below.find_where(subset => subset is :branch(_)) else return
  if @below[digit] is :branch(next) {
    @block = with_digit(next.block, digit)
    @bits = next.bits
    @below[digit].clear_bits(rest_of(@block), @bits)
  }
}

fn Subset.clear_bits(edit self, block: Size, bits: u64) {
  claim @bits_of(block) == ((old self).bits_of(block) & ~bits)
  claim every other: Size {
    other == block or @bits_of(other) == (old self).bits_of(other)
  }

  claim if self is :branch(set) { set.bits != 0 }

  if edit self is :branch(set) {
    set.clear_bits(block, bits)
    if set.bits == 0 { self = :empty }
  }
}
