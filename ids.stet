// The set of ids that a map's current observations have.
//
// Ids are given out in order, so they're kept in blocks of 64, with a bit for each. The blocks form
// a binary tree, in which a search follows the binary digits of a block's number, lowest first,
// until it meets that block. So the tree needs no balancing, and no call ever has to rebuild it, as
// it would a hash table. A block is dropped with its last id, so withdrawn ids take up no memory.

// One block, and the sets below it. The block numbered 2n is numbered n within `even`, and 2n + 1
// is numbered n within `odd`.
internal type IdSet { block: Size, bits: u64, even: Subset, odd: Subset }
  // No memory goes to an empty block, apart from the top one of an empty set.
  claim if @even is :branch(set) { set.bits != 0 and @bits != 0 }
  claim if @odd is :branch(set) { set.bits != 0 and @bits != 0 }
  // No block is kept twice.
  claim (if @block % 2 == 0 { @even } else { @odd }).bits_of(@block / 2) == 0
  // A block's number still fits when it moves up.
  claim every block: Size {
    if @even.bits_of(block) != 0 or @odd.bits_of(block) != 0 { block * 2 < 1 << 56 }
  }

type Subset = empty | branch(IdSet)

internal fn IdSet.new() -> IdSet {
  claim every id: Size { not result.has(id) }

  IdSet { block: 0, bits: 0, even: :empty, odd: :empty }
}

internal fn IdSet.has(self, id: Size) -> Bool { (@bits_of(id / 64) & bit_of(id)) != 0 }

internal fn IdSet.add(edit self, id: Size) {
  claim every other: Size { @has(other) == ((old self).has(other) or other == id) }

  @set_bits(id / 64, bit_of(id))
}

internal fn IdSet.remove(edit self, id: Size) {
  claim every other: Size { @has(other) == ((old self).has(other) and other != id) }

  @clear_bits(id / 64, bit_of(id))
}

fn bit_of(id: Size) -> u64 { u64(1) << (id % 64) }

fn IdSet.bits_of(self, block: Size) -> u64 {
  if block == @block { return @bits }
  below = if block % 2 == 0 { @even } else { @odd }
  below.bits_of(block / 2)
}

fn Subset.bits_of(self, block: Size) -> u64 {
  if self is :branch(set) { set.bits_of(block) } else { 0 }
}

fn IdSet.set_bits(edit self, block: Size, bits: u64) {
  proved require bits != 0, block < 1 << 56
  claim @bits_of(block) == ((old self).bits_of(block) | bits)
  claim every other: Size {
    other == block or @bits_of(other) == (old self).bits_of(other)
  }

  claim @bits != 0

  if block == @block or @bits == 0 {
    @block = block
    @bits |= bits
  } else if block % 2 == 0 {
    @even.set_bits(block / 2, bits)
  } else {
    @odd.set_bits(block / 2, bits)
  }
}

fn Subset.set_bits(edit self, block: Size, bits: u64) {
  proved require bits != 0, block < 1 << 56
  claim @bits_of(block) == ((old self).bits_of(block) | bits)
  claim every other: Size {
    other == block or @bits_of(other) == (old self).bits_of(other)
  }

  claim self is :branch(set) and set.bits != 0

  if edit self is :branch(set) {
    set.set_bits(block, bits)
  } else {
    self = :branch(IdSet { block, bits, even: :empty, odd: :empty })
  }
}

fn IdSet.clear_bits(edit self, block: Size, bits: u64) {
  claim @bits_of(block) == ((old self).bits_of(block) & ~bits)
  claim every other: Size {
    other == block or @bits_of(other) == (old self).bits_of(other)
  }

  if block != @block {
    if block % 2 == 0 {
      @even.clear_bits(block / 2, bits)
    } else {
      @odd.clear_bits(block / 2, bits)
    }
  } else if (@bits & ~bits) != 0 {
    @bits &= ~bits
  } else if @even is :branch(next) {
    // This block has no ids left, so one from below takes its place.
    @block = next.block * 2
    @bits = next.bits
    @even.clear_bits(@block / 2, @bits)
  } else if @odd is :branch(next) {
    @block = next.block * 2 + 1
    @bits = next.bits
    @odd.clear_bits(@block / 2, @bits)
  } else {
    @bits = 0
  }
}

fn Subset.clear_bits(edit self, block: Size, bits: u64) {
  claim @bits_of(block) == ((old self).bits_of(block) & ~bits)
  claim every other: Size {
    other == block or @bits_of(other) == (old self).bits_of(other)
  }

  claim if self is :branch(set) { set.bits != 0 }

  if edit self is :branch(set) {
    set.clear_bits(block, bits)
    if set.bits == 0 { self = :empty }
  }
}
