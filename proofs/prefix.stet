// How two blocks can lie.

part of prefix

proof fn smallest_block(width: Int, first: Int, last: Int, start: Int, bits: Int) {
  require 0 <= width, 0 <= first <= last < 1 << width
  require is_aligned(start, bits), start <= first < start + (1 << bits)
  require agree_above(first, last, bits), bits == 0 or not agree_above(first, last, bits - 1)
  claim bits <= width and last < start + (1 << bits) <= 1 << width
  claim bits == 0 or first < start + (1 << bits) / 2 <= last

  if bits > 0 { address.halves_are_aligned(start, bits) }

  address.blocks_nest(start, bits, 0, width)
}

// A block that has addresses of both halves of another has all of it.
pub proof fn crossing_the_middle(hull: Prefix, other: Prefix) {
  require hull.size() > 1
  claim if other.crosses(hull.middle()) { other.encloses(hull) }

  address.halves_are_aligned(hull.start(), hull.free_bits())
  if other.free_bits() < hull.free_bits() {
    address.blocks_nest(other.start(), other.free_bits(), hull.middle(), hull.free_bits() - 1)
  } else {
    address.blocks_nest(hull.start(), hull.free_bits(), other.start(), other.free_bits())
  }
}

// The smallest block around some addresses of one half of a hull is inside that half.
pub proof fn hull_stays_in_its_half(hull: Prefix, inner: Prefix, first: Int, last: Int) {
  require hull.size() > 1, inner.is_around(first, last), hull.holds(first), hull.holds(last)
  require last < hull.middle() or hull.middle() <= first
  claim hull.encloses(inner) and not inner.crosses(hull.middle())

  address.halves_are_aligned(hull.start(), hull.free_bits())
  half = if last < hull.middle() { hull.start() } else { hull.middle() }
  if inner.free_bits() < hull.free_bits() {
    address.blocks_nest(inner.start(), inner.free_bits(), half, hull.free_bits() - 1)
  } else {
    address.halves_are_aligned(inner.start(), inner.free_bits())
    address.blocks_nest(half, hull.free_bits() - 1, inner.middle(), inner.free_bits() - 1)
  }
}

pub proof fn overlapping_blocks_nest(a: Prefix, b: Prefix) {
  claim a.end() <= b.start() or b.end() <= a.start() or a.encloses(b) or b.encloses(a)

  if a.free_bits() <= b.free_bits() {
    address.blocks_nest(a.start(), a.free_bits(), b.start(), b.free_bits())
  } else {
    address.blocks_nest(b.start(), b.free_bits(), a.start(), a.free_bits())
  }
}

pub proof fn the_larger_encloses(large: Prefix, small: Prefix) {
  require small.free_bits() <= large.free_bits()
  claim large.end() <= small.start() or small.end() <= large.start() or large.encloses(small)

  address.blocks_nest(small.start(), small.free_bits(), large.start(), large.free_bits())
}

// A widened range has all of each block of that size that the range meets, and none of any other.
internal proof fn widening_takes_whole_blocks(outer: Range, inner: Range, block: Prefix) {
  require is_widened(outer, inner, block.free_bits())
  claim if block.start() < inner.end() and inner.start() < block.end() {
    outer.start() <= block.start() and block.end() <= outer.end()
  } else {
    block.end() <= outer.start() or outer.end() <= block.start()
  }
}
