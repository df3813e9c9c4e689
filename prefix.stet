// A prefix, and the aligned block of addresses that it stands for.

part proofs/prefix

import ./address {
  Address, Width, agree_above, differing_bits, highest, is_aligned, one, plus, round_down,
}
import ./counting
import ./problem { Problem }
import ./ranges { Range }

// The addresses of `width` bits that have the same leading `length` bits as `first`.
pub type Prefix {
  pub readonly width: Width,
  pub readonly first: Address,
  pub readonly length: Width,
} where length <= width
  claim is_aligned(@start(), @free_bits()) and @end() <= 1 << @width <= 1 << 128

pub Prefix is Equal

// Prints the first address in hexadecimal, and then the length, as in 0x0a000000/8.
pub Prefix is Shown {
  fn text(self) -> Text { "0x{@first.hex(@width.ceil_div(4))}/{@length}" }
}

// Returns the block that starts at `first`. A bit that's set after the prefix is refused, since
// it's often a typing mistake, and dropping it would silently admit other addresses.
pub fn Prefix.new(width: Width, first: Address, length: Int) -> Prefix fails Problem {
  claim succeeds
    == (0 <= length <= width
      and first.value() < 1 << width
      and is_aligned(first.value(), width - length))
  claim if succeeds {
    result.width == width and result.first == first and result.length == length
  } else if not 0 <= length <= width {
    fails :bad_length(length, width)
  } else if first.value() >= 1 << width {
    fails :too_wide(first, width)
  } else {
    fails :misaligned(first, length)
  }

  block = Prefix.containing(width, first, length)
  prove if is_aligned(first.value(), width - length) { block.first == first } by {
    address.blocks_nest(block.start(), width - length, first.value(), width - length)
  }

  if block.first != first { fail :misaligned(first, block.length) }
  block
}

// Returns the block of this length that holds an address.
pub fn Prefix.containing(width: Width, member: Address, length: Int) -> Prefix fails Problem {
  claim succeeds == (0 <= length <= width and member.value() < 1 << width)
  claim if succeeds {
    result.width == width and result.length == length and result.holds(member.value())
  } else if not 0 <= length <= width {
    fails :bad_length(length, width)
  } else {
    fails :too_wide(member, width)
  }

  if length < 0 or length > width { fail :bad_length(length, width) }
  if member > highest(width) { fail :too_wide(member, width) }
  first = round_down(member, width - length)
  Prefix { width, first, length }
}

// Returns the block's highest address.
pub fn Prefix.last(self) -> Address {
  claim result.value() == @end() - 1

  plus(@first, @span())
}

// Says whether an address is in the block. It fails if the address is too wide.
pub fn Prefix.has(self, member: Address) -> Bool fails Problem {
  claim succeeds == (member.value() < 1 << @width)
  claim if fails { fails :too_wide(member, width) and width == @width }
  claim if succeeds { result == @holds(member.value()) }
  claim if succeeds {
    result == agree_above(@start(), member.value(), @free_bits())
  }

  if member > highest(@width) { fail :too_wide(member, @width) }
  @first <= member and member <= @last()
}

pub fn Prefix.range(self) -> Range {
  claim result.first.value() == @start() and result.last.value() == @end() - 1

  Range { first: @first, last: @last() }
}

// Returns the smallest block that holds a range.
internal fn Prefix.around(width: Width, range: Range) -> Prefix {
  proved require range.end() <= 1 << width
  claim result.width == width and result.is_around(range.first.value(), range.last.value())

  bits = differing_bits(range.first, range.last)
  first = round_down(range.first, bits)
  proof smallest_block(width, range.first.value(), range.last.value(), first.value(), bits)
  proof address.space_fits(width)
  Prefix { width, first, length: width - bits }
}

// Moves each end of a range out to the edge of the block of this length that holds it.
internal fn widen(width: Width, range: Range, length: Width) -> Range fails Problem {
  proved require range.end() <= 1 << width and length <= width
  claim succeeds and is_widened(result, range, width - length) and result.end() <= 1 << width

  Range {
    first: Prefix.containing(width, range.first, length).first,
    last: Prefix.containing(width, range.last, length).last(),
  }
}

// Returns the first address of the block's upper half.
internal fn Prefix.upper_first(self) -> Address {
  proved require @length < @width
  claim result.value() == @middle()

  plus(plus(@first, highest(@width - @length - 1)), one)
}

// Returns the number of the block's addresses that follow its first, which always fits in a U128.
internal fn Prefix.span(self) -> Address {
  claim result.value() == @size() - 1

  highest(@width - @length)
}

// Claims treat an address as a whole number, and a block as the numbers in `start()..end()`.

pub spec fn Prefix.free_bits(self) -> Int { @width - @length }
pub spec fn Prefix.size(self) -> Int { 1 << @free_bits() }
pub spec fn Prefix.start(self) -> Int { @first.value() }
pub spec fn Prefix.middle(self) -> Int { @start() + @size() / 2 }
pub spec fn Prefix.end(self) -> Int { @start() + @size() }
pub spec fn Prefix.holds(self, x: Int) -> Bool { @start() <= x < @end() }
pub spec fn Prefix.crosses(self, x: Int) -> Bool { @start() < x < @end() }

pub spec fn Prefix.encloses(self, other: Prefix) -> Bool {
  @start() <= other.start() and other.end() <= @end()
}

// Whether any of the blocks holds an address.
pub spec fn holds(blocks: [Prefix], x: Int) -> Bool {
  any block in blocks { block.holds(x) }
}

// Whether two lists of blocks hold the same addresses.
pub spec fn hold_the_same(a: [Prefix], b: [Prefix]) -> Bool {
  every x in 0..1 << 128 { holds(a, x) == holds(b, x) }
}

// The number of addresses in `from..to` that the blocks hold.
pub spec fn count_held(blocks: [Prefix], from: Int, to: Int) -> Int {
  counting.count_in(from, to, x => holds(blocks, x))
}

// Whether the blocks have this width, ascend, and never overlap.
pub spec fn are_in_order(blocks: [Prefix], width: Int) -> Bool {
  every j in 0..blocks.size {
    blocks[j].width == width and every i in 0..j { blocks[i].end() <= blocks[j].start() }
  }
}

// Whether the blocks have this width, and none has a length that's more than `longest`.
pub spec fn keep_to(blocks: [Prefix], width: Int, longest: Int) -> Bool {
  every block in blocks { block.width == width and block.length <= longest }
}

// Whether the blocks hold every address of another.
pub spec fn fill(blocks: [Prefix], other: Prefix) -> Bool {
  every x in other.start()..other.end() { holds(blocks, x) }
}

// Whether none of the blocks could merge: any block that they fill is inside just one of them.
pub spec fn are_merged(blocks: [Prefix]) -> Bool {
  every other: Prefix {
    if fill(blocks, other) {
      any block in blocks { block.encloses(other) }
    }
  }
}

// Whether this is the smallest block that holds two addresses: it's a single address, or it has one
// of them in each half.
internal spec fn Prefix.is_around(self, first: Int, last: Int) -> Bool {
  @start() <= first <= last < @end() and (@size() == 1 or first < @middle() <= last)
}

// Whether `outer` is the fewest whole blocks of 2^bits addresses that hold `inner`.
internal spec fn is_widened(outer: Range, inner: Range, bits: Int) -> Bool {
  is_aligned(outer.start(), bits)
    and is_aligned(outer.end() - (1 << bits), bits)
    and 0 <= inner.start() - outer.start() < 1 << bits
    and 0 <= outer.end() - inner.end() < 1 << bits
}
