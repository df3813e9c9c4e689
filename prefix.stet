// A prefix, and the aligned block of addresses that it stands for.

import ./address { Address, Width, highest, one, plus }
import ./problem { Problem }
import ./ranges { Range }

// The addresses of `width` bits that have the same leading `length` bits as `first`.
pub type Prefix {
  pub readonly width: Width,
  pub readonly first: Address,
  pub readonly length: Width,
}

pub Prefix is Equal

// Prints the first address in hexadecimal, and then the length, as in 0x0a000000/8.
pub Prefix is Shown {
  fn text(self) -> Text { "0x{@first.hex(@width.ceil_div(4))}/{@length}" }
}

// Returns the block that starts at `first`. A bit that's set after the prefix is refused, since
// it's often a typing mistake, and dropping it would silently admit other addresses.
pub fn Prefix.new(width: Width, first: Address, length: Int) -> Prefix fails Problem {
  block = Prefix.containing(width, first, length)
  if block.first != first { fail :misaligned(first, block.length) }
  block
}

// Returns the block of this length that holds an address.
pub fn Prefix.containing(width: Width, address: Address, length: Int) -> Prefix fails Problem {
  if length < 0 or length > width { fail :bad_length(length, width) }
  if address > highest(width) { fail :too_wide(address, width) }
  Prefix { width, first: address.bit_and(highest(width - length).bit_not()), length }
}

// Returns the block's highest address.
pub fn Prefix.last(self) -> Address { plus(@first, @span()) }

pub fn Prefix.has(self, address: Address) -> Bool { @first <= address and address <= @last() }

pub fn Prefix.range(self) -> Range { Range { first: @first, last: @last() } }

// Returns the smallest block that holds a range. Unless the range is a single address, it starts in
// the block's lower half and ends in its upper half.
internal fn Prefix.around(width: Width, range: Range) -> Prefix {
  free_bits = range.first.bit_xor(range.last).bit_width()
  Prefix {
    width,
    first: range.first.bit_and(highest(free_bits).bit_not()),
    length: width - free_bits,
  }
}

// Returns the first address of the block's upper half.
internal fn Prefix.middle(self) -> Address {
  plus(plus(@first, highest(@width - @length - 1)), one)
}

// Returns the number of the block's addresses that follow its first, which always fits in a U128.
internal fn Prefix.span(self) -> Address { highest(@width - @length) }
