// Facts about powers of two. The other proofs need no more of them than the public lemmas here.

part of address

proof fn high_word_decides(a: Address, b: Address, bits: Int) {
  require 0 <= bits <= 64
  claim agree_above(a.value(), b.value(), 64 + bits)
      == (bits == 64 or a.high >> bits == b.high >> bits) by {
    cases bits
  }
}

proof fn low_word_decides(a: Address, b: Address, bits: Int) {
  require 0 <= bits <= 64, a.high == b.high
  claim agree_above(a.value(), b.value(), bits)
      == (bits == 64 or a.low >> bits == b.low >> bits) by {
    cases bits
  }
}

proof fn stays_aligned(start: Int, small: Int, large: Int) {
  require 0 <= small <= large, is_aligned(start, large)
  claim is_aligned(start, small)
}

pub proof fn halves_are_aligned(start: Int, bits: Int) {
  require bits > 0, is_aligned(start, bits)
  claim is_aligned(start, bits - 1) and is_aligned(start + (1 << (bits - 1)), bits - 1)
  claim 1 << bits == 2 * (1 << (bits - 1))
}

// A block never crosses either end of one that's at least as large.
pub proof fn blocks_nest(a: Int, a_bits: Int, b: Int, b_bits: Int) {
  require a_bits <= b_bits, is_aligned(a, a_bits), is_aligned(b, b_bits)
  claim a + (1 << a_bits) <= b or b <= a
  claim a + (1 << a_bits) <= b + (1 << b_bits) or b + (1 << b_bits) <= a

  stays_aligned(b, a_bits, b_bits)
  stays_aligned(b + (1 << b_bits), a_bits, b_bits)
}

pub proof fn space_fits(width: Width) { claim 1 << width <= 1 << 128 }
