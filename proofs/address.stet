// Facts about powers of two. The other proofs need no more of them than the public lemmas here.

part of address

proof fn high_word_decides(a: Address, b: Address, bits: Int) {
  require 0 <= bits <= 64
  claim agree_above(a.value(), b.value(), 64 + bits)
      == (bits == 64 or a.high >> bits == b.high >> bits) by {
    cases bits
  }
}

proof fn low_word_decides(a: Address, b: Address, bits: Int) {
  require 0 <= bits <= 64, a.high == b.high
  claim agree_above(a.value(), b.value(), bits)
      == (bits == 64 or a.low >> bits == b.low >> bits) by {
    cases bits
  }
}

proof fn power_splits(small: Int, large: Int) {
  require 0 <= small <= large
  claim 1 << large == (1 << small) * (1 << (large - small))
}

proof fn multiples_are_apart(a: Int, b: Int, step: Int) {
  require step > 0, 0 <= a < b, a % step == 0, b % step == 0
  claim a + step <= b
}

proof fn multiple_of_product(n: Int, a: Int, b: Int) {
  require n >= 0, a > 0, b > 0, n % (a * b) == 0
  claim n % a == 0
  prove n == a * (b * (n / (a * b)))
}

proof fn stays_aligned(start: Int, small: Int, large: Int) {
  require 0 <= small <= large, is_aligned(start, large)
  claim is_aligned(start, small)

  power_splits(small, large)
  multiple_of_product(start, 1 << small, 1 << (large - small))
}

pub proof fn halves_are_aligned(start: Int, bits: Int) {
  require bits > 0, is_aligned(start, bits)
  claim is_aligned(start, bits - 1) and is_aligned(start + (1 << (bits - 1)), bits - 1)
  claim 1 << bits == 2 * (1 << (bits - 1))

  stays_aligned(start, bits - 1, bits)
}

// A block never crosses either end of one that's at least as large.
pub proof fn blocks_nest(a: Int, a_bits: Int, b: Int, b_bits: Int) {
  require a_bits <= b_bits, is_aligned(a, a_bits), is_aligned(b, b_bits)
  claim a + (1 << a_bits) <= b or b <= a
  claim a + (1 << a_bits) <= b + (1 << b_bits) or b + (1 << b_bits) <= a

  stays_aligned(b, a_bits, b_bits)
  stays_aligned(b + (1 << b_bits), a_bits, b_bits)
  if a < b { multiples_are_apart(a, b, 1 << a_bits) }
  if a < b + (1 << b_bits) { multiples_are_apart(a, b + (1 << b_bits), 1 << a_bits) }
}

// A block holds just the addresses that have the same leading bits as its start.
pub proof fn block_is_prefix(start: Int, bits: Int, x: Int) {
  require is_aligned(start, bits), x >= 0
  claim agree_above(start, x, bits) == (start <= x < start + (1 << bits))
}

pub proof fn space_fits(width: Width) {
  claim 1 << width <= 1 << 128 by { cases width }
}
