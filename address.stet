// Addresses, and the little arithmetic that the package does on them.

part proofs/address

import u128 { U128 }

pub type Address = U128

// The number of bits in an address. The upper limit is the size of an Address.
pub type Width = Int where 0 <= it <= 128

pub const one = U128 { low: 1 }

// Returns the highest address of a width, which is also a mask of that many low bits.
pub fn highest(width: Width) -> Address {
  claim result.value() == (1 << width) - 1

  u128.max_value.shr(128 - width)
}

// Clears an address's low bits.
pub fn round_down(address: Address, bits: Width) -> Address {
  claim is_aligned(result.value(), bits)
  claim result.value() <= address.value() < result.value() + (1 << bits)

  address.bit_and(highest(bits).bit_not())
}

// Returns the fewest low bits that have to be dropped to make two addresses the same.
pub fn differing_bits(a: Address, b: Address) -> Width {
  claim agree_above(a.value(), b.value(), result)
  claim result == 0 or not agree_above(a.value(), b.value(), result - 1)

  if a.high != b.high {
    bits = differing_word_bits(a.high, b.high)
    proof high_word_decides(a, b, bits - 1)
    return 64 + bits
  }

  bits = differing_word_bits(a.low, b.low)
  proof low_word_decides(a, b, bits)
  bits
}

fn differing_word_bits(a: u64, b: u64) -> Int {
  claim 0 <= result <= 64
  claim result == 64 or a >> result == b >> result by bits
  claim result == 0 or a >> (result - 1) != b >> (result - 1) by bits

  (a ^ b).bit_width()
}

// Each caller proves that its sum fits, since a test here would double a large cover's time.
pub fn plus(a: U128, b: U128) -> U128 {
  proved require a.value() + b.value() < 1 << 128
  claim result.value() == a.value() + b.value()

  a.wrapping_add(b)
}

pub fn minus(a: U128, b: U128) -> U128 {
  proved require a >= b
  claim result.value() == a.value() - b.value()

  a.wrapping_sub(b)
}

// Whether a block of 2^bits addresses can start here.
pub spec fn is_aligned(start: Int, bits: Int) -> Bool {
  start >= 0 and bits >= 0 and start % (1 << bits) == 0
}

// Whether two numbers are the same apart from some low bits.
pub spec fn agree_above(a: Int, b: Int, bits: Int) -> Bool {
  bits >= 0 and a / (1 << bits) == b / (1 << bits)
}
