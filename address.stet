// Addresses, and the little arithmetic that the package does on them.

import u128 { U128 }

pub type Address = U128

// The number of bits in an address. The upper limit is the size of an Address.
pub type Width = Int where 0 <= it <= 128

pub const one = U128 { low: 1 }

// Returns the highest address of a width, which is also a mask of that many low bits.
pub fn highest(width: Width) -> Address { u128.max_value.shr(128 - width) }

pub fn plus(a: U128, b: U128) -> U128 { a.checked_add(b) else panic("the sum fits in 128 bits") }

pub fn minus(a: U128, b: U128) -> U128 {
  a.checked_sub(b) else panic("the difference isn't negative")
}
