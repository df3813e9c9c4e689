import ./address { Address, Width }

// Why a call was refused.
pub type Problem =
  | too_wide(Address, Width)
  | bad_length(Int, Width)
  | misaligned(Address, Width)
  | backwards(Address, Address)
  | mixed_widths(Width, Width)
  | limit_too_low(Int)
  | protected_member(Address)
  | below_least_limit(Int, Size)
  | protected_neighbor(Address, Width)

pub Problem is Shown {
  fn text(self) -> Text {
    match self {
      :too_wide(address, width) => "the address {address} doesn't fit in {width} bits"
      :bad_length(length, width) => "a prefix's length must be from 0 to {width}, but is {length}"
      :misaligned(address, length) =>
        "the address {address} has bits set after a prefix of length {length}"
      :backwards(first, last) => "a range starts at {first}, which is after its end at {last}"
      :mixed_widths(expected, found) => "expected a width of {expected} bits, but found {found}"
      :limit_too_low(limit) => "the set can't be covered by {limit} blocks"
      :protected_member(address) => "the address {address} is both in the set and protected"
      :below_least_limit(limit, least) => "the limit is {limit}, but must be at least {least}"
      :protected_neighbor(address, length) =>
        "the address {address} is protected, but shares a block of length {length} with the set"
    }
  }
}
