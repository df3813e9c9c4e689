// Which addresses `has` answers for, and which it refuses.

import prefixset { Prefix, PrefixSet, Width }
import u128 { U128, wrap }

test "even an empty set refuses an address that's too wide" {
  (full, empty) = (PrefixSet.full(8), PrefixSet.empty(8))
  expect full.has(wrap(255)) and not empty.has(wrap(255))
  expect full.has(wrap(256)) fails :too_wide(U128 { high: 0, low: 256 }, 8)
  expect empty.has(wrap(256)) fails :too_wide(U128 { high: 0, low: 256 }, 8)
}

test "the highest address of every width is answered" {
  width = Width(each(0..=128))
  top = u128.max_value.shr(128 - width)
  expect PrefixSet.full(width).has(top) and not PrefixSet.empty(width).has(top)
  expect Prefix.new(width, u128.zero, 0).has(top)
}

test "each bit beyond the width is refused" {
  width = Width(each(0..128))
  for bit in width..128 {
    address = wrap(1).shl(bit)
    expect PrefixSet.full(width).has(address) fails :too_wide(address, width)
    expect PrefixSet.empty(width).has(address) fails :too_wide(address, width)
    expect Prefix.new(width, u128.zero, 0).has(address) fails :too_wide(address, width)
  }
}
