// Which addresses `has` answers for, and which it refuses.

import prefixset { Prefix, PrefixSet, Width }
import u128 { U128, wrap }
import ./helpers { message }

test "even an empty set refuses an address that's too wide" {
  (full, empty) = (PrefixSet.full(8), PrefixSet.empty(8))
  expect full.has(wrap(255)) and not empty.has(wrap(255))
  expect full.has(wrap(256)) fails :too_wide(U128 { high: 0, low: 256 }, 8)
  expect empty.has(wrap(256)) fails :too_wide(U128 { high: 0, low: 256 }, 8)
}

test "the highest address of every width is answered" {
  width = Width(each(0..=128))
  top = u128.max_value.shr(128 - width)
  expect PrefixSet.full(width).has(top) and not PrefixSet.empty(width).has(top)
  expect Prefix.new(width, u128.zero, 0).has(top)
}

test "each bit beyond the width is refused" {
  width = Width(each(0..128))
  for bit in width..128 {
    address = wrap(1).shl(bit)
    expect PrefixSet.full(width).has(address) fails :too_wide(address, width)
    expect PrefixSet.empty(width).has(address) fails :too_wide(address, width)
    expect Prefix.new(width, u128.zero, 0).has(address) fails :too_wide(address, width)
  }
}

test "a negative 64-bit key is an address only once it's made unsigned" {
  key = each(Int.min_value(), -5, -1)
  expect PrefixSet.full(64).has(wrap(key)) fails :too_wide(_, 64)
  expect Prefix.new(64, wrap(key), 64) fails :too_wide(_, 64)
  expect PrefixSet.full(64).has(wrap(u64.wrap(key)))
}

test "an IPv4 blocklist refuses an address in its IPv4-mapped form" {
  block = Prefix.new(32, wrap(0x0a00_0000), 8)
  set = PrefixSet.of_prefixes(32, [block])
  (plain, mapped) = (wrap(0x0a01_0203), wrap(0xffff_0a01_0203))
  expect block.has(plain) and set.has(plain) and not set.complement().has(plain)

  expected = "the address 281470849581571 doesn't fit in 32 bits"
  expect message(() => block.has(mapped)) == expected
  expect message(() => set.has(mapped)) == expected
  expect message(() => set.complement().has(mapped)) == expected
}
