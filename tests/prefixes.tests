import prefixset { Prefix, Width }
import u128 { U128, wrap }

test "a prefix stands for the addresses that begin with it" {
  block = Prefix.new(32, wrap(0x0a01_0000), 16)
  expect block.last() == wrap(0x0a01_ffff)
  expect "{block}" == "0x0a010000/16"
  expect block.has(block.first) and block.has(block.last())
  expect not block.has(wrap(0x0a00_ffff)) and not block.has(wrap(0x0a02_0000))
}

test "the widest and narrowest blocks" {
  expect Prefix.new(128, u128.zero, 0).last() == u128.max_value
  expect Prefix.new(128, u128.max_value, 128).last() == u128.max_value
  expect Prefix.new(0, u128.zero, 0).last() == u128.zero
  expect "{Prefix.new(0, u128.zero, 0)}" == "0x0/0"
}

test "a prefix prints enough digits for any address of its width" {
  expect "{Prefix.new(4, wrap(8), 1)}" == "0x8/1"
  expect "{Prefix.new(5, wrap(8), 2)}" == "0x08/2"
  expect "{Prefix.new(65, wrap(0xab), 65)}" == "0x000000000000000ab/65"
  expect "{Prefix.new(128, U128 { high: 0x2001_0db8_0000_0000, low: 0xf0 }, 124)}"
    == "0x20010db80000000000000000000000f0/124"
}

test "a prefix that names no block is refused" {
  expect Prefix.new(8, wrap(0), 9) fails :bad_length(9, 8)
  expect Prefix.new(8, wrap(0), -1) fails :bad_length(-1, 8)
  expect Prefix.new(8, wrap(256), 8) fails :too_wide(U128 { high: 0, low: 256 }, 8)
  expect Prefix.new(8, wrap(0x11), 4) fails :misaligned(U128 { high: 0, low: 0x11 }, 4)
  expect Prefix.containing(8, wrap(0x11), 4) == Prefix.new(8, wrap(0x10), 4)
}

test "a block holds an address if their leading bits agree" (seed: U128, width: Width, pick: u8) {
  address = seed.shr(128 - width)
  length = Int(pick) % (width + 1)
  block = Prefix.containing(width, address, length)
  expect block.has(address)
  for bit in 0..width {
    expect block.has(address.bit_xor(wrap(1).shl(bit))) == (bit < width - length)
  }
}
