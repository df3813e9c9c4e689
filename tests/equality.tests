// Most other tests compare their answers by `==`, so these check that it tells things apart.

import prefixset { Prefix, PrefixSet, Width }
import u128 { U128, wrap }
import ./model { from_members }

test "sets of up to 3 bits are equal only if they have the same width and addresses" {
  var sets = List<PrefixSet>()
  for width in 0..=3 {
    for pattern in 0..1 << (1 << width) {
      sets.push(from_members(width, model.bits(pattern, 1 << width)))
    }
  }

  for i, a in sets {
    for j, b in sets { expect (a == b) == (i == j) }
  }
}

test "prefixes of up to 4 bits are equal only if they have the same width and addresses" {
  var blocks = List<Prefix>()
  for width in 0..=4 {
    for length in 0..=width {
      for bits in 0..1 << length {
        blocks.push(Prefix.new(width, wrap(bits << (width - length)), length))
      }
    }
  }

  for i, a in blocks {
    for j, b in blocks { expect (a == b) == (i == j) }
  }
}

test "empty sets of different widths aren't equal" {
  expect PrefixSet.empty(8) != PrefixSet.empty(9)
}

test "one address makes two 128-bit sets differ" (ends: List<(U128, U128)>, address: U128) {
  set = model.wide_set(ends)
  expect set.symmetric_difference(model.wide_set([(address, address)])) != set
}

test "each of 128 bits tells two addresses apart" {
  bit = wrap(1).shl(each(0..128))
  expect Prefix.new(128, bit, 128) != Prefix.new(128, u128.zero, 128)
  expect model.wide_set([(bit, bit)]) != model.wide_set([(u128.zero, u128.zero)])
}
