import prefixset { Prefix, PrefixSet, Range, Width }
import u128 { U128, wrap }
import ./helpers { range }
import ./model { Run, from_members, model_of, set_of, small_width }

// The plain way to list blocks: take a block if it's full, and otherwise try its halves.
fn plain_blocks(width: Width, members: [Bool], first: Int = 0, length: Int = 0) -> List<Prefix> {
  size = 1 << (width - length)
  inside = members[first..first + size]
  if not inside.has(true) { return [] }
  if not inside.has(false) { return [Prefix.new(width, wrap(first), length)] }
  plain_blocks(width, members, first, length + 1)
    + plain_blocks(width, members, first + size / 2, length + 1)
}

test "a range is listed as the largest blocks that fit in it" {
  blocks = PrefixSet.of_ranges(8, [range(0x03, 0x20)]).blocks()
  expect "{blocks}" == "[0x03/8, 0x04/6, 0x08/5, 0x10/4, 0x20/8]"
}

test "neighbors merge only if they make an aligned block" {
  (a, b, c) = (Prefix.new(8, wrap(0), 4), Prefix.new(8, wrap(16), 4), Prefix.new(8, wrap(32), 4))
  expect PrefixSet.of_prefixes(8, [b, a]).blocks() == [Prefix.new(8, wrap(0), 3)]
  expect PrefixSet.of_prefixes(8, [c, b]).blocks() == [b, c]
}

test "the blocks agree with the model" (runs: List<Run>) {
  expect set_of(runs).blocks() == plain_blocks(small_width, model_of(runs))
}

test "the blocks agree with the model for every set of up to 3 bits" {
  width = Width(each(0..=3))
  for pattern in 0..1 << (1 << width) {
    members = model.bits(pattern, 1 << width)
    expect from_members(width, members).blocks() == plain_blocks(width, members)
  }
}

test "the longest list for one range" {
  inner = Range.new(wrap(1), u128.max_value.wrapping_sub(wrap(1)))
  expect PrefixSet.of_ranges(128, [inner]).blocks().size == 254
  expect PrefixSet.full(128).blocks() == [Prefix.new(128, u128.zero, 0)]
}

test "128-bit blocks are exact, apart, and too large to merge" (ends: List<(U128, U128)>) {
  set = model.wide_set(ends)
  blocks = set.blocks()
  expect PrefixSet.of_prefixes(128, blocks) == set
  for at in 1..blocks.size { expect blocks[at - 1].last() < blocks[at].first }
  for block in blocks {
    if block.length == 0 { continue }
    parent = Prefix.containing(128, block.first, block.length - 1)
    expect not PrefixSet.of_prefixes(128, [parent]).is_subset_of(set)
  }
}
