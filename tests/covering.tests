import big { Nat }
import prefixset { Cover, Prefix, PrefixSet }
import u128 { U128, wrap }
import ./cover_checks { checked_cover, expect_cost, expect_model_covers }
import ./helpers { range, shown }
import ./model { Cost, Run, from_members, model_of, set_of, small_width }

test "a cover adds as few as the model does, at every limit" (runs: List<Run>) {
  expect_model_covers(small_width, model_of(runs))
}

test "scattered addresses are covered as tightly as in the model" (a: u64, b: u64) {
  expect_model_covers(small_width, model.scattered(a, b))
}

// A cover that breaks its ties wrongly can pass on every 3-bit set.
test "every 4-bit set is covered as cheaply as in the model" {
  high = each(0..256)
  for low in 0..256 { expect_model_covers(4, model.bits(high * 256 + low, 16)) }
}

// This knows nothing of trees or tables, so it checks the idea that the model shares with the code.
test "no choice of 3-bit blocks beats the cover of any set" {
  // For each set of addresses, as a mask, the fewest blocks that make exactly that set.
  masks = [1, 2, 4, 8, 16, 32, 64, 128, 0x03, 0x0c, 0x30, 0xc0, 0x0f, 0xf0, 0xff]
  var needed = List.filled_by(256, mask => if mask == 0 { 0 } else { 8 })
  for mask in 0..256 {
    for block in masks {
      needed[mask | block] = min(needed[mask | block], needed[mask] + 1)
    }
  }

  for pattern in 0..256 {
    set = from_members(3, model.bits(pattern, 8))
    expect set.blocks().size == needed[pattern]
    for limit in 1..=4 {
      var lowest = Cost { added: 8, blocks: 1 }
      for rival in 0..256 {
        if needed[rival] <= limit and (rival & pattern) == pattern {
          added = u64(rival & ~pattern).count_ones()
          lowest = min(lowest, Cost { added, blocks: needed[rival] })
        }
      }

      expect_cost(checked_cover(set, limit), lowest)
    }
  }
}

test "the cheapest merge isn't always part of the best cover" {
  // Adding 0x02 would save one block. Adding 0x41 and 0x43 saves two, which is enough by itself.
  low = [range(0x00, 0x01), range(0x03, 0x03)]
  high = [range(0x40, 0x40), range(0x42, 0x42), range(0x44, 0x47)]
  set = PrefixSet.of_ranges(8, low[..] + high)
  expect "{set.cover(4).blocks}" == "[0x00/6, 0x40/8, 0x42/8, 0x44/6]"
  expect "{set.cover(3).blocks}" == "[0x00/7, 0x03/8, 0x40/5]"
  expect "{set.cover(3).added}" == "2"
}

test "a cover that fills both halves of a block takes it whole" {
  // With two blocks, 0x00/6 and 0x04/6 would add as few addresses, but load back as one block.
  set = PrefixSet.of_ranges(8, [range(0, 0), range(3, 4), range(7, 7)])
  expect "{checked_cover(set, 2).blocks}" == "[0x00/5]"
}

test "a block is spent only if it spares an address" {
  set = PrefixSet.of_ranges(4, [range(2, 7), range(9, 12), range(15, 15)])
  expect shown(checked_cover(set, 2)) == "[0x0/0] adds 5"
  expect shown(checked_cover(set, 3)) == "[0x2/3, 0x4/2, 0x8/1] adds 3"
  expect shown(checked_cover(set, 4)) == "[0x2/3, 0x4/2, 0x8/1] adds 3"
  expect shown(checked_cover(set, 5)) == "[0x2/3, 0x4/2, 0x8/2, 0xc/4, 0xf/4] adds 1"
}

test "several blocks go unspent, even at a limit just under the set's own number" {
  set = PrefixSet.of_ranges(5, [range(1, 3), range(5, 30)])
  for limit in 6..=8 {
    expect shown(checked_cover(set, limit))
      == "[0x01/5, 0x02/4, 0x05/5, 0x06/4, 0x08/2, 0x10/1] adds 1"
  }

  expect set.blocks().size == 9
  expect set.cover(9) == Cover { blocks: set.blocks(), added: Nat.zero() }
}

test "a tie goes to fewer blocks in 128 bits too" {
  leading = [2, 3, 4, 5, 6, 7, 9, 10, 11, 12, 15]
  set = PrefixSet.of_prefixes(128, leading.map(bits => Prefix.new(128, wrap(bits).shl(124), 4)))
  cover = checked_cover(set, 4)
  expect "{cover.added}" == "63802943797675961899382738893456539648"
  expect cover.blocks == [
    Prefix.new(128, wrap(0b001).shl(125), 3),
    Prefix.new(128, wrap(0b01).shl(126), 2),
    Prefix.new(128, wrap(0b1).shl(127), 1),
  ]
}

test "a limit that's high enough adds nothing" (runs: List<Run>) {
  set = set_of(runs)
  exact = Cover { blocks: set.blocks(), added: Nat.zero() }
  expect set.cover(exact.blocks.size) == exact
  expect set.cover(Int.max_value()) == exact
}

test "a limit that no cover can meet is refused" {
  expect PrefixSet.full(8).cover(0) fails :limit_too_low(0)
  expect PrefixSet.empty(8).cover(-1) fails :limit_too_low(-1)
  expect PrefixSet.empty(8).cover(0) == Cover { blocks: [], added: Nat.zero() }
}

test "the two ends of the widest space are covered by all of it" {
  cover = checked_cover(helpers.both_ends(), 1)
  expect cover.blocks == [Prefix.new(128, u128.zero, 0)]
  expect "{cover.added}" == "340282366920938463463374607431768211454"
}

test "a set that forks at each of 128 bits is covered" {
  (set, singles) = (helpers.forking_at_each_bit(), helpers.powers_of_two())
  for limit in 1..128 {
    // The cheapest way to save blocks is to join the lowest addresses.
    joined = 129 - limit
    expect checked_cover(set, limit).blocks
      == [Prefix.new(128, u128.zero, 128 - joined)] + singles[joined..]
  }
}

test "a cover is as tight wherever its set lies in 128 bits" (
  runs: List<Run>,
  base: U128,
  pick: u8,
) {
  scale = Int(pick) % (129 - small_width)
  small = set_of(runs)
  large = model.enlarged(small, base, scale)
  for limit in 1..small.blocks().size {
    (cover, original) = (checked_cover(large, limit), small.cover(limit))
    expect cover.added == original.added.shl(scale)
    expect cover.blocks.size == original.blocks.size
  }
}
