import big { Nat }
import prefixset { Cover, Prefix, PrefixSet, Range, Width }
import u128 { U128, wrap }
import ./model { Run, from_members, model_of, range, set_of, small_width }

// The plain way to find the fewest extra addresses for each limit from 0 to `most`: halve the space
// down to single addresses, and try every split. An entry is none if no cover keeps to its limit.
fn plain_fewest_added(members: [Bool], most: Size) -> List<Int?> {
  if not members.has(true) { return List.filled(most + 1, some(0)) }
  whole = members.count(is_member => not is_member)
  var fewest = List.filled_by(most + 1, limit => if limit == 0 { none } else { some(whole) })
  if members.size == 1 { return fewest }
  lower = plain_fewest_added(members[..members.size / 2], most)
  upper = plain_fewest_added(members[members.size / 2..], most)
  for limit in 1..=most {
    for share in 0..=limit {
      if lower[share] is some(a) and upper[limit - share] is some(b) {
        fewest[limit] = min(fewest[limit] else whole, a + b)
      }
    }
  }

  fewest
}

// Checks all that a cover promises, apart from being the tightest.
fn checked_cover(set: PrefixSet, limit: Int) -> Cover {
  cover = set.cover(limit)
  covered = PrefixSet.of_prefixes(set.width, cover.blocks)
  expect cover.blocks.size <= limit
  expect set.is_subset_of(covered)
  expect set.count().add(cover.added) == covered.count()
  expect cover.blocks == covered.blocks()
  cover
}

fn expect_model_covers(width: Width, members: [Bool]) {
  set = from_members(width, members)
  for limit, fewest in plain_fewest_added(members, set.blocks().size + 1) {
    if fewest is some(added) {
      expect checked_cover(set, limit).added == Nat.from_u64(u64(added))
    } else {
      expect set.cover(limit) fails :limit_too_low(0)
    }
  }
}

test "a cover adds as few as the model does, at every limit" (runs: List<Run>) {
  expect_model_covers(small_width, model_of(runs))
}

test "scattered addresses are covered as tightly as in the model" (a: u64, b: u64) {
  expect_model_covers(small_width, List.filled_by(64, at => (((a & ~b) >> at) & 1) == 1))
}

// This knows nothing of trees or tables, so it checks the idea that the model shares with the code.
test "no choice of 3-bit blocks beats the cover of any set" {
  // For each set of addresses, as a mask, the fewest blocks that make exactly that set.
  masks = [1, 2, 4, 8, 16, 32, 64, 128, 0x03, 0x0c, 0x30, 0xc0, 0x0f, 0xf0, 0xff]
  var needed = List.filled_by(256, mask => if mask == 0 { 0 } else { 8 })
  for mask in 0..256 {
    for block in masks {
      needed[mask | block] = min(needed[mask | block], needed[mask] + 1)
    }
  }

  for pattern in 0..256 {
    set = from_members(3, model.bits(pattern, 8))
    expect set.blocks().size == needed[pattern]
    for limit in 1..=4 {
      var fewest: u64 = 8
      for rival in 0..256 {
        if needed[rival] <= limit and (rival & pattern) == pattern {
          fewest = min(fewest, u64(u64(rival & ~pattern).count_ones()))
        }
      }

      expect checked_cover(set, limit).added == Nat.from_u64(fewest)
    }
  }
}

test "the cheapest merge isn't always part of the best cover" {
  // Adding 0x02 would save one block. Adding 0x41 and 0x43 saves two, which is enough by itself.
  low = [range(0x00, 0x01), range(0x03, 0x03)]
  high = [range(0x40, 0x40), range(0x42, 0x42), range(0x44, 0x47)]
  set = PrefixSet.of_ranges(8, low[..] + high)
  expect "{set.cover(4).blocks}" == "[0x00/6, 0x40/8, 0x42/8, 0x44/6]"
  expect "{set.cover(3).blocks}" == "[0x00/7, 0x03/8, 0x40/5]"
  expect "{set.cover(3).added}" == "2"
}

test "a cover that fills both halves of a block takes it whole" {
  // With two blocks, 0x00/6 and 0x04/6 would add as few addresses, but load back as one block.
  set = PrefixSet.of_ranges(8, [range(0, 0), range(3, 4), range(7, 7)])
  expect "{checked_cover(set, 2).blocks}" == "[0x00/5]"
}

test "a limit that's high enough adds nothing" (runs: List<Run>) {
  set = set_of(runs)
  exact = Cover { blocks: set.blocks(), added: Nat.zero() }
  expect set.cover(exact.blocks.size) == exact
  expect set.cover(Int.max_value()) == exact
}

test "a limit that no cover can meet is refused" {
  expect PrefixSet.full(8).cover(0) fails :limit_too_low(0)
  expect PrefixSet.empty(8).cover(-1) fails :limit_too_low(-1)
  expect PrefixSet.empty(8).cover(0) == Cover { blocks: [], added: Nat.zero() }
}

test "the two ends of the widest space are covered by all of it" {
  ends = [Range.new(u128.zero, u128.zero), Range.new(u128.max_value, u128.max_value)]
  cover = checked_cover(PrefixSet.of_ranges(128, ends), 1)
  expect cover.blocks == [Prefix.new(128, u128.zero, 0)]
  expect "{cover.added}" == "340282366920938463463374607431768211454"
}

// No proof covers the stack, so this makes the cover's recursion as deep as it can be.
test "a set that forks at each of 128 bits is covered" {
  singles = List.filled_by(128, bit => Prefix.new(128, wrap(1).shl(bit), 128))
  set = PrefixSet.of_prefixes(128, singles)
  for limit in 1..128 {
    // The cheapest way to save blocks is to join the lowest addresses.
    joined = 129 - limit
    expect checked_cover(set, limit).blocks
      == [Prefix.new(128, u128.zero, 128 - joined)] + singles[joined..]
  }
}

test "a cover is as tight wherever its set lies in 128 bits" (
  runs: List<Run>,
  base: U128,
  pick: u8,
) {
  // Each address of the small set becomes a block of 2^scale addresses.
  scale = Int(pick) % (129 - small_width)
  start = base.shl(small_width + scale)
  small = set_of(runs)
  large = PrefixSet.of_prefixes(128, small.blocks().map(block => {
    Prefix.new(128, start.bit_or(block.first.shl(scale)), 128 - small_width - scale + block.length)
  }))

  for limit in 1..small.blocks().size {
    expect checked_cover(large, limit).added == small.cover(limit).added.shl(scale)
  }
}
