// Tests the cover that takes a longest length.

import prefixset { Cover, Prefix, PrefixSet, Width }
import u128 { U128, wrap }
import ./cover_checks { checked_cover, expect_model_covers }
import ./helpers { addresses, message, nat, range, shown }
import ./model { Run, Small, from_members, small_width }

// Compares every length and limit with the model. It protects the addresses of `wanted` that aren't
// in the set.
fn expect_model_lengths(width: Width, members: [Bool], wanted: [Bool]) {
  outside = model.outside(members, wanted)
  (set, protected) = (from_members(width, members), from_members(width, outside))
  for longest in 0..=width {
    neighbors = model.plain_neighbors(members, outside, members.size >> longest)
    expect clashes(set, protected, longest) == addresses(width, neighbors)
    expect_model_covers(width, members, outside, longest)
  }
}

// README.md's way to find every protected neighbor at once.
fn clashes(set: PrefixSet, protected: PrefixSet, longest: Int) -> PrefixSet {
  forced = set.cover_within_length(PrefixSet.empty(set.width), Int.max_value(), longest)
  PrefixSet.of_prefixes(set.width, forced.blocks).intersection(protected)
}

test "every 3-bit set gets the model's answers at every length, whatever is protected" {
  pattern = each(0..256)
  for wanted in 0..256 {
    if (pattern & wanted) == 0 {
      expect_model_lengths(3, model.bits(pattern, 8), model.bits(wanted, 8))
    }
  }
}

test "ranges get the model's answers at every length" (runs: List<Run>, wanted: List<Run>) {
  expect_model_lengths(small_width, model.model_of(runs), model.model_of(wanted))
}

// Scattered protected addresses would rule out most lengths, so this protects a whole block of 8.
test "scattered addresses get the model's answers around a protected block" (
  picks: [Small; 8],
  partner: Small,
) {
  wanted = List.filled_by(64, at => at / 8 == partner / 8)
  expect_model_lengths(
    small_width,
    List.filled_by(64, at => picks.has(at) and not wanted[at]),
    wanted,
  )
}

test "a length gives as good a cover wherever the set lies in 128 bits" (
  runs: List<Run>,
  base: U128,
  pick: u8,
) {
  scale = Int(pick) % (129 - small_width)
  small = model.set_of(runs)
  set = model.enlarged(small, base, scale)
  for longest in 0..=small_width {
    for limit in 1..=small.blocks().size {
      cover = checked_cover(set, limit, longest: 128 - small_width - scale + longest)
      original = small.cover_within_length(PrefixSet.empty(small_width), limit, longest)
      expect cover.added == original.added.shl(scale) and cover.blocks.size == original.blocks.size
    }
  }
}

test "a set that forks at each of 128 bits keeps to a length" {
  set = helpers.forking_at_each_bit()
  (longest, added) = each((128, 2), (127, 128))
  expect checked_cover(set, 127, longest: longest).added == nat(added)
}

test "the added addresses include all that a length forces in" {
  set = addresses(4, [0, 2, 3, 8, 11])
  expect shown(checked_cover(set, 3, longest: 4)) == "[0x0/2, 0x8/4, 0xb/4] adds 1"
  expect shown(checked_cover(set, 3, longest: 3)) == "[0x0/2, 0x8/2] adds 3"
  expect shown(checked_cover(set, 3, longest: each(1, 0))) == "[0x0/0] adds 11"
}

test "a cover within a length is tighter than one that's widened afterward" {
  set = PrefixSet.of_ranges(6, [range(0, 0), range(15, 15), range(32, 39), range(48, 57)])
  expect shown(checked_cover(set, 3, longest: 6)) == "[0x00/6, 0x0f/6, 0x20/1] adds 14"

  // Widening that cover would add 28.
  expect shown(checked_cover(set, each(3, 4), longest: 3)) == "[0x00/2, 0x20/3, 0x30/2] adds 20"
}

test "an IPv4 blocklist keeps to /24 and spares its partners" {
  set = helpers.ipv4_blocklist()
  partners = PrefixSet.of_prefixes(32, [
    Prefix.new(32, wrap(0xc000_0300), 24),
    Prefix.new(32, wrap(0xc800_0000), 8),
  ])

  expect shown(checked_cover(set, each(3, 8), partners, longest: 24))
    == "[0xc0000200/24, 0xc6336400/24, 0xcb007100/24] adds 652"
  expect set.cover_within_length(partners, 2, 24) fails :below_least_limit(2, 3)
}

test "a refusal names the lowest neighbor at any limit, and one more cover finds them all" {
  (set, protected, lowest) = (addresses(8, [17, 53, 128]), addresses(8, [31, 48, 144]), wrap(31))
  expect set.cover_within_length(protected, each(3, 0), 4) fails :protected_neighbor(lowest, 4)
  expect clashes(set, protected, 4) == addresses(8, [31, 48])
}

test "a protected range clashes only as far as the length reaches into it" {
  (set, protected) = (addresses(8, [17]), PrefixSet.of_ranges(8, [range(24, 40)]))
  expect message(() => set.cover_within_length(protected, 1, 4))
    == "the address 24 is protected, but shares a block of length 4 with the set"
  expect clashes(set, protected, 4) == PrefixSet.of_ranges(8, [range(24, 31)])
  expect shown(checked_cover(set, 1, protected, longest: 5)) == "[0x10/5] adds 7"
}

test "an empty set has nothing to widen, even if every address is protected" {
  protected = each(PrefixSet.empty(8), PrefixSet.full(8))
  expect shown(checked_cover(PrefixSet.empty(8), 0, protected, longest: each(0, 4))) == "[] adds 0"
}

test "the one address of width 0 keeps to a length of 0" {
  expect checked_cover(PrefixSet.full(0), 1, longest: 0).added == nat(0)
}

test "a length can force in nearly all of the widest space" {
  set = helpers.both_ends()
  whole = Prefix.new(128, u128.zero, 0)
  ends = checked_cover(set, 2, longest: 48)
  expect ends.blocks == [Prefix.new(128, u128.zero, 48), Prefix.containing(128, u128.max_value, 48)]
  expect ends.added.add(nat(2)) == nat(1).shl(81)

  halves = checked_cover(set, 2, longest: 1)
  expect halves.blocks == [whole] and halves.added.add(nat(2)) == nat(1).shl(128)
  expect checked_cover(PrefixSet.full(128), 2, longest: 64)
    == Cover { blocks: [whole], added: nat(0) }
}
