// Tests the cover that takes a longest length.

import prefixset { Cover, Prefix, PrefixSet }
import u128 { wrap }
import ./model { addresses, nat, range, shown }

// Checks all that such a cover promises, apart from being the tightest.
fn checked_cover(set: PrefixSet, protected: PrefixSet, limit: Int, longest: Int) -> Cover {
  cover = set.cover_within_length(protected, limit, longest)
  covered = PrefixSet.of_prefixes(set.width, cover.blocks)
  expect cover.blocks.size <= limit and cover.blocks.all(block => block.length <= longest)
  expect set.is_subset_of(covered) and not covered.overlaps(protected)
  expect set.count().add(cover.added) == covered.count()
  expect cover.blocks == covered.blocks()
  cover
}

test "the added addresses include all that a length forces in" {
  (set, nothing) = (addresses(4, [0, 2, 3, 8, 11]), PrefixSet.empty(4))
  expect shown(checked_cover(set, nothing, 3, 4)) == "[0x0/2, 0x8/4, 0xb/4] adds 1"
  expect shown(checked_cover(set, nothing, 3, 3)) == "[0x0/2, 0x8/2] adds 3"
  expect shown(checked_cover(set, nothing, 3, each(1, 0))) == "[0x0/0] adds 11"
}

test "a cover within a length is tighter than one that's widened afterward" {
  set = PrefixSet.of_ranges(6, [range(0, 0), range(15, 15), range(32, 39), range(48, 57)])
  nothing = PrefixSet.empty(6)
  expect shown(checked_cover(set, nothing, 3, 6)) == "[0x00/6, 0x0f/6, 0x20/1] adds 14"

  // Widening that cover would add 28.
  expect shown(checked_cover(set, nothing, each(3, 4), 3)) == "[0x00/2, 0x20/3, 0x30/2] adds 20"
}

test "an IPv4 blocklist keeps to /24 and spares its partners" {
  set = PrefixSet.of_ranges(32, [
    range(0xc000_0200, 0xc000_025f),
    range(0xc633_6403, 0xc633_640e),
    range(0xcb00_7108, 0xcb00_710f),
  ])

  partners = PrefixSet.of_prefixes(32, [
    Prefix.new(32, wrap(0xc000_0300), 24),
    Prefix.new(32, wrap(0xc800_0000), 8),
  ])

  expect shown(checked_cover(set, partners, each(3, 8), 24))
    == "[0xc0000200/24, 0xc6336400/24, 0xcb007100/24] adds 652"
  expect set.cover_within_length(partners, 2, 24) fails :below_least_limit(2, 3)
}

test "an empty set has nothing to widen, even if every address is protected" {
  protected = each(PrefixSet.empty(8), PrefixSet.full(8))
  expect shown(checked_cover(PrefixSet.empty(8), protected, 0, each(0, 4))) == "[] adds 0"
}

test "the one address of width 0 keeps to a length of 0" {
  expect checked_cover(PrefixSet.full(0), PrefixSet.empty(0), 1, 0).added == nat(0)
}

test "a length can force in nearly all of the widest space" {
  set = model.wide_set([(u128.zero, u128.zero), (u128.max_value, u128.max_value)])
  (nothing, whole) = (PrefixSet.empty(128), Prefix.new(128, u128.zero, 0))
  ends = checked_cover(set, nothing, 2, 48)
  expect ends.blocks == [Prefix.new(128, u128.zero, 48), Prefix.containing(128, u128.max_value, 48)]
  expect ends.added.add(nat(2)) == nat(1).shl(81)

  halves = checked_cover(set, nothing, 2, 1)
  expect halves.blocks == [whole] and halves.added.add(nat(2)) == nat(1).shl(128)
  expect checked_cover(PrefixSet.full(128), nothing, 2, 64)
    == Cover { blocks: [whole], added: nat(0) }
}
