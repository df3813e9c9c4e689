// Each message comes from a real refusal, and its numbers differ, so that a swap would show.

import big { Nat }
import prefixset { Prefix, PrefixSet, Range }
import u128 { wrap }
import ./helpers { addresses, message, nat, range }

test "an address that's too wide is named with the width" {
  expected = "the address 300 doesn't fit in 8 bits"
  expect message(() => Prefix.new(8, wrap(300), 6)) == expected
  expect message(() => Prefix.containing(8, wrap(300), 6)) == expected
  expect message(() => PrefixSet.of_ranges(8, [range(1, 2), range(250, 300)])) == expected
}

test "a message gives all 128 bits of an address" {
  expect message(() => Prefix.new(127, u128.max_value, 127))
    == "the address 340282366920938463463374607431768211455 doesn't fit in 127 bits"
}

test "a bad length is named with the longest that's allowed" {
  length = each(Int.min_value(), -1, 33, 129, Int.max_value())
  expected = "a prefix's length must be from 0 to 32, but is {length}"
  expect message(() => Prefix.new(32, wrap(7), length)) == expected
  expect message(() => Prefix.containing(32, wrap(7), length)) == expected
}

test "a misaligned address is named with the prefix's length" {
  expect message(() => Prefix.new(8, wrap(17), 3))
    == "the address 17 has bits set after a prefix of length 3"
}

test "a backwards range is named by its start and then its end" {
  expect message(() => Range.new(wrap(9), wrap(4)))
    == "a range starts at 9, which is after its end at 4"
}

test "mixed widths are named with the set's own first" {
  expected = "expected a width of 32 bits, but found 128"
  parts = [Prefix.new(32, u128.zero, 8), Prefix.new(128, u128.zero, 8)]
  expect message(() => PrefixSet.of_prefixes(32, parts)) == expected
  expect message(() => PrefixSet.full(32).union(PrefixSet.full(128))) == expected
}

test "a limit that's too low is named" {
  limit = each(Int.min_value(), -3, 0)
  expect message(() => PrefixSet.full(8).cover(limit))
    == "the set can't be covered by {limit} blocks"
}

test "a prefix with several faults is refused for its length, and then for its address's size" {
  expect Prefix.new(8, wrap(301), 9) fails :bad_length(9, 8)
  expect Prefix.new(8, wrap(301), 4) fails :too_wide(_, 8)
}

fn expect_protection_refused(protected: PrefixSet, expected: Str) {
  set = PrefixSet.of_ranges(4, [range(0, 0), range(2, 3), range(8, 8), range(11, 11)])
  expect message(() => set.least_limit(protected)) == expected
  expect message(() => set.cover_within_budget(protected, Nat.zero())) == expected
  for limit in [-1, 3, 100] {
    expect message(() => set.protected_cover(protected, limit)) == expected
    expect message(() => set.cover_within_length(protected, limit, 2)) == expected
  }
}

test "the lowest address that's both in the set and protected is named" {
  protected = PrefixSet.of_ranges(4, [range(3, 9)])
  expect_protection_refused(protected, "the address 3 is both in the set and protected")
}

test "a budget of any size is refused for the same protected addresses" {
  (set, budget) = (PrefixSet.of_ranges(8, [range(16, 31), range(33, 38)]), nat(each(0, 1, 1_000)))
  expect message(() => set.cover_within_budget(addresses(8, [34]), budget))
    == "the address 34 is both in the set and protected"
  expect message(() => set.cover_within_budget(PrefixSet.empty(9), budget))
    == "expected a width of 8 bits, but found 9"
}

test "a protected address of the set is found beyond a protected range that's clear of it" {
  set = addresses(12, List.filled_by(1_000, at => 3 * at))
  (clear, clashing) = (range(1_000, 1_001), range(2_000, 2_004))
  expect message(() => set.least_limit(PrefixSet.of_ranges(12, [clear, clashing])))
    == "the address 2001 is both in the set and protected"
  protected = PrefixSet.of_ranges(12, [clear])
  expect not set.overlaps(protected) and set.least_limit(protected) == 11
}

test "protected addresses of another width are refused first, even if there are none" {
  expected = "expected a width of 4 bits, but found 5"
  expect_protection_refused(PrefixSet.of_ranges(5, [range(3, 9)]), expected)
  expect_protection_refused(PrefixSet.empty(5), expected)
}

test "a limit that can't spare the protected addresses is named with the least that can" {
  set = PrefixSet.of_ranges(4, [range(0, 0), range(2, 3), range(8, 8), range(11, 11)])
  expect message(() => set.protected_cover(PrefixSet.of_ranges(4, [range(1, 1)]), 2))
    == "the limit is 2, but must be at least 3"
  expect message(() => PrefixSet.empty(8).protected_cover(PrefixSet.full(8), -1))
    == "the limit is -1, but must be at least 0"
  expect message(() => PrefixSet.empty(8).cover_within_length(PrefixSet.full(8), -1, 4))
    == "the limit is -1, but must be at least 0"
}

test "a bad longest length is refused before anything else, even for an empty set" {
  (set, wider) = (PrefixSet.empty(8), PrefixSet.empty(9))
  longest = each(Int.min_value(), -1, 9, 129, Int.max_value())
  expected = "a prefix's length must be from 0 to 8, but is {longest}"
  expect message(() => set.cover_within_length(set, 0, longest)) == expected
  expect message(() => set.cover_within_length(set, -1, longest)) == expected
  expect message(() => set.cover_within_length(wider, 0, longest)) == expected
  expect message(() => PrefixSet.full(8).cover_within_length(PrefixSet.full(8), 1, longest))
    == expected
  expect message(() => set.cover_within_length(wider, 0, 4))
    == "expected a width of 8 bits, but found 9"
}

test "the lowest protected address that a length forces in is named, whatever the limit" {
  (set, protected) = (addresses(4, [0, 11]), addresses(4, [5, 9, 10]))
  limit = each(-1, 1, 100)
  expect message(() => set.cover_within_length(protected, limit, 2))
    == "the address 9 is protected, but shares a block of length 2 with the set"
}

test "a protected address of the set is named before a lower one that a length forces in" {
  (set, protected) = (addresses(4, [0, 11]), addresses(4, [1, 11]))
  expect message(() => set.cover_within_length(protected, 2, 2))
    == "the address 11 is both in the set and protected"
}
