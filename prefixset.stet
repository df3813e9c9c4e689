// Sets of fixed-width addresses, built from aligned blocks.
//
// This file has a set's calls, each with its claims. specs.stet defines the terms that those use,
// and laws.stet has the promises that relate several calls.

pub module

must only panic explicitly
must terminate

part laws, specs, proofs/lengths, proofs/prefixset

import big { Nat }
import u128
import ./address { highest }
import ./blocks
import ./counting { count_in }
import ./cover
import ./prefix
import ./problem
import ./protection
import ./ranges

pub type Address = address.Address
pub type Width = address.Width
pub type Prefix = prefix.Prefix
pub type Range = ranges.Range
pub type Problem = problem.Problem

// A set of addresses of `width` bits. `ranges` is the fewest ranges that hold it, in ascending
// order.
pub type PrefixSet { pub readonly width: Width, pub readonly ranges: List<Range> }
  claim ranges.is_canonical(@ranges)
  claim every x in 0..1 << 128 {
    if ranges.holds(@ranges, x) { x < 1 << @width }
  }

// Two sets are equal if they have the same width and the same addresses.
pub PrefixSet is Equal

pub fn PrefixSet.empty(width: Width) -> PrefixSet {
  claim result.width == width and every x in 0..1 << 128 { not result.holds(x) }

  PrefixSet { width, ranges: [] }
}

pub fn PrefixSet.full(width: Width) -> PrefixSet {
  claim result.width == width and every x in 0..1 << 128 { result.holds(x) == (x < 1 << width) }

  PrefixSet { width, ranges: [Range { first: u128.zero, last: highest(width) }] }
}

// Returns the addresses that are in any of the ranges, which may overlap and be in any order.
pub fn PrefixSet.of_ranges(width: Width, parts: [Range]) -> PrefixSet fails Problem {
  claim succeeds == every part in parts { part.end() <= 1 << width }
  claim if succeeds {
    result.width == width and every x in 0..1 << 128 { result.holds(x) == ranges.holds(parts, x) }
  } else {
    any part in parts {
      part.end() > 1 << width and fails :too_wide(part.last, width)
    }
  }

  top = highest(width)
  for part in parts {
    if part.last > top { fail :too_wide(part.last, width) }
  }

  PrefixSet { width, ranges: ranges.canonical(parts) }
}

// Returns the addresses that are in any of the blocks, which may overlap and be in any order.
pub fn PrefixSet.of_prefixes(width: Width, parts: [Prefix]) -> PrefixSet fails Problem {
  claim succeeds == every part in parts { part.width == width }
  claim if succeeds {
    result.width == width and every x in 0..1 << 128 { result.holds(x) == prefix.holds(parts, x) }
  } else {
    any part in parts {
      part.width != width and fails :mixed_widths(width, part.width)
    }
  }

  for part in parts { check_same_width(width, part.width) }
  PrefixSet { width, ranges: ranges.canonical(parts.map(part => part.range())) }
}

// The same number is another address at another width, so mixing widths has no one meaning.
fn check_same_width(expected: Width, found: Width) fails Problem {
  if found != expected { fail :mixed_widths(expected, found) }
}

pub fn PrefixSet.is_empty(self) -> Bool {
  claim result == every x in 0..1 << 128 { not @holds(x) }

  prove @ranges.size == 0 or @holds(@ranges[0].start())
  @ranges.is_empty()
}

// Says whether an address is in the set. One that's too wide is refused, since it was probably
// converted wrongly, and an answer of false would let it through a blocklist.
pub fn PrefixSet.has(self, member: Address) -> Bool fails Problem {
  claim succeeds == (member.value() < 1 << @width)
  claim if fails { fails :too_wide(member, width) and width == @width }
  claim if succeeds { result == @holds(member.value()) }

  if member > highest(@width) { fail :too_wide(member, @width) }
  ranges.has(@ranges, member)
}

// Returns the number of addresses in the set, which can be as many as 2^128.
pub fn PrefixSet.count(self) -> Nat {
  claim result.value() == count_in(0, 1 << 128, x => @holds(x))

  ranges.count(@ranges)
}

// Lists the set as the fewest blocks, in ascending order. They never overlap, and equal sets list
// the same ones.
pub fn PrefixSet.blocks(self) -> List<Prefix> {
  claim prefix.are_in_order(result, @width) and @is_listed_by(result) and prefix.are_merged(result)
  claim every rival: List<Prefix> {
    if @is_listed_by(rival) { result.size <= rival.size }
  }

  prove every range in @ranges { @holds(range.last.value()) }
  listed = blocks.list(@width, @ranges)
  proof blocks.seams_stop_merging(@ranges, @width, listed)
  prove every rival: List<Prefix> {
    if @is_listed_by(rival) { listed.size <= rival.size }
  } by {
    blocks.none_is_shorter(@width, listed, rival)
  }

  listed
}

// Returns the addresses that are in either set.
pub fn PrefixSet.union(self, other: PrefixSet) -> PrefixSet fails Problem {
  claim succeeds == (@width == other.width)
  claim if fails {
    fails :mixed_widths(expected, other.width) and expected == @width
  }

  claim if succeeds {
    result.width == @width
      and every x in 0..1 << 128 { result.holds(x) == (@holds(x) or other.holds(x)) }
  }

  check_same_width(@width, other.width)
  PrefixSet { width: @width, ranges: ranges.union(@ranges, other.ranges) }
}

// Returns the addresses that are in both sets.
pub fn PrefixSet.intersection(self, other: PrefixSet) -> PrefixSet fails Problem {
  claim succeeds == (@width == other.width)
  claim if fails {
    fails :mixed_widths(expected, other.width) and expected == @width
  }

  claim if succeeds {
    result.width == @width
      and every x in 0..1 << 128 { result.holds(x) == (@holds(x) and other.holds(x)) }
  }

  check_same_width(@width, other.width)
  PrefixSet { width: @width, ranges: ranges.intersection(@ranges, other.ranges) }
}

// Returns the addresses of this width that aren't in the set.
pub fn PrefixSet.complement(self) -> PrefixSet {
  claim result.width == @width
  claim every x in 0..1 << 128 { result.holds(x) == (x < 1 << @width and not @holds(x)) }

  prove every range in @ranges { @holds(range.last.value()) }
  PrefixSet { width: @width, ranges: ranges.complement(@ranges, highest(@width)) }
}

// Returns the addresses that are in this set and not in the other.
pub fn PrefixSet.difference(self, other: PrefixSet) -> PrefixSet fails Problem {
  claim succeeds == (@width == other.width)
  claim if fails {
    fails :mixed_widths(expected, other.width) and expected == @width
  }

  claim if succeeds {
    result.width == @width
      and every x in 0..1 << 128 { result.holds(x) == (@holds(x) and not other.holds(x)) }
  }

  @intersection(other.complement())
}

// Returns the addresses that are in just one of the sets.
pub fn PrefixSet.symmetric_difference(self, other: PrefixSet) -> PrefixSet fails Problem {
  claim succeeds == (@width == other.width)
  claim if fails {
    fails :mixed_widths(expected, other.width) and expected == @width
  }

  claim if succeeds {
    result.width == @width
      and every x in 0..1 << 128 { result.holds(x) == (@holds(x) != other.holds(x)) }
  }

  @union(other).difference(@intersection(other))
}

// Says whether every address of this set is in the other. It costs about a lookup for each range of
// the set that has fewer.
pub fn PrefixSet.is_subset_of(self, other: PrefixSet) -> Bool fails Problem {
  claim succeeds == (@width == other.width)
  claim if fails {
    fails :mixed_widths(expected, other.width) and expected == @width
  }

  claim if succeeds {
    result == every x in 0..1 << 128 {
      if @holds(x) { other.holds(x) }
    }
  }

  claim never allocates

  check_same_width(@width, other.width)
  ranges.is_subset(@ranges, other.ranges)
}

// Says whether some address is in both sets. It costs about a lookup for each range of the set that
// has fewer.
pub fn PrefixSet.overlaps(self, other: PrefixSet) -> Bool fails Problem {
  claim succeeds == (@width == other.width)
  claim if fails {
    fails :mixed_widths(expected, other.width) and expected == @width
  }

  claim if succeeds {
    result == any x in 0..1 << 128 { @holds(x) and other.holds(x) }
  }

  claim never allocates

  check_same_width(@width, other.width)
  ranges.lowest_shared(@ranges, other.ranges) is not none
}

// Some blocks that hold all of a set, in ascending order and never overlapping. A set that's built
// from them lists the same ones. `added` is the number of their addresses that aren't in the set.
pub data Cover { blocks: List<Prefix>, added: Nat }

// Covers the set with at most `limit` blocks, adding as few addresses as any such cover could. Of
// the covers that add that few, it gives one with the fewest blocks. It fails if the limit is
// negative, or is 0 and the set isn't empty.
//
// For a set of n blocks, the time grows at most as n times the smaller of `limit` and `n - limit`.
pub fn PrefixSet.cover(self, limit: Int) -> Cover fails Problem {
  spec nothing = PrefixSet.empty(@width)

  claim succeeds == (limit >= 1 or (limit == 0 and @is_empty()))
  claim if fails { fails :limit_too_low(limit) }
  claim if succeeds { result.blocks.size <= limit and @has_cover(nothing, result) }
  claim if succeeds { @has_no_better_cover(nothing, limit, result) }

  if limit < 0 or (limit == 0 and not @is_empty()) { fail :limit_too_low(limit) }
  exact = @blocks()
  proof added_by_any_cover(self, exact)
  proof protection.one_is_enough_if_none_is_protected(@width, exact)
  @with_added(cover.tightest(@width, exact, [], limit))
}

// Counts the addresses that some blocks add to the set.
fn PrefixSet.with_added(self, take chosen: List<Prefix>) -> Cover fails Problem {
  proved require prefix.are_in_order(chosen, @width)
  claim succeeds and result.blocks == old chosen
  claim succeeds and result.added.value() == @count_added_by(result.blocks)

  extra = PrefixSet.of_prefixes(@width, chosen).difference(self)
  Cover { blocks: chosen, added: extra.count() }
}

// Returns the fewest blocks that can hold all of the set and no protected address, which is 0 for
// an empty set. It fails if the widths differ, or else with the lowest address that's in both sets.
pub fn PrefixSet.least_limit(self, protected: PrefixSet) -> Size fails Problem {
  claim succeeds == @can_protect(protected)
  claim if @width != protected.width {
    fails :mixed_widths(expected, protected.width) and expected == @width
  } else if fails {
    fails :protected_member(member) and @is_lowest_shared(protected, member.value())
  }

  claim if succeeds { @is_least_limit(protected, result) }

  @check_can_protect(protected)
  exact = @blocks()
  proof needed_is_least(self, protected, exact)
  protection.least_limit(@width, exact, protected.ranges)
}

// A cover can't both hold an address and leave it out, and neither wish outranks the other.
fn PrefixSet.check_can_protect(self, protected: PrefixSet) fails Problem {
  claim succeeds == @can_protect(protected)
  claim if @width != protected.width {
    fails :mixed_widths(expected, protected.width) and expected == @width
  } else if fails {
    fails :protected_member(member) and @is_lowest_shared(protected, member.value())
  }

  check_same_width(@width, protected.width)
  if ranges.lowest_shared(@ranges, protected.ranges) is some(member) {
    fail :protected_member(member)
  }
}

// Covers the set as `cover` does, but with blocks that hold no protected address. It fails as
// `least_limit` does, or else if the limit is below that.
//
// The time grows as `cover`'s does, and with the number of protected ranges.
pub fn PrefixSet.protected_cover(self, protected: PrefixSet, limit: Int) -> Cover fails Problem {
  claim succeeds
    == (@can_protect(protected) and any parts: List<Prefix> {
      parts.size <= limit and @is_safely_covered_by(protected, parts)
    })

  claim if @width != protected.width {
    fails :mixed_widths(expected, protected.width) and expected == @width
  } else if not @can_protect(protected) {
    fails :protected_member(member) and @is_lowest_shared(protected, member.value())
  } else if fails {
    fails :below_least_limit(limit, least) and @is_least_limit(protected, least)
  }

  claim if succeeds {
    result.blocks.size <= limit and @has_cover(protected, result)
  }

  claim if succeeds { @has_no_better_cover(protected, limit, result) }

  @check_can_protect(protected)
  exact = @blocks()
  proof needed_is_least(self, protected, exact)
  least = protection.least_limit(@width, exact, protected.ranges)
  if limit < least { fail :below_least_limit(limit, least) }
  proof in_terms_of_blocks(self, protected, exact)
  proof added_by_any_cover(self, exact)
  @with_added(cover.tightest(@width, exact, protected.ranges, limit))
}

// Covers the set with the fewest blocks that hold no protected address and add at most `budget`
// addresses. It's the cover that `protected_cover` gives for that many blocks. It fails as
// `least_limit` does, and never for its budget.
//
// A budget of 0 costs about as much as `blocks`. Any other searches the limits, which can take tens
// of times as long as that `protected_cover`, even if it ends with the set's own blocks.
pub fn PrefixSet.cover_within_budget(self, protected: PrefixSet, budget: Nat) -> Cover
    fails Problem {
  claim succeeds == @can_protect(protected)
  claim if @width != protected.width {
    fails :mixed_widths(expected, protected.width) and expected == @width
  } else if fails {
    fails :protected_member(member) and @is_lowest_shared(protected, member.value())
  }

  claim if succeeds {
    result.added.value() <= budget.value() and @has_cover(protected, result)
  }

  claim if succeeds {
    every rival: List<Prefix> {
      if @is_safely_covered_by(protected, rival) and @count_added_by(rival) <= budget.value() {
        result.blocks.size <= rival.size
      }
    }
  }

  // This leaves out that the limit is never refused. A budget of 0 doesn't make the call, so saying
  // that here would take a proof that it returns, though it could run out of memory. A law may
  // suppose that its calls return, so `budget_gives_a_protected_cover` says it in full.
  claim if succeeds and @protected_cover(protected, result.blocks.size) returns found {
    result == found
  }

  claim if succeeds and budget.value() == 0 { result.blocks == @blocks() }

  @check_can_protect(protected)
  exact = @blocks()
  proof in_terms_of_blocks(self, protected, exact)
  proof added_by_any_cover(self, exact)

  // The search would give these blocks too, but only after it had planned the whole set's cover,
  // which can take gigabytes.
  if budget.is_zero() {
    own = Cover { blocks: exact, added: Nat.zero() }

    // A cover that adds nothing holds just the set, and no list of those addresses is shorter.
    proof own_blocks_are_the_shortest(self, own.blocks)
    proof own_blocks_are_a_protected_cover(self, protected, own)
    return own
  }

  // The search only finds a limit, so `protected_cover` is what breaks a tie between covers.
  limit = cover.fewest_blocks(@width, exact, protected.ranges, @count().add(budget))
  @protected_cover(protected, limit)
}

// Covers the set as `protected_cover` does, but with no block whose length is more than `longest`.
// `added` includes the addresses that this forces in.
//
// It fails if `longest` is negative or more than the width, and then as `protected_cover` does. If
// the length forces in a protected address, no limit would do, so it fails with the lowest of those
// before it looks at the limit.
//
// The time grows no faster than `protected_cover`'s.
pub fn PrefixSet.cover_within_length(self, protected: PrefixSet, limit: Int, longest: Int) -> Cover
    fails Problem {
  claim succeeds
    == (0 <= longest <= @width
      and @can_protect(protected)
      and not @forces_in_any(longest, protected)
      and any parts: List<Prefix> {
        parts.size <= limit and @is_safely_covered_by(protected, parts)
      })

  claim if not 0 <= longest <= @width {
    fails :bad_length(longest, width) and width == @width
  } else if @width != protected.width {
    fails :mixed_widths(expected, protected.width) and expected == @width
  } else if not @can_protect(protected) {
    fails :protected_member(member) and @is_lowest_shared(protected, member.value())
  } else if @forces_in_any(longest, protected) {
    fails :protected_neighbor(neighbor, length)
      and length == longest
      and @is_lowest_forced_in(longest, protected, neighbor.value())
  } else if fails {
    fails :below_least_limit(limit, least) and @is_least_limit(protected, least)
  }

  claim if succeeds {
    result.blocks.size <= limit
      and prefix.keep_to(result.blocks, @width, longest)
      and @has_cover(protected, result)
  }

  claim if succeeds {
    @has_no_better_cover_within(protected, limit, longest, result)
  }

  if longest < 0 or longest > @width { fail :bad_length(longest, @width) }
  @check_can_protect(protected)
  forced = @widened(longest)
  if ranges.lowest_shared(forced.ranges, protected.ranges) is some(neighbor) {
    fail :protected_neighbor(neighbor, longest)
  }

  proof widening_keeps_the_least_limit(self, forced, protected, longest)

  // The tightest cover of whole blocks of that length never splits one, so it keeps to the length.
  tightest = forced.protected_cover(protected, limit)
  proof tightest_keeps_to_the_length(self, forced, protected, limit, longest, tightest)
  proof widening_keeps_the_ranking(self, forced, longest)
  @with_added(tightest.blocks)
}

// Takes in the whole block of a length around each of the set's addresses.
fn PrefixSet.widened(self, length: Width) -> PrefixSet fails Problem {
  proved require length <= @width
  claim succeeds and @widens_to(result, length)

  prove every range in @ranges { @holds(range.last.value()) }
  parts = @ranges.map(range => prefix.widen(@width, range, length))
  proof widened_ranges_hold_what_is_forced_in(self, length, parts)
  PrefixSet.of_ranges(@width, parts)
}
