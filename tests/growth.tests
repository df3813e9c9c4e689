// No claim covers time, so these check how it grows. A test fails if it takes too many steps, and
// each of these is large enough that it would if its work grew as the square of the set's size.

import prefixset { Cover, Prefix, PrefixSet }
import random
import u128 { wrap }
import ./helpers { addresses, nat, range }

const size = 300_000

// Every third address from `first`, so that each is a block by itself. The order is scrambled, to
// give the sort some work.
fn spaced(first: Int) -> PrefixSet {
  PrefixSet.of_ranges(32, List.filled_by(size, at => {
    address = first + 3 * (at * 7919 % size)
    range(address, address)
  }))
}

test "a large set is quick to search" {
  set = spaced(0)
  for at in 0..3 * size { expect set.has(wrap(at)) == (at % 3 == 0) }
}

test "large sets are quick to combine and list" {
  (a, b) = (spaced(0), spaced(1))
  either = a.union(b)
  expect "{either.count()}" == "{2 * size}"
  expect either.intersection(a) == a and either.difference(a) == b
  expect a.blocks().size == size
}

test "networks are quick to check against a large set, one at a time" {
  set = spaced(0)
  for at in 0..20_000 {
    // Each has a multiple of 3, and some other address.
    network = PrefixSet.of_prefixes(32, [Prefix.new(32, wrap(44 * at), 30)])
    expect network.overlaps(set) and set.overlaps(network)
    expect not network.is_subset_of(set) and not set.is_subset_of(network)
  }
}

// The few ranges lie all over the large set, and each answer can be either way, so a question would
// run out of time if it walked the large set for any of them.
test "a few ranges are quick to compare with a large set, whichever way round" {
  set = spaced(0)
  var rng = random.new(1)
  for _ in 0..10_000 {
    picks = List.filled_by(1 + rng.below(4), _ => rng.below(3 * size))
    few = addresses(32, picks)
    (overlaps, is_inside) = (picks.any(pick => pick % 3 == 0), picks.all(pick => pick % 3 == 0))
    expect few.overlaps(set) == overlaps and set.overlaps(few) == overlaps
    expect few.is_subset_of(set) == is_inside and not set.is_subset_of(few)

    // Its complement is a few long ranges, which each span much of the large set.
    rest = few.complement()
    expect rest.overlaps(set) and set.overlaps(rest)
    expect set.is_subset_of(rest) == not overlaps and not rest.is_subset_of(set)
  }
}

test "a large set is quick to cover with very few blocks" {
  // The last address is 899,997, which is just under 2^19 + 2^18 + 2^17.
  expect "{spaced(0).cover(3).blocks}" == "[0x00000000/13, 0x00080000/14, 0x000c0000/15]"
}

test "a large set is quick to cover with nearly all of its blocks" {
  // Joining 0 and 3 saves one block, by adding 1 and 2.
  expect "{spaced(0).cover(size - 1).added}" == "2"
}

test "a large set's least limit is quick to find" {
  set = spaced(0)
  expect set.least_limit(addresses(32, [1])) == 20
  expect set.least_limit(set.complement()) == size
}

test "a large set's protected cover is quick with very few blocks, or nearly all" {
  (limit, added) = each((20, 748_571), (size - 1, 2))
  expect "{spaced(0).protected_cover(addresses(32, [1]), limit).added}" == "{added}"
}

test "protected addresses cost by their ranges, and not by their blocks" {
  // Each gap between two pairs of addresses would be about 100 blocks.
  starts = List.filled_by(size / 2, at => wrap(at).shl(100))
  pairs = starts.flat_map(start => [
    Prefix.new(128, start, 128),
    Prefix.new(128, start.bit_or(wrap(3)), 128),
  ])
  set = PrefixSet.of_prefixes(128, pairs)
  protected =
    PrefixSet.of_prefixes(128, starts.map(start => Prefix.new(128, start, 126))).complement()
  expect set.least_limit(protected) == size / 2
  expect "{set.protected_cover(protected, size / 2).added}" == "{size}"
}

test "a budget is quick if it gives very few blocks, or nearly all" {
  (budget, blocks, added) = each((617_499, 21, 617_499), (617_498, 22, 617_496), (2, size - 1, 2))
  cover = spaced(0).cover_within_budget(addresses(32, [1]), nat(budget))
  expect cover.blocks.size == blocks and "{cover.added}" == "{added}"
}

test "a small budget is quick even if the least limit is half of the set's blocks" {
  protected = spaced(1).intersection(PrefixSet.of_ranges(32, [range(0, 3 * size / 2)]))
  expect spaced(0).cover_within_budget(protected, nat(2)).blocks.size == size - 1
}

// Each address is in every third block of length 24, and the block after the first is protected.
fn cover_within_24(limit: Int) -> Cover {
  set = addresses(32, List.filled_by(size, at => 768 * at))
  set.cover_within_length(PrefixSet.of_ranges(32, [range(256, 511)]), limit, 24)
}

test "a cover within a length is quick with very few blocks, or nearly all" {
  (limit, added) = each((20, 268_134_176), (21, 234_579_744), (size - 1, 76_500_512))
  cover = cover_within_24(limit)
  expect cover.blocks.size == limit and "{cover.added}" == "{added}"
  expect cover.blocks.all(block => block.length <= 24)
}

test "a cover within a length is quick to refuse a limit that's too low" {
  expect cover_within_24(19) fails :below_least_limit(19, 20)
}
