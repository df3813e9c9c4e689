// Tests the calls that take a second set of protected addresses.

import prefixset { Prefix, PrefixSet, Range, Width }
import u128 { U128, wrap }
import ./model { Cost, Run, Small, from_members, model_of, plain_lowest_costs, range, small_width }

fn addresses(width: Width, members: [Int]) -> PrefixSet {
  PrefixSet.of_ranges(width, members.map(member => range(member, member)))
}

// Compares each call with the model. It protects the addresses of `wanted` that aren't in the set.
fn expect_model_answers(width: Width, members: [Bool], wanted: [Bool]) {
  outside = List.filled_by(members.size, at => wanted[at] and not members[at])
  (set, protected) = (from_members(width, members), from_members(width, outside))
  costs = plain_lowest_costs(members, outside, set.blocks().size + 1)
  least = costs.find_where(cost => cost is not none) else panic("a set's own blocks cover it")
  expect set.least_limit(protected) == least
}

test "every 3-bit set gets the model's answers, whatever is protected" {
  pattern = each(0..256)
  for wanted in 0..256 {
    if (pattern & wanted) == 0 {
      expect_model_answers(3, model.bits(pattern, 8), model.bits(wanted, 8))
    }
  }
}

test "ranges get the model's answers" (runs: List<Run>, wanted: List<Run>) {
  expect_model_answers(small_width, model_of(runs), model_of(wanted))
}

test "scattered addresses get the model's answers" (a: u64, b: u64, wanted: [Small; 3]) {
  members = List.filled_by(64, at => (((a & ~b) >> at) & 1) == 1)
  expect_model_answers(small_width, members, List.filled_by(64, at => wanted.has(at)))
}

test "a protected address between two blocks keeps them apart" {
  (set, protected) = (addresses(4, [0, 2, 3, 8, 11]), addresses(4, [1]))
  expect set.least_limit(PrefixSet.empty(4)) == 1
  expect set.least_limit(protected) == 3
}

test "a protected address beyond the whole set still splits its cover" {
  (set, protected) = (addresses(4, [0, 2, 3, 8, 11]), addresses(4, [15]))
  expect set.least_limit(protected) == 2
}

test "a set whose complement is protected needs all of its own blocks" {
  set = addresses(4, [0, 2, 3, 8, 11])
  expect set.least_limit(set.complement()) == 4
}

test "an IPv4 blocklist spares a partner's network" {
  set = PrefixSet.of_ranges(32, [
    range(0xc000_0200, 0xc000_025f),
    range(0xc633_6403, 0xc633_640e),
    range(0xcb00_7108, 0xcb00_710f),
  ])

  partner = PrefixSet.of_prefixes(32, [Prefix.new(32, wrap(0xc000_0260), 27)])
  expect set.least_limit(partner) == 4
}

test "an empty set needs no blocks, even if every address is protected" {
  (set, protected) = (PrefixSet.empty(8), PrefixSet.full(8))
  expect set.least_limit(protected) == 0
}

test "the one address of width 0 needs a block" {
  expect PrefixSet.full(0).least_limit(PrefixSet.empty(0)) == 1
}
