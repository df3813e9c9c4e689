// Tests the cover that takes a budget of added addresses.

import big { Nat }
import prefixset { Cover, Prefix, PrefixSet, Range, Width }
import random
import u128 { U128, wrap }
import ./helpers { addresses, nat, range, shown }
import ./model { Run, Small, from_members, model_of, small_width }

// Compares every budget with the model. It protects the addresses of `wanted` that aren't in the
// set.
fn expect_model_budgets(width: Width, members: [Bool], wanted: [Bool]) {
  outside = model.outside(members, wanted)
  (set, protected) = (from_members(width, members), from_members(width, outside))
  costs = model.plain_lowest_costs(members, outside, set.blocks().size + 1)
  for budget in 0..=members.count(is_member => not is_member) {
    fewest = costs.find_where(lowest => lowest is some(cost) and cost.added <= budget)
    cover = set.cover_within_budget(protected, nat(budget))
    expect fewest == cover.blocks.size
    expect cover == set.protected_cover(protected, cover.blocks.size)
  }
}

test "every 3-bit set gets the model's answers at every budget, whatever is protected" {
  pattern = each(0..256)
  for wanted in 0..256 {
    if (pattern & wanted) == 0 {
      expect_model_budgets(3, model.bits(pattern, 8), model.bits(wanted, 8))
    }
  }
}

test "ranges get the model's answers at every budget" (runs: List<Run>, wanted: List<Run>) {
  expect_model_budgets(small_width, model_of(runs), model_of(wanted))
}

test "scattered addresses get the model's answers at every budget" (
  a: u64,
  b: u64,
  wanted: [Small; 3],
) {
  expect_model_budgets(small_width, model.scattered(a, b), List.filled_by(64, at => wanted.has(at)))
}

// The model's sets have too few blocks for the search to go far.
test "a budget finds its limit wherever that lies among hundreds" {
  var rng = random.new(each(1, 2))
  set = addresses(12, List.filled_by(200, _ => rng.below(4096)))
  protected = addresses(12, List.filled_by(each(0, 3, 30), _ => rng.below(4096))).difference(set)
  least = set.least_limit(protected)
  covers =
    List.filled_by(set.blocks().size + 1 - least, at => set.protected_cover(protected, least + at))
  for at, cover in covers {
    expect set.cover_within_budget(protected, cover.added) == covers[cover.blocks.size - least]
    if cover.added.checked_sub(nat(1)) is some(less) {
      next =
        covers[at..].first_where(other => other.added != cover.added) else panic("the last adds 0")
      expect set.cover_within_budget(protected, less) == next
    }
  }
}

test "a budget finds its limit wherever the sets lie in 128 bits" (
  runs: List<Run>,
  wanted: [Small; 2],
  base: U128,
  pick: u8,
) {
  scale = Int(pick) % (129 - small_width)
  set = model.enlarged(model.set_of(runs), base, scale)
  protected = model.enlarged(addresses(small_width, wanted), base, scale).difference(set)
  for limit in set.least_limit(protected)..set.blocks().size {
    cover = set.protected_cover(protected, limit)
    expect set.cover_within_budget(protected, cover.added).blocks.size == cover.blocks.size
  }
}

test "a larger budget buys a shorter cover" {
  set = PrefixSet.of_ranges(5, [range(1, 3), range(5, 30)])
  for budget, size in [9, 6, 5, 1] {
    cover = set.cover_within_budget(PrefixSet.empty(5), nat(budget))
    expect cover.blocks.size == size and cover.added == nat(budget)
  }
}

test "a budget of 0 gives the set's own blocks" {
  set = PrefixSet.of_ranges(8, [range(16, 31), range(33, 38)])
  expect shown(set.cover_within_budget(PrefixSet.empty(8), nat(0)))
    == "[0x10/4, 0x21/8, 0x22/7, 0x24/7, 0x26/8] adds 0"
  expect shown(PrefixSet.empty(8).cover_within_budget(PrefixSet.empty(8), nat(0))) == "[] adds 0"
}

test "a budget just short of the whole space keeps the blocks on either side of bit 64" {
  set = PrefixSet.of_ranges(65, [Range.new(wrap(u64.max_value()), wrap(1).shl(64))])
  (nothing, own) = (PrefixSet.empty(65), "[0x0ffffffffffffffff/65, 0x10000000000000000/65]")
  expect "{set.blocks()}" == own
  whole = set.cover(1)
  expect shown(whole) == "[0x00000000000000000/0] adds 36893488147419103230"
  expect set.cover_within_budget(nothing, whole.added) == whole
  one_less = whole.added.checked_sub(nat(1)) else panic("the cover adds some")
  expect shown(set.cover_within_budget(nothing, one_less)) == "{own} adds 0"
}

test "a budget can be as large as the widest space, or larger" {
  set = helpers.both_ends()
  (nothing, middle) = (PrefixSet.empty(128), wrap(1).shl(127))
  gap = Nat.from_limbs([0xffff_ffff_ffff_fffe, 0xffff_ffff_ffff_ffff])
  one_less = Nat.from_limbs([0xffff_ffff_ffff_fffd, 0xffff_ffff_ffff_ffff])
  huge = nat(1).shl(200)
  whole = Cover { blocks: [Prefix.new(128, u128.zero, 0)], added: gap }
  exact = Cover { blocks: set.blocks(), added: nat(0) }
  expect set.cover_within_budget(nothing, gap) == whole
  expect set.cover_within_budget(nothing, huge) == whole
  expect set.cover_within_budget(nothing, one_less) == exact
  expect set.cover_within_budget(model.wide_set([(middle, middle)]), huge) == exact
}

test "a budget goes unspent where protected addresses are in the way" {
  set = addresses(4, [0, 2, 3, 8, 11])
  expect shown(set.cover_within_budget(addresses(4, [15]), nat(100))) == "[0x0/2, 0x8/2] adds 3"
  expect shown(set.cover_within_budget(set.complement(), nat(100)))
    == "[0x0/4, 0x2/3, 0x8/4, 0xb/4] adds 0"
}

test "a protected address makes the same budget take more blocks" {
  (set, protected) = (PrefixSet.of_ranges(5, [range(1, 3), range(5, 30)]), addresses(5, [31]))
  expect shown(set.cover_within_budget(protected, nat(3)))
    == "[0x00/1, 0x10/2, 0x18/3, 0x1c/4, 0x1e/5] adds 2"
  expect set.cover_within_budget(protected, nat(1)).blocks.size == 8
}

test "an IPv4 blocklist spends its budget on a partner's network, unless that's protected" {
  set = helpers.ipv4_blocklist()
  partner = PrefixSet.of_prefixes(32, [Prefix.new(32, wrap(0xc000_0260), 27)])
  expect shown(set.cover_within_budget(PrefixSet.empty(32), nat(36)))
    == "[0xc0000200/25, 0xc6336400/28, 0xcb007108/29] adds 36"
  expect shown(set.cover_within_budget(partner, nat(36)))
    == "[0xc0000200/26, 0xc0000240/27, 0xc6336400/28, 0xcb007108/29] adds 4"
}

test "a set that forks at each of 128 bits keeps to a budget" {
  (set, protected) = (helpers.forking_at_each_bit(), addresses(128, [5]))
  expect set.cover_within_budget(protected, nat(2)) == set.protected_cover(protected, 127)
}

test "an empty set spends no budget, even if every address is protected" {
  (set, protected) = (PrefixSet.empty(8), PrefixSet.full(8))
  expect shown(set.cover_within_budget(protected, nat(each(0, 1, 1000)))) == "[] adds 0"
}

test "the one address of width 0 spends no budget" {
  (set, nothing) = (PrefixSet.full(0), PrefixSet.empty(0))
  expect shown(set.cover_within_budget(nothing, nat(each(0, 1)))) == "[0x0/0] adds 0"
}
