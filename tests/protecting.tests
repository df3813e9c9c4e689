// Tests `protected_cover` and `least_limit`.

import prefixset { Prefix, PrefixSet }
import u128 { U128, wrap }
import ./cover_checks { checked_cover, expect_model_covers }
import ./helpers { addresses, range, shown }
import ./model { Run, Small, model_of, small_width }

test "every 3-bit set gets the model's answers, whatever is protected" {
  pattern = each(0..256)
  for wanted in 0..256 {
    if (pattern & wanted) == 0 {
      expect_model_covers(3, model.bits(pattern, 8), model.bits(wanted, 8))
    }
  }
}

test "ranges get the model's answers" (runs: List<Run>, wanted: List<Run>) {
  members = model_of(runs)
  expect_model_covers(small_width, members, model.outside(members, model_of(wanted)))
}

test "scattered addresses get the model's answers" (a: u64, b: u64, wanted: [Small; 3]) {
  members = model.scattered(a, b)
  outside = model.outside(members, List.filled_by(64, at => wanted.has(at)))
  expect_model_covers(small_width, members, outside)
}

test "with nothing protected, a set gets its plain cover" (runs: List<Run>) {
  set = model.set_of(runs)
  for limit in 1..=set.blocks().size {
    expect set.protected_cover(PrefixSet.empty(small_width), limit) == set.cover(limit)
  }
}

test "the answers are as good wherever the sets lie in 128 bits" (
  runs: List<Run>,
  wanted: [Small; 2],
  base: U128,
  pick: u8,
) {
  scale = Int(pick) % (129 - small_width)
  small = model.set_of(runs)
  small_protected = addresses(small_width, [wanted[0], wanted[1]]).difference(small)
  set = model.enlarged(small, base, scale)
  protected = model.enlarged(small_protected, base, scale)
  least = set.least_limit(protected)
  expect least == small.least_limit(small_protected)
  for limit in least..small.blocks().size {
    cover = checked_cover(set, limit, protected)
    original = small.protected_cover(small_protected, limit)
    expect cover.added == original.added.shl(scale) and cover.blocks.size == original.blocks.size
  }
}

test "a protected address between two blocks keeps them apart" {
  (set, protected) = (addresses(4, [0, 2, 3, 8, 11]), addresses(4, [1]))
  expect set.least_limit(PrefixSet.empty(4)) == 1
  expect shown(checked_cover(set, 3, PrefixSet.empty(4))) == "[0x0/2, 0x8/4, 0xb/4] adds 1"
  expect set.least_limit(protected) == 3
  expect shown(checked_cover(set, 3, protected)) == "[0x0/4, 0x2/3, 0x8/2] adds 2"
}

test "a protected address beyond the whole set still splits its cover" {
  (set, protected) = (addresses(4, [0, 2, 3, 8, 11]), addresses(4, [15]))
  expect set.least_limit(protected) == 2
  expect shown(checked_cover(set, 2, protected)) == "[0x0/2, 0x8/2] adds 3"
}

test "a set whose complement is protected needs all of its own blocks" {
  set = addresses(4, [0, 2, 3, 8, 11])
  expect set.least_limit(set.complement()) == 4
}

test "an IPv4 blocklist spares a partner's network" {
  set = helpers.ipv4_blocklist()
  partner = PrefixSet.of_prefixes(32, [Prefix.new(32, wrap(0xc000_0260), 27)])
  expect set.least_limit(partner) == 4
  sparing = "[0xc0000200/26, 0xc0000240/27, 0xc6336400/28, 0xcb007108/29] adds 4"
  for limit in [4, 5] { expect shown(checked_cover(set, limit, partner)) == sparing }
}

test "a protected cover spends a block only if it spares an address" {
  (set, protected) = (PrefixSet.of_ranges(5, [range(1, 3), range(5, 30)]), addresses(5, [31]))
  expected = "[0x00/1, 0x10/2, 0x18/3, 0x1c/4, 0x1e/5] adds 2"
  for limit in 5..=7 {
    expect shown(checked_cover(set, limit, protected)) == expected
  }
}

test "a protected address splits a set that forks at each of 128 bits" {
  (set, protected) = (helpers.forking_at_each_bit(), addresses(128, [5]))
  expect set.least_limit(protected) == 127
  expect checked_cover(set, 127, protected).blocks
    == [Prefix.new(128, u128.zero, 126)] + helpers.powers_of_two()[2..]
}

test "an empty set needs no blocks, even if every address is protected" {
  (set, protected) = (PrefixSet.empty(8), PrefixSet.full(8))
  expect set.least_limit(protected) == 0
  expect shown(checked_cover(set, 0, protected)) == "[] adds 0"
}

test "the one address of width 0 needs a block" {
  (set, nothing) = (PrefixSet.full(0), PrefixSet.empty(0))
  expect set.least_limit(nothing) == 1
  expect shown(set.cover(1)) == "[0x0/0] adds 0"
}
