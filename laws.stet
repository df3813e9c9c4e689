// The promises that relate several calls, or that rule out some harm. What a single call promises
// is in its own claims, in prefixset.stet. None of this is compiled.

part of prefixset

// Sets and prefixes.

// Sets with the same addresses are equal, and list the same blocks.
pub proof fn same_addresses_same_blocks(a: PrefixSet, b: PrefixSet) {
  require a.width == b.width, every x in 0..1 << 128 { a.holds(x) == b.holds(x) }
  claim a == b and a.blocks() == b.blocks()

  ranges.canonical_is_unique(a.ranges, b.ranges)
}

// Equal sets have the same width and addresses, so `==` never hides a difference.
pub proof fn equal_sets_same_addresses(a: PrefixSet, b: PrefixSet) {
  require a == b
  claim a.width == b.width and every member: Address {
    if a.has(member) returns answer { b.has(member) returns answer } else { b.has(member) fails _ }
  }

  claim every x in 0..1 << 128 { a.holds(x) == b.holds(x) }
}

// Prefixes are equal just if they have the same width and addresses. That's what makes two equal
// lists of blocks the same blocks.
pub proof fn equal_prefixes_same_addresses(a: Prefix, b: Prefix) {
  claim (a == b) == (a.width == b.width and a.start() == b.start() and a.end() == b.end())
}

// No address slips between a set and its complement: both refuse it, or exactly one has it.
pub proof fn one_side_has_it_or_both_refuse(set: PrefixSet, member: Address) {
  claim if set.complement() returns rest {
    (set.has(member) fails :too_wide(_, _) and rest.has(member) fails :too_wide(_, _))
      or (set.has(member) returns inside and rest.has(member) returns outside and inside != outside)
  }
}

// No list of ranges that holds just a set's addresses is shorter than the set's own.
pub proof fn ranges_are_fewest(set: PrefixSet, rival: [Range]) {
  require every x in 0..1 << 128 { ranges.holds(rival, x) == set.holds(x) }
  claim set.ranges.size <= rival.size

  ranges.canonical_is_fewest(set.ranges, rival)
}

// Every cover.

// No fewer blocks could hold just a cover's addresses, and it lists the same blocks if it's loaded
// back as a set.
pub proof fn any_cover_loads_back(set: PrefixSet, protected: PrefixSet, found: Cover) {
  require set.has_cover(protected, found)
  claim every rival: List<Prefix> {
    if prefix.hold_the_same(rival, found.blocks) { found.blocks.size <= rival.size }
  } by {
    blocks.none_is_shorter(set.width, found.blocks, rival)
  }

  claim if PrefixSet.of_prefixes(set.width, found.blocks) returns loaded
      and loaded.blocks() returns listed {
    listed == found.blocks
  }

  if PrefixSet.of_prefixes(set.width, found.blocks) returns loaded
      and loaded.blocks() returns listed {
    blocks.merged_is_unique(set.width, listed, found.blocks)
  }
}

// Where several covers are equally good, how the sets were built doesn't decide which one they get.
pub proof fn equal_inputs_same_cover(
  a: PrefixSet,
  b: PrefixSet,
  a_protected: PrefixSet,
  b_protected: PrefixSet,
  limit: Int,
  budget: Nat,
  longest: Int,
) {
  require a == b, a_protected == b_protected
  claim if a.cover(limit) returns first and b.cover(limit) returns second { first == second }
  claim if a.protected_cover(a_protected, limit) returns first
      and b.protected_cover(b_protected, limit) returns second {
    first == second
  }

  claim if a.cover_within_budget(a_protected, budget) returns first
      and b.cover_within_budget(b_protected, budget) returns second {
    first == second
  }

  claim if a.cover_within_length(a_protected, limit, longest) returns first
      and b.cover_within_length(b_protected, limit, longest) returns second {
    first == second
  }
}

// How the four covers agree.

// With nothing protected, a protected cover is the very cover that `cover` gives.
pub proof fn nothing_protected_same_cover(set: PrefixSet, protected: PrefixSet, limit: Int) {
  require every x in 0..1 << 128 { not protected.holds(x) }
  claim if set.cover(limit) returns plain and set.protected_cover(protected, limit) returns found {
    found == plain
  }

  ranges.canonical_is_unique(protected.ranges, [])
}

// A budget's number of blocks is never refused as a limit, and gives the very same cover.
pub proof fn budget_gives_a_protected_cover(set: PrefixSet, protected: PrefixSet, budget: Nat) {
  claim if set.cover_within_budget(protected, budget) returns found {
    found == set.protected_cover(protected, found.blocks.size)
  }
}

// A longest length of the whole width changes neither a protected cover nor its refusal.
pub proof fn whole_width_changes_nothing(set: PrefixSet, protected: PrefixSet, limit: Int) {
  claim if set.protected_cover(protected, limit) returns found {
    set.cover_within_length(protected, limit, set.width) returns found
  }

  claim if set.protected_cover(protected, limit) fails refusal {
    set.cover_within_length(protected, limit, set.width) fails refusal
  }

  if set.widened(set.width) returns forced { ranges.canonical_is_unique(forced.ranges, set.ranges) }
}

// What must never happen to a user.

// The harm that protection is there to prevent: a rule of the firewall matches a partner's address.
pub proof fn no_block_has_a_protected_address(
  set: PrefixSet,
  protected: PrefixSet,
  limit: Int,
  budget: Nat,
  member: Address,
  block: Prefix,
) {
  require protected.has(member) returns true, block.has(member) returns true
  claim if set.protected_cover(protected, limit) returns found { not found.blocks.has(block) }
  claim if set.cover_within_budget(protected, budget) returns found { not found.blocks.has(block) }
}

// The harm that a longest length is there to prevent: a router drops the longer blocks, and so lets
// an entry through. Nor does keeping to the length ever block a partner.
pub proof fn the_router_blocks_each_entry_and_no_partner(
  set: PrefixSet,
  protected: PrefixSet,
  limit: Int,
  longest: Int,
  member: Address,
) {
  claim if set.cover_within_length(protected, limit, longest) returns found
      and set.has(member) returns true {
    any block in found.blocks { block.length <= longest and block.holds(member.value()) }
  }

  claim if set.cover_within_length(protected, limit, longest) returns found
      and protected.has(member) returns true {
    every block in found.blocks { not block.holds(member.value()) }
  }
}

// Whatever two limits a set is covered with, the cover that has more blocks adds fewer addresses.
pub proof fn no_block_is_spent_for_nothing(set: PrefixSet, limit: Int, other_limit: Int) {
  claim if set.cover(limit) returns longer
      and set.cover(other_limit) returns shorter
      and shorter.blocks.size < longer.blocks.size {
    longer.added.value() < shorter.added.value()
  }
}

// A length is refused for a protected address only if no cover could keep to it, at any limit.
pub proof fn no_cover_spares_a_neighbor(
  set: PrefixSet,
  protected: PrefixSet,
  longest: Int,
  rival: [Prefix],
) {
  require set.forces_in_any(longest, protected), prefix.keep_to(rival, set.width, longest)
  claim not set.is_safely_covered_by(protected, rival)

  cover_holds_what_is_forced_in(set, longest, rival)
}
