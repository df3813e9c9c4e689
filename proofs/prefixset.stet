// How the addresses that a cover adds relate to its size.

part of prefixset

proof fn added_is_the_difference(set: PrefixSet, parts: [Prefix]) {
  require set.is_covered_by(parts)
  claim set.count_added_by(parts)
    == cover.total_size(parts) - count_in(0, 1 << 128, x => set.holds(x))

  counting.count_grows(0, 1 << 128, x => set.holds(x), x => prefix.holds(parts, x))
}

// The claims speak of protected addresses, and the search of protected ranges.
proof fn clear_means_safe(set: PrefixSet, protected: PrefixSet, parts: [Prefix]) {
  claim set.is_safely_covered_by(protected, parts)
    == (set.is_covered_by(parts) and protection.are_clear(parts, protected.ranges))

  if set.is_safely_covered_by(protected, parts) {
    prove every part in parts { protection.is_clear(part, protected.ranges) } by {
      prove prefix.holds(parts, part.start()) and not protected.holds(part.start())
      prove every range in protected.ranges {
        protected.holds(range.start()) and not prefix.holds(parts, range.start())
      }
    }
  }
}

// Restates what the claims say of any cover in terms of the set's own blocks.
proof fn in_terms_of_blocks(set: PrefixSet, protected: PrefixSet, exact: [Prefix]) {
  require set.is_listed_by(exact), set.can_protect(protected)
  claim protection.are_clear(exact, protected.ranges)
  claim every parts: List<Prefix> {
    set.is_safely_covered_by(protected, parts)
      == (cover.covers(parts, exact) and protection.are_clear(parts, protected.ranges))
  }

  clear_means_safe(set, protected, exact)
}

proof fn added_by_any_cover(set: PrefixSet, exact: [Prefix]) {
  require set.is_listed_by(exact)
  claim cover.total_size(exact) == count_in(0, 1 << 128, x => set.holds(x))
  claim every parts: List<Prefix> {
    if cover.covers(parts, exact) {
      set.count_added_by(parts) == cover.total_size(parts) - cover.total_size(exact)
    }
  } by {
    added_is_the_difference(set, parts)
  }
}

proof fn needed_is_least(set: PrefixSet, protected: PrefixSet, exact: [Prefix]) {
  require set.is_listed_by(exact),
    set.can_protect(protected),
    prefix.are_in_order(exact, set.width),
    exact.size <= counting.list_capacity

  spec needed = protection.blocks_needed(exact, protected.ranges)
  claim set.is_least_limit(protected, needed)

  in_terms_of_blocks(set, protected, exact)
  protection.some_cover_has_no_more(exact, protected.ranges)
  prove every parts: List<Prefix> {
    if protection.is_least_cover(parts, exact, protected.ranges) {
      cover.covers(parts, exact) and set.is_safely_covered_by(protected, parts)
    }
  }

  prove every rival: List<Prefix> {
    if exact.size > 0 and set.is_safely_covered_by(protected, rival) { needed <= rival.size }
  } by {
    protection.no_cover_has_fewer(set.width, exact, protected.ranges, rival)
  }
}

// No other cover adds nothing with as few blocks.
proof fn own_blocks_are_the_shortest(set: PrefixSet, exact: [Prefix]) {
  require set.is_listed_by(exact), prefix.are_in_order(exact, set.width), prefix.are_merged(exact)
  claim every rival: List<Prefix> {
    if set.is_covered_by(rival) and set.count_added_by(rival) <= 0 { exact.size <= rival.size }
  } by {
    added_by_any_cover(set, exact)
    cover.exact_cover_is_best(set.width, exact, rival)
  }
}

proof fn own_blocks_are_a_protected_cover(set: PrefixSet, protected: PrefixSet, own: Cover) {
  require set.can_protect(protected), own.added.value() == 0, set.is_listed_by(own.blocks)
  require prefix.are_in_order(own.blocks, set.width), prefix.are_merged(own.blocks)
  claim if set.protected_cover(protected, own.blocks.size) returns found { found == own }

  added_by_any_cover(set, own.blocks)
  if set.blocks() returns listed { blocks.merged_is_unique(set.width, listed, own.blocks) }
  if set.protected_cover(protected, own.blocks.size) returns found {
    found.added.equals_by_value(own.added)
  }
}
