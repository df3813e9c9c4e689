// The terms that the claims in prefixset.stet and laws.stet are written in. They share no code with
// the calls that they judge, and none of this is compiled.

part of prefixset

// Sets.

// Claims treat an address as a whole number. This says whether the set has such a number.
pub spec fn PrefixSet.holds(self, x: Int) -> Bool { ranges.holds(@ranges, x) }

// Whether some blocks hold all of the set's addresses and no others.
pub spec fn PrefixSet.is_listed_by(self, parts: [Prefix]) -> Bool {
  every x in 0..1 << 128 { prefix.holds(parts, x) == @holds(x) }
}

// Whether a block has some address of the set.
pub spec fn PrefixSet.meets(self, block: Prefix) -> Bool {
  any x in block.start()..block.end() { @holds(x) }
}

// Protected addresses.

// Whether the sets have the same width, and no address is in both.
pub spec fn PrefixSet.can_protect(self, protected: PrefixSet) -> Bool {
  @width == protected.width and every x in 0..1 << 128 { not (@holds(x) and protected.holds(x)) }
}

// Whether an address is the lowest that's in both sets.
pub spec fn PrefixSet.is_lowest_shared(self, other: PrefixSet, lowest: Int) -> Bool {
  @holds(lowest)
    and other.holds(lowest)
    and every x in 0..lowest { not (@holds(x) and other.holds(x)) }
}

// Covers.

// Whether some blocks hold all of the set's addresses.
pub spec fn PrefixSet.is_covered_by(self, parts: [Prefix]) -> Bool {
  every x in 0..1 << 128 {
    if @holds(x) { prefix.holds(parts, x) }
  }
}

// Whether some blocks hold all of the set's addresses, and none that's protected.
pub spec fn PrefixSet.is_safely_covered_by(self, protected: PrefixSet, parts: [Prefix]) -> Bool {
  @is_covered_by(parts) and every x in 0..1 << 128 {
    if protected.holds(x) { not prefix.holds(parts, x) }
  }
}

// The number of addresses that are in some blocks and not in the set.
pub spec fn PrefixSet.count_added_by(self, parts: [Prefix]) -> Int {
  count_in(0, 1 << 128, x => prefix.holds(parts, x) and not @holds(x))
}

// Whether some cover that holds no protected address has this many blocks, and none has fewer.
pub spec fn PrefixSet.is_least_limit(self, protected: PrefixSet, least: Int) -> Bool {
  (any parts: List<Prefix> {
    parts.size == least and @is_safely_covered_by(protected, parts)
  })
    and every rival: List<Prefix> {
      if @is_safely_covered_by(protected, rival) { least <= rival.size }
    }
}

// Whether a cover holds all of the set and no protected address, is in the form that `blocks` would
// list, and says truly how many addresses it added. All four calls claim this of their covers.
pub spec fn PrefixSet.has_cover(self, protected: PrefixSet, found: Cover) -> Bool {
  @is_safely_covered_by(protected, found.blocks)
    and prefix.are_in_order(found.blocks, @width)
    and prefix.are_merged(found.blocks)
    and found.added.value() == @count_added_by(found.blocks)
}

// Whether a rival adds more addresses than a cover, or as many with no fewer blocks.
pub spec fn PrefixSet.is_no_better(self, rival: [Prefix], found: Cover) -> Bool {
  found.added.value() < @count_added_by(rival)
    or (found.added.value() == @count_added_by(rival) and found.blocks.size <= rival.size)
}

// Whether that's so of each rival that keeps to a limit and holds no protected address.
pub spec fn PrefixSet.has_no_better_cover(
  self,
  protected: PrefixSet,
  limit: Int,
  found: Cover,
) -> Bool {
  every rival: List<Prefix> {
    if rival.size <= limit and @is_safely_covered_by(protected, rival) {
      @is_no_better(rival, found)
    }
  }
}

// The same, among the rivals that keep to a longest length.
pub spec fn PrefixSet.has_no_better_cover_within(
  self,
  protected: PrefixSet,
  limit: Int,
  longest: Int,
  found: Cover,
) -> Bool {
  every rival: List<Prefix> {
    if rival.size <= limit
        and prefix.keep_to(rival, @width, longest)
        and @is_safely_covered_by(protected, rival) {
      @is_no_better(rival, found)
    }
  }
}

// What a longest length forces in.

// Whether an address shares a block of this length with one of the set's.
pub spec fn PrefixSet.forces_in(self, length: Int, x: Int) -> Bool {
  any block: Prefix {
    block.width == @width and block.length == length and block.holds(x) and @meets(block)
  }
}

// Whether a length forces in some address of another set.
pub spec fn PrefixSet.forces_in_any(self, length: Int, other: PrefixSet) -> Bool {
  any x in 0..1 << 128 { other.holds(x) and @forces_in(length, x) }
}

// Whether an address is the lowest of those.
pub spec fn PrefixSet.is_lowest_forced_in(
  self,
  length: Int,
  other: PrefixSet,
  lowest: Int,
) -> Bool {
  other.holds(lowest)
    and @forces_in(length, lowest)
    and every x in 0..lowest { not (other.holds(x) and @forces_in(length, x)) }
}

// Whether another set has just the addresses that a length forces in, which include the set's own.
spec fn PrefixSet.widens_to(self, forced: PrefixSet, length: Int) -> Bool {
  0 <= length <= @width
    and forced.width == @width
    and every x in 0..1 << 128 { forced.holds(x) == @forces_in(length, x) }
    and every x in 0..1 << 128 {
      if @holds(x) { forced.holds(x) }
    }
}
