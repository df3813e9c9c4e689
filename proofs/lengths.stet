// Why widening a set gives its tightest cover within a length.
//
// Every cover that keeps to the length holds the widened set, and the widened set's tightest cover
// keeps to the length.

part of prefixset

proof fn widened_ranges_hold_what_is_forced_in(set: PrefixSet, length: Width, parts: [Range]) {
  require length <= set.width, parts.size == set.ranges.size
  require every at, part in parts {
    prefix.is_widened(part, set.ranges[at], set.width - length) and part.end() <= 1 << set.width
  }

  claim every x in 0..1 << 128 { ranges.holds(parts, x) == set.forces_in(length, x) } by {
    member = u128.U128 { high: u64(x / (1 << 64)), low: u64(x % (1 << 64)) }
    prove member.value() == x
    if Prefix.containing(set.width, member, length) returns around {
      block_is_taken_if_it_is_met(set, parts, around, x)
    }

    prove every block: Prefix {
      if block.width == set.width and block.length == length and block.holds(x) {
        ranges.holds(parts, x) == set.meets(block)
      }
    } by {
      block_is_taken_if_it_is_met(set, parts, block, x)
    }
  }

  claim every x in 0..1 << 128 {
    if set.holds(x) { ranges.holds(parts, x) }
  }
}

proof fn block_is_taken_if_it_is_met(set: PrefixSet, parts: [Range], block: Prefix, x: Int) {
  require parts.size == set.ranges.size, block.holds(x)
  require every at, part in parts { prefix.is_widened(part, set.ranges[at], block.free_bits()) }
  claim ranges.holds(parts, x) == set.meets(block)

  prove every at, range in set.ranges {
    parts[at].holds(x) == (block.start() < range.end() and range.start() < block.end())
  } by {
    // A widened range never ends inside the block, so `x` stands for all of it.
    prefix.widening_takes_whole_blocks(parts[at], range, block)
  }

  prove every range in set.ranges {
    if block.start() < range.end() and range.start() < block.end() { set.meets(block) }
  } by {
    prove set.holds(max(block.start(), range.start()))
  }
}

proof fn cover_holds_what_is_forced_in(set: PrefixSet, longest: Int, parts: [Prefix]) {
  require prefix.keep_to(parts, set.width, longest)
  claim if set.is_covered_by(parts) {
    every x in 0..1 << 128 {
      if set.forces_in(longest, x) { prefix.holds(parts, x) }
    }
  }

  prove every block: Prefix {
    if set.is_covered_by(parts)
        and block.width == set.width
        and block.length == longest
        and set.meets(block) {
      any part in parts { part.encloses(block) }
    }
  } by {
    prove every part in parts {
      part.end() <= block.start() or block.end() <= part.start() or part.encloses(block)
    } by {
      prefix.the_larger_encloses(part, block)
    }
  }
}

proof fn widening_keeps_the_ranking(set: PrefixSet, forced: PrefixSet, longest: Int) {
  require set.widens_to(forced, longest)
  claim every parts: List<Prefix> {
    if set.is_covered_by(parts) and prefix.keep_to(parts, set.width, longest) {
      forced.is_covered_by(parts)
    }
  } by {
    cover_holds_what_is_forced_in(set, longest, parts)
  }

  claim every parts: List<Prefix> {
    if forced.is_covered_by(parts) {
      set.is_covered_by(parts)
        and set.count_added_by(parts) - forced.count_added_by(parts)
          == count_in(0, 1 << 128, x => forced.holds(x)) - count_in(0, 1 << 128, x => set.holds(x))
    }
  } by {
    added_is_the_difference(set, parts)
  }
}

proof fn tightest_keeps_to_the_length(
  set: PrefixSet,
  forced: PrefixSet,
  protected: PrefixSet,
  limit: Int,
  longest: Int,
  found: Cover,
) {
  require set.widens_to(forced, longest), found.blocks.size <= limit
  require forced.has_cover(protected, found), forced.has_no_better_cover(protected, limit, found)
  claim prefix.keep_to(found.blocks, set.width, longest)

  prove every at in 0..found.blocks.size { found.blocks[at].length <= longest } by {
    no_block_is_idle(forced, protected, limit, found, at)
    merged_block_keeps_to_the_length(set, forced, longest, found.blocks, at)
  }
}

// A block that had none of the set's addresses could be dropped, which would make a better cover.
proof fn no_block_is_idle(set: PrefixSet, protected: PrefixSet, limit: Int, found: Cover, at: Int) {
  require 0 <= at < found.blocks.size <= limit
  require set.has_cover(protected, found), set.has_no_better_cover(protected, limit, found)
  claim set.meets(found.blocks[at])

  if not set.meets(found.blocks[at]) {
    rest = found.blocks[..at] + found.blocks[at + 1..]
    prove set.is_safely_covered_by(protected, rest)
    counting.count_grows(
      0,
      1 << 128,
      x => prefix.holds(rest, x) and not set.holds(x),
      x => prefix.holds(found.blocks, x) and not set.holds(x),
    )
  }
}

// The cover fills the whole block of that length around each address that's forced in, and doesn't
// split a block that it fills.
proof fn merged_block_keeps_to_the_length(
  set: PrefixSet,
  forced: PrefixSet,
  longest: Int,
  parts: [Prefix],
  at: Int,
) {
  require set.widens_to(forced, longest), forced.is_covered_by(parts)
  require prefix.are_in_order(parts, set.width), prefix.are_merged(parts)
  require 0 <= at < parts.size, forced.meets(parts[at])
  claim parts[at].length <= longest

  prove every block: Prefix {
    if block.width == set.width and block.length == longest and set.meets(block) {
      prefix.fill(parts, block)
    }
  }

  prove any block: Prefix {
    block.width == set.width and block.length == longest and parts[at].encloses(block)
  }
}

// A length that forces in no protected address costs no blocks.
proof fn widening_keeps_the_least_limit(
  set: PrefixSet,
  forced: PrefixSet,
  protected: PrefixSet,
  longest: Int,
) {
  require set.widens_to(forced, longest), forced.can_protect(protected)
  claim every parts: List<Prefix> {
    if forced.is_safely_covered_by(protected, parts) { set.is_safely_covered_by(protected, parts) }
  }

  claim every parts: List<Prefix> {
    if set.is_safely_covered_by(protected, parts) {
      any grown: List<Prefix> {
        grown.size == parts.size and forced.is_safely_covered_by(protected, grown)
      }
    }
  } by {
    cover_can_grow(set, forced, protected, longest, parts)
  }
}

spec fn PrefixSet.grows_to(
  self,
  protected: PrefixSet,
  length: Int,
  parts: [Prefix],
  grown: [Prefix],
) -> Bool {
  grown.size == parts.size
    and every at in 0..parts.size { @block_grows_to(protected, length, parts[at], grown[at]) }
}

// Whether a block encloses `part`, has no protected address, and keeps to the length if `part` has
// some of the set.
spec fn PrefixSet.block_grows_to(
  self,
  protected: PrefixSet,
  length: Int,
  part: Prefix,
  grown: Prefix,
) -> Bool {
  grown.encloses(part)
    and not protected.meets(grown)
    and (not @meets(part) or grown.free_bits() >= @width - length)
}

proof fn block_can_grow(
  set: PrefixSet,
  forced: PrefixSet,
  protected: PrefixSet,
  longest: Int,
  part: Prefix,
) {
  require set.widens_to(forced, longest), forced.can_protect(protected), not protected.meets(part)
  claim any grown: Prefix { set.block_grows_to(protected, longest, part, grown) }

  if set.meets(part) and part.free_bits() < set.width - longest {
    prove every block: Prefix {
      if block.width == set.width
          and block.length == longest
          and set.meets(block)
          and block.start() < part.end()
          and part.start() < block.end() {
        set.block_grows_to(protected, longest, part, block)
      }
    } by {
      prefix.the_larger_encloses(block, part)
    }
  }
}

proof fn blocks_can_grow(
  set: PrefixSet,
  forced: PrefixSet,
  protected: PrefixSet,
  longest: Int,
  parts: [Prefix],
) {
  require set.widens_to(forced, longest), forced.can_protect(protected)
  require parts.size <= counting.list_capacity, every part in parts { not protected.meets(part) }
  claim any grown: List<Prefix> { set.grows_to(protected, longest, parts, grown) }

  last = parts.size - 1
  if last >= 0 {
    blocks_can_grow(set, forced, protected, longest, parts[..last])
    block_can_grow(set, forced, protected, longest, parts[last])
    prove every before: List<Prefix> {
      every block: Prefix {
        if set.grows_to(protected, longest, parts[..last], before)
            and set.block_grows_to(protected, longest, parts[last], block) {
          set.grows_to(protected, longest, parts, before + [block])
        }
      }
    }
  }
}

proof fn cover_can_grow(
  set: PrefixSet,
  forced: PrefixSet,
  protected: PrefixSet,
  longest: Int,
  parts: [Prefix],
) {
  require set.widens_to(forced, longest), forced.can_protect(protected)
  require parts.size <= counting.list_capacity, set.is_safely_covered_by(protected, parts)
  claim any grown: List<Prefix> {
    grown.size == parts.size and forced.is_safely_covered_by(protected, grown)
  }

  blocks_can_grow(set, forced, protected, longest, parts)
  prove every grown: List<Prefix> {
    if set.grows_to(protected, longest, parts, grown) {
      forced.is_safely_covered_by(protected, grown)
    }
  } by {
    prove every block: Prefix {
      if block.width == set.width and block.length == longest and set.meets(block) {
        any part in grown { part.encloses(block) }
      }
    } by {
      prove every part in grown {
        if part.free_bits() >= block.free_bits() {
          part.end() <= block.start() or block.end() <= part.start() or part.encloses(block)
        }
      } by {
        prefix.the_larger_encloses(part, block)
      }
    }
  }
}
