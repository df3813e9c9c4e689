// Why `blocks_needed` is the least limit: every cover has that many blocks, and some has no more.

part of protection

// A block that holds two others holds any hull whose middle lies between them.
pub proof fn the_hull_decides(hull: Prefix, a: Prefix, b: Prefix, protected: [Range]) {
  require a.end() <= b.start(), hull.is_around(a.start(), b.start())
  claim are_kept_apart(a, b, protected) == not is_clear(hull, protected)

  prefix.overlapping_blocks_nest(hull, b)
  prove every block: Prefix {
    if block.encloses(a) and block.encloses(b) { block.encloses(hull) }
  } by {
    prefix.crossing_the_middle(hull, block)
  }
}

pub proof fn needs_add_up(blocks: [Prefix], protected: [Range], cut: Int) {
  require 0 < cut < blocks.size
  claim blocks_needed(blocks, protected)
    == blocks_needed(blocks[..cut], protected)
      + blocks_needed(blocks[cut..], protected)
      - if are_kept_apart(blocks[cut - 1], blocks[cut], protected) { 0 } else { 1 }

  last = blocks.size - 1
  if cut < last { needs_add_up(blocks[..last], protected, cut) }
}

pub proof fn one_is_enough_if_none_is_protected(width: Width, blocks: [Prefix]) {
  require are_in_order(blocks, width)
  claim blocks_needed(blocks, []) <= 1

  last = blocks.size - 1
  if last > 0 {
    (a, b) = (blocks[last - 1], blocks[last])
    the_hull_decides(Prefix.around(width, Range { first: a.first, last: b.first }), a, b, [])
    one_is_enough_if_none_is_protected(width, blocks[..last])
  }
}

// After each pair that's kept apart, a cover has to start another block.
pub proof fn no_cover_has_fewer(width: Int, blocks: [Prefix], protected: [Range], rival: [Prefix]) {
  require blocks.size >= 1, are_in_order(blocks, width), are_clear(blocks, protected)
  require are_clear(rival, protected), every block in blocks { prefix.holds(rival, block.start()) }
  claim blocks_needed(blocks, protected) <= count_started(rival, blocks[blocks.size - 1].start())

  last = blocks.size - 1
  if last > 0 {
    (a, b) = (blocks[last - 1], blocks[last])
    no_cover_has_fewer(width, blocks[..last], protected, rival)
    if are_kept_apart(a, b, protected)
        and rival.first_where(block => block.holds(b.start())) is some(other) {
      prefix.overlapping_blocks_nest(other, b)

      // If it started any earlier, it would hold both.
      prove a.start() < other.start()
    }
  }
}

pub spec fn count_started(blocks: [Prefix], x: Int) -> Int {
  blocks.count(block => block.start() <= x)
}

// Whether each block is inside one of some others, which are clear and are as few as are needed.
pub spec fn is_least_cover(outer: [Prefix], blocks: [Prefix], protected: [Range]) -> Bool {
  outer.size == blocks_needed(blocks, protected)
    and are_clear(outer, protected)
    and every block in blocks { is_enclosed(block, outer) }
}

pub spec fn is_enclosed(block: Prefix, outer: [Prefix]) -> Bool {
  any other in outer { other.encloses(block) }
}

pub spec fn has_least_cover(blocks: [Prefix], protected: [Range]) -> Bool {
  any outer: List<Prefix> { is_least_cover(outer, blocks, protected) }
}

pub proof fn some_cover_has_no_more(blocks: [Prefix], protected: [Range]) {
  require are_clear(blocks, protected), blocks.size <= counting.list_capacity
  claim has_least_cover(blocks, protected)

  if blocks.size > 0 {
    before = blocks[..blocks.size - 1]
    some_cover_has_no_more(before, protected)
    prove every outer: List<Prefix> {
      if is_least_cover(outer, before, protected) { has_least_cover(blocks, protected) }
    } by {
      cover_one_more(outer, blocks, protected)
    }
  }
}

// The last block either gets a block of its own, or shares the one around its neighbor, which may
// have to grow.
proof fn cover_one_more(outer: [Prefix], blocks: [Prefix], protected: [Range]) {
  require 1 <= blocks.size <= counting.list_capacity, are_clear(blocks, protected)
  require is_least_cover(outer, blocks[..blocks.size - 1], protected)
  claim has_least_cover(blocks, protected)

  last = blocks.size - 1
  if last == 0 or are_kept_apart(blocks[last - 1], blocks[last], protected) {
    longer = outer + [blocks[last]]
    prove every i in 0..last { is_enclosed(blocks[i], longer) }
  } else if outer.find_where(other => other.encloses(blocks[last - 1])) is some(at) {
    prove every both: Prefix {
      if both.encloses(blocks[last - 1])
          and both.encloses(blocks[last])
          and is_clear(both, protected) {
        has_least_cover(blocks, protected)
      }
    } by {
      prefix.overlapping_blocks_nest(both, outer[at])
      grow_one(
        outer,
        at,
        if both.encloses(outer[at]) { both } else { outer[at] },
        blocks,
        protected,
      )
    }
  }
}

proof fn grow_one(outer: [Prefix], at: Int, larger: Prefix, blocks: [Prefix], protected: [Range]) {
  require 1 <= blocks.size <= counting.list_capacity, outer.size == blocks_needed(blocks, protected)
  require are_clear(outer, protected), is_clear(larger, protected)
  require 0 <= at < outer.size, larger.encloses(outer[at]), larger.encloses(blocks[blocks.size - 1])
  require every i in 0..blocks.size - 1 { is_enclosed(blocks[i], outer) }
  claim has_least_cover(blocks, protected)

  grown = outer.with_item_at(at, larger)
  prove every i in 0..blocks.size - 1 { is_enclosed(blocks[i], grown) }
}
