// Finds how few blocks can cover a set without holding a protected address.
//
// Two neighboring blocks of the set are kept apart if the smallest block around them has a
// protected address. A cover needs a new block after each such pair, and nowhere else.

part proofs/protection

import ./address { Width }
import ./counting
import ./prefix { Prefix, are_in_order }
import ./ranges { Range, is_canonical }

// Returns the fewest blocks that can hold all of `blocks` and no protected address. It walks the
// two lists together, since a search for each pair takes several times as long as listing the
// blocks.
pub fn least_limit(width: Width, blocks: [Prefix], protected: [Range]) -> Size {
  proved require are_in_order(blocks, width) and is_canonical(protected)
  claim result == blocks_needed(blocks, protected)

  if blocks.is_empty() { return 0 }
  var needed = 1, next = 0
  for at in 1..blocks.size {
    invariant needed == blocks_needed(blocks[..at], protected)

    pair = Range { first: blocks[at - 1].first, last: blocks[at].first }
    while next < protected.size and protected[next].last < pair.first {
      invariant next == 0 or protected[next - 1].end() <= pair.start()

      next += 1
    }

    // The hull can't reach a protected range without reaching the nearest one on that side.
    hull = Prefix.around(width, pair)
    reaches_below = next > 0 and hull.first <= protected[next - 1].last
    reaches_above = next < protected.size and protected[next].first <= hull.last()
    proof the_hull_decides(hull, blocks[at - 1], blocks[at], protected)
    if reaches_below or reaches_above { needed += 1 }
  }

  needed
}

// Says whether a cover may use a block.
pub fn allows(protected: [Range], block: Prefix) -> Bool {
  proved require is_canonical(protected)
  claim result == is_clear(block, protected)

  next = protected.partition_point(range => range.last < block.first)
  next == protected.size or block.last() < protected[next].first
}

// Whether a block has no protected address.
pub spec fn is_clear(block: Prefix, protected: [Range]) -> Bool {
  every range in protected { range.end() <= block.start() or block.end() <= range.start() }
}

pub spec fn are_clear(blocks: [Prefix], protected: [Range]) -> Bool {
  every block in blocks { is_clear(block, protected) }
}

// Whether every block around two others has a protected address.
pub spec fn are_kept_apart(a: Prefix, b: Prefix, protected: [Range]) -> Bool {
  every block: Prefix {
    if block.encloses(a) and block.encloses(b) { not is_clear(block, protected) }
  }
}

// One for the first block, and one for each that's kept apart from the one before it.
pub spec fn blocks_needed(blocks: [Prefix], protected: [Range]) -> Int {
  claim min(blocks.size, 1) <= result <= blocks.size

  last = blocks.size - 1
  if last <= 0 { return blocks.size }
  blocks_needed(blocks[..last], protected)
    + if are_kept_apart(blocks[last - 1], blocks[last], protected) { 1 } else { 0 }
}
