// Lists a set as the fewest blocks.

part proofs/blocks

import ./address { Width, minus, one }
import ./counting
import ./prefix { Prefix, are_in_order, are_merged, fill, hold_the_same }
import ./ranges { Range, is_canonical }

// Returns the largest blocks that fit inside a canonical list of ranges.
pub fn list(width: Width, parts: [Range]) -> List<Prefix> {
  proved require is_canonical(parts) and every range in parts { range.end() <= 1 << width }
  claim are_in_order(result, width)
  claim every x in 0..1 << 128 { prefix.holds(result, x) == ranges.holds(parts, x) }
  claim every block in result { is_seam(parts, block.start()) }

  var out = List<Prefix>()
  for at, range in parts {
    spec from = out.size
    add_blocks(edit out, width, range)
    prove every i in from..out.size { is_seam(parts, out[i].start()) } by {
      seam_of_range_is_seam_of_set(parts, at, out[i].start())
    }
  }

  out
}

// A range that isn't a block is cut at the middle of the block around it, which no block inside the
// range can cross.
// allow(deep-input): each cut leaves smaller hulls, so the depth is limited by the width.
fn add_blocks(edit out: List<Prefix>, width: Width, range: Range) {
  proved require range.end() <= 1 << width
  proved require are_in_order(out, width) and every block in out { block.end() <= range.start() }
  claim terminates
  claim (old out).is_prefix_of(out)
  claim are_in_order(out, width) and every block in out { block.end() <= range.end() }
  claim every x in 0..1 << 128 {
    prefix.holds(out, x) == (prefix.holds(old out, x) or range.holds(x))
  }

  claim every i in old out.size..out.size { is_seam_of(range, out[i].start()) }
  decreases range.end() - range.start()

  hull = Prefix.around(width, range)
  if hull.range() == range {
    out.push(hull)
    return
  }

  middle = hull.upper_first()
  prove is_seam_of(range, middle.value()) by { middle_is_seam(hull, range) }
  add_blocks(edit out, width, Range { first: range.first, last: minus(middle, one) })
  add_blocks(edit out, width, Range { first: middle, last: range.last })
}

// No block that fits in the set holds both `x` and the address before it.
pub spec fn is_seam(parts: [Range], x: Int) -> Bool {
  every other: Prefix {
    if other.crosses(x) {
      any y in other.start()..other.end() { not ranges.holds(parts, y) }
    }
  }
}

// The same, for an address of one range.
spec fn is_seam_of(range: Range, x: Int) -> Bool {
  range.holds(x) and every other: Prefix {
    if other.crosses(x) { other.start() < range.start() or range.end() < other.end() }
  }
}
