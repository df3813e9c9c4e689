// Lists a set as the fewest blocks.

import ./address { Width, minus, one }
import ./prefix { Prefix }
import ./ranges { Range }

// Returns the largest blocks that fit inside a canonical list of ranges, in ascending order.
pub fn list(width: Width, ranges: [Range]) -> List<Prefix> {
  var out = List<Prefix>()
  for range in ranges { add_blocks(edit out, width, range) }
  out
}

// A range that isn't a block is cut at the middle of the block around it, which no block inside the
// range can cross. Each cut leaves smaller blocks, so the recursion is no deeper than the width.
fn add_blocks(edit out: List<Prefix>, width: Width, range: Range) {
  hull = Prefix.around(width, range)
  if hull.range() == range {
    out.push(hull)
    return
  }

  middle = hull.upper_first()
  add_blocks(edit out, width, Range { first: range.first, last: minus(middle, one) })
  add_blocks(edit out, width, Range { first: middle, last: range.last })
}
