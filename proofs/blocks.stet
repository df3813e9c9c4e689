// Why no list is shorter. Each block starts at a seam, so none of them could merge. Any other list
// of the same addresses then has to start a block wherever this one does.

part of blocks

proof fn middle_is_seam(hull: Prefix, range: Range) {
  require hull.is_around(range.start(), range.end() - 1)
  require hull.start() < range.start() or range.end() < hull.end()
  claim is_seam_of(range, hull.middle())

  prove every other: Prefix {
    if other.crosses(hull.middle()) { other.encloses(hull) }
  } by {
    prefix.crossing_the_middle(hull, other)
  }
}

proof fn seam_of_range_is_seam_of_set(parts: [Range], at: Int, x: Int) {
  require is_canonical(parts), 0 <= at < parts.size, is_seam_of(parts[at], x)
  claim is_seam(parts, x)

  prove not ranges.holds(parts, parts[at].start() - 1) and not ranges.holds(parts, parts[at].end())
}

pub proof fn seams_stop_merging(parts: [Range], width: Int, listed: [Prefix]) {
  require are_in_order(listed, width), every block in listed { is_seam(parts, block.start()) }
  require every x in 0..1 << 128 { prefix.holds(listed, x) == ranges.holds(parts, x) }
  claim are_merged(listed)

  prove every other: Prefix {
    if fill(listed, other) {
      any block in listed { block.encloses(other) }
    }
  } by {
    // It crosses no seam, so the block that holds its first address holds all of it.
    prove every block in listed { not other.crosses(block.start()) }
  }
}

pub proof fn none_is_shorter(width: Int, listed: [Prefix], rival: [Prefix]) {
  require are_in_order(listed, width), are_merged(listed)
  require hold_the_same(rival, listed)
  claim listed.size <= rival.size

  spec starts = rival.map(other => other.start())
  prove every block in listed { starts.has(block.start()) } by {
    rival_starts_there_too(width, listed, rival, block)
  }

  pigeonhole(listed, block => block.start(), starts)
}

proof fn rival_starts_there_too(width: Int, listed: [Prefix], rival: [Prefix], block: Prefix) {
  require are_in_order(listed, width), are_merged(listed), listed.has(block)
  require hold_the_same(rival, listed)
  claim any other in rival { other.start() == block.start() and block.encloses(other) }

  prove prefix.holds(listed, block.start()) and prefix.holds(rival, block.start())
}

// Some addresses have just one list of blocks that are in order and couldn't merge.
pub proof fn merged_is_unique(width: Int, a: [Prefix], b: [Prefix]) {
  require are_in_order(a, width), are_merged(a), are_in_order(b, width), are_merged(b)
  require hold_the_same(a, b)
  claim a == b

  prove every block in a { b.has(block) } by { both_have(width, a, b, block) }

  // The same holds the other way around, so the lists could only differ in their order.
  prove every block in b { a.has(block) }

  order_is_unique(width, a, b)
}

proof fn both_have(width: Int, a: [Prefix], b: [Prefix], block: Prefix) {
  require are_in_order(a, width), are_merged(a), are_in_order(b, width), are_merged(b), a.has(block)
  require hold_the_same(a, b)
  claim b.has(block)

  rival_starts_there_too(width, a, b, block)
  prove fill(b, block)
}

proof fn order_is_unique(width: Int, a: [Prefix], b: [Prefix]) {
  require are_in_order(a, width), are_in_order(b, width)
  require every block in a { b.has(block) }, every block in b { a.has(block) }
  claim a == b

  if a.size > 0 and b.size > 0 { order_is_unique(width, a[1..], b[1..]) }
}
