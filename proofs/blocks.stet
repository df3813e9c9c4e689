// Why no list is shorter: each block starts at a seam, where any exact list has to start one too.

part of blocks

proof fn middle_is_seam(hull: Prefix, range: Range) {
  require hull.is_around(range.start(), range.end() - 1)
  require hull.start() < range.start() or range.end() < hull.end()
  claim is_seam_of(range, hull.middle())

  prove every other: Prefix {
    if other.crosses(hull.middle()) { other.encloses(hull) }
  } by {
    prefix.crossing_the_middle(hull, other)
  }
}

proof fn seam_of_range_is_seam_of_set(parts: [Range], at: Int, x: Int) {
  require is_canonical(parts), 0 <= at < parts.size, is_seam_of(parts[at], x)
  claim is_seam(parts, x)

  prove not ranges.holds(parts, parts[at].start() - 1) and not ranges.holds(parts, parts[at].end())
}

pub proof fn none_is_shorter(parts: [Range], width: Int, listed: [Prefix], rival: [Prefix]) {
  require are_in_order(listed, width), every block in listed { is_seam(parts, block.start()) }
  require every x in 0..1 << 128 { prefix.holds(listed, x) == ranges.holds(parts, x) }
  require every x in 0..1 << 128 { prefix.holds(rival, x) == ranges.holds(parts, x) }
  claim listed.size <= rival.size

  spec starts = rival.map(other => other.start())
  prove every block in listed { starts.has(block.start()) } by {
    rival_starts_at_seam(parts, rival, block.start())
  }

  pigeonhole(listed, block => block.start(), starts)
}

proof fn rival_starts_at_seam(parts: [Range], rival: [Prefix], seam: Int) {
  require is_seam(parts, seam), ranges.holds(parts, seam)
  require every x in 0..1 << 128 { prefix.holds(rival, x) == ranges.holds(parts, x) }
  claim any other in rival { other.start() == seam }
}
