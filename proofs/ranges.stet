// Facts about canonical lists of ranges.

part of ranges

proof fn count_next_range(ranges: [Range], at: Int) {
  require is_canonical(ranges), 0 <= at < ranges.size

  spec from = end_before(ranges, at)
  spec range = ranges[at]
  claim count_held(ranges, 0, range.end())
    == count_held(ranges, 0, from) + range.end() - range.start()

  counting.count_splits(0, from, range.end(), x => holds(ranges, x))
  counting.count_splits(from, range.start(), range.end(), x => holds(ranges, x))
  counting.count_is_bounded(from, range.start(), x => holds(ranges, x))
  counting.count_is_bounded(range.start(), range.end(), x => holds(ranges, x))
}

proof fn count_after_ranges(ranges: [Range]) {
  require is_canonical(ranges)

  spec end = end_before(ranges, ranges.size)
  claim count_held(ranges, 0, 1 << 128) == count_held(ranges, 0, end)

  counting.count_splits(0, end, 1 << 128, x => holds(ranges, x))
}

pub proof fn canonical_is_unique(a: [Range], b: [Range]) {
  require is_canonical(a), is_canonical(b), every x in 0..1 << 128 { holds(a, x) == holds(b, x) }
  claim a == b

  if a.size > 0 { prove holds(a, a[0].start()) }
  if b.size > 0 { prove holds(b, b[0].start()) }
  if a.size > 0 and b.size > 0 {
    prove not holds(a, a[0].end()) and not holds(b, b[0].end())
    canonical_is_unique(a[1..], b[1..])
  }
}

// There's a gap before each range, so any other list has to start a range there too.
pub proof fn canonical_is_fewest(ranges: [Range], rival: [Range]) {
  require is_canonical(ranges), every x in 0..1 << 128 { holds(rival, x) == holds(ranges, x) }
  claim ranges.size <= rival.size

  spec starts = rival.map(other => other.start())
  prove every range in ranges { starts.has(range.start()) } by {
    prove holds(ranges, range.start()) and not holds(ranges, range.start() - 1)
  }

  pigeonhole(ranges, range => range.start(), starts)
}
