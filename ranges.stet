// Sets of addresses as lists of ranges.

import big { Nat }
import u128

part proofs/ranges

import ./address { Address, minus, one, plus }
import ./counting
import ./problem { Problem }

// The addresses from `first` to `last`. It includes both, so that it can reach the highest address.
pub data Range { first: Address, last: Address } where first <= last

pub fn Range.new(first: Address, last: Address) -> Range fails Problem {
  claim succeeds == (first <= last)
  claim if succeeds { result.first == first and result.last == last }
  claim if fails { fails :backwards(first, last) }

  if first > last { fail :backwards(first, last) }
  Range { first, last }
}

// Returns the canonical list for ranges that are in any order, and may overlap.
pub fn canonical(take ranges: List<Range>) -> List<Range> {
  claim is_canonical(result)
  claim every x in 0..1 << 128 { holds(result, x) == holds(old ranges, x) }

  var sorted = ranges, out = List<Range>()
  sorted.sort_with((a, b) => a.first < b.first)
  for at, range in sorted {
    invariant every x in 0..1 << 128 { holds(out, x) == holds(sorted[..at], x) }

    append(edit out, range)
  }

  out
}

// Adds a range that starts no earlier than the others, joining it to the last one if they touch.
fn append(edit out: List<Range>, range: Range) {
  proved require is_canonical(out) and can_append(out, range)
  claim is_canonical(out) and can_append(out, range)
  claim every x in 0..1 << 128 { holds(out, x) == (holds(old out, x) or range.holds(x)) }

  if out.last() is some(top) and (range.first <= top.last or minus(range.first, top.last) == one) {
    if range.last > top.last {
      out[out.size - 1] = Range { first: top.first, last: range.last }
    }
  } else {
    out.push(range)
  }
}

pub fn has(ranges: [Range], address: Address) -> Bool {
  proved require is_canonical(ranges)
  claim result == holds(ranges, address.value())

  ranges.get(ranges.partition_point(range => range.last < address)) is some(range)
    and range.first <= address
}

// Returns the lowest address that's in both lists. Each list in turn skips ahead to the other, so
// the shorter one limits the number of passes.
pub fn lowest_shared(a: [Range], b: [Range]) -> Address? {
  proved require is_canonical(a) and is_canonical(b)
  claim if result is some(lowest) { holds(a, lowest.value()) and holds(b, lowest.value()) }
  claim every x in 0..1 << 128 {
    if holds(a, x) and holds(b, x) { result is some(lowest) and lowest.value() <= x }
  }

  var i = 0, j = 0
  while i < a.size and j < b.size {
    invariant every x in 0..1 << 128 {
      if holds(a, x) and holds(b, x) { holds(a[i..], x) and holds(b[j..], x) }
    }

    if a[i].last < b[j].first { i = seek(a, i + 1, b[j].first) }
    if i == a.size { break }
    if a[i].first <= b[j].last {
      return if a[i].first < b[j].first { b[j].first } else { a[i].first }
    }

    j = seek(b, j + 1, a[i].first)
  }

  none
}

// Says whether `outer` holds every address of `inner`. Each pass moves on in both lists.
pub fn is_subset(inner: [Range], outer: [Range]) -> Bool {
  proved require is_canonical(inner) and is_canonical(outer)
  claim result == every x in 0..1 << 128 {
    if holds(inner, x) { holds(outer, x) }
  }

  var i = 0, j = 0
  while i < inner.size {
    // The ranges that it has passed are all inside outer ones.
    invariant every x in 0..1 << 128 {
      if holds(inner[..i], x) { holds(outer, x) }
    }

    invariant j == 0 or i == inner.size or outer[j - 1].last < inner[i].last

    range = inner[i]
    j = seek(outer, j, range.last)
    if j == outer.size or range.first < outer[j].first {
      // It has an address of the gap before that outer range.
      spec missing = if j == outer.size {
        range.end() - 1
      } else {
        min(range.end(), outer[j].start()) - 1
      }

      prove holds(inner, missing) and not holds(outer, missing)
      return false
    }

    // Any others that end no later than this outer range are inside it too.
    i = seek(inner, i + 1, outer[j].last)
    if i < inner.size and inner[i].last == outer[j].last { i += 1 }
    j += 1
  }

  true
}

// Returns the position of the first range, from `from` on, that doesn't end before an address. It
// takes longer and longer strides before it searches, since between two large sets the answer is
// usually near.
inline fn seek(ranges: [Range], from: Size, address: Address) -> Size {
  proved require is_canonical(ranges) and from <= ranges.size
  claim from <= result <= ranges.size
  claim every at in from..ranges.size { (ranges[at].last < address) == (at < result) }

  if from == ranges.size or address <= ranges[from].last { return from }
  var start = from + 1, stride = 2
  while stride <= ranges.size - start and ranges[start + stride - 1].last < address {
    start += stride
    stride *= 2
  }

  end = min(start + stride - 1, ranges.size)
  start + ranges[start..end].partition_point(range => range.last < address)
}

pub fn union(a: [Range], b: [Range]) -> List<Range> {
  proved require is_canonical(a) and is_canonical(b)
  claim is_canonical(result)
  claim every x in 0..1 << 128 { holds(result, x) == (holds(a, x) or holds(b, x)) }

  var out = List<Range>(), i = 0, j = 0
  while i < a.size or j < b.size {
    invariant (i == a.size or can_append(out, a[i])) and (j == b.size or can_append(out, b[j]))
    invariant every x in 0..1 << 128 { holds(out, x) == (holds(a[..i], x) or holds(b[..j], x)) }

    if j == b.size or (i < a.size and a[i].first <= b[j].first) {
      append(edit out, a[i])
      i += 1
    } else {
      append(edit out, b[j])
      j += 1
    }
  }

  out
}

pub fn intersection(a: [Range], b: [Range]) -> List<Range> {
  proved require is_canonical(a) and is_canonical(b)
  claim is_canonical(result)
  claim every x in 0..1 << 128 { holds(result, x) == (holds(a, x) and holds(b, x)) }

  var out = List<Range>(), i = 0, j = 0
  while i < a.size and j < b.size {
    invariant i == a.size
      or j == b.size
      or every range in out { range.end() < max(a[i].start(), b[j].start()) }
    invariant every x in 0..1 << 128 {
      (holds(a, x) and holds(b, x)) == (holds(out, x) or (holds(a[i..], x) and holds(b[j..], x)))
    }

    first = if a[i].first < b[j].first { b[j].first } else { a[i].first }
    last = if a[i].last < b[j].last { a[i].last } else { b[j].last }
    if first <= last { out.push(Range { first, last }) }
    if a[i].last < b[j].last { i += 1 } else { j += 1 }
  }

  out
}

// Returns the addresses from 0 to `top` that are in none of the ranges.
pub fn complement(ranges: [Range], top: Address) -> List<Range> {
  proved require is_canonical(ranges) and every range in ranges { range.last <= top }
  claim is_canonical(result)
  claim every x in 0..1 << 128 {
    holds(result, x) == (x <= top.value() and not holds(ranges, x))
  }

  var out = List<Range>(), first = u128.zero
  for at, range in ranges {
    invariant first.value() == end_before(ranges, at)
    invariant first <= top and is_canonical(out) and every gap in out { gap.end() < first.value() }
    invariant every x in 0..1 << 128 {
      holds(out, x) == (x < first.value() and not holds(ranges, x))
    }

    if first < range.first { out.push(Range { first, last: minus(range.first, one) }) }
    if range.last == top { return out }
    first = plus(range.last, one)
  }

  out.push(Range { first, last: top })
  out
}

// Counts the addresses. The whole of a 128-bit space is too many for a U128.
pub fn count(ranges: [Range]) -> Nat {
  proved require is_canonical(ranges)
  claim result.value() == count_held(ranges, 0, 1 << 128)

  // Leaving out one address of each range keeps the running total within 128 bits.
  var total = u128.zero
  for at, range in ranges {
    invariant total.value() + at == count_held(ranges, 0, end_before(ranges, at))

    proof count_next_range(ranges, at)
    total = plus(total, minus(range.last, range.first))
  }

  proof count_after_ranges(ranges)
  Nat.from_limbs([total.low, total.high]).add(Nat.from_u64(u64(ranges.size)))
}

// Claims treat an address as a whole number, and a range as the numbers in `start()..end()`.

pub spec fn Range.start(self) -> Int { @first.value() }
pub spec fn Range.end(self) -> Int { @last.value() + 1 }
pub spec fn Range.holds(self, x: Int) -> Bool { @start() <= x < @end() }

pub spec fn holds(ranges: [Range], x: Int) -> Bool {
  any range in ranges { range.holds(x) }
}

// The ranges ascend, with a gap between each and the next. A set has just one such list.
pub spec fn is_canonical(ranges: [Range]) -> Bool {
  every j in 0..ranges.size {
    every i in 0..j { ranges[i].end() < ranges[j].start() }
  }
}

spec fn can_append(out: [Range], range: Range) -> Bool {
  out.size == 0 or out[out.size - 1].start() <= range.start()
}

// The number of addresses in `from..to` that the ranges hold.
pub spec fn count_held(ranges: [Range], from: Int, to: Int) -> Int {
  counting.count_in(from, to, x => holds(ranges, x))
}

spec fn end_before(ranges: [Range], at: Int) -> Int {
  if 0 < at <= ranges.size { ranges[at - 1].end() } else { 0 }
}
