// Sets of addresses as lists of ranges.
//
// A list is *canonical* if its ranges ascend, with a gap between each and the next. A set has just
// one canonical list.

import big { Nat }
import u128
import ./address { Address, minus, one, plus }
import ./problem { Problem }

// The addresses from `first` to `last`. It includes both, so that it can reach the highest address.
pub data Range { first: Address, last: Address } where first <= last

pub fn Range.new(first: Address, last: Address) -> Range fails Problem {
  if first > last { fail :backwards(first, last) }
  Range { first, last }
}

// Returns the canonical list for ranges that are in any order, and may overlap.
pub fn canonical(take ranges: List<Range>) -> List<Range> {
  var sorted = ranges, out = List<Range>()
  sorted.sort_with((a, b) => a.first < b.first)
  for range in sorted { append(edit out, range) }
  out
}

// Adds a range that starts no earlier than the others, joining it to the last one if they touch.
fn append(edit out: List<Range>, range: Range) {
  if out.last() is some(top) and (range.first <= top.last or minus(range.first, top.last) == one) {
    if range.last > top.last {
      out[out.size - 1] = Range { first: top.first, last: range.last }
    }
  } else {
    out.push(range)
  }
}

// Returns the range of a canonical list that holds an address.
pub fn find(ranges: [Range], address: Address) -> Range? {
  range = try ranges.get(ranges.partition_point(range => range.last < address))
  if range.first <= address { range } else { none }
}

// The functions below take canonical lists, and return one.

pub fn union(a: [Range], b: [Range]) -> List<Range> {
  var out = List<Range>(), i = 0, j = 0
  while i < a.size or j < b.size {
    if j == b.size or (i < a.size and a[i].first <= b[j].first) {
      append(edit out, a[i])
      i += 1
    } else {
      append(edit out, b[j])
      j += 1
    }
  }

  out
}

pub fn intersection(a: [Range], b: [Range]) -> List<Range> {
  var out = List<Range>(), i = 0, j = 0
  while i < a.size and j < b.size {
    first = if a[i].first < b[j].first { b[j].first } else { a[i].first }
    last = if a[i].last < b[j].last { a[i].last } else { b[j].last }
    if first <= last { out.push(Range { first, last }) }
    if a[i].last < b[j].last { i += 1 } else { j += 1 }
  }

  out
}

// Returns the addresses from 0 to `top` that are in none of the ranges.
pub fn complement(ranges: [Range], top: Address) -> List<Range> {
  var out = List<Range>(), first = u128.zero
  for range in ranges {
    if first < range.first { out.push(Range { first, last: minus(range.first, one) }) }
    if range.last == top { return out }
    first = plus(range.last, one)
  }

  out.push(Range { first, last: top })
  out
}

// Counts the addresses of a canonical list. The whole of a 128-bit space is too many for a U128.
pub fn count(ranges: [Range]) -> Nat {
  // Leaving out one address of each range keeps the running total within 128 bits.
  var total = u128.zero
  for range in ranges { total = plus(total, minus(range.last, range.first)) }
  Nat.from_limbs([total.low, total.high]).add(Nat.from_u64(u64(ranges.size)))
}
