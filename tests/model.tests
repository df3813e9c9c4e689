// A plain model of a set: a list with a Bool for each address of a small space.

import prefixset { Prefix, PrefixSet, Range }
import u128 { U128, wrap }
import ./helpers { range }

pub const small_width = 6
pub const small_size = 64

pub type Small = Int where 0 <= it < small_size

// A generated range, which is kept short so that a set has many gaps.
pub data Run { start: Small, extra: u8 }

fn Run.end(self) -> Int { min(@start + Int(@extra) % 6, small_size - 1) }

pub fn set_of(runs: [Run]) -> PrefixSet {
  PrefixSet.of_ranges(small_width, runs.map(run => range(run.start, run.end())))
}

pub fn model_of(runs: [Run]) -> List<Bool> {
  List.filled_by(small_size, at => runs.any(run => run.start <= at <= run.end()))
}

// Asks a set about each address of its space.
pub fn members(set: PrefixSet) -> List<Bool> {
  List.filled_by(1 << set.width, at => set.has(wrap(at)))
}

// Builds a set from its addresses, one at a time.
pub fn from_members(width: prefixset.Width, members: [Bool]) -> PrefixSet {
  var singles = List<Prefix>()
  for at, is_member in members {
    if is_member { singles.push(Prefix.new(width, wrap(at), width)) }
  }

  PrefixSet.of_prefixes(width, singles)
}

// Reads a number's bits as a model, so that counting up tries every set.
pub fn bits(pattern: Int, size: Size) -> List<Bool> {
  List.filled_by(size, at => ((pattern >> at) & 1) == 1)
}

// About a quarter of the small space, given two generated numbers.
pub fn scattered(a: u64, b: u64) -> List<Bool> {
  List.filled_by(small_size, at => (((a & ~b) >> at) & 1) == 1)
}

// The addresses of `wanted` that can be protected, since they aren't in the set.
pub fn outside(members: [Bool], wanted: [Bool]) -> List<Bool> {
  List.filled_by(members.size, at => wanted[at] and not members[at])
}

// A 128-bit space is too large for a list of Bools. Its model is the ends of some ranges, with each
// pair in either order.
pub fn wide_has(ends: [(U128, U128)], at: U128) -> Bool {
  ends.any(((a, b)) => (a <= at and at <= b) or (b <= at and at <= a))
}

pub fn wide_set(ends: [(U128, U128)]) -> PrefixSet {
  PrefixSet.of_ranges(128, ends.map(((a, b)) => if a <= b {
    Range.new(a, b)
  } else {
    Range.new(b, a)
  }))
}

// Moves a small set into 128 bits, after the leading bits `base`. Each of its addresses becomes a
// block of 2^scale.
pub fn enlarged(small: PrefixSet, base: U128, scale: Size) -> PrefixSet {
  start = base.shl(small_width + scale)
  PrefixSet.of_prefixes(128, small.blocks().map(block => {
    Prefix.new(128, start.bit_or(block.first.shl(scale)), 128 - small_width - scale + block.length)
  }))
}

// Costs compare by the addresses that a cover adds, and then by its number of blocks.
pub data Cost { added: Int, blocks: Int }

pub Cost is Ordered

// The plain way to find the lowest cost for each limit from 0 to `most`: halve the space down to
// single addresses, and try every split. An entry is none if no cover keeps to its limit without
// holding a protected address, or a block that's been halved more than `longest` times.
pub fn plain_lowest_costs(
  members: [Bool],
  protected: [Bool],
  most: Size,
  longest: Int = 128,
) -> List<Cost?> {
  if not members.has(true) {
    return List.filled(most + 1, some(Cost { added: 0, blocks: 0 }))
  }

  whole = Cost { added: members.count(is_member => not is_member), blocks: 1 }
  is_allowed = longest >= 0 and not protected.has(true)
  var lowest =
    List.filled_by(most + 1, limit => if limit > 0 and is_allowed { some(whole) } else { none })
  if members.size == 1 { return lowest }
  half = members.size / 2
  lower = plain_lowest_costs(members[..half], protected[..half], most, longest - 1)
  upper = plain_lowest_costs(members[half..], protected[half..], most, longest - 1)
  for limit in 1..=most {
    for share in 0..=limit {
      if lower[share] is some(a) and upper[limit - share] is some(b) {
        split = Cost { added: a.added + b.added, blocks: a.blocks + b.blocks }
        lowest[limit] = min(lowest[limit] else split, split)
      }
    }
  }

  lowest
}

// Lists the protected addresses that share a block of some size with a member.
pub fn plain_neighbors(members: [Bool], protected: [Bool], block_size: Size) -> List<Int> {
  var neighbors = List<Int>()
  for at, is_protected in protected {
    start = at - at % block_size
    if is_protected and members[start..start + block_size].has(true) { neighbors.push(at) }
  }

  neighbors
}
