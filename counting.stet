// What claims mean by a number of addresses. None of this is compiled.

// The most items that Stet lets a List hold. A lemma's slices have no such limit, so one that finds
// a List as long as a slice has to require this. It rules out nothing that a caller could pass.
pub const list_capacity = 1 << 48

// The number of addresses in `from..to` that pass a test.
pub spec fn count_in(from: Int, to: Int, passes: fn(Int) -> Bool) -> Int {
  range_list(from, to).count(passes)
}

pub proof fn count_splits(from: Int, middle: Int, to: Int, passes: fn(Int) -> Bool) {
  require from <= middle <= to
  claim count_in(from, to, passes) == count_in(from, middle, passes) + count_in(middle, to, passes)
}

pub proof fn count_is_bounded(from: Int, to: Int, passes: fn(Int) -> Bool) {
  require from <= to
  claim 0 <= count_in(from, to, passes) <= to - from
  claim if every x in from..to { passes(x) } { count_in(from, to, passes) == to - from }
  claim if every x in from..to { not passes(x) } { count_in(from, to, passes) == 0 }
}

pub proof fn count_grows(from: Int, to: Int, fewer: fn(Int) -> Bool, more: fn(Int) -> Bool) {
  require from <= to,
    every x in from..to {
      if fewer(x) { more(x) }
    }

  claim count_in(from, to, fewer) <= count_in(from, to, more)
  claim count_in(from, to, x => more(x) and not fewer(x))
    == count_in(from, to, more) - count_in(from, to, fewer)
}

pub proof fn equal_counts_agree(from: Int, to: Int, fewer: fn(Int) -> Bool, more: fn(Int) -> Bool) {
  require from <= to, count_in(from, to, fewer) == count_in(from, to, more)
  require every x in from..to {
    if fewer(x) { more(x) }
  }

  claim every x in from..to { fewer(x) == more(x) }
}
