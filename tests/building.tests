import prefixset { Prefix, PrefixSet, Range }
import sim
import tasks
import u128 { wrap }
import ./helpers { range }
import ./model { Run, from_members, members, model_of, set_of, small_width }

test "ranges that overlap, nest or touch are joined" {
  parts = [range(20, 29), range(0, 9), range(3, 4), range(10, 12), range(14, 22), range(0, 9)]
  expect PrefixSet.of_ranges(8, parts).ranges == [range(0, 12), range(14, 29)]
}

test "a set holds just what it was built from" (runs: List<Run>) {
  expect members(set_of(runs)) == model_of(runs)
  expect set_of(runs).is_empty() == runs.is_empty()
}

test "a set is the same however it was built" (runs: List<Run>) {
  expect set_of(runs) == set_of(runs.reversed())
  expect set_of(runs) == from_members(small_width, model_of(runs))
}

test "a set reaches both ends of the widest space" {
  halves = [Prefix.new(128, wrap(1).shl(127), 1), Prefix.new(128, u128.zero, 1)]
  set = PrefixSet.of_prefixes(128, halves[..] + halves)
  expect set == PrefixSet.full(128)
  expect set.has(u128.zero) and set.has(u128.max_value)
}

test "parts that don't fit the set are refused" {
  expect Range.new(wrap(5), wrap(4)) fails :backwards(_, _)
  expect Range.new(wrap(5), wrap(5)) == range(5, 5)
  expect PrefixSet.of_ranges(8, [range(0, 1), range(250, 256)]) fails :too_wide(_, 8)
  expect PrefixSet.of_prefixes(32, [Prefix.new(128, u128.zero, 8)]) fails :mixed_widths(32, 128)
}

test "a backwards range that skips Range.new panics" {
  sim.allow_panics(1)
  expect tasks.isolated(() => range(5, 4)) fails tasks.StopReport { reason: :panic, .. }
}
