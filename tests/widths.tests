// What README.md says of a width outside 0 to 128.

import prefixset { Prefix, PrefixSet, Width }
import sim
import tasks
import u128

// Each call that takes a width.
type Call = prefix | containing | empty | full | of_prefixes | of_ranges

// Makes a call with a width that nothing has checked, and returns the width of what it built.
fn built_width(call: Call, width: Int) -> Int {
  match call {
    :prefix => Prefix.new(width, u128.zero, 0).width
    :containing => Prefix.containing(width, u128.zero, 0).width
    :empty => PrefixSet.empty(width).width
    :full => PrefixSet.full(width).width
    :of_prefixes => PrefixSet.of_prefixes(width, []).width
    :of_ranges => PrefixSet.of_ranges(width, []).width
  }
}

test "every width from 0 to 128 is accepted" {
  for width in 0..=128 {
    expect Width.of(width) == some(width)
    for call in Call.all { expect built_width(call, width) == width }
  }
}

test "any other width panics, and Width.of says so beforehand" {
  (call, width) = (each(Call.all), each(Int.min_value(), -1, 129, 256, Int.max_value()))
  expect Width.of(width) is none
  sim.allow_panics(1)
  expect tasks.isolated(() => built_width(call, width)) fails tasks.StopReport {
    reason: :panic,
    ..,
  }
}
