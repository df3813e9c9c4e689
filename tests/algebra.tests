import prefixset { PrefixSet, Range, Width }
import u128 { U128, wrap }
import ./helpers { range }
import ./model { Run, from_members, members, model_of, small_width }

fn expect_model_algebra(width: Width, a: [Bool], b: [Bool]) {
  (x, y) = (from_members(width, a), from_members(width, b))
  expect_set(x.union(y), width, at => a[at] or b[at])
  expect_set(x.intersection(y), width, at => a[at] and b[at])
  expect_set(x.difference(y), width, at => a[at] and not b[at])
  expect_set(x.symmetric_difference(y), width, at => a[at] != b[at])
  expect_set(x.complement(), width, at => not a[at])
  expect x.is_subset_of(y) == not List.filled_by(a.size, at => a[at] and not b[at]).has(true)
  expect x.overlaps(y) == List.filled_by(a.size, at => a[at] and b[at]).has(true)
}

// Asks about each address, so that a wrong `==` can't hide a wrong answer. It compares the whole
// set as well, which has to be in the one form that equal sets share.
fn expect_set(answer: PrefixSet, width: Width, is_member: fn(Int) -> Bool) {
  expected = List.filled_by(1 << width, at => is_member(at))
  expect answer.width == width and members(answer) == expected
  expect answer == from_members(width, expected)
}

test "the algebra agrees with the model" (a: List<Run>, b: List<Run>) {
  expect_model_algebra(small_width, model_of(a), model_of(b))
}

test "the algebra agrees with the model on every pair of sets of up to 2 bits" {
  width = Width(each(0..=2))
  size = 1 << width
  for a in 0..1 << size {
    for b in 0..1 << size {
      expect_model_algebra(width, model.bits(a, size), model.bits(b, size))
    }
  }
}

test "the algebra is right at the edges of 128-bit ranges" (
  a: List<(U128, U128)>,
  b: List<(U128, U128)>,
) {
  (x, y) = (model.wide_set(a), model.wide_set(b))
  for (p, q) in a + b {
    for edge in [p, q, u128.zero, u128.max_value] {
      for at in [edge.wrapping_sub(wrap(1)), edge, edge.wrapping_add(wrap(1))] {
        (in_a, in_b) = (model.wide_has(a, at), model.wide_has(b, at))
        expect x.union(y).has(at) == (in_a or in_b)
        expect x.intersection(y).has(at) == (in_a and in_b)
        expect x.difference(y).has(at) == (in_a and not in_b)
        expect x.complement().has(at) == not in_a
      }
    }
  }
}

test "a range is a subset only if all of it is in the set, and not just its ends" {
  set = PrefixSet.of_ranges(8, [range(16, 31), range(33, 38)])
  (parts, is_subset, overlaps) = each(
    (PrefixSet.of_ranges(8, [range(33, 38)]), true, true),
    (PrefixSet.of_ranges(8, [range(31, 33)]), false, true),
    (PrefixSet.of_ranges(8, [range(32, 32)]), false, false),
    (PrefixSet.empty(8), true, false),
  )
  expect parts.is_subset_of(set) == is_subset
  expect parts.overlaps(set) == overlaps and set.overlaps(parts) == overlaps
  expect set.is_subset_of(PrefixSet.empty(9)) fails :mixed_widths(8, 9)
  expect set.overlaps(PrefixSet.empty(9)) fails :mixed_widths(8, 9)
}

test "the full set differs from all but its ends by just those two" {
  full = PrefixSet.full(128)
  inner = model.wide_set([(wrap(1), u128.max_value.wrapping_sub(wrap(1)))])
  ends = full.symmetric_difference(inner)
  expect "{ends.count()}" == "2"
  expect ends == helpers.both_ends()
  expect ends.is_subset_of(full) and not ends.is_subset_of(inner)
  expect not ends.overlaps(inner) and not inner.overlaps(ends)
}

test "the empty set and the full one are each other's complement" {
  width = Width(each(0..=128))
  expect PrefixSet.empty(width).complement() == PrefixSet.full(width)
  expect PrefixSet.full(width).complement() == PrefixSet.empty(width)
}

test "sets of different widths aren't combined" {
  (v4, v6) = (PrefixSet.full(32), PrefixSet.empty(128))
  expect v4.union(v6) fails :mixed_widths(32, 128)
  expect v4.intersection(v6) fails :mixed_widths(32, 128)
  expect v4.difference(v6) fails :mixed_widths(32, 128)
  expect v4.symmetric_difference(v6) fails :mixed_widths(32, 128)
  expect v4.is_subset_of(v6) fails :mixed_widths(32, 128)
  expect v4.overlaps(v6) fails :mixed_widths(32, 128)
}
