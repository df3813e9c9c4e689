import big { Nat }
import prefixset { PrefixSet, Width }
import u128 { U128 }
import ./model { Run, model_of, set_of }

test "a count agrees with the model" (runs: List<Run>) {
  expect set_of(runs).count() == Nat.from_u64(u64(model_of(runs).count(is_member => is_member)))
}

test "the whole space is counted exactly at every width" {
  width = Width(each(0..=128))
  expect PrefixSet.full(width).count() == Nat.from_u64(1).shl(width)
  expect PrefixSet.empty(width).count().is_zero()
}

test "a set and its complement add up to the whole space" (ends: List<(U128, U128)>) {
  set = model.wide_set(ends)
  expect "{set.count().add(set.complement().count())}" == "340282366920938463463374607431768211456"
}
