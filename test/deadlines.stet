// Runs calls whose time the package promises, at their real size, and fails if one is late.

import big { Nat }
import prefixset { Cover, Prefix, PrefixSet, Problem, Range }
import u128 { U128, wrap }

fn on_time<T, E>(job: Str, limit: Duration, work: fn() -> T fails E) -> T fails E {
  start = Clock.monotonic()
  answer = work()
  taken = Clock.monotonic() - start
  Console.print("{job}: {taken.ms()} ms")
  if taken >= limit { panic("late: {job}") }
  answer
}

fn check_count(
  job: Str,
  networks: [PrefixSet],
  expected: Int,
  ask: fn(PrefixSet) -> Bool fails Problem,
) {
  found = on_time(job, 1s, () => networks.count(network => ask(network)))
  if found != expected { panic("wrong: {job} gave {found}") }
}

fn check_networks() {
  list = PrefixSet.of_prefixes(32, List.filled_by(1_000_000, at => {
    Prefix.new(32, wrap((at + 1) * 2_654_435_761 % (1 << 32)), 32)
  }))

  rest = list.complement()
  networks = List.filled_by(20_000, at => PrefixSet.of_prefixes(32, [
    Prefix.new(32, wrap(at * 196_608), 24),
  ]))
  check_count("networks that overlap the list", networks, 1_156, network => network.overlaps(list))
  check_count("networks that the list overlaps", networks, 1_156, network => list.overlaps(network))
  check_count("networks inside the list", networks, 0, network => network.is_subset_of(list))
  check_count("networks around the list", networks, 0, network => list.is_subset_of(network))
  check_count("networks inside the rest", networks, 18_844, network => network.is_subset_of(rest))
}

fn check_cover(job: Str, blocks: Size, added: u64, find: fn() -> Cover fails Problem) {
  cover = on_time(job, 10s, () => find())
  if cover.blocks.size != blocks or cover.added != Nat.from_u64(added) {
    panic("wrong: {job} gave {cover.blocks.size} blocks, which add {cover.added}")
  }
}

fn check_budget(set: PrefixSet, protected: PrefixSet, budget: u64, blocks: Size, added: u64) {
  job = "a budget of {budget}, with {protected.count()} protected"
  check_cover(job, blocks, added, () => set.cover_within_budget(protected, Nat.from_u64(budget)))
}

// Single addresses from all over 128 bits. A smaller count gives a subset of a larger one.
fn scattered(count: Size) -> PrefixSet {
  step = U128 { high: 0x9e37_79b9_7f4a_7c15, low: 0xf39c_c060_5ced_c835 }
  singles = List.filled_by(count, at => Prefix.new(128, wrap(at + 1).wrapping_mul(step), 128))
  PrefixSet.of_prefixes(128, singles)
}

fn check_exceptions() {
  set = scattered(2_000).complement()
  (nothing, twenty) = (PrefixSet.empty(128), scattered(20))
  if set.blocks().size != 233_803 { panic("wrong: the blocks around the exceptions") }
  check_budget(set, nothing, budget: 10, blocks: 232_633, added: 10)
  check_budget(set, nothing, budget: 100, blocks: 222_102, added: 100)
  check_budget(set, nothing, budget: 1_000, blocks: 116_837, added: 1_000)
  check_budget(set, nothing, budget: 1_999, blocks: 128, added: 1_999)
  check_budget(set, nothing, budget: 2_000, blocks: 1, added: 2_000)
  check_budget(set, twenty, budget: 1_000, blocks: 116_838, added: 1_000)
  check_budget(set, twenty, budget: 2_000, blocks: 2_472, added: 1_980)
  check_cover("a limit", 115_902, 1_008, () => set.cover(116_000))
  check_cover("a protected limit", 115_903, 1_008, () => set.protected_cover(twenty, 116_000))
}

// A protected cover with no real limit gives the set's own blocks too, so that sets the deadline.
fn check_budget_of_zero(job: Str, set: PrefixSet, protected: PrefixSet, blocks: Size) {
  start = Clock.monotonic()
  exact = set.protected_cover(protected, Int.max_value())

  // A busy machine can hold up even a short call.
  limit = max((Clock.monotonic() - start) * 2, 500ms)
  cover =
    on_time("a budget of 0 on {job}", limit, () => set.cover_within_budget(protected, Nat.zero()))
  if cover != exact or cover.blocks.size != blocks or not cover.added.is_zero() {
    panic("wrong: a budget of 0 on {job}")
  }
}

fn check_budgets_of_zero() {
  long = PrefixSet.of_ranges(128, List.filled_by(100_000, at => {
    start = wrap(at).shl(111)
    Range.new(start.bit_or(wrap(1)), start.bit_or(u128.max_value.shr(18)))
  }))

  nothing = PrefixSet.empty(128)
  (singles, rest) = (scattered(1_000_000), scattered(20_000).complement())
  check_budget_of_zero("long ranges", long, nothing, 11_000_000)
  check_budget_of_zero("long ranges, with the rest protected", long, long.complement(), 11_000_000)
  check_budget_of_zero("scattered addresses", singles, nothing, 1_000_000)
  check_budget_of_zero("a complement", rest, scattered(20), rest.blocks().size)
}

fn main() {
  check_networks()
  check_exceptions()
  check_budgets_of_zero()
}
