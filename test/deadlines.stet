// Runs calls whose time the package promises, at their real size, and fails if one is late.

import prefixset { Prefix, PrefixSet }
import u128 { wrap }

fn on_time<T, E>(job: Str, limit: Duration, work: fn() -> T fails E) -> T fails E {
  start = Clock.monotonic()
  answer = work()
  taken = Clock.monotonic() - start
  Console.print("{job}: {taken.ms()} ms")
  if taken >= limit { panic("late: {job}") }
  answer
}

fn check_count(
  job: Str,
  networks: [PrefixSet],
  expected: Int,
  ask: fn(PrefixSet) -> Bool fails prefixset.Problem,
) {
  found = on_time(job, 1s, () => networks.count(network => ask(network)))
  if found != expected { panic("wrong: {job} gave {found}") }
}

fn check_networks() {
  list = PrefixSet.of_prefixes(32, List.filled_by(1_000_000, at => {
    Prefix.new(32, wrap((at + 1) * 2_654_435_761 % (1 << 32)), 32)
  }))

  rest = list.complement()
  networks = List.filled_by(20_000, at => PrefixSet.of_prefixes(32, [
    Prefix.new(32, wrap(at * 196_608), 24),
  ]))
  check_count("networks that overlap the list", networks, 1_156, network => network.overlaps(list))
  check_count("networks that the list overlaps", networks, 1_156, network => list.overlaps(network))
  check_count("networks inside the list", networks, 0, network => network.is_subset_of(list))
  check_count("networks around the list", networks, 0, network => list.is_subset_of(network))
  check_count("networks inside the rest", networks, 18_844, network => network.is_subset_of(rest))
}

fn main() { check_networks() }
