// Times the package on sets of scattered addresses, and checks that its answers fit together.

import prefixset { Cover, Prefix, PrefixSet, Width }
import random
import u128 { U128 }

fn scattered(width: Width, count: Size, seed: u64) -> List<Prefix> {
  var rng = random.new(seed)
  List.filled_by(count, _ => {
    address = U128 { high: rng.next(), low: rng.next() }.shr(128 - width)
    Prefix.containing(width, address, width - rng.below(5))
  })
}

fn timed<T, E>(job: Str, work: fn() -> T fails E) -> T fails E {
  start = Clock.monotonic()
  answer = work()
  Console.print("  {job}: {(Clock.monotonic() - start).ms()} ms")
  answer
}

fn check(is_right: Bool, rule: Str) {
  if not is_right { panic("wrong: {rule}") }
}

fn time_algebra(width: Width, count: Size) {
  Console.print("{count} prefixes of {width} bits")
  parts = scattered(width, count, 1)
  a = timed("build", () => PrefixSet.of_prefixes(width, parts))
  b = PrefixSet.of_prefixes(width, scattered(width, count, 2))
  either = timed("union", () => a.union(b))
  both = timed("intersection", () => a.intersection(b))
  only_a = timed("difference", () => a.difference(b))
  found = timed("look up each", () => parts.count(part => a.has(part.last())))
  blocks = timed("blocks", () => a.blocks())
  check(either.count().add(both.count()) == a.count().add(b.count()), "the union's count")
  check(only_a.union(both) == a, "the difference")
  check(found == count, "the lookups")
  check(PrefixSet.of_prefixes(width, blocks) == a, "the blocks")
}

// Builds the scattered set that a cover is timed on, and says how large it is.
fn set_to_cover(count: Size, protected: PrefixSet) -> PrefixSet {
  width = protected.width
  set = PrefixSet.of_prefixes(width, scattered(width, count, 3)).difference(protected)
  Console.print(
    "{set.blocks().size} blocks of {width} bits, with {protected.ranges.size} protected ranges"
  )
  set
}

// Checks all that any cover promises, apart from being the best.
fn check_cover(set: PrefixSet, protected: PrefixSet, limit: Size, cover: Cover) {
  covered = PrefixSet.of_prefixes(set.width, cover.blocks)
  check(cover.blocks.size <= limit, "the limit")
  check(set.is_subset_of(covered) and not covered.overlaps(protected), "the cover's addresses")
  check(set.count().add(cover.added) == covered.count(), "the added addresses")
  check(covered.blocks() == cover.blocks, "the cover's blocks")
}

fn time_cover(width: Width, count: Size, limit: Size) {
  nothing = PrefixSet.empty(width)
  set = set_to_cover(count, nothing)
  check_cover(set, nothing, limit, timed("cover with {limit}", () => set.cover(limit)))
}

fn time_protection(width: Width, count: Size, partners: Size, limit: Size) {
  protected = PrefixSet.of_prefixes(width, scattered(width, partners, 4))
  set = set_to_cover(count, protected)
  least = timed("least limit", () => set.least_limit(protected))
  loosest = timed("cover with {least}", () => set.protected_cover(protected, least))
  cover = timed("cover with {limit}", () => set.protected_cover(protected, limit))
  shortest = timed("cover within its budget", () => set.cover_within_budget(protected, cover.added))
  for found in [loosest, cover, shortest] { check_cover(set, protected, limit, found) }
  check(loosest.blocks.size == least, "the least limit")
  check(shortest.blocks.size == cover.blocks.size and shortest.added == cover.added, "the budget")
}

fn time_length(width: Width, count: Size, partners: Size, limit: Size, longest: Width) {
  // Each partner is a whole block of that length, so that the length can't force it in.
  networks =
    scattered(width, partners, 4).map(part => Prefix.containing(width, part.first, longest))
  protected = PrefixSet.of_prefixes(width, networks)
  set = set_to_cover(count, protected)
  unlimited = timed("cover with {limit}", () => set.protected_cover(protected, limit))
  cover = timed("within /{longest}", () => set.cover_within_length(protected, limit, longest))
  check_cover(set, protected, limit, cover)
  check(cover.blocks.all(block => block.length <= longest), "the longest length")
  check(longest < width or cover == unlimited, "a length of the whole width")
}

fn main() {
  time_algebra(32, 1_000_000)
  time_algebra(128, 1_000_000)
  time_cover(32, 1_000_000, 100)
  time_cover(128, 100_000, 1_000)
  time_cover(128, 100_000, 99_000)
  time_cover(32, 20_000, 10_000)
  time_protection(32, 1_000_000, 5, 100)
  time_protection(128, 100_000, 100, 99_000)
  time_protection(32, 20_000, 200, 10_000)
  time_length(32, 1_000_000, 5, 100, 24)
  time_length(128, 100_000, 100, 99_000, 128)
  time_length(32, 20_000, 200, 2_000, 24)
}
