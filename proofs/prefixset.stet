// How the addresses that a cover adds relate to its size.

part of prefixset

proof fn added_is_the_difference(set: PrefixSet, parts: [Prefix]) {
  require set.is_covered_by(parts)
  claim set.count_added_by(parts)
    == cover.total_size(parts) - count_in(0, 1 << 128, x => set.holds(x))

  counting.count_grows(0, 1 << 128, x => set.holds(x), x => prefix.holds(parts, x))
}

proof fn extra_counts_as_added(set: PrefixSet, parts: [Prefix], extra: PrefixSet) {
  require every x in 0..1 << 128 {
    extra.holds(x) == (prefix.holds(parts, x) and not set.holds(x))
  }

  claim count_in(0, 1 << 128, x => extra.holds(x)) == set.count_added_by(parts)
}
