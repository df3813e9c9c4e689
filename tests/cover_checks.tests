// The checks that the three covers with a limit share. The arguments choose the call: it's
// `cover_within_length` if there's a longest length, `protected_cover` if there's just a protected
// set, and otherwise `cover`.

import prefixset { Cover, PrefixSet, Width }
import u128 { wrap }
import ./helpers { nat }
import ./model { Cost, from_members, plain_lowest_costs, plain_neighbors }

fn find_cover(set: PrefixSet, limit: Int, protected: PrefixSet?, longest: Int?) -> Cover {
  match (protected, longest) {
    (none, none) => set.cover(limit)
    (some(spared), none) => set.protected_cover(spared, limit)
    (_, some(length)) =>
      set.cover_within_length(protected else PrefixSet.empty(set.width), limit, length)
  }
}

// Returns a cover, after checking all that it promises apart from being the tightest.
pub fn checked_cover(
  set: PrefixSet,
  limit: Int,
  protected: PrefixSet? = none,
  longest: Int? = none,
) -> Cover {
  cover = find_cover(set, limit, protected, longest)
  covered = PrefixSet.of_prefixes(set.width, cover.blocks)
  expect cover.blocks.size <= limit
  expect set.is_subset_of(covered)
  expect set.count().add(cover.added) == covered.count()
  expect cover.blocks == covered.blocks()
  if protected is some(spared) { expect not covered.overlaps(spared) }
  if longest is some(length) { expect cover.blocks.all(block => block.length <= length) }
  cover
}

pub fn expect_cost(cover: Cover, cost: Cost) {
  expect cover.added == nat(cost.added) and cover.blocks.size == cost.blocks
}

// Compares the cover or the refusal at each limit with the model, and the least limit too.
pub fn expect_model_covers(
  width: Width,
  members: [Bool],
  outside: List<Bool>? = none,
  longest: Int? = none,
) {
  (set, protected) = (from_members(width, members), outside.map(bits => from_members(width, bits)))
  (spared, length) = (outside else List.filled(members.size, false), longest else width)
  costs = plain_lowest_costs(members, spared, set.blocks().size + 1, length)
  least_limit = costs.find_where(cost => cost is not none)
  if least_limit is some(least) { expect set.least_limit(from_members(width, spared)) == least }
  for limit, lowest in costs {
    if lowest is some(cost) {
      cover = checked_cover(set, limit, protected, longest)
      expect_cost(cover, cost)
      if longest == width { expect cover == find_cover(set, limit, protected, none) }
    } else if protected is none and longest is none {
      expect set.cover(limit) fails :limit_too_low(0)
    } else if least_limit is some(least) {
      expect find_cover(set, limit, protected, longest) fails :below_least_limit(limit, least)
    } else {
      neighbors = plain_neighbors(members, spared, members.size >> length)
      neighbor = wrap(neighbors.first() else panic("nothing else can rule out every limit"))
      expect find_cover(set, limit, protected, longest) fails :protected_neighbor(neighbor, length)
    }
  }
}
