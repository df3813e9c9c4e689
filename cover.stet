// Finds the tightest cover that has a limited number of blocks. A tie goes to the one with fewer.
//
// A set's blocks are the leaves of a binary tree, in which each fork is the smallest block around
// the leaves below it. A cover either takes a fork whole, or shares its limit between the fork's
// halves. Making the cheapest merge first can miss the best cover, since a costly merge may save
// many blocks at once. So each fork has a table of its best choices, which is built from the tables
// of its halves. A fork that has a protected address can't be taken whole, so its table starts at
// the number of blocks that its halves need.
//
// A table only has the choices that spare more than any with fewer blocks. Sparing one more address
// can take over a hundred more blocks, so there may be far fewer of those than there are limits.

part budget, splits, proofs/cover

import big { Nat }
import u128 { U128 }
import ./address { Width, minus, one, plus }
import ./blocks as listing
import ./counting { count_grows, count_is_bounded, count_splits }
import ./prefix { Prefix, are_in_order, are_merged, count_held, fill, hold_the_same, holds }
import ./protection { are_clear, blocks_needed, is_clear }
import ./ranges { Range, is_canonical }

// How to cover `block_count` neighboring blocks, which `hull` is the smallest block around.
// It takes `needed` blocks to leave out the protected addresses. For each limit from `lowest_limit`
// to `highest_limit`, the best choice is the last of `choices` that keeps to it.
type Plan {
  hull: Prefix,
  block_count: ProofOnly<Size>,
  needed: Size,
  lowest_limit: Size,
  highest_limit: ProofOnly<Size>,
  choices: List<Choice>,
  halves: Box<Halves>?,
}
  claim 1 <= @needed <= @lowest_limit <= @highest_limit <= @block_count
  claim is_table(@choices, @lowest_limit, @highest_limit)
  claim every choice in @choices { choice.spared.value() < @hull.size() }
  claim @needed == 1 or every choice in @choices { choice.spared.value() > 0 }
  claim if @halves is some(halves) {
    @is_built_from(halves)
  } else {
    @block_count == 1 and @choices[0].spared.value() == 0
  }

type Halves { lower: Plan, upper: Plan }

// The best cover for one limit. It leaves out `spared` addresses of the hull with `used` blocks. If
// it can't spare any, it takes the hull whole. The tables are most of a cover's memory, so they
// don't keep a choice's split, which is found again if the choice is taken.
type Choice { spared: U128, used: Size }

const whole_hull = Choice { spared: u128.zero, used: 1 }

// The limits that the whole cover is planned for. The highest is `slack` more than the least limit,
// and the lowest is `excess` less than the set's own number of blocks.
type Leeway { slack: Size, excess: Size }

// Returns at most `limit` blocks that hold all of `blocks`, no protected address, and as few
// addresses as possible. No shorter list holds as few.
pub fn tightest(width: Width, blocks: [Prefix], protected: [Range], limit: Int) -> List<Prefix> {
  proved require are_in_order(blocks, width) and are_merged(blocks)
  proved require is_canonical(protected) and are_clear(blocks, protected)
  proved require limit >= blocks_needed(blocks, protected)
  claim are_in_order(result, width) and result.size <= limit and covers(result, blocks)
  claim are_merged(result) and are_clear(result, protected)
  claim if blocks.size <= limit { result == blocks }
  claim every rival: List<Prefix> {
    if rival.size <= limit and covers(rival, blocks) and are_clear(rival, protected) {
      is_no_worse(result, rival)
    }
  }

  if blocks.size <= limit {
    prove every rival: List<Prefix> {
      if covers(rival, blocks) { is_no_worse(blocks, rival) }
    } by {
      exact_cover_is_best(width, blocks, rival)
    }

    return blocks
  }

  slack = limit - protection.least_limit(width, blocks, protected)
  plan = Plan.of(width, blocks, protected, Leeway { slack, excess: blocks.size - limit })
  chosen = plan.cover(plan.choice(limit))
  prove every rival: List<Prefix> {
    if rival.size <= limit and covers(rival, blocks) and are_clear(rival, protected) {
      is_no_worse(chosen, rival)
    }
  } by {
    no_rival_does_better(plan, protected, rival, limit)
    only_the_hull_counts(plan.hull, chosen, rival)
  }

  chosen
}

// Plans the cover of some blocks, for each limit that the leeway could give them.
// allow(deep-input): each half's hull is smaller than the last, so the width limits the depth.
fn Plan.of(width: Width, blocks: [Prefix], protected: [Range], leeway: Leeway) -> Plan {
  proved require are_in_order(blocks, width) and blocks.size >= 1
  proved require is_canonical(protected) and are_clear(blocks, protected)
  proved require blocks.size - leeway.excess <= blocks_needed(blocks, protected) + leeway.slack
  claim terminates
  claim result.block_count == blocks.size and result.fits(leeway)
  claim result.needed == blocks_needed(blocks, protected) and result.heeds(protected)
  claim result.hull.width == width and is_hull_of(result.hull, blocks)
  claim every x in 0..1 << 128 { result.holds(x) == holds(blocks, x) }
  decreases blocks.size

  first = blocks[0]
  if blocks.size == 1 {
    return Plan {
      hull: first,
      block_count: proof_only(1),
      needed: 1,
      lowest_limit: 1,
      highest_limit: proof_only(1),
      choices: [whole_hull],
      halves: none,
    }
  }

  hull = Prefix.around(width, Range { first: first.first, last: blocks[blocks.size - 1].last() })
  proof no_block_crosses_the_middle(hull, blocks, width)
  middle = hull.upper_first()
  cut = blocks.partition_point(block => block.first < middle)

  // Each half has some of the blocks, so the recursion makes progress.
  prove 0 < cut < blocks.size and blocks[cut - 1].end() <= hull.middle() <= blocks[cut].start()
  halves = Halves {
    lower: Plan.of(width, blocks[..cut], protected, leeway),
    upper: Plan.of(width, blocks[cut..], protected, leeway),
  }

  proof prefix.hull_stays_in_its_half(
    hull,
    halves.lower.hull,
    blocks[0].start(),
    blocks[cut - 1].end() - 1,
  )
  proof prefix.hull_stays_in_its_half(
    hull,
    halves.upper.hull,
    blocks[cut].start(),
    blocks[blocks.size - 1].end() - 1,
  )
  needed = if protection.allows(protected, hull) {
    1
  } else {
    halves.lower.needed + halves.upper.needed
  }

  proof fork_needs(hull, halves, blocks, cut, protected, needed)
  Plan.join(hull, blocks.size, needed, halves, leeway)
}

// Works out a fork's table from those of its halves.
fn Plan.join(
  hull: Prefix,
  block_count: Size,
  needed: Size,
  take halves: Halves,
  leeway: Leeway,
) -> Plan {
  proved require halves.divide(hull) and halves.lower.fits(leeway) and halves.upper.fits(leeway)
  proved require block_count == halves.lower.block_count + halves.upper.block_count
  proved require halves.can_need(hull, needed)
    and block_count - leeway.excess <= needed + leeway.slack
  claim result.hull == hull and result.block_count == block_count and result.fits(leeway)
  claim result.needed == needed
    and result.halves is some(kept)
    and identical(kept.lower, (old halves).lower)
    and identical(kept.upper, (old halves).upper)
  claim every x in 0..1 << 128 {
    result.holds(x) == ((old halves).lower.holds(x) or (old halves).upper.holds(x))
  }

  // No part of the set has to save more blocks than the whole does, or has more slack.
  lowest_limit = max(needed, block_count - leeway.excess)
  highest_limit = min(block_count, needed + leeway.slack)
  choices = halves.table(hull, lowest_limit, highest_limit)
  Plan {
    hull,
    block_count: proof_only(block_count),
    needed,
    lowest_limit,
    highest_limit: proof_only(highest_limit),
    choices,
    halves: Box.of(halves),
  }
}

// Counts the choices that keep to a limit.
fn Plan.count_within(self, limit: Int) -> Size {
  claim result <= @choices.size
  claim every at, choice in @choices { (choice.used <= limit) == (at < result) }

  @choices.partition_point(choice => choice.used <= limit)
}

// Returns the table's best choice for a limit.
fn Plan.choice(self, limit: Int) -> Choice {
  proved require @choices[0].used <= limit
  claim @choices.has(result) and result.used <= limit
  claim every other in @choices {
    if other.used <= limit { other == result or other.spared < result.spared }
  }

  @choices[@count_within(limit) - 1]
}

// Follows a choice down the tree, and returns the blocks that it takes.
fn Plan.cover(self, choice: Choice) -> List<Prefix> {
  proved require @choices.has(choice)
  claim are_in_order(result, @hull.width) and are_merged(result) and result.size == choice.used
  claim every block in result { @hull.encloses(block) }
  claim @is_covered_by(result)
  claim every protected: List<Range> {
    if @heeds(protected) { are_clear(result, protected) }
  }

  claim count_inside(result, @hull) <= @hull.size() - choice.spared.value()

  if @halves is some(halves) and choice.spared != u128.zero {
    (lower_choice, upper_choice) = halves.best_split(choice.used)
    proof split_is_found_again(self, halves, choice, (lower_choice, upper_choice))
    lower = halves.lower.cover(lower_choice)
    upper = halves.upper.cover(upper_choice)
    proof joined_covers_add_up(@hull, halves, lower, upper)
    proof joined_covers_stay_merged(@hull, halves, lower, upper)
    return lower + upper
  }

  proof plan_is_inside_its_hull(self)
  [@hull]
}

// The claims above are written in terms of these definitions.

// Whether `outer` holds every address that `inner` does.
pub spec fn covers(outer: [Prefix], inner: [Prefix]) -> Bool {
  every x in 0..1 << 128 {
    if holds(inner, x) { holds(outer, x) }
  }
}

// The number of addresses that some blocks hold, counting each once.
pub spec fn total_size(blocks: [Prefix]) -> Int { count_held(blocks, 0, 1 << 128) }

// Whether some blocks hold fewer addresses than a rival's, or as many in a list that's no longer.
pub spec fn is_no_worse(blocks: [Prefix], rival: [Prefix]) -> Bool {
  total_size(blocks) < total_size(rival)
    or (total_size(blocks) == total_size(rival) and blocks.size <= rival.size)
}

spec fn count_inside(blocks: [Prefix], hull: Prefix) -> Int {
  count_held(blocks, hull.start(), hull.end())
}

spec fn is_hull_of(hull: Prefix, blocks: [Prefix]) -> Bool {
  blocks.size > 0 and hull.is_around(blocks[0].start(), blocks[blocks.size - 1].end() - 1)
}

// Whether an address is in one of the plan's leaves.
spec fn Plan.holds(self, x: Int) -> Bool {
  if @halves is some(halves) {
    halves.lower.holds(x) or halves.upper.holds(x)
  } else {
    @hull.holds(x)
  }
}

spec fn Plan.is_covered_by(self, blocks: [Prefix]) -> Bool {
  every x in 0..1 << 128 {
    if @holds(x) { holds(blocks, x) }
  }
}

// Whether the forks that may be taken whole are just those that have no protected address.
spec fn Plan.heeds(self, protected: [Range]) -> Bool {
  (@needed == 1) == is_clear(@hull, protected)
    and if @halves is some(halves) {
      halves.lower.heeds(protected) and halves.upper.heeds(protected)
    } else {
      true
    }
}

spec fn Plan.has_limit(self, limit: Int) -> Bool { @lowest_limit <= limit <= @highest_limit }

spec fn Plan.fits(self, leeway: Leeway) -> Bool {
  @lowest_limit == max(@needed, @block_count - leeway.excess)
    and @highest_limit == min(@block_count, @needed + leeway.slack)
}

spec fn Plan.is_built_from(self, halves: Halves) -> Bool {
  halves.divide(@hull)
    and @block_count == halves.lower.block_count + halves.upper.block_count
    and halves.can_need(@hull, @needed)
    and halves.lower.has_every_share_of(self)
    and halves.upper.has_every_share_of(self)
    and halves.are_best(@hull, @highest_limit, @choices)
}

// Whether a half's table has each limit that its fork could usefully give it.
spec fn Plan.has_every_share_of(self, fork: Plan) -> Bool {
  @lowest_limit <= max(@needed, fork.lowest_limit - (fork.block_count - @block_count))
    and @highest_limit >= min(@block_count, fork.highest_limit - (fork.needed - @needed))
}

// Whether each choice spares more than those before it, with more blocks, and is the last that
// keeps to some limit from `lowest` to `highest`.
spec fn is_table(choices: [Choice], lowest: Int, highest: Int) -> Bool {
  choices.size >= 1 and every j, choice in choices {
    1 <= choice.used <= highest and (choice.used <= lowest) == (j == 0) and every i in 0..j {
      choices[i].used < choice.used and choices[i].spared < choice.spared
    }
  }
}

// Whether the halves' hulls lie on either side of a hull's middle.
spec fn Halves.divide(self, hull: Prefix) -> Bool {
  hull.encloses(@lower.hull)
    and hull.encloses(@upper.hull)
    and @lower.hull.end() <= hull.middle() <= @upper.hull.start()
    and @lower.hull.width == hull.width
    and @upper.hull.width == hull.width
}

// Whether a fork needs one block, as each of its halves does, or else needs all that they do and
// has some address to spare.
spec fn Halves.can_need(self, hull: Prefix, needed: Int) -> Bool {
  if needed == 1 { return @lower.needed == 1 and @upper.needed == 1 }
  needed == @lower.needed + @upper.needed
    and (needed > 2 or @lower.hull.size() + @upper.hull.size() < hull.size())
}
