// Finds the tightest cover that has a limited number of blocks.
//
// A set's blocks are the leaves of a binary tree, in which each fork is the smallest block around
// the leaves below it. A cover either takes a fork whole, or shares its limit between the fork's
// halves. Making the cheapest merge first can miss the best cover, since a costly merge may save
// many blocks at once. So each fork has a table of the best choice for each limit, which is built
// from the tables of its halves.

import u128 { U128 }
import ./address { minus, one, plus }
import ./prefix { Prefix }
import ./ranges { Range }

// How to cover `block_count` neighboring blocks, which `hull` is the smallest block around.
// `choices` has an entry for each limit from `lowest_limit` up.
type Plan {
  hull: Prefix,
  block_count: Size,
  lowest_limit: Size,
  choices: List<Choice>,
  halves: Box<Halves>?,
}

type Halves { lower: Plan, upper: Plan }

// The best cover for one limit. It leaves out `spared` addresses of the hull, by giving
// `lower_limit` blocks to the lower half and the rest to the upper one. If it can't spare any, it
// takes the hull whole.
type Choice { spared: U128, lower_limit: Size }

const whole_hull = Choice { spared: u128.zero, lower_limit: 0 }

// The limit on the whole cover, and how many more blocks than that the set has.
type Budget { limit: Size, excess: Size }

// Covers blocks that ascend and don't overlap. The limit may be 0 only if there are none.
pub fn tightest(blocks: [Prefix], limit: Int) -> List<Prefix> {
  if blocks.size <= limit { return blocks }
  Plan.of(blocks, Budget { limit, excess: blocks.size - limit }).cover(limit)
}

// The recursion is no deeper than the width, since each half's hull is smaller than the last.
fn Plan.of(blocks: [Prefix], budget: Budget) -> Plan {
  first = blocks[0]
  if blocks.size == 1 {
    return Plan {
      hull: first,
      block_count: 1,
      lowest_limit: 1,
      choices: [whole_hull],
      halves: none,
    }
  }

  hull =
    Prefix.around(first.width, Range { first: first.first, last: blocks[blocks.size - 1].last() })
  middle = hull.upper_first()
  cut = blocks.partition_point(block => block.first < middle)
  halves = Halves { lower: Plan.of(blocks[..cut], budget), upper: Plan.of(blocks[cut..], budget) }

  // No part of the set has to save more blocks than the whole does, or can use more than it may.
  lowest_limit = max(1, blocks.size - budget.excess)
  highest_limit = min(blocks.size, budget.limit)
  outside = halves.count_outside(hull)
  var choices = List<Choice>()
  for limit in lowest_limit..highest_limit + 1 {
    choices.push(if limit == 1 { whole_hull } else { halves.best_split(limit, outside) })
  }

  Plan { hull, block_count: blocks.size, lowest_limit, choices, halves: Box.of(halves) }
}

fn Plan.highest_limit(self) -> Int { @lowest_limit + @choices.size - 1 }

fn Plan.choice(self, limit: Int) -> Choice { @choices[limit - @lowest_limit] }

// Counts the addresses of the hull that are in neither half's own hull, which any split spares.
fn Halves.count_outside(self, hull: Prefix) -> U128 {
  minus(minus(minus(hull.span(), @lower.hull.span()), @upper.hull.span()), one)
}

// Tries every way to share a limit of at least 2 between the halves.
fn Halves.best_split(self, limit: Size, outside: U128) -> Choice {
  from = max(@lower.lowest_limit, limit - @upper.highest_limit())
  to = min(@lower.highest_limit(), limit - @upper.lowest_limit)
  var best = from, most_spared = u128.zero
  for lower_limit in from..to + 1 {
    spared = plus(@lower.choice(lower_limit).spared, @upper.choice(limit - lower_limit).spared)
    if spared > most_spared { (best, most_spared) = (lower_limit, spared) }
  }

  Choice { spared: plus(most_spared, outside), lower_limit: best }
}

// Follows the choices down the tree, and returns the blocks that they take.
fn Plan.cover(self, limit: Size) -> List<Prefix> {
  choice = @choice(limit)
  if @halves is some(halves) and choice.spared != u128.zero {
    halves.lower.cover(choice.lower_limit) + halves.upper.cover(limit - choice.lower_limit)
  } else {
    [@hull]
  }
}
