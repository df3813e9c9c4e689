// Works out a fork's table from the tables of its halves.
//
// A split takes one choice from each half's table. It uses the blocks of both, and spares what they
// do and the addresses outside their hulls. So the work goes by the number of choices that the
// halves have, and not by their blocks. There are two searches:
// - `best_split` answers for one limit, with a lookup for each of the lower half's choices.
// - `find_maxima` answers for many numbers of blocks in one pass, but only counts a split toward
//   the very number that it uses.

part of cover

// How many neighboring choices of the upper half one test can rule out.
const run_size = 16

// One in this many of the lower half's choices is tried ahead of the rest.
const sample_stride = 16

// Lists a fork's best choices for a span of limits.
fn Halves.table(self, hull: Prefix, lowest_limit: Size, highest_limit: Size) -> List<Choice> {
  proved require @divide(hull) and 1 <= lowest_limit <= highest_limit
  proved require lowest_limit == 1 or @can_share(lowest_limit)
  claim is_table(result, lowest_limit, highest_limit) and @are_best(hull, highest_limit, result)

  // The first choice has none before it to build on, and may use any number of blocks up to its
  // limit, so it takes a search of its own. No split fits a limit of 1.
  var best = if lowest_limit == 1 { whole_hull } else { @best_choice(hull, lowest_limit) }

  // Each later limit can only beat the one before it with a split that uses all of its blocks.
  maxima = @find_maxima(hull, lowest_limit, highest_limit - lowest_limit)

  // The tables are most of a cover's memory, so they keep no room to grow.
  var choices = List<Choice>()
  choices.reserve_exact(maxima.size + 1)
  choices.push(best)
  for at, spared in maxima {
    invariant is_table(choices, lowest_limit, lowest_limit + at)
      and best == choices[choices.size - 1]
    invariant @are_best(hull, lowest_limit + at, choices)

    // So a split that was skipped for an earlier entry can't beat `best` either.
    invariant every i in 0..at { maxima[i] <= best.spared }

    limit = lowest_limit + 1 + at
    proof next_limit_is_best(self, hull, lowest_limit, limit, maxima, best)
    if spared > best.spared {
      best = Choice { spared, used: limit }
      choices.push(best)
    }
  }

  choices.shrink_to_fit()
  choices
}

// Returns `count` entries. Entry `at` is the most that a split can spare with just
// `lowest + 1 + at` blocks. It may be lower, or 0, if an earlier entry spares as many.
fn Halves.find_maxima(self, hull: Prefix, lowest: Size, count: Size) -> List<U128> {
  proved require @divide(hull)
  claim result.size == count and @can_spare(hull, lowest, result)
  claim every lower in @lower.choices { @was_tried(hull, lower, lowest, result) }

  var maxima = List.filled(count, u128.zero)

  // A sample of the splits comes close to the best, which lets most of the others be skipped.
  for at in sample_stride..@lower.choices.size by sample_stride {
    @try_splits(hull, @lower.choices[at], lowest, edit maxima)
  }

  for done, lower in @lower.choices {
    invariant every i in 0..done { @was_tried(hull, @lower.choices[i], lowest, maxima) }

    @try_splits(hull, lower, lowest, edit maxima)
  }

  maxima
}

// Tries one choice of the lower half with each of the upper half's, and raises the entries that
// those splits beat. Nearly all of a large cover's time goes here.
fn Halves.try_splits(self, hull: Prefix, lower: Choice, lowest: Size, edit maxima: [U128]) {
  proved require @divide(hull) and @lower.choices.has(lower)
  proved require @can_spare(hull, lowest, maxima)
  claim @can_spare(hull, lowest, maxima) and @was_tried(hull, lower, lowest, maxima)
  claim every at in 0..maxima.size { (old maxima)[at] <= maxima[at] }

  // With an upper choice, the split spares `base` more than that does, and belongs in the entry at
  // its `used - offset`. Only the choices from `start` to the end of `uppers` have an entry.
  base = plus(@outside(hull), lower.spared)
  offset = lowest + 1 - lower.used
  uppers = @upper.choices[..@upper.count_within(offset + maxima.size - 1)]
  var start = @upper.count_within(offset - 1)
  spec first = start
  while start < uppers.size {
    invariant first <= start and @can_spare(hull, lowest, maxima)
    invariant every at in 0..maxima.size { (old maxima)[at] <= maxima[at] }
    invariant every i in first..start {
      i >= uppers.size or reaches(maxima, uppers[i].used - offset, @spared(hull, lower, uppers[i]))
    }

    // A run's first choice has the fewest blocks, and its last spares the most. If the first one's
    // entry already matches that, no split in the run can be in the table.
    end = min(start + run_size, uppers.size)
    if maxima[uppers[start].used - offset] < plus(base, uppers[end - 1].spared) {
      spec before = maxima
      for i in start..end {
        invariant @can_spare(hull, lowest, maxima)
          and every at in 0..maxima.size { before[at] <= maxima[at] }
        invariant every j in start..i {
          @spared(hull, lower, uppers[j]) <= maxima[uppers[j].used - offset].value()
        }

        (at, spared) = (uppers[i].used - offset, plus(base, uppers[i].spared))
        if maxima[at] < spared { maxima[at] = spared }
      }
    }

    start = end
  }
}

// Counts the addresses that any split spares, since they're in neither half's own hull.
fn Halves.outside(self, hull: Prefix) -> U128 {
  proved require @divide(hull)
  claim result.value() == hull.size() - @lower.hull.size() - @upper.hull.size()

  minus(minus(minus(hull.span(), @lower.hull.span()), @upper.hull.span()), one)
}

// Works out a fork's best choice for one limit.
fn Halves.best_choice(self, hull: Prefix, limit: Size) -> Choice {
  proved require @divide(hull) and @can_share(limit)
  claim 1 <= result.used <= limit and @is_best(hull, limit, result)

  (lower, upper) = @best_split(limit)
  spared = plus(plus(lower.spared, upper.spared), @outside(hull))
  if spared == u128.zero { return whole_hull }
  Choice { spared, used: lower.used + upper.used }
}

// Returns the choice that each half takes in the best split of a limit. It tries each of the lower
// half's, and gives the rest of the limit to the upper half. Of equally good splits it keeps the
// first, which decides which of several equally good covers a caller gets.
fn Halves.best_split(self, limit: Size) -> (Choice, Choice) {
  proved require @can_share(limit) and @lower.hull.end() <= @upper.hull.start()
  claim @is_best_split(limit, result)

  var best = (@lower.choices[0], @upper.choices[0])
  for at in 0..@lower.count_within(limit - @upper.choices[0].used) {
    invariant @lower.choices.has(best.0) and @upper.choices.has(best.1)
    invariant best.0.used + best.1.used <= limit
    invariant every i in 0..at { @is_no_better_with(@lower.choices[i], limit, best) }

    lower = @lower.choices[at]
    upper = @upper.choice(limit - lower.used)

    // The sum fits, since each half spares less than its own hull.
    prove lower.spared.value() < @lower.hull.size() and upper.spared.value() < @upper.hull.size()
    (spared, used) = (plus(lower.spared, upper.spared), lower.used + upper.used)
    (best_spared, best_used) = (plus(best.0.spared, best.1.spared), best.0.used + best.1.used)
    if spared > best_spared or (spared == best_spared and used < best_used) {
      best = (lower, upper)
    }
  }

  best
}

// The claims above are written in terms of these definitions.

// Whether the halves' tables have some split that keeps to a limit.
spec fn Halves.can_share(self, limit: Int) -> Bool {
  @lower.choices[0].used + @upper.choices[0].used <= limit
}

// The number of a hull's addresses that a split spares.
spec fn Halves.spared(self, hull: Prefix, lower: Choice, upper: Choice) -> Int {
  hull.size()
    - @lower.hull.size()
    - @upper.hull.size()
    + lower.spared.value()
    + upper.spared.value()
}

// Whether some split spares just this many addresses with just this many blocks.
spec fn Halves.has_split(self, hull: Prefix, spared: Int, used: Int) -> Bool {
  any lower in @lower.choices {
    any upper in @upper.choices {
      @spared(hull, lower, upper) == spared and lower.used + upper.used == used
    }
  }
}

// Whether each entry is 0, or is what some split spares with its number of blocks.
spec fn Halves.can_spare(self, hull: Prefix, lowest: Int, maxima: [U128]) -> Bool {
  every at, spared in maxima {
    spared.value() == 0 or @has_split(hull, spared.value(), lowest + 1 + at)
  }
}

// Whether some entry up to `at` spares at least this many.
spec fn reaches(maxima: [U128], at: Int, spared: Int) -> Bool {
  any i in 0..maxima.size { i <= at and spared <= maxima[i].value() }
}

// Whether each split with this lower choice is matched by an entry that has no more blocks.
spec fn Halves.was_tried(self, hull: Prefix, lower: Choice, lowest: Int, maxima: [U128]) -> Bool {
  every upper in @upper.choices {
    at = lower.used + upper.used - (lowest + 1)
    if 0 <= at < maxima.size { reaches(maxima, at, @spared(hull, lower, upper)) }
  }
}

// How splits rank. One that spares `gain` more addresses than another, with `extra_blocks` more
// blocks, is no better if it spares fewer, or as many with no fewer blocks.
spec fn is_no_gain(gain: Int, extra_blocks: Int) -> Bool {
  gain < 0 or (gain == 0 and extra_blocks >= 0)
}

// Whether no split of a limit with this lower choice is better than `best`.
spec fn Halves.is_no_better_with(self, lower: Choice, limit: Int, best: (Choice, Choice)) -> Bool {
  every upper in @upper.choices {
    gain =
      lower.spared.value() + upper.spared.value() - best.0.spared.value() - best.1.spared.value()
    used = lower.used + upper.used
    if used <= limit { is_no_gain(gain, used - best.0.used - best.1.used) }
  }
}

spec fn Halves.is_best_split(self, limit: Int, split: (Choice, Choice)) -> Bool {
  @lower.choices.has(split.0)
    and @upper.choices.has(split.1)
    and split.0.used + split.1.used <= limit
    and every lower in @lower.choices { @is_no_better_with(lower, limit, split) }
}

// Whether a choice takes the hull whole or is some split, and no split of a limit is better.
spec fn Halves.is_best(self, hull: Prefix, limit: Int, choice: Choice) -> Bool {
  spared = choice.spared.value()
  (if spared == 0 { choice.used == 1 } else { @has_split(hull, spared, choice.used) })
    and every lower in @lower.choices {
      every upper in @upper.choices {
        gain = @spared(hull, lower, upper) - spared
        used = lower.used + upper.used
        if used <= limit { is_no_gain(gain, used - choice.used) }
      }
    }
}

// Whether each choice of a table is the best until the next one fits, and the last is the best for
// `highest`.
spec fn Halves.are_best(self, hull: Prefix, highest: Int, choices: [Choice]) -> Bool {
  every at, choice in choices {
    @is_best(hull, if at + 1 < choices.size { choices[at + 1].used - 1 } else { highest }, choice)
  }
}
