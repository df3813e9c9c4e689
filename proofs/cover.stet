// Why no cover is tighter, or as tight and shorter. A rival either takes a fork's hull whole, or
// has no block in both of its halves. Then its blocks are one of the splits that the fork's table
// tried.

part of cover

// The number of blocks that have an address of the hull.
spec fn count_touching(blocks: [Prefix], hull: Prefix) -> Int {
  blocks.count(block => block.start() < hull.end() and hull.start() < block.end())
}

proof fn no_rival_does_better(plan: Plan, protected: [Range], rival: [Prefix], limit: Int) {
  require plan.heeds(protected), are_clear(rival, protected)
  require plan.is_covered_by(rival), plan.has_limit(limit)
  require count_touching(rival, plan.hull) <= limit or limit == plan.block_count

  spec choice = plan.choice(limit)
  claim count_inside(rival, plan.hull) >= plan.hull.size() - choice.spared.value()
  claim if count_inside(rival, plan.hull) == plan.hull.size() - choice.spared.value() {
    choice.used <= count_touching(rival, plan.hull)
  }

  hull = plan.hull
  if plan.halves is some(halves) and not (any other in rival { other.encloses(hull) }) {
    (lower, upper) = (halves.lower, halves.upper)
    halves_share_no_block(hull, halves, rival)
    cover_has_what_is_needed(lower, protected, rival)
    cover_has_what_is_needed(upper, protected, rival)

    // A half that gets more blocks than it has leaves passes the rest to the other.
    share =
      max(min(count_touching(rival, lower.hull), lower.block_count), limit - upper.block_count)
    no_rival_does_better(lower, protected, rival, share)
    no_rival_does_better(upper, protected, rival, limit - share)
    count_by_halves(hull, halves, rival)
    choice_is_best(plan, halves, limit, lower.choice(share), upper.choice(limit - share))
  } else {
    // The hull is a leaf, or the rival takes it whole. Either way, the rival spares none of it.
    prove every x in hull.start()..hull.end() { holds(rival, x) }
  }
}

// With one more block, the best choice either stays or is a split that uses them all.
proof fn next_limit_is_best(
  halves: Halves,
  hull: Prefix,
  lowest: Size,
  limit: Size,
  maxima: [U128],
  best: Choice,
) {
  spec at = limit - (lowest + 1)

  require 0 <= at < maxima.size, best.used < limit, halves.is_best(hull, limit - 1, best)
  require halves.can_spare(hull, lowest, maxima), every i in 0..at { maxima[i] <= best.spared }
  require every lower in halves.lower.choices { halves.was_tried(hull, lower, lowest, maxima) }

  claim halves.is_best(
    hull,
    limit,
    if maxima[at] > best.spared { Choice { spared: maxima[at], used: limit } } else { best },
  )
}

// No split of a limit does better than the table's choice for it.
proof fn choice_is_best(plan: Plan, halves: Halves, limit: Int, lower: Choice, upper: Choice) {
  require plan.is_built_from(halves), plan.has_limit(limit), lower.used + upper.used <= limit
  require halves.lower.choices.has(lower), halves.upper.choices.has(upper)

  spec choice = plan.choice(limit)
  claim halves.spared(plan.hull, lower, upper) <= choice.spared.value()
  claim if halves.spared(plan.hull, lower, upper) == choice.spared.value() {
    choice.used <= lower.used + upper.used
  }

  prove choice == plan.choices[plan.count_within(limit) - 1]
}

// The best split of a choice's blocks uses all of them, and spares just what the choice says.
proof fn split_is_found_again(plan: Plan, halves: Halves, choice: Choice, split: (Choice, Choice)) {
  require plan.is_built_from(halves), plan.choices.has(choice), choice.spared.value() > 0
  require halves.is_best_split(choice.used, split)
  claim split.0.used + split.1.used == choice.used
  claim halves.spared(plan.hull, split.0, split.1) == choice.spared.value()

  prove halves.is_best(plan.hull, choice.used, choice)
}

// A rival that's as tight as a set's own blocks holds just the same addresses.
pub proof fn exact_cover_is_best(width: Int, blocks: [Prefix], rival: [Prefix]) {
  require are_in_order(blocks, width), are_merged(blocks), covers(rival, blocks)
  claim is_no_worse(blocks, rival)

  count_grows(0, 1 << 128, x => holds(blocks, x), x => holds(rival, x))
  if total_size(blocks) == total_size(rival) {
    counting.equal_counts_agree(0, 1 << 128, x => holds(blocks, x), x => holds(rival, x))
    listing.none_is_shorter(width, blocks, rival)
  }
}

proof fn halves_share_no_block(hull: Prefix, halves: Halves, rival: [Prefix]) {
  require halves.divide(hull), every other in rival { not other.encloses(hull) }
  claim count_touching(rival, halves.lower.hull) + count_touching(rival, halves.upper.hull)
    <= count_touching(rival, hull)

  if rival.size > 0 {
    prefix.crossing_the_middle(hull, rival[rival.size - 1])
    halves_share_no_block(hull, halves, rival[..rival.size - 1])
  }
}

proof fn cover_has_what_is_needed(plan: Plan, protected: [Range], rival: [Prefix]) {
  require plan.is_covered_by(rival), plan.heeds(protected), are_clear(rival, protected)
  claim count_touching(rival, plan.hull) >= plan.needed

  if plan.halves is some(halves) {
    cover_has_what_is_needed(halves.lower, protected, rival)
    cover_has_what_is_needed(halves.upper, protected, rival)
    if plan.needed > 1 { halves_share_no_block(plan.hull, halves, rival) }
  } else {
    prove plan.holds(plan.hull.start()) and holds(rival, plan.hull.start())
  }
}

proof fn plan_is_inside_its_hull(plan: Plan) {
  claim every x in 0..1 << 128 {
    if plan.holds(x) { plan.hull.holds(x) }
  }

  if plan.halves is some(halves) {
    plan_is_inside_its_hull(halves.lower)
    plan_is_inside_its_hull(halves.upper)
  }
}

// A hull is its halves' own hulls, and the three gaps around them.
proof fn count_by_halves(hull: Prefix, halves: Halves, blocks: [Prefix]) {
  require halves.divide(hull)

  spec lower = halves.lower.hull
  spec upper = halves.upper.hull
  spec inside = count_inside(blocks, lower) + count_inside(blocks, upper)
  claim count_inside(blocks, hull) >= inside
  claim if every block in blocks { lower.encloses(block) or upper.encloses(block) } {
    count_inside(blocks, hull) == inside
  }

  count_around(blocks, hull.start(), lower, hull.middle())
  count_around(blocks, hull.middle(), upper, hull.end())
  count_splits(hull.start(), hull.middle(), hull.end(), x => holds(blocks, x))
}

proof fn count_around(blocks: [Prefix], from: Int, inner: Prefix, to: Int) {
  require from <= inner.start(), inner.end() <= to
  claim count_held(blocks, from, to) >= count_inside(blocks, inner)
  claim if every x in from..to { inner.holds(x) or not holds(blocks, x) } {
    count_held(blocks, from, to) == count_inside(blocks, inner)
  }

  count_splits(inner.start(), inner.end(), to, x => holds(blocks, x))
  count_is_bounded(from, inner.start(), x => holds(blocks, x))
}

proof fn joined_covers_add_up(hull: Prefix, halves: Halves, lower: [Prefix], upper: [Prefix]) {
  require halves.divide(hull)
  require every block in lower { halves.lower.hull.encloses(block) }
  require every block in upper { halves.upper.hull.encloses(block) }
  claim count_inside(lower + upper, hull)
    <= count_inside(lower, halves.lower.hull) + count_inside(upper, halves.upper.hull)

  count_by_halves(hull, halves, lower + upper)
  count_grows(
    halves.lower.hull.start(),
    halves.lower.hull.end(),
    x => holds(lower + upper, x),
    x => holds(lower, x),
  )
  count_grows(
    halves.upper.hull.start(),
    halves.upper.hull.end(),
    x => holds(lower + upper, x),
    x => holds(upper, x),
  )
}

// Blocks from the two halves could only merge into the whole hull, and a split spares some of that.
proof fn joined_covers_stay_merged(hull: Prefix, halves: Halves, lower: [Prefix], upper: [Prefix]) {
  require halves.divide(hull), count_inside(lower + upper, hull) < hull.size()
  require are_merged(lower), every block in lower { halves.lower.hull.encloses(block) }
  require are_merged(upper), every block in upper { halves.upper.hull.encloses(block) }
  claim are_merged(lower + upper)

  count_is_bounded(hull.start(), hull.end(), x => holds(lower + upper, x))

  // A block that crosses the middle has the whole hull in it, so this rules those out.
  prove not fill(lower + upper, hull)
  prove every other: Prefix {
    if fill(lower + upper, other) { fill(lower, other) or fill(upper, other) }
  } by {
    prefix.crossing_the_middle(hull, other)
    prove not other.crosses(hull.middle())
  }
}

proof fn only_the_hull_counts(hull: Prefix, chosen: [Prefix], rival: [Prefix]) {
  require every block in chosen { hull.encloses(block) }
  claim total_size(chosen) == count_inside(chosen, hull)
  claim total_size(rival) >= count_inside(rival, hull)

  count_around(chosen, 0, hull, 1 << 128)
  count_around(rival, 0, hull, 1 << 128)
}

proof fn no_block_crosses_the_middle(hull: Prefix, blocks: [Prefix], width: Int) {
  require are_in_order(blocks, width), blocks.size >= 2, is_hull_of(hull, blocks)
  claim hull.length < hull.width and every block in blocks { not block.crosses(hull.middle()) }

  prove every block in blocks { not block.crosses(hull.middle()) } by {
    prefix.crossing_the_middle(hull, block)
  }
}

// What a fork needs, given what its halves do.
proof fn fork_needs(
  hull: Prefix,
  halves: Halves,
  blocks: [Prefix],
  cut: Int,
  protected: [Range],
  needed: Int,
) {
  require 0 < cut < blocks.size, are_in_order(blocks, hull.width), is_hull_of(hull, blocks)
  require blocks[cut - 1].end() <= hull.middle() <= blocks[cut].start(), halves.divide(hull)
  require halves.lower.heeds(protected), halves.upper.heeds(protected)
  require halves.lower.needed == blocks_needed(blocks[..cut], protected)
  require halves.upper.needed == blocks_needed(blocks[cut..], protected)
  require needed
    == if is_clear(hull, protected) { 1 } else { halves.lower.needed + halves.upper.needed }
  claim needed == blocks_needed(blocks, protected) and halves.can_need(hull, needed)

  protection.the_hull_decides(hull, blocks[cut - 1], blocks[cut], protected)
  protection.needs_add_up(blocks, protected, cut)
}

// No rival within a limit holds fewer addresses than the plan's table says.
proof fn table_is_a_floor(plan: Plan, protected: [Range], rival: [Prefix], limit: Int) {
  require plan.heeds(protected), are_clear(rival, protected), plan.is_covered_by(rival)
  claim rival.size >= plan.needed
  claim if plan.has_limit(limit) and rival.size <= limit {
    total_size(rival) >= plan.hull.size() - plan.choice(limit).spared.value()
  }

  cover_has_what_is_needed(plan, protected, rival)
  count_around(rival, 0, plan.hull, 1 << 128)
  if plan.has_limit(limit) and rival.size <= limit {
    no_rival_does_better(plan, protected, rival, limit)
  }
}

// Whether some blocks cover a plan as well as a choice says that they can.
spec fn Plan.has_cover(self, choice: Choice, protected: [Range], parts: [Prefix]) -> Bool {
  parts.size == choice.used
    and @is_covered_by(parts)
    and are_clear(parts, protected)
    and count_inside(parts, @hull) <= @hull.size() - choice.spared.value()
    and every block in parts { @hull.encloses(block) }
}

// Each choice stands for some cover, so a budget's search needn't build one to know its size.
proof fn choice_has_a_cover(plan: Plan, protected: [Range], choice: Choice) {
  require plan.heeds(protected), plan.choices.has(choice), choice.used <= counting.list_capacity
  claim any parts: List<Prefix> { plan.has_cover(choice, protected, parts) }

  if plan.halves is some(halves) and choice.spared.value() > 0 {
    // The choice came from some split, and the covers of its two halves join into one.
    prove halves.has_split(plan.hull, choice.spared.value(), choice.used)
    prove every lower in halves.lower.choices {
      every upper in halves.upper.choices {
        if halves.spared(plan.hull, lower, upper) == choice.spared.value()
            and lower.used + upper.used == choice.used {
          any parts: List<Prefix> { plan.has_cover(choice, protected, parts) }
        }
      }
    } by {
      choice_has_a_cover(halves.lower, protected, lower)
      choice_has_a_cover(halves.upper, protected, upper)
      prove every below: List<Prefix> {
        every above: List<Prefix> {
          if halves.lower.has_cover(lower, protected, below)
              and halves.upper.has_cover(upper, protected, above) {
            plan.has_cover(choice, protected, below + above)
          }
        }
      } by {
        joined_covers_add_up(plan.hull, halves, below, above)
      }
    }
  } else {
    plan_is_inside_its_hull(plan)
    prove plan.has_cover(choice, protected, [plan.hull])
  }
}
