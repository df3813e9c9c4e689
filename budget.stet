// Finds the fewest blocks that cover a set and hold no more than some number of addresses.
//
// One plan can answer for a whole span of limits, but its time grows with how far that span reaches
// from the least limit, or from the set's own number of blocks. So the search starts with a short
// span at each end, and lengthens them until one has the answer.

part of cover

// A plan for this many limits costs little more than a plan for one.
const first_reach = 16

// Returns the fewest blocks that hold all of `blocks`, no protected address, and at most `room`
// addresses in all.
pub fn shortest(width: Width, blocks: [Prefix], protected: [Range], room: Nat) -> List<Prefix> {
  proved require are_in_order(blocks, width) and total_size(blocks) <= room.value()
  proved require is_canonical(protected) and are_clear(blocks, protected)
  claim is_shortest(result, blocks, protected, room.value())

  if blocks.is_empty() { return blocks }
  (least, most) = (protection.least_limit(width, blocks, protected), blocks.size)
  var reach = first_reach
  loop {
    decreases 4 * most - reach

    lowest = Leeway { slack: min(reach, most - least), excess: most - least }
    if shortest_within(width, blocks, protected, room, lowest) is some(found) { return found }
    highest = Leeway { slack: most - least, excess: reach }
    if shortest_within(width, blocks, protected, room, highest) is some(found) { return found }
    reach *= 4
  }
}

// Does the same for one span of limits, and returns none if the answer may lie outside it.
fn shortest_within(
  width: Width,
  blocks: [Prefix],
  protected: [Range],
  room: Nat,
  leeway: Leeway,
) -> List<Prefix>? {
  spec distance = blocks.size - blocks_needed(blocks, protected)

  proved require are_in_order(blocks, width) and total_size(blocks) <= room.value()
  proved require is_canonical(protected) and are_clear(blocks, protected)
  proved require blocks.size >= 1 and distance <= leeway.slack + leeway.excess
  claim if result is some(found) { is_shortest(found, blocks, protected, room.value()) }
  claim if result is none { min(leeway.slack, leeway.excess) < distance }

  plan = Plan.of(width, blocks, protected, leeway)
  proof table_is_a_floor(plan, protected, blocks, blocks.size)
  at = try plan.choices.find_where(choice => choice.count_held(plan.hull).compare(room) <= 0)
  if at == 0 and plan.lowest_limit > plan.needed { return none }
  limit = plan.choices[at].used
  chosen = plan.cover(plan.choices[at])
  proof only_the_hull_counts(plan.hull, chosen, chosen)
  prove every rival: List<Prefix> {
    if covers_within(rival, blocks, protected, room.value()) { limit <= rival.size }
  } by {
    table_is_a_floor(plan, protected, rival, limit - 1)
  }

  chosen
}

// Counts the addresses that a choice holds, which can be as many as 2^128.
fn Choice.count_held(self, hull: Prefix) -> Nat {
  proved require @spared.value() < hull.size()
  claim result.value() == hull.size() - @spared.value()

  after_first = minus(hull.span(), @spared)
  Nat.from_limbs([after_first.low, after_first.high]).add(Nat.from_u64(1))
}

// Whether `outer` holds all of `inner`, no protected address, and at most `room` addresses.
pub spec fn covers_within(outer: [Prefix], inner: [Prefix], protected: [Range], room: Int) -> Bool {
  covers(outer, inner) and are_clear(outer, protected) and total_size(outer) <= room
}

pub spec fn is_shortest(outer: [Prefix], inner: [Prefix], protected: [Range], room: Int) -> Bool {
  covers_within(outer, inner, protected, room) and every rival: List<Prefix> {
    if covers_within(rival, inner, protected, room) { outer.size <= rival.size }
  }
}
