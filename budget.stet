// Finds how few blocks can cover a set and hold no more than some number of addresses.
//
// One plan can answer for a whole span of limits, but its time grows with how far that span reaches
// from the least limit, or from the set's own number of blocks. So the search starts with a short
// span at each end, and lengthens them until one has the answer.

part of cover

// A plan for this many limits costs little more than a plan for one.
const first_reach = 16

// Returns how few blocks can hold all of `blocks`, no protected address, and at most `room`
// addresses in all.
pub fn fewest_blocks(width: Width, blocks: [Prefix], protected: [Range], room: Nat) -> Size {
  proved require are_in_order(blocks, width) and total_size(blocks) <= room.value()
  proved require is_canonical(protected) and are_clear(blocks, protected)
  claim is_fewest(result, blocks, protected, room.value())

  if blocks.is_empty() { return 0 }
  distance = blocks.size - protection.least_limit(width, blocks, protected)
  var reach = first_reach
  loop {
    decreases 4 * blocks.size - reach

    low_span = Leeway { slack: min(reach, distance), excess: distance }
    if fewest_in_span(width, blocks, protected, room, low_span) is some(count) { return count }
    high_span = Leeway { slack: distance, excess: reach }
    if fewest_in_span(width, blocks, protected, room, high_span) is some(count) { return count }
    reach *= 4
  }
}

// Does the same for one span of limits, and returns none if the answer may lie outside it.
fn fewest_in_span(
  width: Width,
  blocks: [Prefix],
  protected: [Range],
  room: Nat,
  leeway: Leeway,
) -> Size? {
  spec distance = blocks.size - blocks_needed(blocks, protected)

  proved require are_in_order(blocks, width) and total_size(blocks) <= room.value()
  proved require is_canonical(protected) and are_clear(blocks, protected)
  proved require blocks.size >= 1 and distance <= leeway.slack + leeway.excess
  claim if result is some(count) { is_fewest(count, blocks, protected, room.value()) }
  claim if result is none { min(leeway.slack, leeway.excess) < distance }

  plan = Plan.of(width, blocks, protected, leeway)
  proof table_is_a_floor(plan, protected, blocks, blocks.size)

  // If even the span's highest limit holds too many addresses, the answer is above the span.
  at = try plan.choices.find_where(choice => choice.count_held(plan.hull).compare(room) <= 0)

  // If its lowest limit already fits, the answer may be below it, unless that's the least limit.
  if at == 0 and plan.lowest_limit > plan.needed { return none }
  count = plan.choices[at].used
  proof choice_has_a_cover(plan, protected, plan.choices[at])
  prove every parts: List<Prefix> {
    if plan.has_cover(plan.choices[at], protected, parts) {
      covers_within(parts, blocks, protected, room.value())
    }
  } by {
    only_the_hull_counts(plan.hull, parts, parts)
  }

  prove every rival: List<Prefix> {
    if covers_within(rival, blocks, protected, room.value()) { count <= rival.size }
  } by {
    table_is_a_floor(plan, protected, rival, count - 1)
  }

  count
}

// Counts the addresses that a choice holds, which can be as many as 2^128.
fn Choice.count_held(self, hull: Prefix) -> Nat {
  proved require @spared.value() < hull.size()
  claim result.value() == hull.size() - @spared.value()

  after_first = minus(hull.span(), @spared)
  Nat.from_limbs([after_first.low, after_first.high]).add(Nat.from_u64(1))
}

// Whether `outer` holds all of `inner`, no protected address, and at most `room` addresses.
pub spec fn covers_within(outer: [Prefix], inner: [Prefix], protected: [Range], room: Int) -> Bool {
  covers(outer, inner) and are_clear(outer, protected) and total_size(outer) <= room
}

// Whether some such cover has this many blocks, and none has fewer.
pub spec fn is_fewest(count: Int, inner: [Prefix], protected: [Range], room: Int) -> Bool {
  (any outer: List<Prefix> {
    outer.size == count and covers_within(outer, inner, protected, room)
  })
    and every rival: List<Prefix> {
      if covers_within(rival, inner, protected, room) { count <= rival.size }
    }
}
