# Notes

## Rules that must always hold
1. A set holds just the addresses that I put in it, and joining, intersecting, subtracting and
   complementing neither lose an address nor invent one.
2. A count is exact, even for the whole space.
3. For any address, either a set and its complement both refuse it as too wide, or exactly one of
   them has it.
4. A set's blocks hold just its addresses and never overlap, and no shorter list would do. Equal sets
   list the same blocks, however they were built, and a cover that I load back as a set lists its own.
5. A cover contains every original address and none that I protected, and keeps to my limit or budget.
6. A cover reports exactly how many addresses it added to the set that I gave, including any that a
   longest length forced in.
7. Of the covers that spare any addresses that I protected, and keep to any longest length that I
   gave, I get the best. None within my limit adds fewer addresses, or as few with fewer blocks. None
   within my budget has fewer blocks.
8. My limit is refused as too low only if no cover that spares my protected addresses fits it, and
   the limit that I'm told I need is the lowest that works.
9. A cover never has a block whose length is more than the longest that I gave, and a longest length
   of the whole width changes nothing. If the length forces in addresses that I protected, the call is
   refused with the lowest of them, and that comes before any refusal of my limit.
10. Asking whether a small set overlaps a large one, or either is a subset of the other, costs about
    as much as looking up the small one's ranges.
11. A budget of 0 gives the set's own blocks, for about what it costs to list them.

## Other rules
- If several covers tie on both added addresses and blocks, any of them will do, so long as equal
  inputs get the same one.
- A prefix with several faults is refused for its length first, then for an address that's too wide,
  and last for being misaligned.
- A refusal's message gives addresses in decimal.
