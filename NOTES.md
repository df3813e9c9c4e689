# Notes

## Rules that must always hold
1. A set holds just the addresses that I put in it, and joining, intersecting, subtracting and
   complementing neither lose an address nor invent one.
2. A count is exact, even for the whole space.
3. A set's blocks hold just its addresses and never overlap, and no shorter list would do.
4. Equal sets list the same blocks, however they were built.
5. A limited cover keeps to my limit, and contains every original address.
6. A cover reports exactly how many addresses it added to the set that I gave, including any that a
   longest length forced in.
7. Of the covers that spare any addresses that I protected, and keep to any longest length that I
   gave, none within my limit adds fewer addresses, and none that adds as few has fewer blocks.
8. If I load a cover back as a set, I get the same blocks.
9. For any address, either a set and its complement both refuse it as too wide, or exactly one of
   them has it.
10. A cover never holds an address that I protected.
11. A cover within a budget keeps to my budget, and contains every original address. Of the covers
    that spare my protected addresses, none within my budget has fewer blocks.
12. My limit is refused as too low only if no cover that spares my protected addresses fits it, and
    the limit that I'm told I need is the lowest that works.
13. A cover never has a block whose length is more than the longest that I gave.
14. A longest length of the whole width changes nothing.
15. Asking whether a small set overlaps a large one, or either is a subset of the other, costs about
    as much as looking up the small one's ranges.
16. A budget of 0 gives the set's own blocks, for about what it costs to list them.
17. If a longest length forces in addresses that I protected, the call is refused with the lowest of
    them, and that comes before any refusal of my limit.

## Other rules
- If several covers tie on both added addresses and blocks, any of them will do, but equal inputs
  always get the same one.
- A cover may add any address that isn't protected, including one that was subtracted from the set.
- Sets of different widths are never equal, even if both are empty.
- A prefix with several faults is refused for its length first, then for an address that's too wide,
  and last for being misaligned.
- A refusal's message gives addresses in decimal.
- A prefix prints as its first address in hexadecimal and then its length, as in `0x0a000000/8`.
