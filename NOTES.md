# Notes

## Open questions
- **Is 128 bits wide enough?** SPEC.md lets the caller choose the width, and names no largest one.
  An address is std's widest machine number, a `U128`, so widths run from 0 to 128. That holds IPv6,
  map tiles and 128-bit shard keys. A 160-bit or 256-bit key has to be cut to its leading 128 bits.
- **Should a tie between covers go to the one with fewer blocks?** SPEC.md only asks for the fewest
  added addresses, so a cover can spend a firewall's rule for nothing. In 4 bits, the set of 2 to 7,
  9 to 12 and 15 gets three blocks that add 3 at a limit of 3, and four that also add 3 at a limit of
  4. Preferring fewer would change some covers, and add a comparison to the hot loop.
- **How large a set of ranges has to be covered?** SPEC.md gives no sizes. A cover keeps a table for
  each block and fork, so 100,000 long ranges in 128 bits take 5 GB, even with a limit of 10. Working
  the tables out again when they're needed might save most of that, but would take longer.
- **Should `has` refuse an address that's too wide?** It returns false, for a set and for its
  complement. So a blocklist lets through an address that was converted wrongly, such as an
  IPv4-mapped IPv6 one. It could fail with `:too_wide`, which every caller would have to handle.

## Rules that must always hold
1. A set holds just the addresses that I put in it, and joining, intersecting, subtracting and
   complementing neither lose an address nor invent one.
2. A count is exact, even for the whole space.
3. A set's blocks hold just its addresses and never overlap, and no shorter list would do.
4. Equal sets list the same blocks, however they were built.
5. A limited cover keeps to my limit, and contains every original address.
6. A cover reports exactly how many addresses it added.
7. No other cover within that limit adds fewer.
8. If I load a cover back as a set, I get the same blocks.

## Other rules
- If several covers add equally few addresses, the same set and limit always get the same one. It may
  use fewer blocks than the limit, but another of those covers may use fewer still.
- A cover may add any address, including one that was subtracted from the set.
- Sets of different widths are never equal, even if both are empty.
- A prefix with several faults is refused for its length first, then for an address that's too wide,
  and last for being misaligned.
- A refusal's message gives addresses in decimal.
- A prefix prints as its first address in hexadecimal and then its length, as in `0x0a000000/8`.
