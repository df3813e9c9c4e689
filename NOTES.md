# Notes

## Open questions
- **Is 128 bits wide enough?** SPEC.md lets the caller choose the width, and names no largest one.
  An address is std's widest machine number, a `U128`, so widths run from 0 to 128. That holds IPv6,
  map tiles and 128-bit shard keys. A 160-bit or 256-bit key has to be cut to its leading 128 bits.

## Rules that must always hold
1. A set holds just the addresses that I put in it, and joining, intersecting, subtracting and
   complementing neither lose an address nor invent one.
2. A count is exact, even for the whole space.
3. A set's blocks hold just its addresses and never overlap, and no shorter list would do.
4. Equal sets list the same blocks, however they were built.
5. A limited cover keeps to my limit, and contains every original address.
6. A cover reports exactly how many addresses it added.
7. No other cover within that limit adds fewer.
8. If I load a cover back as a set, I get the same blocks.

## Other rules
- If several covers add equally few addresses, the same set and limit always get the same one. It may
  use fewer blocks than the limit, but another of those covers may use fewer still.
- A cover may add any address, including one that was subtracted from the set.
- `has` returns false for an address that's too wide, and doesn't fail.
- Sets of different widths are never equal, even if both are empty.
- A prefix with several faults is refused for its length first, then for an address that's too wide,
  and last for being misaligned.
- A refusal's message gives addresses in decimal.
- A prefix prints as its first address in hexadecimal and then its length, as in `0x0a000000/8`.
