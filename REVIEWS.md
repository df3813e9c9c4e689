# Reviews

## 2027-01-07, at b266a8b

**No bug found.**

### What I tried
- About 150,000 calls through a built caller, on 1,600 pairs of sets, against a separate model in
  Python. They covered the algebra, lookups, listing, `least_limit` and all four covers, with their
  printed blocks, counts and refusal messages. Every answer agreed.
- Those had widths from 0 to 128, sets that straddle bit 64 or touch either end, repeated parts, and
  evenly spaced addresses with many ties. Limits were at and beside the least limit and the set's own
  size, and at both ends of `Int`. Budgets were at and beside what a cover adds, and up to 2^300.
- Calls with several faults at once, which are refused in the order that README.md and NOTES.md give.
- Forging a set or a prefix, which doesn't compile, and editing a range to run backwards, which panics.
- Times and memory on up to 11 million blocks, changing just the limit, the budget or the length.
- Five slips in a scratch copy: a wrong count, a wrong `added`, two wrong values in refusals, and a
  loop that never ends. `stet prove` caught each.

### For the owner to decide
These are gaps that README.md or NOTES.md names, and that could hurt a user.

1. **A large limit or budget on a large set takes minutes.** On a million scattered IPv4 addresses,
   `cover(1_000)` took 4 s, and `cover(100_000)` took 172 s. A budget of 1,000,000 took 112 s, though
   it saved just 1.3% of the blocks. That's the growth that README.md gives, but someone who passes a
   budget can't tell the limit beforehand. Is that fast enough?
2. **A budget of 0 costs far more than "several times" its cover.** On 100,000 long ranges in 128
   bits (11 million blocks), it took 17 s and 7.4 GB to return the set's own blocks. `protected_cover`
   gave them in 0.9 s and 0.7 GB, so a machine with room for that could run out of memory here.
3. **One protected neighbor refuses a whole cover within a length,** which is the open question in
   NOTES.md. 20,000 scattered addresses with 200 protected ones were covered at /24, but refused at
   /20. A refusal names only the lowest clash, so following README.md's advice takes a call for each.
