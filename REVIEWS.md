# Reviews

## 2027-01-07, at b266a8b

**No bug found.**

### What I tried
- About 150,000 calls through a built caller, on 1,600 pairs of sets, against a separate model in
  Python. They covered the algebra, lookups, listing, `least_limit` and all four covers, with their
  printed blocks, counts and refusal messages. Every answer agreed.
- Those had widths from 0 to 128, sets that straddle bit 64 or touch either end, repeated parts, and
  evenly spaced addresses with many ties. Limits were at and beside the least limit and the set's own
  size, and at both ends of `Int`. Budgets were at and beside what a cover adds, and up to 2^300.
- Calls with several faults at once, which are refused in the order that README.md and NOTES.md give.
- Forging a set or a prefix, which doesn't compile, and editing a range to run backwards, which panics.
- Times and memory on up to 11 million blocks, changing just the limit, the budget or the length.
- Five slips in a scratch copy: a wrong count, a wrong `added`, two wrong values in refusals, and a
  loop that never ends. `stet prove` caught each.

### For the owner to decide
These are gaps that README.md or NOTES.md names, and that could hurt a user.

1. **A large limit or budget on a large set takes minutes.** On a million scattered IPv4 addresses,
   `cover(1_000)` took 4 s, and `cover(100_000)` took 172 s. A budget of 1,000,000 took 112 s, though
   it saved just 1.3% of the blocks. That's the growth that README.md gives, but someone who passes a
   budget can't tell the limit beforehand. Is that fast enough?
2. **A budget of 0 costs far more than "several times" its cover.** On 100,000 long ranges in 128
   bits (11 million blocks), it took 17 s and 7.4 GB to return the set's own blocks. `protected_cover`
   gave them in 0.9 s and 0.7 GB, so a machine with room for that could run out of memory here.
3. **One protected neighbor refuses a whole cover within a length,** which is the open question in
   NOTES.md. 20,000 scattered addresses with 200 protected ones were covered at /24, but refused at
   /20. A refusal names only the lowest clash, so following README.md's advice takes a call for each.

## 2027-01-07, a second review, at 44810c3

**No bug found.**

### What I tried
- About 165,000 covers on 2,300 pairs of sets of up to 2,500 blocks, against a new model that works a
  bit at a time. The sets were scattered, clustered, evenly spaced, forking at every bit, long ranges,
  and everything but a few addresses. Limits and budgets fell at and beside each point where a
  budget's search widens, from both ends. Every cover was valid and the best, and was refused only
  where the model had none.
- Building from a million parts that were sorted, reversed, rising and then falling, repeated or
  nested. None was slower than a shuffled list, and evenly spaced ties didn't slow a cover.
- Five of the seven rows in README.md's first table of times and memory, which still hold.
- Eleven ways for a caller to change a set or a prefix through its fields, none of which compiles. A
  set can't be put in JSON, and a backwards range is refused when it's read from JSON.
- `stet release`, the tests as JavaScript and as Wasm, and the deepest covers inside tasks. All passed.

### For the owner to decide
Both follow from the growth that README.md gives, so I don't count them as bugs. The first review's
three points still stand.

1. **Checking networks one at a time against a large set takes minutes.** With a million scattered
   IPv4 addresses, asking about 20,000 /24s took 382 s by `network.is_subset_of(set)`, and 52 s by
   `set.overlaps(network)`. As many calls of `has` took 4 ms, and one `intersection` with all of the
   networks took 8 ms. README.md says that the algebra is linear, but warns only of a `union` for each
   part, and no other call says whether a whole prefix is in a set. Should these be as quick as `has`?
2. **A short list of exceptions in 128 bits is enough to make a budget take minutes.** The first
   review needed a million entries. The complement of just 2,000 scattered addresses is 232,260 blocks.
   With nothing protected, a budget of 1,000 took 180 s there, and a budget of 2,000 took 0.2 s. With
   9,000 addresses, a budget of 100 took 133 s and 2.4 GB. Also, README.md's "several times as long as
   the cover that it finds" reached 12 times, where its table shows at most 6.5. That was 25 s against
   2 s, on 100,000 scattered IPv4 addresses with an answer of 83,500 blocks.
