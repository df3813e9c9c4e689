# prefixset

This package keeps sets of addresses, such as IP addresses, map tiles or shard keys. You can combine
sets, count them, and list one as the fewest prefixes. Where there's only room for a few prefixes, as
in a firewall, it finds the ones that hold your whole set and as few other addresses as possible.

An **address** is a whole number with a fixed number of bits, which is its **width**. IPv4 has a width
of 32, and any width from 0 to 128 will do. A **prefix** stands for the **block** of all addresses that
begin with the same bits, and its **length** is how many bits those are. It prints as its first address
in hexadecimal and then its length, so at a width of 8, `0x10/4` is the addresses from 0x10 to 0x1f. A
**cover** is a list of blocks that holds all of a set, and may add some other addresses.

## Fit a set into a few blocks

Add this folder to your project with `stet add DIR local/prefixset`. Then build a set from prefixes or
ranges, and call `cover` with the number of blocks that you have room for, which is your **limit**.

```stet
import local/prefixset { Prefix, PrefixSet, Range }
import u128 { wrap }

fn main() {
  // These 8-bit addresses either begin with 0001, or run from 0x21 to 0x26.
  tiles = PrefixSet.of_prefixes(8, [Prefix.new(8, wrap(0x10), 4)])
  strip = PrefixSet.of_ranges(8, [Range.new(wrap(0x21), wrap(0x26))])
  set = tiles.union(strip)
  Console.print("{set.count()} in {set.blocks()}")  // 22 in [0x10/4, 0x21/8, 0x22/7, 0x24/7, 0x26/8]

  // It takes five blocks to list the set exactly. Two can hold it by adding 0x20 and 0x27.
  cover = set.cover(2)
  Console.print("{cover.blocks} adds {cover.added}")  // [0x10/4, 0x20/5] adds 2
}
```

An address is a `U128`, which `u128.wrap` makes from an integer. That sets all the high bits of a
negative one, so for a signed 64-bit key write `u128.wrap(u64.wrap(key))`. An address that's too large
for the width is refused, and never cut down to fit. Counts are `big.Nat`s, since a set can have 2^128
addresses.

## Choose a cover

Each of the four calls returns its `blocks`, and the number of addresses that they `added`.

| If you | Call | What you get |
|-|-|-|
| Have room for only so many blocks | `cover(limit)` | The cover that adds the fewest addresses, with a tie going to fewer blocks. It may add any address, even one that you subtracted. |
| Also have addresses that must never be added | `protected_cover(protected, limit)` | The same, among the covers that hold no address of the set `protected`. |
| Also have a device that drops long prefixes | `cover_within_length(protected, limit, longest)` | The same as `protected_cover`, among the covers with no block whose length is more than `longest`. `added` includes all that the length forced in. |
| Know how many addresses you can afford to add | `cover_within_budget(protected, budget)` | The protected cover with the fewest blocks that adds at most `budget` addresses. That's a `Nat` of any size, and 0 gives the set's own blocks. |

To protect nothing, pass `PrefixSet.empty(width)`. Protected addresses can keep blocks apart, so
`least_limit(protected)` tells you the lowest limit that works. A longest length doesn't change it.

```stet
import big { Nat }
import local/prefixset { PrefixSet, Range }
import u128 { wrap }

fn main() {
  // This is the same set as above, and now 0x20 must stay out.
  set = PrefixSet.of_ranges(8, [Range.new(wrap(0x10), wrap(0x1f)), Range.new(wrap(0x21), wrap(0x26))])
  protected = PrefixSet.of_ranges(8, [Range.new(wrap(0x20), wrap(0x20))])
  Console.print("{set.least_limit(protected)} blocks or more")  // 4 blocks or more
  safe = set.protected_cover(protected, 4)
  Console.print("{safe.blocks} adds {safe.added}")  // [0x10/4, 0x21/8, 0x22/7, 0x24/6] adds 1

  coarse = set.cover_within_length(PrefixSet.empty(8), limit: 3, longest: 4)
  Console.print("{coarse.blocks} adds {coarse.added}")  // [0x10/4, 0x20/4] adds 10

  shortest = set.cover_within_budget(PrefixSet.empty(8), Nat.from_u64(10))
  Console.print("{shortest.blocks} adds {shortest.added}")  // [0x10/4, 0x20/5] adds 2
}
```

demo/main.stet is a longer program, which fits an IPv4 blocklist into a small firewall without blocking
its partners.

**A cover near the least limit can add a great many addresses,** since it may take in nearly all that
you didn't protect. The 300,000 multiples of 3 from 0 up, with 1 protected, have a least limit of 20,
and that cover adds 748,571. So look at `added`, or give a budget.

## The other calls

| Call | What it gives |
|-|-|
| `Prefix.new(width, first, length)` | The block that starts at `first`. It has `width`, `first`, `length`, `last()`, `range()` and `has(address)`. |
| `Prefix.containing(width, address, length)` | The block of that length that holds any address. |
| `Range.new(first, last)` | A range that includes both ends. |
| `PrefixSet.of_prefixes(width, parts)`, `of_ranges(width, parts)` | A set of parts that may overlap and be in any order. |
| `PrefixSet.empty(width)`, `full(width)` | No address, or every one. |
| `union`, `intersection`, `difference`, `symmetric_difference`, `complement()` | A new set. |
| `has(address)`, `is_empty()`, `is_subset_of`, `overlaps`, `==` | A Bool. |
| `count()` | The number of addresses. |
| `blocks()`, `ranges` | The fewest blocks, or the fewest ranges, in ascending order. |
| `least_limit(protected)` | The fewest blocks that a protected cover can have. It's 0 for an empty set. |

## Refusals

A call that's refused fails with a `Problem`:

| Problem | When |
|-|-|
| `:too_wide` | A prefix or a range has an address that doesn't fit the width, or `has` is asked about one. |
| `:bad_length` | A prefix's length, or a cover's longest length, is negative or more than the width. |
| `:misaligned` | `Prefix.new` is given bits after the prefix, as in 10.1.2.3/8. |
| `:backwards` | `Range.new` is given a `first` that's after `last`. |
| `:mixed_widths` | Sets or prefixes of different widths are combined, or the protected set has another width. |
| `:limit_too_low` | `cover`'s limit is negative, or is 0 and the set isn't empty. |
| `:protected_member` | An address is both in the set and protected. It gives the lowest. |
| `:protected_neighbor` | A protected address shares a block of the longest length with one of the set's. It gives the lowest, and the length. |
| `:below_least_limit` | The limit of `protected_cover` or `cover_within_length` is below the least limit. It gives both. |

The calls that take a protected set check its width first, then its addresses, and last any limit.
`cover_within_length` checks its length before all of those, and protected neighbors just before the
limit.

A width outside 0 to 128 panics, so check one that comes from input with `Width.of(n)`. A backwards
range panics too, if it's written as `Range { first, last }` and not built by `Range.new`.

### Find every clash with a longest length

If one of the set's addresses shares a /24 with a protected one, no cover can keep to /24, so the call
is refused with `:protected_neighbor`. That names only the lowest clash. To find them all at once, cover
the set with nothing protected and no real limit, which adds just what the length forces in:

```stet
import local/prefixset { Prefix, PrefixSet }
import u128 { wrap }

fn addresses(members: [Int]) -> PrefixSet {
  PrefixSet.of_prefixes(8, members.map(member => Prefix.new(8, wrap(member), 8)))
}

// The whole block of that length around each of a set's addresses.
fn widened(set: PrefixSet, longest: Int) -> PrefixSet {
  forced = set.cover_within_length(PrefixSet.empty(set.width), Int.max_value(), longest)
  PrefixSet.of_prefixes(set.width, forced.blocks)
}

fn main() {
  (set, protected) = (addresses([17, 53, 128]), addresses([31, 48, 144]))
  clashes = widened(set, 4).intersection(protected)
  Console.print("{clashes.ranges.map(range => (range.first, range.last))}")  // [(31, 31), (48, 48)]

  // Either stop protecting those addresses,
  all = set.cover_within_length(protected.difference(clashes), limit: 3, longest: 4)
  Console.print("{all.blocks}")  // [0x10/4, 0x30/4, 0x80/4]

  // or leave their blocks out of the set.
  rest = set.difference(widened(clashes, 4)).cover_within_length(protected, limit: 3, longest: 4)
  Console.print("{rest.blocks}")  // [0x80/4]
}
```

## Time and memory

Sets are cheap. With a million prefixes, building one takes about 0.15 s, and a union 0.05 s. `has` is
a binary search, and `is_subset_of` and `overlaps` cost about a lookup for each range of the set that
has fewer. `least_limit` takes one to three times as long as `blocks()`.

Covers cost more. A million scattered prefixes take about 3 s and 550 MB at a limit of 1,000. Protected
addresses and a longest length don't change how that grows. The protected set costs by its ranges, so
it can be a complement. These are the costs to watch for:

- **A `union` for each part is slow,** since each one goes through both sets. Build a large set from
  one list.
- **A large limit on a large, scattered set is slow.** For n blocks, the time grows at most as n times
  the smaller of `limit` and `n - limit`. A million IPv4 addresses take 60 to 100 s at a limit of
  100,000, or 250 s if they're evenly spaced. A set whose covers can only add a few addresses is much
  quicker, so everything but 2,000 addresses takes about 2 s at worst, for any limit or budget.
- **A range that isn't aligned is many blocks,** about 110 for a long one in 128 bits. So 100,000 such
  ranges are 11 million blocks, and take 4 to 6 s and 4.2 GB even at a limit of 10. Check
  `blocks().size` before you cover a large set of ranges.
- **Memory depends on the set's shape too.** A million prefixes that fork at nearly every bit of 128
  take 1.9 GB at a limit of 1,000.
- **A budget has to search for its limit.** That took up to 13 times as long as the cover that it
  found, and 40 times where that was the set's own blocks. On 100,000 scattered IPv4 addresses, with an
  answer of 83,500 blocks, it takes 11 s against 1.1 s.
- **On a set of many blocks, even a budget of 1 costs far more than listing them.** On those 100,000
  long ranges it takes 40 to 55 s and 4 to 8 GB. A budget of 0 skips the search, and takes 0.4 s and
  350 MB, so pass 0 to add nothing.

## What's proved

Stet's prover has checked that these hold for every width and every set.

- **Sets hold the right addresses.** A prefix holds exactly those that share its leading bits, and a
  set exactly those that it was built from. Combining or complementing sets neither loses an address
  nor invents one, and `count`, `has`, `is_empty`, `is_subset_of` and `overlaps` give the right answer.
  A set and its complement either both refuse an address as too wide, or exactly one of them has it.
- **Lists are exact and shortest.** `blocks` and `ranges` each hold just the set's addresses, ascending
  and with no overlap, and no shorter list could. Two sets, or two prefixes, are equal just if they have
  the same width and addresses. Equal sets list the same blocks.
- **Every cover is safe.** It contains all of your set and nothing that you protected, and keeps to your
  limit, budget or longest length. `added` is exactly how many of its addresses aren't in your set. A
  set that's built from its blocks lists the same ones, and equal inputs get the same cover.
- **Every cover is the best** among the lists of blocks that contain your set, spare what you protected
  and keep to any longest length. None within your limit adds fewer addresses, or as few with fewer
  blocks, and none within your budget has fewer blocks.
- **The four covers agree.** `protected_cover` gives the same as `cover` if nothing is protected, and the
  same cover or refusal as `cover_within_length` if `longest` is the whole width. A budget gives the
  protected cover for its number of blocks, and a budget of 0 gives the set's own blocks.
- **A call is refused just when the table of problems says,** with the right `Problem` and values.
  `least_limit` blocks are always enough, even with a longest length that isn't refused, and fewer never
  are. A length is refused with `:protected_neighbor` only if no cover could keep to it, at any limit.
- **Every call ends,** and no arithmetic overflows.

The proofs are about calls that return or are refused, and they take the claims of Stet's `u128` and
`big` as given. They say nothing of time or memory, so a huge set can still run out of memory. `blocks`
and the covers recurse about once for each bit of the width, and would panic if the stack ran out.

## What's only tested

- Tests check the wording of each `Problem`'s message, how a prefix prints, and each recursion at its
  deepest. They also compare the package with plain models.
- test/readme.sh checks that the examples above print what they say, and tests/lengths.tests that the
  last one's way finds every clash.
- tests/growth.tests checks on 300,000 blocks that building, lookups, the algebra, listing and
  `least_limit` don't take quadratic time, and nor does a cover with very few blocks or nearly all.
  tests/exceptions.tests checks that everything but a few hundred addresses is quick to cover.
- test/deadlines.stet fails unless 20,000 calls of `overlaps` or `is_subset_of` on a million addresses
  take under a second, and covers around 2,000 exceptions take under 10 s. It holds a budget of 0 to half
  a second, or to twice as long as a protected cover with the same blocks if that's more.
- test/large.stet checks the answers on a million prefixes, and prints its times. No other test fails if
  the package only gets a few times slower, and none fails if it uses more memory.
