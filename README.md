# prefixset

Sets of fixed-width addresses, such as IP addresses, map tiles or shard keys. Build a set from
prefixes or ranges, combine and count sets, and list one as the fewest aligned blocks. Where there's
only room for a few blocks, as in a firewall, find the cover that admits the fewest extra addresses.
You can say which addresses a cover must never add, how many it may, and how long its prefixes can be.

## Using it

Add this folder to your project with `stet add DIR local/prefixset`.

```stet
import big { Nat }
import local/prefixset { Prefix, PrefixSet, Range }
import u128 { wrap }

fn main() {
  // 8-bit addresses: those that begin with 0001, and those from 0x21 to 0x26.
  tiles = PrefixSet.of_prefixes(8, [Prefix.new(8, wrap(0x10), 4)])
  strip = PrefixSet.of_ranges(8, [Range.new(wrap(0x21), wrap(0x26))])
  set = tiles.union(strip)
  Console.print("{set.count()} in {set.blocks()}")  // 22 in [0x10/4, 0x21/8, 0x22/7, 0x24/7, 0x26/8]

  cover = set.cover(2)
  Console.print("{cover.blocks} adds {cover.added}")  // [0x10/4, 0x20/5] adds 2

  // That cover added 0x20. These never do.
  protected = PrefixSet.of_prefixes(8, [Prefix.new(8, wrap(0x20), 8)])
  Console.print("{set.least_limit(protected)} blocks or more")  // 4 blocks or more
  safe = set.protected_cover(protected, 4)
  Console.print("{safe.blocks} adds {safe.added}")  // [0x10/4, 0x21/8, 0x22/7, 0x24/6] adds 1

  // The fewest blocks that add at most 10 addresses, with nothing protected.
  shortest = set.cover_within_budget(PrefixSet.empty(8), Nat.from_u64(10))
  Console.print("{shortest.blocks} adds {shortest.added}")  // [0x10/4, 0x20/5] adds 2

  // At most 3 blocks, for a router that drops any prefix longer than /4.
  coarse = set.cover_within_length(PrefixSet.empty(8), limit: 3, longest: 4)
  Console.print("{coarse.blocks} adds {coarse.added}")  // [0x10/4, 0x20/4] adds 10
}
```

**A cover near the least limit can add a great many addresses,** since it may take in nearly all that
you didn't protect. The 300,000 multiples of 3 from 0 up, with 1 protected, have a least limit of 20,
and that cover adds 748,571. So look at `added`, or give a budget.

**A longest length can clash with a protected address.** If one of the set's addresses shares a /24
with a protected one, no cover can keep to /24, so the call is refused with `:protected_neighbor`.
That names only the lowest clash. To find them all at once, cover the set with nothing protected and
no real limit, which adds just what the length forces in:

```stet
import local/prefixset { Prefix, PrefixSet }
import u128 { wrap }

fn addresses(members: [Int]) -> PrefixSet {
  PrefixSet.of_prefixes(8, members.map(member => Prefix.new(8, wrap(member), 8)))
}

// The whole block of that length around each of a set's addresses.
fn widened(set: PrefixSet, longest: Int) -> PrefixSet {
  forced = set.cover_within_length(PrefixSet.empty(set.width), Int.max_value(), longest)
  PrefixSet.of_prefixes(set.width, forced.blocks)
}

fn main() {
  (set, protected) = (addresses([17, 53, 128]), addresses([31, 48, 144]))
  clashes = widened(set, 4).intersection(protected)
  Console.print("{clashes.ranges.map(range => (range.first, range.last))}")  // [(31, 31), (48, 48)]

  // Either stop protecting those addresses,
  all = set.cover_within_length(protected.difference(clashes), limit: 3, longest: 4)
  Console.print("{all.blocks}")  // [0x10/4, 0x30/4, 0x80/4]

  // or leave their blocks out of the set.
  rest = set.difference(widened(clashes, 4)).cover_within_length(protected, limit: 3, longest: 4)
  Console.print("{rest.blocks}")  // [0x80/4]
}
```

A width is from 0 to 128 bits. An address is a `U128` that's less than 2^`width`. A larger one isn't
cut down to fit: it's refused, whether you build with it or look it up with `has`. `u128.wrap`
makes an address from an integer, but sets all the high bits of a negative one, so for a signed
64-bit key write `u128.wrap(u64.wrap(key))`.

Counts are `big.Nat`s, since a set can have 2^128 addresses. demo/main.stet is a longer program,
which fits an IPv4 blocklist into a small firewall without blocking its partners.

| Call | What it gives |
|-|-|
| `Prefix.new(width, first, length)` | The block that starts at `first`. It has `width`, `first`, `length`, `last()`, `range()` and `has(address)`. |
| `Prefix.containing(width, address, length)` | The block of that length that holds any address. |
| `Range.new(first, last)` | A range that includes both ends. |
| `PrefixSet.of_prefixes(width, parts)`, `of_ranges(width, parts)` | A set of parts that may overlap and be in any order. |
| `PrefixSet.empty(width)`, `full(width)` | No address, or every one. |
| `union`, `intersection`, `difference`, `symmetric_difference`, `complement()` | A new set. |
| `has(address)`, `is_empty()`, `is_subset_of`, `overlaps`, `==` | A Bool. |
| `count()` | The number of addresses. |
| `blocks()`, `ranges` | The fewest blocks, or the fewest ranges, in ascending order. |
| `cover(limit)` | At most `limit` `blocks`, and the number of addresses that they `added`. It adds the fewest, and a tie goes to fewer blocks. It may add any address, even one that you subtracted. |
| `protected_cover(protected, limit)` | The same, among the covers that hold no address of the set `protected`, which may be empty. |
| `least_limit(protected)` | The fewest blocks that such a cover can have. It's 0 for an empty set. |
| `cover_within_budget(protected, budget)` | The protected cover with the fewest blocks that adds at most `budget` addresses. That's a `Nat` of any size, and 0 gives the set's own blocks. |
| `cover_within_length(protected, limit, longest)` | The same as `protected_cover`, among the covers that have no block whose length is more than `longest`. `added` includes all that the length forced in. The least limit is the same. |

A call that's refused fails with a `Problem`:

| Problem | When |
|-|-|
| `:too_wide` | A prefix or a range has an address that doesn't fit the width, or `has` is asked about one. |
| `:bad_length` | A prefix's length, or a cover's longest length, is negative or more than the width. |
| `:misaligned` | `Prefix.new` is given bits after the prefix, as in 10.1.2.3/8. |
| `:backwards` | `Range.new` is given a `first` that's after `last`. |
| `:mixed_widths` | Sets or prefixes of different widths are combined, or the protected set has another width. |
| `:limit_too_low` | `cover`'s limit is negative, or is 0 and the set isn't empty. |
| `:protected_member` | An address is both in the set and protected. It gives the lowest. |
| `:protected_neighbor` | A protected address shares a block of the longest length with one of the set's. It gives the lowest, and the length. |
| `:below_least_limit` | The limit of `protected_cover` or `cover_within_length` is below the least limit. It gives both. |

The calls that take a protected set check its width first, then its addresses, and last any limit.
`cover_within_length` checks its length before all of those, and protected neighbors just before the
limit.

A width outside 0 to 128 panics, so check one that comes from input with `Width.of(n)`.

## Speed

Building a set sorts its parts, `has` is a binary search, and the algebra is linear. So build a large
set from one list, and not by a `union` for each part. With a million prefixes, building takes about
0.15 s, and a union 0.05 s.

`is_subset_of` and `overlaps` cost about a lookup for each range of the set that has fewer, whichever
way round you ask. Checking 20,000 /24s one at a time against a million addresses takes 0.01 s.

An exact cover costs more. For a set of n blocks, its time grows at most as n times the smaller of
`limit` and `n - limit`, so **a large limit on a large, scattered set is slow.** A million IPv4
addresses take 60 to 100 s at a limit of 100,000, or 250 s if they're evenly spaced. A set whose
covers can only add a few addresses is much quicker. Everything but 2,000 addresses takes about 2 s
at worst, for any limit or budget.

A cover's memory depends on the set's shape as well as on n. **A range that isn't aligned is many
blocks:** about 110 for a long one in 128 bits. So check `blocks().size` before you cover a large set
of ranges.

| The set | Blocks | Limit | Time | The program's memory |
|-|-:|-:|-:|-:|
| Scattered prefixes | 100,000 | 1,000 | 0.3 s | 55 MB |
| Scattered prefixes | 100,000 | 50,000 | 2 s | 80 MB |
| Scattered prefixes | 1,000,000 | 1,000 | 3 s | 550 MB |
| Scattered prefixes | 1,000,000 | 10,000 | 11 s | 630 MB |
| Scattered IPv4 addresses | 1,000,000 | 100,000 | 60 to 100 s | 720 MB |
| Prefixes in runs that fork at nearly every bit of 128 | 1,000,000 | 1,000 | 3 s | 1.9 GB |
| 9,000 long ranges in 128 bits | 1,000,000 | 1,000 | 2 s | 780 MB |
| 100,000 long ranges in 128 bits | 11,000,000 | 10 | 4 to 6 s | 4.2 GB |
| Everything in 128 bits but 2,000 addresses | 234,000 | 116,000 | 0.2 s | 80 MB |

`least_limit` takes one to three times as long as `blocks()`. A protected cover's time and memory grow
as a plain one's do, and the protected set costs by its ranges, so it can be a complement.

A budget of 0 costs as much as `blocks()`. Any other searches the limits from both ends. **That took up
to 13 times as long as the cover that it found,** and 40 times where that was the set's own blocks.
On 100,000 scattered IPv4 addresses, with an answer of 83,500 blocks, it takes 11 s against 1.1 s.

**On a set of many blocks, even a budget of 1 costs far more than listing them,** since the search
plans a cover of the whole set, whether or not it can add anything. So to add nothing, pass 0.

| The set | Blocks | A budget of 0 | A budget of 1 |
|-|-:|-:|-:|
| Scattered prefixes | 1,000,000 | 0.02 s | 1.4 s, 480 MB |
| 100,000 long ranges in 128 bits | 11,000,000 | 0.4 s, 350 MB | 40 to 55 s, 4 to 8 GB |

Below, each budget is what the cover at that limit adds, and the memory is for all three calls.

| The set | Blocks | Protected | Limit | `least_limit` | `protected_cover` | `cover_within_budget` | Memory |
|-|-:|-|-:|-:|-:|-:|-:|
| Scattered prefixes | 20,000 | 200 prefixes | 2,000 | under 1 ms | 0.05 s | 0.2 s | 11 MB |
| Scattered prefixes | 100,000 | 20 prefixes | 1,000 | 4 ms | 0.25 s | 1.3 s | 55 MB |
| Scattered prefixes | 100,000 | 20 prefixes | 50,000 | 4 ms | 2 s | 11 s | 80 MB |
| Scattered prefixes | 100,000 | 20 prefixes | 99,000 | 4 ms | 0.3 s | 1.7 s | 70 MB |
| Scattered prefixes | 1,000,000 | 20 prefixes | 1,000 | 30 ms | 3 s | 13 s | 570 MB |
| 9,000 long ranges in 128 bits | 1,000,000 | 10 prefixes | 1,000 | 50 ms | 1.1 s | 6 s | 730 MB |
| 9,000 long ranges in 128 bits | 1,000,000 | Its complement | 1,000,000 | 50 ms | 0.1 s | 0.05 s | 65 MB |
| 100,000 long ranges in 128 bits | 11,000,000 | 1 prefix | 30 | 0.6 s | 7 s | 17 s | 4.9 GB |
| Everything in 128 bits but 2,000 addresses | 234,000 | 20 addresses | 116,000 | 15 ms | 0.2 s | 2 s | 85 MB |

`cover_within_length` widens the set to whole blocks of that length, and covers that. Widening costs
about as much as building the set, and never gives it more blocks.

| The set | Blocks | Protected | Limit | Longest | `protected_cover` | `cover_within_length` |
|-|-:|-|-:|-:|-:|-:|
| Scattered prefixes in 32 bits | 20,000 | 200 prefixes | 2,000 | 24 | 0.04 s, 11 MB | 0.04 s, 12 MB |
| Scattered prefixes in 32 bits | 1,000,000 | 20 prefixes | 1,000 | 24 | 2.4 s, 540 MB | 2.4 s, 540 MB |
| Scattered prefixes in 32 bits | 1,000,000 | 20 prefixes | 1,000,000 | 32 | 0.1 s, 145 MB | 0.25 s, 180 MB |
| 9,000 long ranges in 128 bits | 1,000,000 | 20 prefixes | 1,000 | 48 | 1.7 s, 740 MB | 0.4 s, 160 MB |

## What's proved

These hold for every width and every set.

**Prefixes and sets**
- A prefix holds exactly the addresses that share its leading bits.
- A set holds exactly the addresses that it was built from. Joining, intersecting, subtracting and
  complementing sets, and `symmetric_difference`, neither lose an address nor invent one.
- `count`, `has`, `is_empty`, `is_subset_of` and `overlaps` give the right answer.
- For any address, either a set and its complement both refuse it as too wide, or exactly one of them
  has it.
- `blocks` and `ranges` each hold exactly the set's addresses, in ascending order and with no overlap.
  No fewer blocks, or ranges, could hold exactly those addresses.
- Two sets are equal if they have the same width and addresses, and not otherwise. The same goes for
  two prefixes. Equal sets list the same blocks.

**Every cover,** whichever of the four calls made it
- It contains every address of your set, and none that you protected.
- `added` is exactly how many of its addresses aren't in your set.
- Its blocks ascend and never overlap, and no fewer blocks could hold exactly its addresses. If you
  build a set from them, that set lists the same blocks.
- Equal inputs get the same cover.

**The best cover.** Here "no other cover" means no list of blocks that contains your set and nothing
that you protected.
- `cover`, `protected_cover` and `cover_within_length` keep to your limit. No other cover within the
  limit adds fewer addresses, or adds as few with fewer blocks. So raising the limit gives more blocks
  only if they add fewer addresses.
- `cover_within_length` has no block whose length is more than `longest`, and is the best only among
  the covers that keep to that too.
- `cover_within_budget` keeps to your budget, and no other cover within it has fewer blocks.
- `least_limit` blocks are enough for a cover, and fewer never are.

**How the calls agree**
- With nothing protected, `protected_cover` gives the same cover as `cover`.
- `cover_within_budget` gives the same cover as `protected_cover` does for that many blocks.
- A budget of 0 gives the same blocks as `blocks`.
- If `longest` is the whole width, `cover_within_length` gives the same cover or refusal as
  `protected_cover`.

**Refusals and safety**
- A call is refused in the cases that the table of problems lists, and in no others. It names the
  right `Problem`, with the values that were refused.
- A limit is refused only if no cover fits it, and `:below_least_limit` names the lowest that works.
- A length is refused with `:protected_neighbor` only if no cover could keep to it, at any limit. A
  length that isn't refused never changes the least limit.
- Every call ends, and no arithmetic overflows.

The proofs are about calls that return or are refused, and they take the claims of Stet's `u128` and
`big` as given. They say nothing of time or memory, so a huge set can still run out of memory.

## What's checked at run time

- A width outside 0 to 128 panics. So does a backwards range that's written as `Range { first, last }`
  and not built by `Range.new`.
- `blocks` and the covers recurse about once for each bit of the width, and would panic if the stack
  ran out. The tests run each at its deepest.

## What's only tested

- The wording of a `Problem`'s message, and how a prefix prints.
- That the examples above print what they say, which test/readme.sh checks in a new project, and that
  the second one's way finds every clash.
- That building, `has`, the algebra, `blocks`, and a cover whose limit is near 1 or near n don't take
  quadratic time, which tests/growth.tests checks on 300,000 blocks. It checks the same of
  `least_limit`, of a protected cover with or without a longest length, and of a budget that gives
  very few blocks or nearly n, and that `is_subset_of` and `overlaps` don't walk the larger set.
- That everything but a few addresses is quick to cover, which tests/exceptions.tests checks on hundreds
  of them.
- That 20,000 questions about a million addresses take under a second, that covers around 2,000
  exceptions take under 10 s, and that a budget of 0 takes under twice as long as a protected cover
  with the same blocks, or under half a second. test/deadlines.stet fails if one is late.

The tests in tests/ also compare the package with plain models, and test/large.stet checks its answers
on a million prefixes. That script prints its times, but no other test fails if the package only gets a
few times slower, and none fails if it uses more memory.
