// Short ways for a test to write its inputs and read its answers, and the sets that several use.

import big { Nat }
import prefixset { Cover, Prefix, PrefixSet, Problem, Range, Width }
import u128 { wrap }

pub fn range(first: Int, last: Int) -> Range { Range { first: wrap(first), last: wrap(last) } }

pub fn addresses(width: Width, members: [Int]) -> PrefixSet {
  PrefixSet.of_ranges(width, members.map(member => range(member, member)))
}

pub fn shown(cover: Cover) -> Text { "{cover.blocks} adds {cover.added}" }

pub fn nat(count: Int) -> Nat { Nat.from_u64(u64(count)) }

// Returns the message that a call is refused with.
pub fn message<T>(call: fn() -> T fails Problem) -> Text {
  _ = call() catch problem { return "{problem}" }
  panic("the call wasn't refused")
}

// 192.0.2.0 to 192.0.2.95, 198.51.100.3 to 198.51.100.14, and 203.0.113.8/29.
pub fn ipv4_blocklist() -> PrefixSet {
  PrefixSet.of_ranges(32, [
    range(0xc000_0200, 0xc000_025f),
    range(0xc633_6403, 0xc633_640e),
    range(0xcb00_7108, 0xcb00_710f),
  ])
}

// The lowest and highest addresses of 128 bits.
pub fn both_ends() -> PrefixSet {
  PrefixSet.of_ranges(128, [
    Range.new(u128.zero, u128.zero),
    Range.new(u128.max_value, u128.max_value),
  ])
}

// Each power of two in 128 bits, in ascending order.
pub fn powers_of_two() -> List<Prefix> {
  List.filled_by(128, bit => Prefix.new(128, wrap(1).shl(bit), 128))
}

// No proof covers the stack, and this set makes a cover's recursion as deep as it can be.
pub fn forking_at_each_bit() -> PrefixSet { PrefixSet.of_prefixes(128, powers_of_two()) }
