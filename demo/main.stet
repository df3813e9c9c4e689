// Fits a list of blocked IPv4 networks into a firewall that has room for only a few rules.

import addr { Addr }
import big { Nat }
import prefixset { Prefix, PrefixSet, Range }
import u128

const width = 32

data NotIpv4 { text: Text }

fn address(text: Str) -> prefixset.Address {
  some(:v4(bits)) = addr.parse(text) else fail NotIpv4 { text }
  u128.wrap(bits)
}

fn network(first: Str, length: Int) -> Prefix { Prefix.new(width, address(first), length) }

fn describe(blocks: [Prefix]) -> Text {
  blocks.map(block => "{Addr.v4(u32(block.first.low))}/{block.length}").join(" ")
}

fn main() {
  reported = PrefixSet.of_prefixes(width, [
    network("192.0.2.0", 26),
    network("192.0.2.64", 26),
    network("203.0.113.8", 29),
  ])

  scanners =
    PrefixSet.of_ranges(width, [Range.new(address("198.51.100.3"), address("198.51.100.14"))])
  partners = PrefixSet.of_prefixes(width, [network("192.0.2.96", 27)])
  blocked = reported.union(scanners).difference(partners)
  Console.print("{blocked.count()} addresses: {describe(blocked.blocks())}")

  // A plain cover could add the partners back, so they have to be protected as well as subtracted.
  least = blocked.least_limit(partners)
  Console.print("Sparing the partners takes at least {least} rules.")
  for limit in [6, least] {
    cover = blocked.protected_cover(partners, limit)
    Console.print("{limit} rules add {cover.added}: {describe(cover.blocks)}")
  }

  budget = Nat.from_u64(3)
  shortest = blocked.cover_within_budget(partners, budget)
  Console.print(
    "Adding at most {budget} takes {shortest.blocks.size} rules, which add {shortest.added}."
  )
}
