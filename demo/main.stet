// Fits a list of blocked IPv4 networks into a firewall that has room for only a few rules.

import addr { Addr }
import prefixset { Prefix, PrefixSet, Range }
import u128

const width = 32

data NotIpv4 { text: Text }

fn address(text: Str) -> prefixset.Address {
  some(:v4(bits)) = addr.parse(text) else fail NotIpv4 { text }
  u128.wrap(bits)
}

fn network(first: Str, length: Int) -> Prefix { Prefix.new(width, address(first), length) }

fn describe(blocks: [Prefix]) -> Text {
  blocks.map(block => "{Addr.v4(u32(block.first.low))}/{block.length}").join(" ")
}

fn main() {
  reported = PrefixSet.of_prefixes(width, [
    network("192.0.2.0", 26),
    network("192.0.2.64", 26),
    network("203.0.113.8", 29),
  ])

  scanners =
    PrefixSet.of_ranges(width, [Range.new(address("198.51.100.3"), address("198.51.100.14"))])
  partners = PrefixSet.of_prefixes(width, [network("192.0.2.96", 27)])
  blocked = reported.union(scanners).difference(partners)
  Console.print("{blocked.count()} addresses: {describe(blocked.blocks())}")

  for limit in [6, 4, 3] {
    cover = blocked.cover(limit)
    Console.print("{limit} rules add {cover.added}: {describe(cover.blocks)}")

    // A cover may add any address, even one that was subtracted on purpose.
    if PrefixSet.of_prefixes(width, cover.blocks).overlaps(partners) {
      Console.print("  That would block a partner.")
    }
  }
}
