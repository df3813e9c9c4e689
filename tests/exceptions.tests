// Tests the covers of a set that's everything in 128 bits but a few addresses. It has many blocks,
// but a cover can only add so many addresses, so the time should go by the exceptions.

import prefixset { PrefixSet }
import random
import u128 { U128 }
import ./helpers { nat }
import ./model

data Exception { address: U128, is_protected: Bool }

// The plain way to find the fewest blocks for each budget from 0 up: halve the space a bit at a
// time, and try every split of the budget. The exceptions ascend, and differ only in their low
// `bits`.
fn plain_fewest_blocks(exceptions: [Exception], bits: Int) -> List<Int> {
  if exceptions.is_empty() { return [1] }
  if bits == 0 { return [0, 0] }
  cut = exceptions.count(exception => (exception.address.shr(bits - 1).low & 1) == 0)
  lower = plain_fewest_blocks(exceptions[..cut], bits - 1)
  upper = plain_fewest_blocks(exceptions[cut..], bits - 1)
  var fewest = List.filled(exceptions.size + 1, Int.max_value())
  for i, a in lower {
    for j, b in upper { fewest[i + j] = min(fewest[i + j], a + b) }
  }

  if not exceptions.any(exception => exception.is_protected) {
    fewest[exceptions.size] = min(fewest[exceptions.size], 1)
  }

  fewest
}

fn addresses_of(exceptions: [Exception]) -> PrefixSet {
  model.wide_set(exceptions.map(exception => (exception.address, exception.address)))
}

// Compares the covers for some budget, and for a limit just under its answer, with the model.
fn expect_model_budget_and_limit(take exceptions: List<Exception>, budget: Size) {
  var sorted = exceptions
  sorted.sort_with((a, b) => a.address < b.address)
  sorted.dedup_by(exception => exception.address)
  set = addresses_of(sorted).complement()
  protected = addresses_of(sorted.filter(exception => exception.is_protected))
  fewest = plain_fewest_blocks(sorted, 128)
  blocks = fewest[min(budget, sorted.size)]
  cover = set.cover_within_budget(protected, nat(budget))
  expect cover.blocks.size == blocks and cover.added == nat(fewest.count(size => size > blocks))
  if fewest.find_where(size => size < blocks) is some(added) {
    shorter = set.protected_cover(protected, blocks - 1)
    expect shorter.blocks.size == fewest[added] and shorter.added == nat(added)
  } else {
    expect set.least_limit(protected) == blocks
  }
}

test "a few exceptions get the model's answers" (exceptions: [Exception; 6], budget: u8) {
  expect_model_budget_and_limit(exceptions, Int(budget) % 8)
}

// Each of these would run out of time if its work grew as the square of the set's blocks.
test "hundreds of exceptions are quick to cover, wherever they lie" {
  // Shifting each address down by some number of bits makes the tree of blocks lopsided.
  (count, most_shift, protected) = each((600, 0, 0), (600, 0, 10), (750, 40, 0), (900, 100, 10))
  var rng = random.new(u64(most_shift + protected))
  exceptions = List.filled_by(count, at => Exception {
    address: U128 { high: rng.next(), low: rng.next() }.shr(rng.below(most_shift + 1)),
    is_protected: at < protected,
  })

  expect_model_budget_and_limit(exceptions, count / 3)
}
