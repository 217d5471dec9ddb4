// What a deck costs in a packed file, for proofs.
//
// A *price* is a factor that the coder's interval shrinks by, so its log2 is a number of bits.

part proofs/costs

import ./deck { DeckSize }
import ./intervals { Coding, Interval }
import ./layout { after_labels, after_size, coding_of, last_size_of, low_width }
import ./range_coder { min_range }
import ./rising { Weave }
import ./rounding { is_near }
import ./sequences { all_below }

pub spec data Price { top: Int, bottom: Int = 1 }

pub spec fn Price.times(self, other: Price) -> Price {
  Price { top: @top * other.top, bottom: @bottom * other.bottom }
}

// Whether the interval has shrunk by this price, give or take some parts in 2^56.
pub spec fn has_paid(before: Interval, after: Interval, price: Price, parts: Int) -> Bool {
  opaque
  before.range > 0
    and after.range > 0
    and is_near(
      before.range * pow256(after.settled) * price.bottom,
      after.range * pow256(before.settled) * price.top,
      parts,
    )
}

pub spec fn factorial(n: Int) -> Int {
  claim result >= 1

  if n <= 0 { 1 } else { n * factorial(n - 1) }
}

// The flags and choices of some moves after the first.
pub spec fn moves_price(repeats: Int, switches: Int, others: Int) -> Price {
  Price {
    top: factorial(repeats + switches + 1) * others.power(switches),
    bottom: factorial(repeats) * factorial(switches),
  }
}

// All of a deck apart from its size. `Prices.bits` works out the log2 of this.
pub spec fn deck_price(size: Int, sequence_count: Int, repeats: Int) -> Price {
  if sequence_count == 1 { return Price { top: size } }

  Price { top: size }.times(
    Price { top: sequence_count }.times(
      moves_price(repeats, size - 1 - repeats, sequence_count - 1)
    )
  )
}

pub spec fn size_price(size: DeckSize, last_size: DeckSize?) -> Price {
  if size == last_size {
    Price { top: 256, bottom: 255 }
  } else {
    Price { top: 256 * 32 * (1 << low_width(size)) }
  }
}

pub spec fn repeats_in(moves: [u32]) -> Int { moves[min(moves.size, 1)..].count(move => move == 0) }

// The most that rounding can move a deck's cost by, in parts in 2^56.
pub spec fn most_rounding(size: DeckSize) -> Int { size * size * (low_width(size) + 4) + (1 << 17) }

// A deck's cost follows from its size and two counts, whatever order its repeats come in.
pub proof fn a_deck_costs_its_price(earlier: [Weave], weave: Weave) {
  require weave.is_valid(), coding_of(earlier).interval.is_wide()

  (size, count) = (weave.outline.size, weave.outline.sequence_count)
  price =
    size_price(size, last_size_of(earlier)).times(deck_price(size, count, repeats_in(weave.moves)))
  claim has_paid(
    coding_of(earlier).interval,
    coding_of(earlier + [weave]).interval,
    price,
    most_rounding(size),
  )

  before = coding_of(earlier).interval
  sized = after_size(before, size, last_size_of(earlier))
  after = after_labels(sized.after_choice(count - 1, size), weave.moves, count).interval
  a_size_costs(before, size, last_size_of(earlier))
  labels_cost(sized, weave)
  parts = 4 * size + moves_rounding(size, size - 1, size - 1)
  costs_multiply(
    before,
    sized,
    after,
    size_price(size, last_size_of(earlier)),
    deck_price(size, count, repeats_in(weave.moves)),
    70_000 + 2 * size,
    parts,
  )
  rounding_adds_up(size)
  more_rounding_will_do(before, after, price, 70_000 + 2 * size + parts, most_rounding(size))
}
