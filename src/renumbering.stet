// What it is to measure a deck from its starting order, for proofs. chain.stet is proved to do
// this.
//
// `before` is the deck that a chain carries on from, or is empty if there's none. It's only the
// starting order of a deck of its own size.

import ./chain { Kind }
import ./deck { DeckSize, is_whole }
import ./riffles { in_order, riffled_on }
import ./sequences { place, sequence_count }

pub spec fn is_whole_or_empty(cards: [u32]) -> Bool { cards.is_empty() or is_whole(cards) }

pub spec fn starting_order(size: DeckSize, before: [u32]) -> List<u32> {
  if before.size == size { before } else { in_order(size) }
}

// Each card's position in the starting order, counting from 1. Nothing wraps for whole decks.
pub spec fn renumbered(cards: [u32], before: [u32]) -> List<u32> {
  opaque

  claim result.size == cards.size
  claim every at in 0..cards.size {
    result[at]
      == if before.size == cards.size { u32.wrap(place(before, cards[at]) + 1) } else { cards[at] }
  }

  cards.map(card => if before.size == cards.size {
    u32.wrap(place(before, card) + 1)
  } else {
    card
  })
}

// The cards at these positions in the starting order of a deck of this size.
pub spec fn restored(positions: [u32], size: Int, before: [u32]) -> List<u32> {
  opaque

  claim result.size == positions.size
  claim every at in 0..positions.size { result[at] == starting_card(positions[at], size, before) }

  positions.map(position => starting_card(position, size, before))
}

spec fn starting_card(position: u32, size: Int, before: [u32]) -> u32 {
  if before.size == size and 1 <= position <= size { before[position - 1] } else { position }
}

// What these decks leave as `before`, for the next one.
pub spec fn carried(decks: [List<u32>], kind: Kind) -> List<u32> {
  if kind is :chained and decks.size > 0 { decks[decks.size - 1] } else { [] }
}

// The decks as a file of this kind holds them.
pub spec fn measured(decks: [List<u32>], kind: Kind) -> List<List<u32>> {
  opaque

  claim result.size == decks.size
  claim every i in 0..decks.size { result[i] == renumbered(decks[i], carried(decks[..i], kind)) }

  last = decks.last() else return []
  earlier = decks[..decks.size - 1]
  measured(earlier, kind) + [renumbered(last, carried(earlier, kind))]
}

pub proof fn restoring_undoes_renumbering(cards: [u32], before: [u32]) {
  require is_whole(cards), is_whole_or_empty(before)
  claim is_whole(renumbered(cards, before))
  claim restored(renumbered(cards, before), cards.size, before) == cards

  if before.size == cards.size {
    prove every at in 0..cards.size { place(before, cards[at]) < before.size } by {
      sequences.card_has_a_place(before, cards[at])
    }
  }
}

// That's so for any deck, even one from a forged file.
pub proof fn restoring_gives_a_whole_deck(positions: [u32], before: [u32]) {
  require is_whole(positions), is_whole_or_empty(before)
  claim is_whole(restored(positions, positions.size, before))
}

// k riffles on from the starting order leave at most 2^k sequences, however mixed that order was.
pub proof fn riffles_count_from_the_start(size: DeckSize, before: [u32], shuffle: [List<u64>]) {
  require is_whole_or_empty(before)
  decreases shuffle.size

  start = starting_order(size, before)
  cards = riffled_on(start, shuffle)
  claim is_whole(cards) and sequence_count(renumbered(cards, before)) <= Int(2).power(shuffle.size)

  if shuffle.last() is some(hands) {
    earlier = shuffle[..shuffle.size - 1]
    last = riffled_on(start, earlier)
    riffles_count_from_the_start(size, before, earlier)
    riffles.a_riffled_deck_is_whole(last, hands)
    restoring_undoes_renumbering(last, before)
    restoring_undoes_renumbering(cards, before)

    // Renumbering changes what the cards are called, and not where a riffle moves them.
    riffles.a_riffle_at_most_doubles_the_sequences(
      renumbered(last, before),
      hands,
      renumbered(cards, before),
    )
  } else {
    riffles.a_new_deck_is_one_sequence(renumbered(start, before), size)
  }
}
