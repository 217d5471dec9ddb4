// Splits a deck into its rising sequences, and weaves them back together.
//
// A rising sequence is a longest run of consecutive cards that lie in order, whatever is between
// them. The deck 1 4 2 5 3 has two: 1 2 3 and 4 5. They're labeled from 0, lowest cards first, so
// its positions have the labels 0 1 0 1 0, and those are enough to rebuild it.

import ./deck { Card, Deck, DeckSize, max_cards }

// Which sequence each position of a deck draws from.
pub data Weave { sequence_count: DeckSize, labels: List<u32> }
  where sequence_count <= labels.size <= max_cards, every label in labels { label < sequence_count }

// The cards that start a sequence, among 64 consecutive ones, and how many lower cards do.
type Starts { bits: u64 = 0, before: u32 = 0 }

// A card starts a sequence if it turns up before the card below it, so its label comes from
// counting such cards. Both passes jump about, so they work on bits, which fit in the cache.
pub fn split(deck: Deck) -> Weave {
  tested claim merge(result).cards == deck.cards

  word_count = deck.size() / 64 + 1
  var seen = List.filled(word_count, u64(0)), starts = List.filled(word_count, Starts {})
  for card in deck.cards {
    below = card - 1
    is_start = ~(seen[below / 64] >> (below % 64)) & 1
    starts[card / 64].bits |= is_start << (card % 64)
    seen[card / 64] |= u64(1) << (card % 64)
  }

  var sequence_count = 0
  for edit word in starts {
    word.before = u32(sequence_count)
    sequence_count += word.bits.count_ones()
  }

  labels = deck.cards.map(card => {
    word = starts[card / 64]
    up_to_card = word.bits <<% (63 - card % 64)
    u32(Int(word.before) + up_to_card.count_ones() - 1)
  })

  Weave { sequence_count, labels }
}

// Each sequence begins where the one before it ends, and deals its cards in order.
pub fn merge(weave: Weave) -> Deck {
  var last_dealt = List.filled(weave.sequence_count, u32(0))
  for label in weave.labels { last_dealt[label] += 1 }

  var cards_below = u32(0)
  for edit slot in last_dealt { cards_below += replace(edit slot, cards_below) }

  cards = weave.labels.map(label => {
    last_dealt[label] += 1
    Card(last_dealt[label])
  })

  Deck.of(cards) catch flaw { panic("any labels give a whole deck, but {flaw}") }
}
