// Proves that k riffles cost at most about k bits a card.

part proofs/size_limit

import leb128
import random
import ./costs {
  Price, deck_price, factorial, has_paid, most_rounding, moves_price, repeats_in, size_price,
}
import ./dealers { Dealer }
import ./deck { DeckSize, is_whole }
import ./intervals { Interval }
import ./layout { card_count, coding_of, is_packed, last_size_of, low_width }
import ./packing { Packer }
import ./renumbering { carried, measured }
import ./riffles { in_order, riffled_on }
import ./rising { Weave, are_weaves_of }
import ./rounding { products_are_in_order }

// A bit a card for each riffle, about 2 log2(n) bits for the deck, and a little for rounding.
pub spec fn most_deck_bits(size: DeckSize, riffles: Int) -> Int {
  riffles * size + 2 * (low_width(size) + 1) + 2 + size / (1 << 17)
}

pub spec fn is_within(weaves: [Weave], size: Int, riffles: Int) -> Bool {
  every weave in weaves {
    weave.outline.size == size and weave.outline.sequence_count <= Int(2).power(riffles)
  }
}

// This covers any decks of one size that have at most 2^k rising sequences, whoever riffled them.
pub proof fn few_sequences_make_a_small_file(
  file: [u8],
  weaves: [Weave],
  size: DeckSize,
  riffles: Size,
) {
  require is_packed(file, weaves), is_within(weaves, size, riffles)
  claim 8 * file.size <= weaves.size * most_deck_bits(size, riffles) + 256

  bits = weaves.size * most_deck_bits(size, riffles) + 43
  decks_take_their_bits(weaves, size, riffles)
  bits_limit_the_bytes(coding_of(weaves).interval, bits)
  unfold leb128.encoding(card_count(weaves)) 9
}

// So it covers a chain, in which each deck has had at most k riffles since the one before.
pub proof fn few_riffles_make_a_small_chained_file(
  file: [u8],
  weaves: [Weave],
  decks: [List<u32>],
  shuffles: [List<List<u64>>],
  size: DeckSize,
  riffles: Size,
) {
  require is_packed(file, weaves), are_weaves_of(weaves, measured(decks, :chained))
  require shuffles.size == decks.size and every i, cards in decks {
    start = if i == 0 { in_order(size) } else { decks[i - 1] }
    is_whole(cards)
      and cards.size == size
      and shuffles[i].size <= riffles
      and cards == riffled_on(start, shuffles[i])
  }

  claim 8 * file.size <= decks.size * most_deck_bits(size, riffles) + 256

  prove every i in 0..decks.size { weaves[i].outline.sequence_count <= Int(2).power(riffles) } by {
    renumbering.riffles_count_from_the_start(size, carried(decks[..i], :chained), shuffles[i])
  }

  few_sequences_make_a_small_file(file, weaves, size, riffles)
}

// The same, from the dealer's hands to the packed file. The command doesn't use this function.
pub fn dealt_file_size(
  dealer: Dealer,
  size: DeckSize,
  riffles: Size,
  deck_count: Size,
  seed: Int,
) -> Size {
  claim 8 * result <= deck_count * most_deck_bits(size, riffles) + 256

  var packer = Packer.new()
  for index in 0..deck_count {
    // Each deck that's been packed has at most 2^k sequences.
    invariant is_within(packer.weaves, size, riffles)

    var rng = random.stream(seed, index)
    packer.add(dealer.riffled_deck(size, riffles, edit rng))
  }

  spec weaves = packer.weaves
  file = packer.finish()
  proof few_sequences_make_a_small_file(file, weaves, size, riffles)
  file.size
}
