// Follows a dealer from one shuffle to the next.
//
// A deck is *renumbered* by replacing each card with its position in the deck's starting order, and
// *restored* by undoing that. In a chain, the starting order is the deck just before, if that's the
// same size. Otherwise it's 1 to n, which leaves the cards as they are.

must only panic explicitly

import ./deck { DeckSize, is_whole }
import ./renumbering { carried, is_whole_or_empty, renumbered, restored }
import ./sequences { place }

// Whether each deck starts from 1 to n, or from the deck before.
pub type Kind = plain | chained

// `positions` has where each card lay in the `last` deck, from card 1.
// Plain decks leave both empty.
pub type Renumberer {
  pub readonly kind: Kind,
  positions: List<u32> = [],
  pub readonly last: ProofOnly<List<u32>> = proof_only([]),
}
  claim is_whole_or_empty(@last) and @positions.size == @last.size
  claim @kind is :chained or @last.is_empty()
  claim every n in 0..@last.size { @positions[n] == place(@last, n + 1) < @last.size }

pub fn Renumberer.new(kind: Kind) -> Renumberer {
  claim result.kind == kind and result.last.is_empty()

  Renumberer { kind }
}

// Renumbers the next deck.
pub fn Renumberer.renumber(edit self, edit items: [u32], edit scratch: List<u32>) {
  proved require is_whole(items)
  claim items == renumbered(old items, old @last) and is_whole(items)
  claim @kind == old @kind and @last == carried([old items], @kind)

  if @kind is :plain { return }

  spec cards = items
  scratch.grow_to(items.size, 0)
  scratch.truncate(items.size)
  _ = deck.locate(items, edit scratch)
  prove every n in 0..cards.size { scratch[n] == place(cards, n + 1) < cards.size } by {
    sequences.card_has_a_place(cards, n + 1)
  }

  if @positions.size == items.size {
    for edit item in items { item = @positions[item - 1] + 1 }
  }

  swap(edit @positions, edit scratch)
  @last = proof_only(cards)
}

// `last` is the deck before, and `current` is this one so far. Plain decks leave both empty.
pub type Restorer {
  pub readonly kind: Kind,
  pub readonly last: List<u32> = [],
  current: List<u32> = [],
}
  claim is_whole_or_empty(@last) and (@kind is :chained or @last.is_empty())

pub fn Restorer.new(kind: Kind) -> Restorer {
  claim result.kind == kind and result.last.is_empty() and result.is_between_decks()

  Restorer { kind }
}

// Whether it's been given just these cards of a deck of this size.
pub spec fn Restorer.has_had(self, given: [u32], size: Int) -> Bool {
  @kind is :plain or @current == restored(given, size, @last)
}

pub spec fn Restorer.is_between_decks(self) -> Bool { @kind is :plain or @current.is_empty() }

// What `last` will be, once it has restored these decks.
pub spec fn Restorer.last_after(self, decks: [List<u32>]) -> List<u32> {
  if decks.is_empty() { @last } else { carried(decks, @kind) }
}

// Restores the next deck.
pub inline fn Restorer.restore(edit self, edit items: [u32]) {
  proved require is_whole(items) and @is_between_decks()
  claim items == restored(old items, items.size, old @last) and is_whole(items)
  claim @kind == old @kind and @last == carried([items], @kind) and @is_between_decks()

  @restore_part(edit items, items.size, proof_only([]))
}

// Restores the next cards of a deck of this size, which come after those that were `given`.
pub inline fn Restorer.restore_part(
  edit self,
  edit items: [u32],
  size: DeckSize,
  given: ProofOnly<List<u32>>,
) {
  proved require @has_had(given, size) and every item in items { 1 <= item <= size }
  proved require given.size + items.size < size
    or (given.size + items.size == size and is_whole(given + items))

  spec so_far = given + old items
  claim items == restored(old items, size, old @last) and @kind == old @kind
  claim if so_far.size == size {
    @last == carried([restored(so_far, size, old @last)], @kind) and @is_between_decks()
  } else {
    @last == old @last and @has_had(so_far, size)
  }

  spec positions = given + items
  if @kind is :plain { return }

  if @last.size == size {
    for edit item in items { item = @last[item - 1] }
  }

  @current.reserve_exact(size - @current.size)
  @current.extend(items)
  if @current.size == size {
    proof renumbering.restoring_gives_a_whole_deck(positions, @last)
    swap(edit @last, edit @current)
    @current.clear()
  }
}
