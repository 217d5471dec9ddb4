// Follows a dealer from one shuffle to the next.
//
// A deck is *renumbered* by replacing each card with its position in the deck's starting order, and
// *restored* by undoing that. In a chain, the starting order is the deck just before, if that's the
// same size. Otherwise it's 1 to n, which leaves the cards as they are.

must only panic explicitly

import ./deck { DeckSize }

// Whether each deck starts from 1 to n, or from the deck before.
pub type Kind = plain | chained

// `last` is the deck before, and `current` is this one so far. Plain decks leave both empty.
pub type Restorer {
  pub readonly kind: Kind,
  pub readonly last: List<u32> = [],
  pub readonly current: List<u32> = [],
}

pub fn Restorer.new(kind: Kind) -> Restorer { Restorer { kind } }

// Restores the next deck.
pub inline fn Restorer.restore(edit self, edit items: [u32]) {
  @restore_part(edit items, items.size)
}

// Restores the next cards of a deck of this size.
pub inline fn Restorer.restore_part(edit self, edit items: [u32], size: DeckSize) {
  if @kind is :plain { return }

  if @last.size == size {
    for edit item in items { item = @last[item - 1] }
  }

  @current.reserve_exact(size - @current.size)
  @current.extend(items)
  if @current.size == size {
    swap(edit @last, edit @current)
    @current.clear()
  }
}
