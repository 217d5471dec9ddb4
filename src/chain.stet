// Follows a dealer from one shuffle to the next.
//
// A deck is *renumbered* by replacing each card with its position in the deck's starting order, and
// *restored* by undoing that. In a chain, the starting order is the deck just before, if that's the
// same size. Otherwise it's 1 to n, which leaves the cards as they are.

must only panic explicitly

import ./deck { DeckSize, is_whole }

// Whether each deck starts from 1 to n, or from the deck before.
pub type Kind = plain | chained

// `positions` has where each card lay in the deck before, from card 1.
pub type Renumberer { positions: List<u32> = [] }

pub fn Renumberer.new() -> Renumberer { Renumberer {} }

// Renumbers the next deck of a chain.
pub fn Renumberer.renumber(edit self, edit items: [u32], edit scratch: List<u32>) {
  proved require is_whole(items)

  scratch.grow_to(items.size, 0)
  scratch.truncate(items.size)
  _ = deck.locate(items, edit scratch)
  if @positions.size == items.size {
    for edit item in items { item = @positions[item - 1] + 1 }
  }

  swap(edit @positions, edit scratch)
}

// `last` is the deck before, and `current` is this one so far. Plain decks leave both empty.
pub type Restorer {
  pub readonly kind: Kind,
  pub readonly last: List<u32> = [],
  pub readonly current: List<u32> = [],
}

pub fn Restorer.new(kind: Kind) -> Restorer { Restorer { kind } }

// Restores the next deck.
pub inline fn Restorer.restore(edit self, edit items: [u32]) {
  @restore_part(edit items, items.size)
}

// Restores the next cards of a deck of this size.
pub inline fn Restorer.restore_part(edit self, edit items: [u32], size: DeckSize) {
  if @kind is :plain { return }

  if @last.size == size {
    for edit item in items { item = @last[item - 1] }
  }

  @current.reserve_exact(size - @current.size)
  @current.extend(items)
  if @current.size == size {
    swap(edit @last, edit @current)
    @current.clear()
  }
}
