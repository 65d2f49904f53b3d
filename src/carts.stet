// Puts a cart in terms of ranks.

must only panic explicitly

import ./numbering { Item, Numbering }
import ./paths { is_falling }
import ./ranking { Rank }

// Returns the items' ranks, rarest first and once each, or none if an item isn't popular.
internal inline fn ranks_of(ranks: Numbering, items: [Item]) -> List<Rank>? {
  claim never panics
  claim terminates
  claim result == path_for(ranks, items)

  sorted_ranks(ranks, items)
}

// What proofs know of that.
internal spec fn path_for(ranks: Numbering, items: [Item]) -> List<Rank>? {
  opaque

  claim if result is some(path) { is_path_for(path, ranks, items) }
  claim (result is none) == has_rare_item(ranks, items)

  sorted_ranks(ranks, items)
}

fn sorted_ranks(ranks: Numbering, items: [Item]) -> List<Rank>? {
  claim never panics
  claim terminates
  claim if result is some(path) { is_path_for(path, ranks, items) }
  claim (result is none) == has_rare_item(ranks, items)

  var cart = List<Rank>()
  for at, item in items {
    invariant cart.size == at and every i in 0..at { ranks.number_of(items[i]) == cart[i] }

    cart.push(try ranks.get(item))
  }

  spec given = cart
  cart.sort_with((a, b) => a > b)
  spec sorted = cart
  cart.dedup()
  prove every rank in given { sorted.has(rank) and cart.has(rank) }
  cart
}

internal spec fn has_rare_item(ranks: Numbering, items: [Item]) -> Bool {
  any item in items { ranks.number_of(item) is none }
}

// The path has the items' ranks, and no others.
internal spec fn is_path_for(path: [Rank], ranks: Numbering, items: [Item]) -> Bool {
  opaque

  is_falling(path)
    and (every item in items { ranks.number_of(item) is some(rank) and path.has(rank) })
    and every rank in path { rank < ranks.items.size and items.has(ranks.items[rank]) }
}
