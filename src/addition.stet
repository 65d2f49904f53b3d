// An item that can be added to a cart, with the count of the two together.

must only panic explicitly

import ./links { Links }
import ./numbering { Item, Numbering }
import ./paths { count_with }
import ./ranking { Rank }
import ./tree { Tree }

// The high half is the count with its bits flipped, and the low half is the item. So the best
// addition is the least number.
internal type Addition = u64

// This stands for a count of 0, so no popular addition is like it.
internal const no_addition = u64.max_value()

internal spec fn item_in(packed: Addition) -> Item { u32(packed % (1 << 32)) }

internal spec fn count_in(packed: Addition) -> Int { u32.max_value() - Int(packed) / (1 << 32) }

internal fn addition(item: Item, count: u32) -> Addition {
  claim item_in(result) == item and count_in(result) == count

  (u64(~count) << 32) | u64(item)
}

internal fn unpacked_count(packed: Addition) -> u32 {
  claim result == count_in(packed)

  ~u32(packed >> 32)
}

// The best comes first, and none comes twice.
internal spec fn are_strictly_sorted(list: [Addition]) -> Bool {
  every later in 0..list.size {
    every earlier in 0..later { list[earlier] < list[later] }
  }
}

// The count that's stored for a cart with one more item. It's 0 if there's none, or if the cart has
// the item already.
internal spec fn count_with_item(
  tree: Tree,
  links: Links,
  ranks: Numbering,
  cart: [Rank],
  item: Item,
) -> Int {
  rank = ranks.number_of(item) else return 0
  count_with(tree, links, cart, rank)
}

internal spec fn is_addition(
  packed: Addition,
  tree: Tree,
  links: Links,
  ranks: Numbering,
  cart: [Rank],
) -> Bool {
  0 < count_in(packed) == count_with_item(tree, links, ranks, cart, item_in(packed))
}

// The list has all that can be added to a cart, best first, and nothing else.
internal spec fn are_additions(
  list: [Addition],
  tree: Tree,
  links: Links,
  ranks: Numbering,
  cart: [Rank],
) -> Bool {
  opaque

  are_strictly_sorted(list)
    and (every packed in list { is_addition(packed, tree, links, ranks, cart) })
    and every item: Item {
      count_with_item(tree, links, ranks, cart, item) == 0
        or any packed in list { item_in(packed) == item }
    }
}
