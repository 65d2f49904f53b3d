// Shows that a cart's entries are its additions, before and after they're sorted.
part of addition_lists

proof fn entries_are_the_additions(
  list: [Addition],
  entries: [u64],
  set: Int,
  owners: [u32],
  carts: Carts,
  sets: SmallSets,
  tree: Tree,
  links: Links,
  ranks: Numbering,
) {
  spec cart = carts.path_at(sets, set)

  require sets.are_from(tree, links), 0 <= set < carts.among(sets).size
  require are_owners(owners, carts, sets), is_hand(entries, owners, set)
  require list.size == entries.size,
    every at, packed in list { is_entry(packed, carts, sets, ranks, Int(entries[at])) }

  claim are_unsorted_additions(list, tree, links, ranks, cart)

  prove every at in 0..list.size { is_addition(list[at], tree, links, ranks, cart) } by {
    entry_is_an_addition(carts, sets, tree, links, Int(entries[at]), set)
  }

  prove every later in 0..list.size {
    every earlier in 0..later { list[earlier] != list[later] }
  } by {
    entries_differ(carts, sets, tree, links, Int(entries[earlier]), Int(entries[later]), set)
  }

  prove every item: Item {
    count_with_item(tree, links, ranks, cart, item) == 0
      or any packed in list { item_in(packed) == item }
  } by {
    if ranks.number_of(item) is some(rank) {
      addition_has_an_entry(carts, sets, tree, links, set, rank)
    }
  }
}

proof fn sorted_additions(
  list: [Addition],
  unsorted: [Addition],
  tree: Tree,
  links: Links,
  ranks: Numbering,
  cart: [Rank],
) {
  require are_unsorted_additions(unsorted, tree, links, ranks, cart)
  require is_permutation(list, unsorted), every i in 1..list.size { list[i - 1] <= list[i] }
  claim are_additions(list, tree, links, ranks, cart)
}
