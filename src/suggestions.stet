// Says what a suggestion is and what a list of them has to be, and makes one from additions.

must only panic explicitly

import ./addition {
  Addition, are_additions, count_in, count_with_item, is_addition, are_strictly_sorted, item_in,
  unpacked_count,
}
import ./links { Links }
import ./numbering { Item, Numbering }
import ./ranking { Rank }
import ./tree { Tree }

// `count` orders contain both this item and all of the cart.
pub data Suggestion { item: Item, count: Int }

// Counts never rise, and among equal counts item numbers always do.
internal spec fn is_best_first(suggestions: [Suggestion]) -> Bool {
  every later in 0..suggestions.size {
    every earlier in 0..later {
      beats(suggestions[earlier], suggestions[later].item, suggestions[later].count)
    }
  }
}

internal spec fn beats(suggestion: Suggestion, item: Item, count: Int) -> Bool {
  suggestion.count > count or (suggestion.count == count and suggestion.item < item)
}

// The list is full of better suggestions than this one.
internal spec fn is_shut_out(
  suggestions: [Suggestion],
  limit: Int,
  item: Item,
  count: Int,
) -> Bool {
  suggestions.size == limit and every each in suggestions { beats(each, item, count) }
}

internal spec fn has_no_repeats(suggestions: [Suggestion]) -> Bool {
  every later in 0..suggestions.size {
    every earlier in 0..later { suggestions[earlier].item != suggestions[later].item }
  }
}

// `count_with` gives the count of a cart with an item, or 0 if the item isn't to be suggested.
internal spec fn have_counts(suggestions: [Suggestion], count_with: fn(Item) -> Int) -> Bool {
  every each in suggestions { 0 < each.count == count_with(each.item) }
}

// An item that could be suggested is only left out for `limit` better ones.
internal spec fn leave_out_none_better(
  suggestions: [Suggestion],
  limit: Int,
  count_with: fn(Item) -> Int,
) -> Bool {
  every item: Item {
    count_with(item) == 0
      or suggestions.any(each => each.item == item)
      or is_shut_out(suggestions, limit, item, count_with(item))
  }
}

// The list has an item with at least this count, or is full of better ones.
internal spec fn is_matched(suggestions: [Suggestion], limit: Int, item: Item, count: Int) -> Bool {
  suggestions.any(each => each.item == item and each.count >= count)
    or is_shut_out(suggestions, limit, item, count)
}

// What one list is too full for, so is any that matches all of that list.
internal proof fn stays_shut_out(
  part: [Suggestion],
  merged: [Suggestion],
  limit: Int,
  item: Item,
  count: Int,
) {
  require has_no_repeats(part), is_shut_out(part, limit, item, count)
  require merged.size <= limit, is_best_first(merged)
  require every each in part { is_matched(merged, limit, each.item, each.count) }
  claim is_shut_out(merged, limit, item, count)

  if every each in part { not is_shut_out(merged, limit, each.item, each.count) } {
    ahead = merged.find_where(each => not beats(each, item, count)) else merged.size
    pigeonhole_in_range(part, each => place_of_match(merged, each), 0, ahead)
  }
}

spec fn place_of_match(list: [Suggestion], wanted: Suggestion) -> Int {
  opaque

  claim if list.any(each => each.item == wanted.item and each.count >= wanted.count) {
    0 <= result < list.size
      and list[result].item == wanted.item
      and list[result].count >= wanted.count
  }

  list.find_where(each => each.item == wanted.item and each.count >= wanted.count) else -1
}

// `have_counts` and `leave_out_none_better`, with the counts that a walk down the tree gives.
internal spec fn are_stored(
  suggestions: [Suggestion],
  tree: Tree,
  links: Links,
  ranks: Numbering,
  cart: [Rank],
) -> Bool {
  have_counts(suggestions, item => count_with_item(tree, links, ranks, cart, item))
}

internal spec fn are_the_best(
  suggestions: [Suggestion],
  limit: Int,
  tree: Tree,
  links: Links,
  ranks: Numbering,
  cart: [Rank],
) -> Bool {
  leave_out_none_better(suggestions, limit, item => count_with_item(tree, links, ranks, cart, item))
}

// A count, or 0 if it's too low to be wanted.
internal spec fn at_least(least: Int, count: Int) -> Int {
  if count >= least { count } else { 0 }
}

internal fn suggestion_for(packed: Addition) -> Suggestion {
  claim result.item == item_in(packed) and result.count == count_in(packed)

  Suggestion { item: u32.wrap(packed), count: unpacked_count(packed) }
}

internal fn suggestions_for(additions: [Addition]) -> List<Suggestion> {
  proved require are_strictly_sorted(additions)
  claim never panics
  claim terminates
  claim are_unpacked(result, additions) and is_best_first(result)

  additions.map(suggestion_for)
}

internal spec fn are_unpacked(suggestions: [Suggestion], additions: [Addition]) -> Bool {
  suggestions.size == additions.size and every i, each in suggestions {
    each.item == item_in(additions[i]) and each.count == count_in(additions[i])
  }
}

// Suggests the top of a cart's list of additions.
internal inline fn top_of(
  list: [Addition],
  limit: Size,
  tree: Tree,
  links: Links,
  ranks: Numbering,
  cart: ProofOnly<List<Rank>>,
) -> List<Suggestion> {
  proved require limit > 0 and are_additions(list, tree, links, ranks, cart)
  claim never panics
  claim terminates
  claim result.size <= limit and is_best_first(result)
  claim are_stored(result, tree, links, ranks, cart)
  claim are_the_best(result, limit, tree, links, ranks, cart)

  suggestions_for(list.first_items(limit))
}
