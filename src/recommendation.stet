// An item to recommend, with the reason for it, and what makes one better than another.

must only panic explicitly

part proofs/recommendation

import ./numbering { Item }

// `base` orders have the items of `reason`, and `count` of those also have `counted_item()`. The
// reason is up to two of the cart's items, lowest number first. The share is the count over the
// base. `item` is what to offer. If it's a stand-in, `in_place_of` is the item that isn't on offer.
pub data Recommendation {
  item: Item,
  reason: List<Item>,
  count: Int,
  base: Int,
  in_place_of: Item? = none,
} where count >= 0 and base > 0

// Returns the item whose sales the count is of.
pub fn Recommendation.counted_item(self) -> Item {
  claim if @in_place_of is some(missing) { result == missing } else { result == @item }

  @in_place_of else @item
}

pub type Percent = Int where 0 <= it <= 100

internal spec fn has_higher_share(one: Recommendation, other: Recommendation) -> Bool {
  one.count * other.base > other.count * one.base
}

// This ranks different items, and also different reasons for the same item.
internal spec fn outranks(one: Recommendation, other: Recommendation) -> Bool {
  opaque

  has_higher_share(one, other) or (not has_higher_share(other, one) and wins_a_tie(one, other))
}

// A stand-in has its item's place. Its own number comes last, only so that no two items are level.
spec fn wins_a_tie(one: Recommendation, other: Recommendation) -> Bool {
  (-one.count, one.counted_item(), one.reason.size, one.reason, one.item)
    < (-other.count, other.counted_item(), other.reason.size, other.reason, other.item)
}

internal spec fn meets_least_share(candidate: Recommendation, least: Percent) -> Bool {
  opaque

  100 * candidate.count >= least * candidate.base
}

// The list is best first, and has no item twice.
internal spec fn is_ranked(list: [Recommendation]) -> Bool {
  every later in 0..list.size {
    every earlier in 0..later {
      outranks(list[earlier], list[later]) and list[earlier].item != list[later].item
    }
  }
}

// The list has the same item, with a reason that's at least as good.
internal spec fn can_match(list: [Recommendation], candidate: Recommendation) -> Bool {
  any each in list {
    each.item == candidate.item and not outranks(candidate, each)
  }
}

internal spec fn is_full_of_better(
  list: [Recommendation],
  limit: Int,
  candidate: Recommendation,
) -> Bool {
  list.size == limit and every each in list { outranks(each, candidate) }
}

internal inline fn is_better(one: Recommendation, other: Recommendation) -> Bool {
  claim never panics
  claim result == outranks(one, other)

  // Shares are cross-multiplied, so nothing is rounded.
  share = i128(one.count) * i128(other.base)
  other_share = i128(other.count) * i128(one.base)
  if share != other_share { return share > other_share }
  if one.count != other.count { return one.count > other.count }
  if one.counted_item() != other.counted_item() { return one.counted_item() < other.counted_item() }
  if one.reason.size != other.reason.size { return one.reason.size < other.reason.size }
  if one.reason != other.reason { return one.reason < other.reason }
  one.item < other.item
}

internal fn has_share(candidate: Recommendation, least: Percent) -> Bool {
  claim never panics
  claim result == meets_least_share(candidate, least)

  100 * i128(candidate.count) >= i128(least) * i128(candidate.base)
}

// Any lower count than the result, over `base`, has a lower share than `part` of `whole`. Only a
// forged index has a share over 1, and so a result that wouldn't fit.
internal fn count_at_share(part: Int, whole: Int, base: Int) -> u32 {
  require part >= 0, whole > 0, base >= 0
  claim never panics
  claim result * whole <= part * base

  u32(min(i128(part) * i128(base) / i128(whole), i128(u32.max_value())))
}
