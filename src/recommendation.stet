// An item to recommend, with the reason for it, and what makes one better than another.

must only panic explicitly

import ./numbering { Item }

// `base` orders have the items of `reason`, and `count` of those also have `item`. The reason is up
// to two of the cart's items, lowest number first. The share is the count over the base.
pub data Recommendation { item: Item, reason: List<Item>, count: Int, base: Int }

pub type Percent = Int where 0 <= it <= 100

// This ranks different items, and also different reasons for the same item.
internal fn is_better(one: Recommendation, other: Recommendation) -> Bool {
  // Shares are cross-multiplied, so nothing is rounded.
  share = i128(one.count) * i128(other.base)
  other_share = i128(other.count) * i128(one.base)
  if share != other_share { return share > other_share }
  if one.count != other.count { return one.count > other.count }
  if one.item != other.item { return one.item < other.item }
  if one.reason.size != other.reason.size { return one.reason.size < other.reason.size }
  one.reason < other.reason
}

internal fn has_share(candidate: Recommendation, least: Percent) -> Bool {
  100 * i128(candidate.count) >= i128(least) * i128(candidate.base)
}

// Any lower count than the result, over `base`, has a lower share than `part` of `whole`. Only a
// forged index has a share over 1, and so a result that wouldn't fit.
internal fn count_at_share(part: Int, whole: Int, base: Int) -> u32 {
  require part >= 0, whole > 0, base >= 0

  u32(min(i128(part) * i128(base) / i128(whole), i128(u32.max_value())))
}
