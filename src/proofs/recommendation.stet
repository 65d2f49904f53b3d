// Shows that recommendations are ranked in a consistent order.
part of recommendation

internal proof fn is_an_order(a: Recommendation, b: Recommendation, c: Recommendation) {
  claim not (outranks(a, b) and outranks(b, a))
  claim not outranks(a, c) or outranks(a, b) or outranks(b, c)
  claim a.item == b.item or outranks(a, b) or outranks(b, a)

  // Only the shares need an argument, since the ties are broken as a tuple's are.
  shares_are_ordered(a, b, c)
}

proof fn shares_are_ordered(a: Recommendation, b: Recommendation, c: Recommendation) {
  claim not has_higher_share(a, c) or has_higher_share(a, b) or has_higher_share(b, c)

  // Each comparison is scaled by the third base, and then the middle one cancels.
  if not has_higher_share(a, b) and not has_higher_share(b, c) {
    mul_monotonic(a.count * b.base, b.count * a.base, c.base)
    mul_monotonic(b.count * c.base, c.count * b.base, a.base)
    prove a.count * c.base * b.base <= c.count * a.base * b.base
  }
}

// So one reason's recommendations are in the same order as its suggestions.
internal proof fn same_base_ranks_by_count(one: Recommendation, other: Recommendation) {
  claim if one.base == other.base
      and (-one.count, one.counted_item()) < (-other.count, other.counted_item()) {
    outranks(one, other)
  }
}

// A list that's as long as all of the items that it could have has every one of them.
internal proof fn has_room_for_all(list: [Recommendation], items: [Item], other: Recommendation) {
  require is_ranked(list), every each in list { items.has(each.item) }
  require items.has(other.item)
  claim can_match(list, other) or not is_full_of_better(list, items.size, other)

  pigeonhole(list, each => each.item, items)
}
