// Shows that trimming the contenders loses no offer that matters.
part of contenders

proof fn can_be_sorted(offers: [Recommendation]) {
  claim is_strict_weak_order(offers, (one, other) => outranks(one, other))
}

// Those that come before a place in the list outrank all that's no better than what's there.
proof fn earlier_ones_outrank(list: [Recommendation], place: Int, candidate: Recommendation) {
  require is_ranked(list), 0 <= place < list.size
  claim if outranks(list[place], candidate) or not outranks(candidate, list[place]) {
    every earlier in 0..place { outranks(list[earlier], candidate) }
  }
}

proof fn trimming_keeps_cover(
  offers: [Recommendation],
  kept: Int,
  all: [Recommendation],
  limit: Int,
  candidate: Recommendation,
) {
  require limit > 0, 0 <= kept <= offers.size, is_ranked(offers[..kept]), is_ranked(all)
  require every offer in offers { can_match(all, offer) }

  spec top = all[..min(limit, all.size)]
  claim if can_match(offers, candidate) or is_full_of_better(offers[..kept], limit, candidate) {
    can_match(top, candidate) or is_full_of_better(top, limit, candidate)
  }

  if offers.first_where(each => each.item == candidate.item and not outranks(candidate, each))
      is some(offer) {
    place = place_of_match(all, offer)
    is_an_order(candidate, offer, all[place])
    earlier_ones_outrank(all, place, candidate)
  } else if is_full_of_better(offers[..kept], limit, candidate) {
    leaders_stay_ahead(offers[..kept], all, candidate)
  }
}

spec fn place_of_match(list: [Recommendation], offer: Recommendation) -> Int {
  opaque

  claim if can_match(list, offer) {
    0 <= result < list.size
      and list[result].item == offer.item
      and not outranks(offer, list[result])
  }

  list.find_where(each => each.item == offer.item and not outranks(offer, each)) else -1
}

// Each of the items that outranked a candidate still does, so there are at least as many.
proof fn leaders_stay_ahead(
  leaders: [Recommendation],
  all: [Recommendation],
  candidate: Recommendation,
) {
  require is_ranked(leaders), is_ranked(all)
  require every leader in leaders { outranks(leader, candidate) and can_match(all, leader) }
  claim leaders.size <= all.size and every at in 0..leaders.size { outranks(all[at], candidate) }

  ahead = all.find_where(each => not outranks(each, candidate)) else all.size
  prove every leader in leaders { 0 <= place_of_match(all, leader) < ahead } by {
    is_an_order(leader, all[place_of_match(all, leader)], candidate)
    earlier_ones_outrank(all, place_of_match(all, leader), candidate)
  }

  pigeonhole_in_range(leaders, leader => place_of_match(all, leader), 0, ahead)
}

internal proof fn Contenders.covers_worse_reasons(
  self,
  better: Recommendation,
  worse: Recommendation,
) {
  require better.item == worse.item, not outranks(worse, better), @covers(better)
  claim @covers(worse)

  prove every each in @offers {
    (outranks(better, each) or not outranks(worse, each))
      and (outranks(each, worse) or not outranks(each, better))
  }
}
