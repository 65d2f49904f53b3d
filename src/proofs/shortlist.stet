// Shows that trimming a shortlist loses no offer that matters.
part of shortlist

proof fn firsts_are_least(sorted: [u64]) {
  require every i in 1..sorted.size { sorted[i - 1] <= sorted[i] }
  decreases sorted.size

  spec firsts = sorted.deduped_by(offer => high_half(offer))
  claim every first in firsts { sorted.has(first) and first <= sorted[sorted.size - 1] }
  claim every later in 0..firsts.size {
    every earlier in 0..later { high_half(firsts[earlier]) < high_half(firsts[later]) }
  }

  claim every offer in sorted {
    any first in firsts { first <= offer and high_half(first) == high_half(offer) }
  }

  if sorted.size > 0 { firsts_are_least(sorted[..sorted.size - 1]) }
}

// Each of the items that were at least as good as the cutoff still is.
proof fn leaders_stay_ahead(leaders: [Addition], cutoff: Addition, all: [Addition]) {
  require leaders.size > 0, are_leaders(leaders, cutoff), are_strictly_sorted(all)
  require every leader in leaders { can_match(all, leader) }
  claim leaders.size <= all.size and all[leaders.size - 1] <= cutoff

  ahead = all.find_where(offer => offer > cutoff) else all.size
  pigeonhole_in_range(leaders, leader => place_of_item(all, item_in(leader)), 0, ahead)
}
