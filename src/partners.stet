// Finds a popular pair's place among them all.

must only panic explicitly

import ./ranking { Rank }

// An item's partners are the commoner items that it's popular with, in rising ranks from
// `starts[rank]`. A pair is a place in `ranks`.
internal type Partners { internal readonly starts: List<u32>, internal readonly ranks: List<Rank> }
  claim are_partners(@starts, @ranks)

internal spec fn are_partners(starts: [u32], ranks: [Rank]) -> Bool {
  opaque

  starts.size > 0
    and (every start in starts { start <= ranks.size })
    and every rarer in 0..starts.size - 1 {
      starts[rarer] <= starts[rarer + 1]
        and every later in Int(starts[rarer])..Int(starts[rarer + 1]) {
          every earlier in Int(starts[rarer])..later { ranks[earlier] < ranks[later] }
        }
    }
}

internal fn Partners.new(take starts: List<u32>, take ranks: List<Rank>) -> Partners {
  proved require are_partners(starts, ranks)

  Partners { starts, ranks }
}

internal spec fn Partners.is_pair(self, pair: Int, rarer: Rank, commoner: Rank) -> Bool {
  rarer < @starts.size - 1
    and @starts[rarer] <= pair < @starts[Int(rarer) + 1]
    and pair < @ranks.size
    and @ranks[pair] == commoner
}

internal spec fn Partners.place_of(self, rarer: Rank, commoner: Rank) -> Int? {
  opaque

  claim if result is some(pair) { @is_pair(pair, rarer, commoner) }
  claim if result is none {
    every pair in 0..@ranks.size { not @is_pair(pair, rarer, commoner) }
  }

  for pair in 0..@ranks.size {
    invariant every earlier in 0..pair { not @is_pair(earlier, rarer, commoner) }

    if @is_pair(pair, rarer, commoner) { return pair }
  }

  none
}

// Calls `prefetch` early on, with the place that the pair is likeliest to be at.
internal inline fn Partners.find(self, rarer: Rank, commoner: Rank, prefetch: fn(Int)) -> Size? {
  proved require rarer < @starts.size - 1
  claim result == @place_of(rarer, commoner)

  start = Int(@starts[rarer])
  all = @ranks[start..@starts[Int(rarer) + 1]]

  // No more than `commoner` partners come before this one. It's often just that many, for a best
  // seller, or else it's among the last.
  proof rising_ranks_have_room(all)
  partners = all.first_items(Int(commoner) + 1)
  prefetch(start + partners.size - 1)
  if partners.last() == commoner { return start + partners.size - 1 }

  place = partners.partition_point(partner => partner < commoner)

  if partners.get(place) == commoner { start + place } else { none }
}

proof fn rising_ranks_have_room(ranks: [Rank]) {
  require every i in 1..ranks.size { ranks[i - 1] < ranks[i] }
  claim every i, rank in ranks { rank >= i }
}

internal inline fn Partners.prefetch(self, rarer: Rank) {
  proved require rarer < @starts.size - 1

  @ranks.prefetch(@starts[rarer])
  @ranks.prefetch(Int(@starts[Int(rarer) + 1]) - 1)
}
