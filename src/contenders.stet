// Keeps the best few recommendations, each with the best reason that it was offered with.

must only panic explicitly

part proofs/contenders

import ./numbering { Item }
import ./recommendation {
  Recommendation, can_match, is_an_order, is_better, is_full_of_better, is_ranked, outranks,
}

// The first `kept` offers were left by the last trim. They're best first, and for different items.
internal type Contenders { internal readonly limit: Size, offers: List<Recommendation>, kept: Size }
  claim @limit > 0 and @kept <= @limit
  claim @kept <= @offers.size and is_ranked(@offers[..@kept])

internal spec fn Contenders.has(self, candidate: Recommendation) -> Bool {
  opaque

  @offers.has(candidate)
}

// Offering a candidate would make no difference.
internal spec fn Contenders.covers(self, candidate: Recommendation) -> Bool {
  opaque

  can_match(@offers, candidate) or is_full_of_better(@offers[..@kept], @limit, candidate)
}

internal fn Contenders.new(limit: Size) -> Contenders {
  require limit > 0
  claim never panics
  claim result.limit == limit and every candidate: Recommendation { not result.has(candidate) }

  Contenders { limit, offers: [], kept: 0 }
}

// Returns the worst of the `limit` best, once that many are known.
internal fn Contenders.last_place(self) -> read Recommendation? {
  claim never panics
  claim if result is some(last) {
    every candidate: Recommendation { @covers(candidate) or not outranks(last, candidate) }
  }

  if @kept == @limit { @offers[@limit - 1] } else { none }
}

// Returns true if `limit` items are known to be better.
internal fn Contenders.shut_out(self, candidate: Recommendation) -> Bool {
  claim never panics
  claim if result {
    @covers(candidate)
      and every other: Recommendation { @covers(other) or not outranks(candidate, other) }
  }

  proof if @last_place() is some(last) {
    prove every other: Recommendation {
      outranks(last, other) or not (outranks(last, candidate) and outranks(candidate, other))
    } by {
      is_an_order(last, other, candidate)
    }
  }

  @last_place() is some(last) and is_better(last, candidate)
}

// Repeats are weeded out whenever they may have doubled the list, so that it takes memory in
// proportion to the answer, whatever the limit and however many reasons there are.
internal fn Contenders.offer(edit self, take candidate: Recommendation) {
  claim never panics
  claim terminates
  claim @limit == old @limit and @covers(old candidate)
  claim every other: Recommendation {
    not @has(other) or other == old candidate or (old self).has(other)
  }

  claim every other: Recommendation { @covers(other) or not (old self).covers(other) }

  @offers.push(candidate)
  if @offers.size > 2 * @kept { @trim() }
}

fn Contenders.trim(edit self) {
  claim never panics
  claim terminates
  claim @limit == old @limit and @kept == @offers.size
  claim every other: Recommendation { not @has(other) or (old self).has(other) }
  claim every other: Recommendation { @covers(other) or not (old self).covers(other) }

  spec before = self
  keep_the_best_for_each_item(edit @offers)
  spec all = @offers
  @offers.truncate(@limit)
  @kept = @offers.size
  prove every other: Recommendation { @covers(other) or not before.covers(other) } by {
    trimming_keeps_cover(before.offers, before.kept, all, @limit, other)
  }
}

fn keep_the_best_for_each_item(edit offers: List<Recommendation>) {
  claim never panics
  claim terminates
  claim is_ranked(offers)
  claim every kept in offers { (old offers).has(kept) }
  claim every offer in old offers { can_match(offers, offer) }

  proof can_be_sorted(offers)
  offers.sort_with(is_better)
  offers = first_for_each_item(offers)
}

fn first_for_each_item(offers: [Recommendation]) -> List<Recommendation> {
  proved require offers.sorted((one, other) => outranks(one, other))
  claim never panics
  claim terminates
  claim is_ranked(result)
  claim every first in result { offers.has(first) }
  claim every offer in offers { can_match(result, offer) }

  var seen = Set<Item>(), firsts = List<Recommendation>()
  seen.reserve(offers.size)
  firsts.reserve(offers.size)
  for at, offer in offers {
    invariant is_ranked(firsts) and every first in firsts { offers[..at].has(first) }
    invariant every item: Item {
      seen.has(item) == any first in firsts { first.item == item }
    }

    invariant every done in 0..at { can_match(firsts, offers[done]) }

    prove every first in firsts {
      not outranks(offer, first) and (first.item == offer.item or outranks(first, offer))
    } by {
      is_an_order(first, offer, offer)
    }

    proof is_an_order(offer, offer, offer)
    if seen.add(offer.item) { firsts.push(offer) }
  }

  firsts
}

// Returns the best first.
internal fn Contenders.finish(take self) -> List<Recommendation> {
  claim never panics
  claim terminates
  claim result.size <= old @limit and is_ranked(result)
  claim every each in result { (old self).has(each) }
  claim every other: Recommendation {
    if (old self).covers(other) {
      can_match(result, other) or is_full_of_better(result, old @limit, other)
    }
  }

  @trim()
  take @offers
}
