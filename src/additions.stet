// Lists what can be added to the empty cart, to each item and to each popular pair, best first.
import parallel
import sorted/numbers

import ./links { Follower }
import ./numbering { Item }
import ./ranking { Rank }
import ./shortlist { Suggestion }
import ./small_sets { SmallSets }

// The high half is the count with its bits flipped, and the low half is the item. So the best
// addition is the least number.
internal type Addition = u64

internal fn addition(item: Item, count: u32) -> Addition { (u64(~count) << 32) | u64(item) }

internal fn suggestion_for(packed: Addition) -> Suggestion {
  Suggestion { item: u32.wrap(packed), count: ~u32(packed >> 32) }
}

// A set is in `excess` more orders than the threshold. Its additions run from its `start` to the
// next one's.
internal data Listed { excess: u32, node: u32, start: u32 }

// `sets` ends with a spare one, for its `start`.
internal type AdditionLists { internal readonly sets: List<Listed>, all: List<Addition> }
  tested claim every set in 0..@sets.size - 1 {
    @all.slice(@sets[set].start, @sets[set + 1].start)?.is_sorted() == true
  }

internal inline fn AdditionLists.of(self, set: Size) -> [Addition] {
  @all[@sets[set].start..@sets[set + 1].start]
}

// Deals out the additions, each to the list of the set that `owners` has for it, and sorts them.
inline fn AdditionLists.new(
  sets: [Follower],
  threshold: Int,
  owners: [u32],
  addition_at: fn(Size) -> Addition,
) -> AdditionLists {
  var next = List.filled(sets.size, u32(0))
  for owner in owners { next[owner] += 1 }

  var starts: List<Int> = [0]
  starts.reserve(sets.size)
  for set in 0..sets.size {
    starts.push(starts[set] + next[set])
    next[set] = u32(starts[set])
  }

  var all = List.filled(owners.size, u64(0))
  for i, owner in owners {
    all[next[owner]] = addition_at(i)
    next[owner] += 1
  }

  parallel.parts(edit all, starts, (_, edit list) => {
    if list.size > 1 { numbers.sort_u64s(edit list) }
  })

  listed = List.filled_by(starts.size, i => {
    set = sets.get(i) else return Listed { excess: 0, node: 0, start: u32(starts[i]) }
    Listed { excess: u32(set.count - threshold), node: set.node, start: u32(starts[i]) }
  })

  AdditionLists { sets: listed, all }
}

internal fn best_sellers(sets: SmallSets, items: [Item]) -> List<Addition> {
  List.filled_by(items.size, rank => addition(items[rank], sets.singles[rank].count)).sorted()
}

// A pair is an addition to each of its two items.
internal fn AdditionLists.for_singles(
  sets: SmallSets,
  threshold: Int,
  items: [Item],
) -> AdditionLists {
  owners = List.filled_by(2 * sets.pairs.size, i => {
    pair = sets.pairs[i / 2]
    if i % 2 == 0 { pair.leader } else { pair.rank }
  })

  AdditionLists.new(sets.singles, threshold, owners, i => {
    pair = sets.pairs[i / 2]
    addition(items[if i % 2 == 0 { pair.rank } else { pair.leader }], pair.count)
  })
}

inline fn split(sets: SmallSets, i: Size) -> (Rank, Rank, Rank) {
  triple = sets.triples[i / 3]
  pair = sets.pairs[triple.leader]
  match i % 3 {
    0 => (pair.leader, pair.rank, triple.rank)
    1 => (pair.leader, triple.rank, pair.rank)
    else => (pair.rank, triple.rank, pair.leader)
  }
}

// A triple is an addition to each of its three pairs. Returns none if a forged tree lacks one.
internal fn AdditionLists.for_pairs(
  sets: SmallSets,
  threshold: Int,
  items: [Item],
) -> AdditionLists? {
  owners = parallel.filled_by(3 * sets.triples.size, i => {
    if i % 3 == 0 { return sets.triples[i / 3].leader }
    (a, b, _) = split(sets, i)
    u32(sets.partners.find(a, b, _ => {}) else sets.pairs.size)
  })

  if owners.has(u32(sets.pairs.size)) { return none }
  AdditionLists.new(
    sets.pairs,
    threshold,
    owners,
    i => addition(items[split(sets, i).2], sets.triples[i / 3].count),
  )
}
