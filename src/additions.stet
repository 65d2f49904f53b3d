// Lists what can be added to the empty cart, to each item and to each popular pair, best first.
import sorted/numbers

import ./jobs { each_job, starts_of }
import ./numbering { Item }
import ./ranking { Rank }
import ./shortlist { Suggestion }
import ./small_sets { SmallSet, SmallSets }

// The high half is the count with its bits flipped, and the low half is the item. So the best
// addition is the least number.
internal type Addition = u64

internal fn addition(item: Item, count: u32) -> Addition { (u64(~count) << 32) | u64(item) }

internal fn suggestion_for(packed: Addition) -> Suggestion {
  Suggestion { item: u32.wrap(packed), count: ~u32(packed >> 32) }
}

// A set is in `excess` more orders than the threshold. Its additions run from its `start` to the
// next one's.
internal data Listed { excess: u32, node: u32, start: u32 }

// `sets` ends with a spare one, for its `start`.
internal type AdditionLists { internal readonly sets: List<Listed>, all: List<Addition> }
  tested claim every set in 0..@sets.size - 1 {
    @all.slice(@sets[set].start, @sets[set + 1].start)?.is_sorted() == true
  }

internal inline fn AdditionLists.of(self, set: Size) -> [Addition] {
  @all[@sets[set].start..@sets[set + 1].start]
}

// Sorts the lists, which begin at `starts` and are one for each set.
fn AdditionLists.new(
  sets: [SmallSet],
  threshold: Int,
  starts: [Int],
  take all: List<Addition>,
) -> AdditionLists {
  require starts.size == sets.size + 1

  _ = each_job(edit all, starts, (first, end, edit part) => {
    for set in first..end {
      edit list = part[starts[set] - starts[first]..starts[set + 1] - starts[first]]
      if list.size > 1 { numbers.sort_u64s(edit list) }
    }
  })

  listed = List.filled_by(starts.size, i => {
    set = sets.get(i) else return Listed { excess: 0, node: 0, start: u32(starts[i]) }
    Listed { excess: u32(set.count - threshold), node: set.node, start: u32(starts[i]) }
  })

  AdditionLists { sets: listed, all }
}

internal fn best_sellers(sets: SmallSets, items: [Item]) -> List<Addition> {
  List.filled_by(items.size, rank => addition(items[rank], sets.singles[rank].count)).sorted()
}

// A pair is an addition to each of its two items.
internal fn AdditionLists.for_singles(sets: SmallSets, items: [Item]) -> AdditionLists {
  var sizes =
    List.filled_by(items.size, rank => sets.pair_starts[rank + 1] - sets.pair_starts[rank])
  for pair in sets.pairs { sizes[pair.rank] += 1 }

  starts = starts_of(items.size, rank => sizes[rank])
  var all = List.filled(starts[items.size], u64(0)), next = starts.map(start => u32(start))
  for rank, item in items {
    for pair in sets.pairs[sets.pair_starts[rank]..sets.pair_starts[rank + 1]] {
      put(edit all, edit next[rank], addition(items[pair.rank], pair.count))
      put(edit all, edit next[pair.rank], addition(item, pair.count))
    }
  }

  AdditionLists.new(sets.singles, sets.threshold, starts, all)
}

inline fn put(edit all: [Addition], edit next: u32, packed: Addition) {
  all[next] = packed
  next += 1
}

// A triple as its middle item sees it: the rarest item, added to a pair with `partner`.
data Visitor { partner: Rank = 0, item: Item = 0, count: u32 = 0 }

// Returns the triples grouped by their middle item, and where each group starts.
fn visitors_by_rank(sets: SmallSets, items: [Item]) -> (List<Visitor>, List<Int>) {
  var sizes = List.filled(items.size, u32(0))
  for triple in sets.triples { sizes[sets.pairs[triple.pair].rank] += 1 }

  starts = starts_of(items.size, rank => sizes[rank])
  var visitors = List.filled(sets.triples.size, Visitor {}), next = starts.map(start => u32(start))
  for rank, item in items {
    for triple in sets.triples[sets.triple_starts[rank]..sets.triple_starts[rank + 1]] {
      edit place = next[sets.pairs[triple.pair].rank]
      visitors[place] = Visitor { partner: triple.rank, item, count: triple.count }
      place += 1
    }
  }

  (visitors, starts)
}

// A triple is an addition to each of its three pairs. Two of those are its rarest item's, and the
// other is its middle item's. Returns none if a forged tree lacks one of them.
internal fn AdditionLists.for_pairs(sets: SmallSets, items: [Item]) -> AdditionLists? {
  (visitors, visitor_starts) = visitors_by_rank(sets, items)
  starts = starts_of(items.size, rank => {
    2 * (sets.triple_starts[rank + 1] - sets.triple_starts[rank])
      + (visitor_starts[rank + 1] - visitor_starts[rank])
  })

  var all = List.filled(starts[items.size], u64(0))
  jobs = each_job(edit all, starts, (first, end, edit part) => {
    var filler = Filler { sets, items, places: List.filled(end, u32(0)) }
    for rank in first..end {
      edit own = part[starts[rank] - starts[first]..starts[rank + 1] - starts[first]]
      guests = visitors[visitor_starts[rank]..visitor_starts[rank + 1]]
      if not filler.fill(edit own, starts[rank], rank, guests) { return none }
    }

    some(take filler.starts)
  })

  var pair_starts = List<Int>()
  for job in jobs { pair_starts.extend(try job) }
  pair_starts.push(all.size)
  AdditionLists.new(sets.pairs, sets.threshold, pair_starts, all)
}

// `places` has, by rank, a partner's place among the pairs of the item that's being filled in.
type Filler {
  sets: read SmallSets,
  items: [Item],
  places: List<u32>,
  next: List<u32> = [],
  starts: List<Int> = [],
}

// Fills in the lists of one item's pairs, which start at `start` among all the lists. Returns false
// if a triple's pair is missing.
fn Filler.fill(
  edit self,
  edit lists: [Addition],
  start: Int,
  rank: Size,
  visitors: [Visitor],
) -> Bool {
  first_pair = @sets.pair_starts[rank]
  pairs = @sets.pairs[first_pair..@sets.pair_starts[rank + 1]]
  triples = @sets.triples[@sets.triple_starts[rank]..@sets.triple_starts[rank + 1]]
  for place, pair in pairs { @places[pair.rank] = u32(place) }

  @next.clear()
  @next.grow_by(pairs.size, 0)
  for triple in triples {
    if pairs.get(@places[triple.rank])?.rank != triple.rank { return false }
    @next[triple.pair - first_pair] += 1
    @next[@places[triple.rank]] += 1
  }

  for visitor in visitors {
    if pairs.get(@places[visitor.partner])?.rank != visitor.partner { return false }
    @next[@places[visitor.partner]] += 1
  }

  var total = u32(0)
  for edit next in @next {
    @starts.push(start + total)
    total += replace(edit next, total)
  }

  for triple in triples {
    place = triple.pair - first_pair
    put(edit lists, edit @next[place], addition(@items[triple.rank], triple.count))
    middle = addition(@items[pairs[place].rank], triple.count)
    put(edit lists, edit @next[@places[triple.rank]], middle)
  }

  for visitor in visitors {
    put(edit lists, edit @next[@places[visitor.partner]], addition(visitor.item, visitor.count))
  }

  true
}
