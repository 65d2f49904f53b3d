// Keeps the best few additions to a cart, when each item is offered with its one right count.
//
// That's so for shortcuts. No offer ever replaces another for the same item, as it may in a
// `Shortlist`. So the best can be kept in order, and the cutoff falls with each one that's offered.

must only panic explicitly

import ./addition { Addition, are_strictly_sorted, no_addition }

// Up to this many of the best are kept in order as they come. For a higher limit, all are kept.
const most_in_order = 32

// The best additions so far. One that's over `cutoff` can't be among them.
internal type Best {
  internal readonly limit: Size,
  additions: List<Addition>,
  internal readonly cutoff: Addition,
}
  claim @limit > 0
  claim if @limit > most_in_order {
    @cutoff == no_addition
  } else {
    @additions.size == @limit and @cutoff == @additions[@limit - 1] and are_in_order(@additions)
  }

spec fn are_in_order(list: [Addition]) -> Bool {
  every later in 0..list.size {
    every earlier in 0..later { list[earlier] < list[later] or list[later] == no_addition }
  }
}

internal spec fn Best.has(self, packed: Addition) -> Bool {
  opaque

  packed != no_addition and @additions.has(packed)
}

// An addition is kept, or else is too poor to matter.
internal spec fn Best.covers(self, packed: Addition) -> Bool { packed > @cutoff or @has(packed) }

internal fn Best.new(limit: Size) -> Best {
  require limit > 0
  claim never panics
  claim result.limit == limit and every packed: Addition { not result.has(packed) }

  additions = List.filled(if limit <= most_in_order { limit } else { 0 }, no_addition)
  Best { limit, additions, cutoff: no_addition }
}

// An addition that's offered again is still kept just once.
internal inline fn Best.offer(edit self, packed: Addition) {
  proved require packed != no_addition
  claim never panics
  claim @limit == old @limit and @covers(packed)
  claim every other: Addition { not @has(other) or other == packed or (old self).has(other) }
  claim every other: Addition { @covers(other) or not (old self).covers(other) }

  if @limit > most_in_order {
    @additions.push(packed)
  } else if not @additions.has(packed) {
    insert(edit @additions, packed)
    @cutoff = @additions[@limit - 1]
  }
}

// Puts an addition in its place, and drops the worst.
inline fn insert(edit list: [Addition], packed: Addition) {
  proved require list.size > 0 and are_in_order(list) and not list.has(packed)
  claim never panics
  claim are_in_order(list) and list[list.size - 1] <= (old list)[list.size - 1]
  claim every kept in list { kept == packed or (old list).has(kept) }
  claim every offered in old list {
    offered > list[list.size - 1] or offered == no_addition or list.has(offered)
  }

  claim packed > list[list.size - 1] or list.has(packed)

  spec before = list
  var worse = packed
  for at in 0..list.size {
    invariant worse == arriving(before, packed, at)
    invariant every i in 0..at { list[i] == min(before[i], arriving(before, packed, i)) }

    (list[at], worse) = (min(list[at], worse), max(list[at], worse))
  }
}

// What's on its way down the list when it comes to a place.
spec fn arriving(list: [Addition], packed: Addition, at: Int) -> Addition {
  if 0 < at <= list.size { max(packed, list[at - 1]) } else { packed }
}

// Returns the best first.
internal fn Best.finish(take self) -> List<Addition> {
  claim never panics
  claim terminates
  claim are_strictly_sorted(result) and result.size <= old @limit
  claim every packed in result { (old self).has(packed) }
  claim every packed: Addition {
    if (old self).covers(packed) {
      result.has(packed) or (result.size == old @limit and result[result.size - 1] < packed)
    }
  }

  spec before = self
  limit = @limit
  var list = take @additions
  if limit > most_in_order {
    list.sort()
    list.dedup()
  }

  prove are_in_order(list)
  prove every packed: Addition {
    before.has(packed) == (packed != no_addition and list.has(packed))
  }

  list.truncate(min(limit, list.find(no_addition) else list.size))
  list
}
