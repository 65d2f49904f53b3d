// Keeps the best few additions to a cart, where each item is offered just once.
import ./addition { Addition }

// Up to this many of the best are kept in order as they come. For a higher limit, all are kept.
const most_in_order = 32

// The best additions so far. One that's over `cutoff` can't be among them.
internal type Best { limit: Size, additions: List<Addition>, internal readonly cutoff: Addition }

// This stands for a count of 0, so no popular addition is like it.
const no_addition = u64.max_value()

internal fn Best.new(limit: Size) -> Best {
  require limit > 0

  additions = List.filled(if limit <= most_in_order { limit } else { 0 }, no_addition)
  Best { limit, additions, cutoff: no_addition }
}

internal inline fn Best.offer(edit self, packed: Addition) {
  if @limit > most_in_order {
    @additions.push(packed)
    return
  }

  var worse = packed
  for edit kept in @additions { (kept, worse) = (min(kept, worse), max(kept, worse)) }
  @cutoff = @additions[@limit - 1]
}

// Returns the best first.
internal fn Best.finish(take self) -> List<Addition> {
  if @limit > most_in_order { @additions.sort() }
  @additions.truncate(min(@limit, @additions.count(packed => packed != no_addition)))
  take @additions
}
