import ./cutting { room_for_drops }

fn drops_of(sizes: [(u32, Size)], node_count: Size) -> Drops {
  room = room_for_drops(node_count, 0)
  var drops = Drops.new()
  for (closed_size, times) in sizes {
    for _ in 0..times {
      drops.add(Drop { path: [], rank: 0, implied: 1, closed_size }, room)
    }
  }

  drops
}

test "the drops of a very long set aren't kept, and take no room from the others" {
  expect drops_of([(64, 3)], 0).cut == 64

  drops = drops_of([(64, 1), (65, 10_000), (24, 3), (25, 1)], 0)
  expect drops.cut == 24 and drops.all.size == 3
}

test "when room runs out, the longest sets' drops go first" {
  drops = drops_of([(15, 10), (20, 5000), (16, 10), (3, 10)], 0)
  expect drops.cut == 15 and drops.all.size == 20
  expect drops_of([(15, 10), (20, 5000)], 1000).all.size == 5010
}

test "none are kept if short sets have no room" {
  drops = drops_of([(each(2, 9), 5000), (2, 1)], 0)
  expect drops.cut is none and drops.all.is_empty()
}

test "joined drops have the lower cut" {
  (cut_short, whole) = (drops_of([(20, 5000), (4, 1)], 0), drops_of([(15, 2), (16, 5)], 0))
  var (drops, more) = each((cut_short, whole), (whole, cut_short))
  drops.append(more)
  expect drops.cut == 15 and drops.all.size == 3
}
