// The miner's note of the branches that it drops, from which the tree's links are made.
//
// Drops can far outnumber the nodes, so only those within a cut are kept (src/cutting.stet).
import ./cutting { cut_for_room, longest_cut, longest_linked_set }
import ./ranking { Rank }

// The path is popular with `rank`, but the two have no node, because all of their orders also have
// `implied`, which is rarer than `rank` and isn't on the path. Those orders have `closed_size`
// items in common. Only a size that's within the cut has to be exact.
internal data Drop { path: List<Rank>, rank: Rank, implied: Rank, closed_size: u32 }

// `all` has each drop whose closed set has up to `cut` items. It's empty if `cut` is none.
internal type Drops { internal readonly all: List<Drop>, internal readonly cut: Size? }

internal fn Drops.new(cut: Size? = longest_linked_set) -> Drops { Drops { all: [], cut } }

// Lowers the cut until there are no more than `room` drops.
internal fn Drops.add(edit self, take drop: Drop, room: Int) {
  if drop.closed_size > longest_linked_set { @cut_to(longest_cut) }
  if @cut is some(cut) and drop.closed_size <= cut { @all.push(drop) }
  while @all.size > room {
    longest = @all.map(each => each.closed_size).max() else 0
    @cut_to(cut_for_room(longest))
  }
}

fn Drops.cut_to(edit self, cut: Size?) {
  if (cut else 0) >= (@cut else 0) { return }

  @cut = cut
  @all.retain(drop => drop.closed_size <= (cut else 0))
}

internal fn Drops.append(edit self, take more: Drops) {
  @cut_to(more.cut)
  more.cut_to(@cut)
  @all.append(take more.all)
}

// Returns the drops of the sets of up to `cut` items, in terms of new ranks.
internal fn Drops.within(self, cut: Size, new_ranks: [Rank]) -> Drops {
  require cut <= (@cut else 0)

  all = @all.filter_map(drop => {
    if drop.closed_size > cut { return none }
    Drop {
      path: drop.path.map(rank => new_ranks[rank]),
      rank: new_ranks[drop.rank],
      implied: new_ranks[drop.implied],
      closed_size: drop.closed_size,
    }
  })

  Drops { all, cut }
}
