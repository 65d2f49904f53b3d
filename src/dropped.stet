// The miner's note of the branches that it drops, from which the tree's links are made.
//
// A closed set of n items has about n^2 / 2 drops, so they can far outnumber the nodes. Those of
// the longest sets are the first to be given up.
import ./ranking { Rank }

// Sets of more than this many items never have links.
internal const longest_linked_set = 64

// The miner counts each drop's items as far as the cut. So a tree that has to be cut is cut well
// under the longest, which keeps that quick.
const longest_cut = 24

// If even sets this short would cost too much, a tree goes without shortcuts.
const shortest_cut = 6

// Where sets this short have too many drops, the threshold is very low. To cut lower would take
// several times the memory that a search does.
const shortest_cut_for_room = 9

const spare_drops = 4096

// The path is popular with `rank`, but the two have no node, because all of their orders also have
// `implied`, which is rarer than `rank` and isn't on the path. Those orders have `closed_size`
// items in common. Only a size that's within the cut has to be exact.
internal data Drop { path: List<Rank>, rank: Rank, implied: Rank, closed_size: u32 }

// `all` has each drop whose closed set has up to `cut` items. It's empty if `cut` is none.
internal type Drops { internal readonly all: List<Drop>, internal readonly cut: Size? }

internal fn Drops.new(cut: Size? = longest_linked_set) -> Drops { Drops { all: [], cut } }

// Returns the next cut to try, when linking the sets of up to `size` items costs too much.
internal fn cut_under(size: Size, shortest: Size = shortest_cut) -> Size? {
  claim if result is some(cut) { cut < size }

  if size > shortest { max(min(size * 3 / 4, longest_cut), shortest) } else { none }
}

// Returns the first cut to try, for a tree that can't have shortcuts as it is.
internal fn Drops.first_cut(self, tree_height: Size) -> Size? {
  if tree_height > try @cut { @cut } else { cut_under(tree_height) }
}

// `room` is about how many drops the work that they came from is worth.
internal fn Drops.add(edit self, take drop: Drop, room: Size) {
  if drop.closed_size > longest_linked_set { @cut_to(longest_cut) }
  if @cut is some(cut) and drop.closed_size <= cut { @all.push(drop) }
  while @all.size > room + spare_drops {
    longest = @all.map(each => each.closed_size).max() else 0
    @cut_to(cut_under(longest, shortest_cut_for_room))
  }
}

fn Drops.cut_to(edit self, cut: Size?) {
  if (cut else 0) >= (@cut else 0) { return }

  @cut = cut
  @all.retain(drop => drop.closed_size <= (cut else 0))
}

internal fn Drops.append(edit self, take more: Drops) {
  @cut_to(more.cut)
  more.cut_to(@cut)
  @all.append(take more.all)
}

// Returns the drops of the sets of up to `cut` items, in terms of new ranks.
internal fn Drops.within(self, cut: Size, new_ranks: [Rank]) -> Drops {
  require cut <= (@cut else 0)

  all = @all.filter_map(drop => {
    if drop.closed_size > cut { return none }
    Drop {
      path: drop.path.map(rank => new_ranks[rank]),
      rank: new_ranks[drop.rank],
      implied: new_ranks[drop.implied],
      closed_size: drop.closed_size,
    }
  })

  Drops { all, cut }
}
