// The miner's note of the branches that it drops, from which the tree's links are made.
import ./ranking { Rank }

// Links only make a search faster, so an index goes without them if they'd cost more than its tree.
// That happens at very low thresholds, and when very many items always come together.
internal const longest_linked_path = 64
const spare_drops = 4096

// The path is popular with `rank`, but the two have no node, because all of their orders also have
// `implied`, which is rarer than `rank` and isn't on the path.
internal data Drop { path: List<Rank>, rank: Rank, implied: Rank }

// `all` is none once there are too many to keep.
internal type Drops { internal readonly all: List<Drop>? }

internal fn Drops.new() -> Drops { Drops { all: [] } }

// `node_count` is the number of nodes that have been mined along with these drops.
internal fn Drops.add(edit self, path: [Rank], rank: Rank, implied: Rank, node_count: Size) {
  edit all = @all else return
  if path.size < longest_linked_path and all.size < node_count + spare_drops {
    all.push(Drop { path, rank, implied })
  } else {
    @all = none
  }
}

internal fn Drops.append(edit self, take more: Drops) {
  edit all = @all else return
  match take more.all {
    some(drops) => all.append(drops)
    none => @all = none
  }
}
