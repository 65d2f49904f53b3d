// Collects the nodes and the drops that one of the miner's jobs finds.
import ./ceiling { Allowance, OverAllowance }
import ./cells { Cell, Place }
import ./cutting { room_for_drops }
import ./dropped { Drop, Drops }
import ./implied { closed_size, implied_item }
import ./ranking { Rank }

// A node stands for the items on the path to it, and `count` orders have all of those. They're a
// closed set unless a child has the same count. The nodes at depth 0 have one item each.
internal data MinedNode { depth: u32, rank: Rank, count: u32 }

// `path` is rarest first. A node is added after all that's below it, and after its commoner
// siblings, so `nodes` is depth first when it's read backward.
internal data Findings {
  place_count: Size,
  allowance: Allowance,
  path: List<Rank>,
  nodes: List<MinedNode>,
  drops: Drops,
}

// Starts a job whose items have this many places in the orders.
internal fn Findings.new(place_count: Size, allowance: Int, cut: Size?) -> Findings {
  Findings {
    place_count,
    allowance: Allowance.new(allowance),
    path: [],
    nodes: [],
    drops: Drops.new(cut),
  }
}

// Adds a node below the path.
internal inline fn Findings.add(edit self, rank: Rank, count: u32) {
  @nodes.push(MinedNode { depth: u32(@path.size), rank, count })
}

// The same, for an item that isn't in all of the path's orders. Each such node begins one closed
// set, which ends where its count does.
internal inline fn Findings.add_set(edit self, rank: Rank, count: u32) fails OverAllowance {
  @allowance.count_set()
  @add(rank, count)
}

// Drops the branch in which `rank` follows the path, if all of its orders have some item that's
// rarer than `rank` and isn't on the path. `places` has the cell with `rank` in each of them.
internal fn Findings.drop_if_implied<T: Cell>(
  edit self,
  cells: [T],
  rank: Rank,
  places: [Place],
) -> Bool {
  implied = implied_item(cells, places, @path) else return false
  if @drops.cut is some(cut) {
    drop = Drop { path: @path, rank, implied, closed_size: closed_size(cells, places, @path, cut) }
    @drops.add(drop, room_for_drops(@nodes.size, @place_count))
  }

  true
}
