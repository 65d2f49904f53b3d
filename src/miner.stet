// Finds the popular closed sets, as a tree in which sets that begin alike share their nodes.
//
// This is the LCM algorithm of Uno, Kiyomi and Arimura. A path is extended by one commoner item at
// a time. If every order with the longer path also has a rarer item that the path passed over, then
// no closed set begins that way, and the branch is dropped. So each closed set is reached just
// once, and nothing that has been found needs to be looked up again.
//
// Near the root there are many orders, each with few of the items, and they're kept as rows of
// ranks. Once a branch is small enough, the rest of it is mined in a table of bits.
import parallel
import sorted/numbers

import ./columns { Columns, each_row }
import ./dropped { Drops }
import ./ranking { Rank, RankedOrders, Threshold, end_of_row }
import ./tails { Tail, Tails, tails_of_each_item }

// The work is divided into about this many jobs, so that a slow one doesn't leave cores idle.
const job_count = 256

// An item's tails are scattered over all the orders, so each is fetched this many tails early.
const prefetch_distance = 16

// A branch goes into a table if that takes under this many bits for each order of the threshold.
// On made-up orders, anything from 3,000 to 40,000 does about as well.
const default_table_bits = 8000

// A node stands for the items on the path to it, and `count` orders have all of those. They're a
// closed set unless a child has the same count. The nodes at depth 0 have one item each.
internal data MinedNode { depth: u32, rank: Rank, count: u32 }

// The nodes are depth first, with the rarest of any siblings first.
internal data Mined { nodes: List<MinedNode>, drops: Drops }

// `table_bits` only affects the speed.
internal fn mine(
  orders: RankedOrders,
  threshold: Threshold,
  table_bits: Size = default_table_bits,
) -> Mined {
  tails = tails_of_each_item(orders)
  jobs = parallel.map(divide_into_jobs(tails), ((first, end)) => {
    var miner = Miner { orders, threshold, table_bits, tallies: List.filled(end, u32(0)) }
    for rank in reverse first..end { miner.extend(u32(rank), orders.cells, tails.of(rank)) }
    Mined { nodes: take miner.nodes, drops: take miner.drops }
  })

  var nodes = List<MinedNode>(), drops = Drops.new()
  for job in reverse jobs {
    nodes.extend(job.nodes)
    drops.append(job.drops)
  }

  Mined { nodes, drops }
}

// Returns ranges of ranks that have about the same number of tails.
fn divide_into_jobs(tails: Tails) -> List<(Int, Int)> {
  var jobs = List<(Int, Int)>(), first = 0
  for end in 1..tails.starts.size {
    is_full = tails.starts[end] - tails.starts[first] > tails.all.size / job_count
    if is_full or end == tails.starts.size - 1 {
      jobs.push((first, end))
      first = end
    }
  }

  jobs
}

// An item that can come next on the path, in `count` orders. `place` is its position among the
// followers that were counted with it.
type Follower { rank: Rank, count: u32, place: u32 }

// Column 0 takes the items that aren't followers, which saves testing for them.
fn Follower.column(self) -> u32 { @place + 1 }

type Table { tails: [Tail], columns: Columns }

// `tallies` is scratch space, by rank. Each method leaves it all zeros.
type Miner {
  orders: read RankedOrders,
  threshold: Threshold,
  table_bits: Size,
  tallies: List<u32>,
  path: List<Rank> = [],
  nodes: List<MinedNode> = [],
  drops: Drops = Drops.new(),
}

// Adds the branch in which `rank` follows the path, if any closed set begins that way. There's a
// tail in `cells` for each order that has both.
fn Miner.extend(edit self, rank: Rank, cells: [u32], tails: [Tail]) {
  if @drop_if_implied(rank, tails) { return }

  depth = @path.size
  @add_node(rank, tails.size)
  followers = @popular_followers(cells, tails)
  if followers.size * tails.size < @table_bits * @threshold {
    @extend_in_table(cells, tails, followers)
  } else {
    @extend_in_rows(cells, tails, followers)
  }

  @path.truncate(depth)
}

fn Miner.extend_in_rows(edit self, cells: [u32], tails: [Tail], followers: [Follower]) {
  (next_cells, next_tails) = @project(cells, tails, followers)
  for follower in followers {
    if follower.count == tails.size {
      // Every order here has this item, so the remaining followers all go below it.
      @add_node(follower.rank, follower.count)
    } else {
      // allow(may-not-terminate): each call has fewer orders and a commoner item than the last.
      @extend(follower.rank, next_cells, next_tails.of(follower.place))
    }
  }
}

fn Miner.extend_in_table(edit self, cells: [u32], tails: [Tail], followers: [Follower]) {
  if followers.is_empty() { return }

  table = Table { tails, columns: @tabulate(cells, tails, followers) }
  @extend_by_columns(table, table.columns.every_row(), tails.size, followers)
}

// Does the work of `extend_in_rows` and `extend` in a table, where `count` of the rows are left.
simd fn Miner.extend_by_columns(
  edit self,
  table: Table,
  rows: [u64],
  count: Int,
  followers: [Follower],
) {
  var next_tails = List<Tail>(), next_followers = List<Follower>()
  for i, follower in followers {
    if follower.count == count {
      @add_node(follower.rank, count)
      continue
    }

    next_rows = table.columns.narrow(rows, follower.column())
    next_tails.clear()
    each_row(next_rows, row => next_tails.push(table.tails[row]))
    if @drop_if_implied(follower.rank, next_tails) { continue }

    next_followers.clear()
    for later in followers[i + 1..] {
      both = table.columns.count(next_rows, later.column())
      if both >= @threshold { next_followers.push(Follower { ..later, count: u32(both) }) }
    }

    depth = @path.size
    @add_node(follower.rank, follower.count)

    // allow(may-not-terminate): each call has fewer followers than the last.
    @extend_by_columns(table, next_rows, follower.count, next_followers)
    @path.truncate(depth)
  }
}

fn Miner.add_node(edit self, rank: Rank, count: Int) {
  @nodes.push(MinedNode { depth: u32(@path.size), rank, count: u32(count) })
  @path.push(rank)
}

// Drops the branch if all of its orders have some item that's rarer than `rank` and isn't on the
// path. Such an item would be in the first order, and most of those are ruled out by the second.
fn Miner.drop_if_implied(edit self, rank: Rank, tails: [Tail]) -> Bool {
  var on_path = 0
  for candidate in @orders.ranks_in(tails[0].order) {
    if candidate == rank { break }
    if @path.get(on_path) == candidate {
      on_path += 1
    } else if tails[1..].all(tail => has_rank(@orders.ranks_in(tail.order), candidate)) {
      @drops.add(@path, rank, candidate, @nodes.size)
      return true
    }
  }

  false
}

fn has_rank(falling: [Rank], rank: Rank) -> Bool {
  falling.get(falling.partition_point(other => other > rank)) == rank
}

// Returns the items that are in enough of the tails, rarest first.
fn Miner.popular_followers(edit self, cells: [u32], tails: [Tail]) -> List<Follower> {
  var seen = List<Rank>()
  for i, tail in tails {
    if tails.get(i + prefetch_distance) is some(later) { cells.prefetch(later.start) }

    var at = Int(tail.start)
    while cells[at] != end_of_row {
      if @tallies[cells[at]] == 0 { seen.push(cells[at]) }
      @tallies[cells[at]] += 1
      at += 1
    }
  }

  var ranks = seen.filter(rank => @tallies[rank] >= @threshold)
  numbers.sort_u32s(edit ranks)
  ranks.reverse()
  followers = List.filled_by(ranks.size, i => {
    Follower { rank: ranks[i], count: @tallies[ranks[i]], place: u32(i) }
  })

  for rank in seen { @tallies[rank] = 0 }
  followers
}

// Copies the tails into new rows that have only the followers, and lists each follower's tails.
fn Miner.project(
  edit self,
  cells: [u32],
  tails: [Tail],
  followers: [Follower],
) -> (List<u32>, Tails) {
  var next_cells = List<u32>()
  var next_tails = Tails.with_sizes(followers.map(follower => follower.count))

  // Here a follower's tally is one more than the place for its next tail.
  for i, follower in followers { @tallies[follower.rank] = u32(next_tails.starts[i] + 1) }
  for i, tail in tails {
    if tails.get(i + prefetch_distance) is some(later) { cells.prefetch(later.start) }

    row_start = next_cells.size
    var at = Int(tail.start)
    while cells[at] != end_of_row {
      edit place = @tallies[cells[at]]
      if place != 0 {
        next_cells.push(cells[at])
        next_tails.all[place - 1] = Tail { order: tail.order, start: u32(next_cells.size) }
        place += 1
      }

      at += 1
    }

    if next_cells.size > row_start { next_cells.push(end_of_row) }
  }

  for follower in followers { @tallies[follower.rank] = 0 }
  (next_cells, next_tails)
}

// Copies the tails into a table, with a row for each.
fn Miner.tabulate(edit self, cells: [u32], tails: [Tail], followers: [Follower]) -> Columns {
  var columns = Columns.new(followers.size + 1, tails.size)

  // Here a follower's tally is its column.
  for follower in followers { @tallies[follower.rank] = follower.column() }
  for row, tail in tails {
    var at = Int(tail.start)
    while cells[at] != end_of_row {
      columns.set(@tallies[cells[at]], row)
      at += 1
    }
  }

  for follower in followers { @tallies[follower.rank] = 0 }
  columns
}
