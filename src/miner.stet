// Finds the popular closed sets, as a tree in which sets that begin alike share their nodes.
//
// This is the LCM algorithm of Uno, Kiyomi and Arimura. A path is extended by one commoner item at
// a time. If every order with the longer path also has a rarer item that the path passed over, then
// no closed set begins that way, and the branch is dropped. So each closed set is reached just
// once, and nothing that has been found needs to be looked up again.
//
// A path's orders are a list of places in the cells. Once few enough items can follow it, which is
// usually after its first, the rest of its branch is mined in a table of bits.
import parallel

import ./ceiling { Ceiling, Headroom, OverAllowance, OverCeiling, no_ceiling }
import ./cells { Cell, Place }
import ./dropped { Drops }
import ./findings { Findings }
import ./jobs { divide, starts_of }
import ./numbering { Item }
import ./orders { Orders }
import ./places { Places }
import ./ranking { Rank, RankedOrders, Threshold, ranked_orders }
import ./table { Branch, TableMiner, most_extensions }
import ./tails { Extension, Tails }
import ./tree { Tree }

// The items are mined in waves, so that only one wave's places are in memory. Each wave costs a
// search of all the cells.
const wave_count = 8

// A wave is divided into many jobs, so that a slow one doesn't leave cores idle.
const jobs_per_wave = 32
const least_job = 1000

// These only affect the speed, and let tests reach every path with few orders. The weight of a wave
// is its number of places.
internal data Tuning {
  widest_table: Size = most_extensions,
  least_wave: Int = 1_000_000,
  least_part: Size = 100_000,
}

// `items` is by rank.
internal data Mined { items: List<Item>, tree: Tree, drops: Drops }

internal fn mine(
  take orders: Orders,
  threshold: Threshold,
  tuning: Tuning = Tuning {},
  ceiling: Ceiling = no_ceiling,
) -> Mined fails OverCeiling {
  claim if succeeds { result.tree.threshold == threshold }

  (cells, items) = orders.into_parts()
  (popular, trees, drops) = match take cells {
    :narrow(narrow) => mine_cells(narrow, items, threshold, tuning, ceiling)
    :wide(wide) => mine_cells(wide, items, threshold, tuning, ceiling)
  }

  Mined { items: popular, tree: Tree.join(trees, threshold), drops }
}

// Returns the items by rank, a tree from each job with the rarest items' first, and the drops.
fn mine_cells<T: Cell>(
  take cells: List<T>,
  items: read List<Item>?,
  threshold: Threshold,
  tuning: Tuning,
  ceiling: Ceiling,
) -> (List<Item>, List<Tree>, Drops) fails OverCeiling {
  orders = ranked_orders(cells, items, threshold, tuning.least_part)
  starts = starts_of(orders.items.size, rank => orders.counts[rank])
  waves = divide(starts, 0, orders.items.size, wave_count, tuning.least_wave)
  var trees = List<Tree>(), drops = Drops.new(), headroom = Headroom.new(ceiling)
  for number in 1..waves.size {
    (first, end) = (waves[number - 1], waves[number])
    wave = Wave {
      orders,
      by_part: parallel.map(orders.parts, part => Places.find(orders.cells, part, first, end)),
      threshold: u32(threshold),
      widest_table: tuning.widest_table,
      cut: drops.cut,
    }

    bounds = divide(starts, first, end, jobs_per_wave, least_job)
    jobs = headroom.spend(bounds.size - 1, (job, allowance) => {
      var found = wave.mine_ranks(bounds[job], bounds[job + 1], allowance)
      found.nodes.reverse()
      ((Tree.new(found.nodes, threshold), take found.drops), found.allowance.set_count)
    })

    for (tree, more) in take jobs {
      trees.push(tree)
      drops.append(more)
    }
  }

  trees.reverse()
  (take orders.items, trees, drops)
}

// What a wave's jobs share. `by_part` has its items' places in each part of the orders. `cut` is
// the earlier waves', since there's no use in noting drops that they've given up.
type Wave<T: Cell> {
  orders: read RankedOrders<T>,
  by_part: List<Places>,
  threshold: u32,
  widest_table: Size,
  cut: Size?,
}

// Mines the branches of the ranks `first..end`, unless they have more sets than the allowance.
fn Wave.mine_ranks(self, first: Size, end: Size, allowance: Int) -> Findings fails OverAllowance {
  var places = List<Place>()
  places.reserve(@orders.counts[first..end].sum(count => Int(count)))
  for rank in first..end {
    for part in @by_part { places.extend(part.of(rank)) }
  }

  var miner = Miner {
    cells: @orders.cells,
    threshold: @threshold,
    widest_table: @widest_table,
    tails: Tails<T>.new(end),
    tables: TableMiner.new(end),
    found: Findings.new(places.size, allowance, @cut),
  }

  var start = 0
  for rank in first..end {
    miner.extend(u32(rank), places[start..], @orders.counts[rank])
    start += @orders.counts[rank]
  }

  take miner.found
}

type Miner<T: Cell> {
  cells: [T],
  threshold: u32,
  widest_table: Size,
  tails: Tails<T>,
  tables: TableMiner,
  found: Findings,
}

// Adds the branch in which `rank` follows the path, if any closed set begins that way. Its orders
// are at the first `count` of the places, and the rest are those that will be wanted next.
fn Miner.extend(edit self, rank: Rank, upcoming: [Place], count: u32) {
  places = upcoming[..count]
  if @found.drop_if_implied(@cells, rank, places) { return }

  extensions = @tails.gather(@cells, rank, upcoming, count, @threshold)
  @found.path.push(rank)
  if extensions.size > @widest_table {
    @extend_by_places(places, extensions)
  } else if not extensions.is_empty() {
    depth = @found.path.size - 1
    branch = Branch { cells: @cells, places, extensions, threshold: @threshold, depth }
    @tables.mine(edit @found, branch, @tails.cells())
  }

  @found.path.pop()
  @found.add_set(rank, count)
}

fn Miner.extend_by_places(edit self, places: [Place], extensions: [Extension]) {
  var next_places = @tails.places_of(extensions, places)

  // An item that's in every order here has all of the commoner ones below it.
  for extension in reverse extensions {
    if extension.count == places.size { @found.path.push(extension.rank) }
  }

  var start = 0
  for extension in extensions {
    if extension.count == places.size {
      @found.path.pop()
      @found.add(extension.rank, extension.count)
    } else {
      // The levels below only have places of commoner items, which this one is done with. Letting
      // those go keeps all the levels together within twice the cells, however deep they get.
      if start > next_places.size / 2 {
        next_places = next_places.split_off(start)
        start = 0
      }

      // allow(may-not-terminate): each call has fewer orders and a commoner item than the last.
      @extend(extension.rank, next_places[start..], extension.count)
    }

    start += extension.count
  }
}
