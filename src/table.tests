import random

import ./cells { padding }
import ./cutting { longest_linked_set }
import ./findings { MinedNode }
import ./tails { Tails }

const top: Rank = 150

// Every row has `top`, and then a few of the commoner items, so that its table is tall, two words
// wide and mostly thin. Item 100 is never without 145, and item 3 is never without a rarer item
// than the top.
fn thin_rows() -> List<List<Rank>> {
  var rng = random.new(1)
  List.filled_by(6000, _ => {
    var row = List.filled_by(2, _ => u32(rng.below(top) / 3 * 3)) + [top]
    if rng.chance(0.5) { row.push(1) }
    if rng.chance(0.008) { row.extend([100, 4, 7, 139 + u32(rng.below(2)) * 3, 145]) }
    if row.has(3) { row.push(200) }
    row.extend(row.filter(rank => rank < top and rng.chance(0.5)).map(rank => rank / 3 * 3 + 2))
    Set.of(row).keys().sorted().reversed()
  })
}

// Returns the nodes below a path, depth first, straight from the rule that a path may not pass over
// an item that all of its rows have.
fn plain_nodes(rows: [List<Rank>], path: [Rank], threshold: Int) -> List<MinedNode> {
  var nodes = List<MinedNode>()
  for rank, with_it in by_extension(rows, path[path.size - 1]) {
    passes_over = with_it[0].any(other => {
      other > rank and not path.has(other) and with_it.all(row => row.has(other))
    })

    if with_it.size < threshold or passes_over { continue }
    nodes.push(MinedNode { depth: u32(path.size), rank, count: u32(with_it.size) })
    nodes.append(plain_nodes(with_it, path + [rank], threshold))
  }

  nodes
}

fn by_extension(rows: [List<Rank>], last: Rank) -> Map<Rank, List<List<Rank>>> {
  var groups = Map<Rank, List<List<Rank>>>()
  for rank in Set.of(rows.flatten()).keys().sorted().reversed() {
    if rank < last { groups[rank] = [] }
  }

  for row in rows {
    for rank in row {
      if edit groups.get(rank) is some(group) { group.push(row) }
    }
  }

  groups
}

test "a tall, wide and thin table gives the plain nodes" {
  rows = thin_rows()
  var cells = List<u32>(), places = List<Place>()
  for row in rows {
    places.push(u32(cells.size + row.count(rank => rank > top)))
    cells.extend(row.map(rank => rank + 1) + [0])
  }

  cells.grow_by(padding, 0)
  var tails = Tails<u32>.new(top + 1), tables = TableMiner.new(top + 1)
  var found = Findings.new(0, Int.max_value(), longest_linked_set)
  found.path.push(top)
  extensions = tails.gather(cells, top, places, places.size, 6)
  tables.mine(
    edit found,
    Branch { cells, places, extensions, threshold: 6, depth: 0 },
    tails.cells(),
  )

  thin = extensions.first_where(extension => extension.rank == 145) else panic("it's popular")
  expect extensions.size > 64 and is_worth_a_new_table(12, thin.count, 64)
  expect found.nodes.reversed() == plain_nodes(rows, [top], 6) and found.path == [top]
}
