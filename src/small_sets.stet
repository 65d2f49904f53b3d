// Lists the popular sets of one, two and three items, by following the tree and its links.
import ./jobs { each_job }
import ./links { Follower, Links }
import ./ranking { Rank }
import ./tree { Tree, root }

// A closed set of n items has about n^3 / 6 small sets in it, so they can far outnumber the nodes.
// They're only listed if there are no more than this many.
const sets_per_node = 2
const spare_sets = 4096

// The lists of additions have up to three entries for each set, at 32-bit positions.
const most_sets = 1 << 30

const sets_per_chunk = 10_000

// A set whose commonest item is `rank`, and whose commonest stored superset is at `node`.
internal data SmallSet { rank: Rank = 0, count: u32 = 0, node: u32 = 0 }

// `pair` is the place of the set's two rarest items among the pairs.
internal data Triple { pair: u32 = 0, rank: Rank = 0, count: u32 = 0 }

// `singles` is by rank. Pairs and triples are grouped by their rarest item, and the starts are by
// its rank. An item's pairs are in rising ranks.
internal data SmallSets {
  threshold: Int,
  singles: List<SmallSet>,
  pairs: List<SmallSet>,
  pair_starts: List<Int>,
  triples: List<Triple>,
  triple_starts: List<Int>,
}

// Returns none if there are too many, or if a forged tree lacks an item.
internal fn SmallSets.of(tree: Tree, links: Links, item_count: Size) -> SmallSets? {
  budget = min(sets_per_node * tree.size() + spare_sets, most_sets)
  if tree.size() > most_sets { return none }

  var singles = List.filled(item_count, SmallSet {})
  each_follower(links, tree, root, (rank, node) => { singles[rank] = small_set(tree, rank, node) })
  if singles.any(single => single.node == root) { return none }

  pair_starts = try follower_starts(tree, links, singles, budget)
  var pairs = List.filled(pair_starts[item_count], SmallSet {})
  _ = each_job(edit pairs, pair_starts, (first, end, edit part) => {
    var size = 0
    for single in singles[first..end] {
      start = size
      each_follower(links, tree, single.node, (rank, node) => {
        part[size] = small_set(tree, rank, node)
        size += 1
      })

      part[start..size].reverse()
      if not part[start..size].is_sorted_by(pair => pair.rank) {
        part[start..size].sort_by(pair => pair.rank)
      }
    }
  })

  starts_by_pair = try follower_starts(tree, links, pairs, budget - pairs.size)
  var triples = List.filled(starts_by_pair[pairs.size], Triple {})
  _ = each_job(edit triples, starts_by_pair, (first, end, edit part) => {
    var size = 0
    for pair in first..end {
      each_follower(links, tree, pairs[pair].node, (rank, node) => {
        part[size] = Triple { pair: u32(pair), rank, count: u32(tree.count(node)) }
        size += 1
      })
    }
  })

  triple_starts = pair_starts.map(pair => starts_by_pair[pair])
  SmallSets { threshold: tree.threshold, singles, pairs, pair_starts, triples, triple_starts }
}

inline fn small_set(tree: Tree, rank: Rank, node: Size) -> SmallSet {
  SmallSet { rank, count: u32(tree.count(node)), node: u32(node) }
}

// Returns where each set's followers would start in one list, unless that's longer than `budget`.
fn follower_starts(tree: Tree, links: Links, sets: [SmallSet], budget: Int) -> List<Int>? {
  var starts = List.filled(sets.size + 1, 0)
  starts[1..].parallel_chunks(sets_per_chunk, (first, edit sizes) => {
    var total = 0
    for i, set in sets[first..first + sizes.size] {
      sizes[i] = links.follower_count(tree, set.node)
      total += sizes[i]
      if total > budget { break }
    }
  })

  for i in 1..starts.size { starts[i] += starts[i - 1] }
  if starts[sets.size] <= budget { starts } else { none }
}

inline fn each_follower(links: Links, tree: Tree, from: Size, visit: fn(Rank, Size)) {
  var list = List.filled(links.follower_count(tree, from), Follower {})
  links.list_followers(tree, from, 0, edit list)
  for each in list { visit(each.rank, each.node) }
}
