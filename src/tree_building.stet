// Lays out what the miner finds as a tree, and joins the trees of its jobs.
part of tree

// The nodes have to be depth first, as the miner returns them.
internal fn Tree.new(mined: [MinedNode], threshold: Threshold) -> Tree {
  claim result.threshold == threshold

  size = mined.size + 1
  var is_parent = Bits.zeros(size), starts_family = Bits.zeros(size)
  var ranks = List.filled(size, u32(0)), excess_counts = List.filled(size, u32(0))

  // Depth-first order has each level's nodes in the right order already, so they're just dealt out.
  var next_in_level = level_starts(mined), previous = root, previous_depth = -1
  for each in mined {
    node = next_in_level[each.depth]
    next_in_level[each.depth] += 1
    ranks[node] = each.rank
    excess_counts[node] = u32(each.count - threshold)
    if each.depth > previous_depth {
      is_parent.set(previous)
      starts_family.set(node)
    }

    (previous, previous_depth) = (node, Int(each.depth))
  }

  Tree {
    threshold,
    is_parent: RankedBits.new(is_parent),
    starts_family: SampledBits.new(starts_family),
    ranks: PackedList.of(ranks),
    excess_counts: PackedList.of(excess_counts),
  }
}

// Returns the first node at each depth.
fn level_starts(mined: [MinedNode]) -> List<Node> {
  var sizes = List<Size>()
  for each in mined {
    if each.depth == sizes.size { sizes.push(0) }
    sizes[each.depth] += 1
  }

  var starts = List<Node>(), next = root + 1
  for size in sizes {
    starts.push(next)
    next += size
  }

  starts
}

// Some of the nodes of one level of one of the trees that are being joined.
data Run { tree: Size, start: Node, end: Node }

// Joins trees into one that has all of their branches, in the same sequence.
internal fn Tree.join(trees: [Tree], threshold: Threshold) -> Tree {
  claim result.threshold == threshold

  var levels = List<List<Run>>()
  for i, tree in trees {
    ends = tree.level_ends()
    levels.grow_to(ends.size - 1, [])
    for depth in 1..ends.size {
      levels[depth - 1].push(Run { tree: i, start: ends[depth - 1], end: ends[depth] })
    }
  }

  runs = levels.flatten()
  var is_parent = Bits.zeros(1), starts_family = Bits.zeros(1)
  for i, run in runs {
    is_parent.extend(trees[run.tree].is_parent.bits, run.start, run.end)

    // All of the first level is one family.
    if run.start == root + 1 and i > 0 {
      starts_family.extend(Bits.zeros(run.end - run.start), 0, run.end - run.start)
    } else {
      starts_family.extend(trees[run.tree].starts_family.bits, run.start, run.end)
    }
  }

  if not runs.is_empty() { is_parent.set(root) }
  Tree {
    threshold,
    is_parent: RankedBits.new(is_parent),
    starts_family: SampledBits.new(starts_family),
    ranks: joined(
      runs,
      (run, edit out) => trees[run.tree].ranks.unpack(run.start, run.end, edit out),
    ),
    excess_counts: joined(runs, (run, edit out) => {
      trees[run.tree].excess_counts.unpack(run.start, run.end, edit out)
    }),
  }
}

// Packs a zero for the root and then the numbers of each run, on all cores.
fn joined(runs: [Run], unpack: pure fn(Run, edit List<u32>)) -> PackedList {
  starts = starts_of(runs.size, i => runs[i].end - runs[i].start).map(start => start + 1)
  size = starts[runs.size]
  PackedList.join(parallel.filled_by(size.ceil_div(nodes_per_job), job => {
    (first, end) = (job * nodes_per_job, min((job + 1) * nodes_per_job, size))
    var numbers = List.filled(Int(first == root), u32(0))
    for i in max(starts.partition_point(start => start <= first) - 1, 0)..runs.size {
      if starts[i] >= end { break }
      (skipped, wanted) = (max(first - starts[i], 0), min(end, starts[i + 1]) - starts[i])
      unpack(
        Run { ..runs[i], start: runs[i].start + skipped, end: runs[i].start + wanted },
        edit numbers,
      )
    }

    PackedList.of(numbers)
  }))
}
