// Lists, for each item, the branches that have it. A branch here is a child of the root, with all
// that's below it. There's one for nearly every item, and they're too large for a summary to rule
// many out, so they're worth listing exactly.
import ./packed { PackedList }
import ./ranking { Rank }
import ./summaries { Summaries, Summary }
import ./tree { Node, Tree, root }

// `count` is the highest that the item has anywhere in the branch.
internal data Branch { top: Node, count: Int }

// An item's branches are at `starts[rank]..starts[rank + 1]`, highest count first. `summaries` says
// what's below the item in each, so that most are ruled out without a look at the tree.
internal type BranchLists {
  starts: List<Size>,
  tops: PackedList,
  counts: PackedList,
  summaries: List<Summary>,
}

type Entry { top: u32, count: u32 = 0, below: Summary = 0 }

internal fn BranchLists.new(tree: Tree, summaries: Summaries, item_count: Size) -> BranchLists {
  var starts: List<Size> = [0], lists = unsorted_lists(tree, summaries, item_count)
  lists.parallel_each((_, edit list) => list.sort_by_int(entry => -Int(entry.count)))
  for list in lists { starts.push(starts[starts.size - 1] + list.size) }

  entries = lists.flatten()
  BranchLists {
    starts,
    tops: PackedList.of(entries.map(entry => entry.top)),
    counts: PackedList.of(entries.map(entry => entry.count)),
    summaries: entries.map(entry => entry.below),
  }
}

fn unsorted_lists(tree: Tree, summaries: Summaries, item_count: Size) -> List<List<Entry>> {
  var lists = List.filled(item_count, List<Entry>())
  tops = tree.children(root)
  for top in tops.start..tops.end {
    tree.each_in_branch(top, node => {
      edit list = lists[tree.rank(node)]
      if list.last()?.top != u32(top) { list.push(Entry { top: u32(top) }) }

      edit entry = list[list.size - 1]
      entry.count = max(entry.count, u32(tree.count(node)))
      entry.below |= summaries.below(tree, node)
    })
  }

  lists
}

// Returns a summary of what's below an item in each of its branches.
internal fn BranchLists.summaries_for(self, rank: Rank) -> [Summary] {
  @summaries[@starts[rank]..@starts[rank + 1]]
}

internal inline fn BranchLists.get(self, rank: Rank, place: Size) -> Branch {
  at = @starts[rank] + place
  Branch { top: @tops.get(at), count: @counts.get(at) }
}
