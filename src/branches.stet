// Lists, for each item, the branches that have it. A branch here is a child of the root, with all
// that's below it. There's one for nearly every item, and they're too large for a summary to rule
// many out, so they're worth listing exactly.
import sorted/numbers

import ./packed { PackedList }
import ./ranking { Rank }
import ./tree { Node, Tree, root }

// `count` is the highest that the item has anywhere in the branch.
internal data Branch { top: Node, count: Int }

// An item's branches are at `starts[rank]..starts[rank + 1]`, highest count first.
internal type BranchLists { starts: List<Size>, tops: PackedList, counts: PackedList }

internal fn BranchLists.new(tree: Tree, item_count: Size) -> BranchLists {
  var starts: List<Size> = [0], tops = List<u32>(), counts = List<u32>()
  var lists = unsorted_lists(tree, item_count)
  for edit list in lists {
    numbers.sort_u64s(edit list)
    for entry in reverse list {
      counts.push(u32(entry >> 32))
      tops.push(u32.wrap(entry))
    }

    starts.push(tops.size)
  }

  BranchLists { starts, tops: PackedList.of(tops), counts: PackedList.of(counts) }
}

// Returns a list for each rank. An entry has a count in its high half, and a top in its low half.
fn unsorted_lists(tree: Tree, item_count: Size) -> List<List<u64>> {
  var lists = List.filled(item_count, List<u64>()), highest = List.filled(item_count, u32(0))
  var seen = List<Rank>()
  tops = tree.children(root)
  for top in tops.start..tops.end {
    tree.each_in_branch(top, node => {
      rank = tree.rank(node)
      if highest[rank] == 0 { seen.push(rank) }
      highest[rank] = max(highest[rank], u32(tree.count(node)))
    })

    for rank in seen {
      lists[rank].push((u64(highest[rank]) << 32) | u64(top))
      highest[rank] = 0
    }

    seen.clear()
  }

  lists
}

internal fn BranchLists.count_for(self, rank: Rank) -> Size { @starts[rank + 1] - @starts[rank] }

internal inline fn BranchLists.get(self, rank: Rank, place: Size) -> Branch {
  at = @starts[rank] + place
  Branch { top: @tops.get(at), count: @counts.get(at) }
}
