// Lists, for each item, the branches that have it. A branch here is a child of the root, with all
// that's below it. There's one for nearly every item, and they're too large for a summary to rule
// many out, so they're worth listing exactly.

must only panic explicitly

part proofs/branches

import ./ancestry {
  adds_its_rank, inherits, is_under, is_under_a_child, is_under_the_root, way_down,
}
import ./jobs { are_starts }
import ./packed { PackedList }
import ./ranking { Rank }
import ./summaries { Summaries, Summary, may_have, more_bits_keep_the_others }
import ./tree { Node, Siblings, Tree, root }

// `count` is the highest that the item has anywhere in the branch.
internal data Branch { top: Node, count: Int }

// An item's branches are at `starts[rank]..starts[rank + 1]`, highest count first. `summaries` says
// what's below the item in each, so that most are ruled out without a look at the tree.
internal type BranchLists {
  starts: List<Size>,
  tops: PackedList,
  counts: PackedList,
  summaries: List<Summary>,
}

internal data Entry { top: u32, count: u32 = 0, below: Summary = 0 }

// What proofs know of an item's list.
internal spec fn BranchLists.list_of(self, rank: Rank) -> [Entry] {
  opaque

  if rank + 1 >= @starts.size { return [] }
  range_list(@starts[rank], @starts[rank + 1]).map(at => {
    Entry {
      top: @tops.number_at(at),
      count: @counts.number_at(at),
      below: @summaries.get(at) else 0,
    }
  })
}

internal spec fn BranchLists.fit(self, tree: Tree, summaries: Summaries, item_count: Int) -> Bool {
  opaque

  @starts.size == item_count + 1
    and are_starts(@starts, @summaries.size)
    and @tops.size == @counts.size == @summaries.size
    and every rank: Rank {
      rank >= item_count or is_list_for(@list_of(rank), tree, summaries, rank)
    }
}

// The list leads to each node that has the rank, and is in order.
internal spec fn is_list_for(list: [Entry], tree: Tree, summaries: Summaries, rank: Rank) -> Bool {
  opaque

  has_branches(list, tree, rank)
    and (every node in root + 1..tree.size() {
      tree.rank_of(node) != rank or leads_to(list, tree, summaries, node)
    })
    and every later in 0..list.size {
      every earlier in 0..later { list[earlier].count >= list[later].count }
    }
}

internal spec fn has_branches(list: [Entry], tree: Tree, rank: Int) -> Bool {
  every entry in list {
    tree.is_child(root, entry.top) and tree.rank_of(entry.top) >= rank
  }
}

internal spec fn leads_to(list: [Entry], tree: Tree, summaries: Summaries, node: Int) -> Bool {
  opaque

  any entry in list { entry.covers(tree, summaries, node) }
}

internal spec fn Entry.covers(self, tree: Tree, summaries: Summaries, node: Int) -> Bool {
  is_under(tree, node, @top)
    and @count >= tree.count_of(node)
    and may_have(@below, summaries.below_of(tree, node))
}

internal fn BranchLists.new(tree: Tree, summaries: Summaries, item_count: Size) -> BranchLists {
  proved require summaries.fit(tree)
    and tree.has_ranks_under(item_count)
    and item_count <= u32.max_value()
  claim never panics
  claim terminates
  claim result.fit(tree, summaries, item_count)

  var lists = unsorted_lists(tree, summaries, item_count)
  lists.parallel_each((rank, edit list) => {
    invariant every done in 0..rank { is_list_for(lists[done], tree, summaries, u32(done)) }

    sort_by_count(edit list, tree, summaries, u32(rank))
  })

  var starts: List<Size> = [0], entries = List<Entry>()
  entries.reserve(tree.size())
  for rank, list in lists {
    invariant starts.size == rank + 1 and are_starts(starts, entries.size)

    entries.extend(list)
    starts.push(entries.size)
  }

  branches = BranchLists {
    starts,
    tops: PackedList.of(entries.map(entry => entry.top)),
    counts: PackedList.of(entries.map(entry => entry.count)),
    summaries: entries.map(entry => entry.below),
  }

  prove every rank: Rank { rank >= item_count or branches.list_of(rank) == lists[rank] } by {
    branches.has_the_entries(entries, rank)
  }

  branches
}

inline fn sort_by_count(edit list: [Entry], tree: Tree, summaries: Summaries, rank: Rank) {
  proved require has_branches(list, tree, rank)
  proved require every node in root + 1..tree.size() {
    tree.rank_of(node) != rank or leads_to(list, tree, summaries, node)
  }

  claim never panics
  claim terminates
  claim is_list_for(list, tree, summaries, rank)

  list.sort_by_int(entry => -Int(entry.count))
}

spec fn is_listed(lists: [List<Entry>], tree: Tree, summaries: Summaries, node: Int) -> Bool {
  lists.get(tree.rank_of(node)) is some(list) and leads_to(list, tree, summaries, node)
}

spec fn can_list(lists: [List<Entry>], tree: Tree, summaries: Summaries) -> Bool {
  summaries.fit(tree)
    and tree.has_ranks_under(lists.size)
    and lists.size <= u32.max_value()
    and every rank, list in lists { has_branches(list, tree, rank) }
}

spec fn are_grown(
  lists: [List<Entry>],
  before: [List<Entry>],
  tree: Tree,
  summaries: Summaries,
) -> Bool {
  lists.size == before.size
    and can_list(lists, tree, summaries)
    and every node in root + 1..tree.size() {
      is_listed(lists, tree, summaries, node) or not is_listed(before, tree, summaries, node)
    }
}

fn unsorted_lists(tree: Tree, summaries: Summaries, item_count: Size) -> List<List<Entry>> {
  proved require summaries.fit(tree)
    and tree.has_ranks_under(item_count)
    and item_count <= u32.max_value()
  claim never panics
  claim terminates
  claim result.size == item_count and can_list(result, tree, summaries)
  claim every node in root + 1..tree.size() { is_listed(result, tree, summaries, node) }

  var lists = List.filled(item_count, List<Entry>())
  tops = tree.children(root)
  prove every node in root + 1..tree.size() {
    tree.is_child(root, way_down(tree, root, node))
      and is_under(tree, node, way_down(tree, root, node))
  } by {
    is_under_the_root(tree, node)
    is_under_a_child(tree, node, root)
  }

  for top in tops.start..tops.end {
    invariant every node in root + 1..tree.size() {
      way_down(tree, root, node) >= top or is_listed(lists, tree, summaries, node)
    }

    add_branch(edit lists, tree, summaries, top)
  }

  lists
}

// A branch is one run of nodes in each level.
inline fn add_branch(edit lists: [List<Entry>], tree: Tree, summaries: Summaries, top: Node) {
  proved require can_list(lists, tree, summaries) and tree.is_child(root, top)
  claim never panics
  claim terminates
  claim are_grown(lists, old lists, tree, summaries)
  claim every node in root + 1..tree.size() {
    is_listed(lists, tree, summaries, node) or not is_under(tree, node, top)
  }

  spec before = lists

  var run = Siblings { start: top, end: top + 1 }
  loop {
    invariant root < run.start < run.end <= tree.size()
      and are_grown(lists, before, tree, summaries)
    invariant every node in run.start..run.end { is_under(tree, node, top) }
    invariant every node in root + 1..tree.size() {
      is_listed(lists, tree, summaries, node)
        or not is_under(tree, node, top)
        or is_under_run(tree, node, run)
    }

    decreases tree.size() - run.start

    spec so_far = lists
    for node in run.start..run.end {
      invariant are_grown(lists, so_far, tree, summaries)
      invariant every done in run.start..node { is_listed(lists, tree, summaries, done) }

      add_node(edit lists, tree, summaries, top, node)
    }

    next = tree.children_of_run(run.start, run.end)
    proof goes_down_a_level(tree, top, run, next)
    if next.start == next.end { return }
    run = next
  }
}

spec fn is_under_run(tree: Tree, node: Int, run: Siblings) -> Bool {
  opaque

  claim if result { run.start < run.end }

  any top in run.start..run.end { is_under(tree, node, top) }
}

inline fn add_node(
  edit lists: [List<Entry>],
  tree: Tree,
  summaries: Summaries,
  top: Node,
  node: Node,
) {
  proved require can_list(lists, tree, summaries) and tree.is_child(root, top)
  proved require node < tree.size() and is_under(tree, node, top)
  claim never panics
  claim are_grown(lists, old lists, tree, summaries) and is_listed(lists, tree, summaries, node)

  proof {
    tree.has_few_branches(lists.size, top)
    inherits(tree, node, top)
  }

  edit list = lists[tree.rank(node)]
  spec before = list
  if list.last()?.top != u32(top) { list.push(Entry { top: u32(top) }) }

  edit entry = list[list.size - 1]
  proof more_bits_keep_the_others(entry.below, summaries.below_of(tree, node))
  entry.count = max(entry.count, u32(tree.count(node)))
  entry.below |= summaries.below(tree, node)
  prove every other in root + 1..tree.size() {
    leads_to(list, tree, summaries, other) or not leads_to(before, tree, summaries, other)
  } by {
    unfold leads_to(before, tree, summaries, other)
  }
}

// Returns a summary of what's below an item in each of its branches.
internal fn BranchLists.summaries_for(self, rank: Rank) -> [Summary] {
  proved require @has_a_list(rank)
  claim never panics
  claim result.size == @list_of(rank).size
    and every at, below in result { below == @list_of(rank)[at].below }

  proof unfold @list_of(rank)
  @summaries[@starts[rank]..@starts[Int(rank) + 1]]
}

internal inline fn BranchLists.get(self, rank: Rank, place: Size) -> Branch {
  proved require @has_a_list(rank) and place < @list_of(rank).size
  claim never panics
  claim result.top == @list_of(rank)[place].top and result.count == @list_of(rank)[place].count

  proof unfold @list_of(rank)
  at = @starts[rank] + place
  Branch { top: @tops.get(at), count: @counts.get(at) }
}

internal spec fn BranchLists.has_a_list(self, rank: Rank) -> Bool {
  rank + 1 < @starts.size
    and @starts[rank] <= @starts[rank + 1] <= @summaries.size == @tops.size
    and @counts.size == @tops.size
}

internal proof fn BranchLists.fit_at(
  self,
  tree: Tree,
  summaries: Summaries,
  item_count: Int,
  rank: Rank,
) {
  require @fit(tree, summaries, item_count), rank < item_count
  claim @has_a_list(rank) and is_list_for(@list_of(rank), tree, summaries, rank)
}
