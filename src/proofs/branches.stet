// Shows that the lists read back, and that a branch is covered a level at a time.
part of branches

proof fn BranchLists.has_the_entries(self, entries: [Entry], rank: Rank) {
  require @has_a_list(rank), entries.size == @summaries.size
  require every at, entry in entries {
    @tops.number_at(at) == entry.top
      and @counts.number_at(at) == entry.count
      and @summaries[at] == entry.below
  }

  claim @list_of(rank) == entries[@starts[rank]..@starts[rank + 1]]

  unfold @list_of(rank)
}

proof fn goes_down_a_level(tree: Tree, top: Int, run: Siblings, next: Siblings) {
  require tree.is_sound(), root < run.start < run.end <= tree.size()
  require tree.are_children_of_run(run.start, run.end, next)
  require every node in run.start..run.end { is_under(tree, node, top) }
  claim next.start == next.end or next.start > run.start
  claim every node in next.start..next.end { is_under(tree, node, top) }

  claim every node in root + 1..tree.size() {
    run.start <= node < run.end
      or is_under_run(tree, node, next)
      or not is_under_run(tree, node, run)
  } by {
    prove every above in run.start..run.end {
      not is_under(tree, node, above) or is_under_run(tree, node, next)
    } by {
      is_under_a_child(tree, node, above)
    }
  }
}
