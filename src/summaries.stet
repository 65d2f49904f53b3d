// A word for each parent in the tree that says which items may be below it, so that a search can
// skip the branches that lack one.
import ./ranking { Rank }
import ./tree { Node, Tree }

// A bit for each item. Items can share a bit, so only a clear one is certain.
internal type Summary = u64

// The commonest items are in most branches. They get bits of their own, since any item that shared
// one would seem to be everywhere too.
const own_bits = 16
const shared_bits = 48

internal fn bit_for(rank: Rank) -> Summary {
  u64(1) << if rank < own_bits { rank } else { own_bits + rank % shared_bits }
}

internal fn may_have(summary: Summary, wanted: Summary) -> Bool { summary & wanted == wanted }

// `words` has one for each parent, by its `Tree.parents_before`.
internal type Summaries { internal readonly words: List<Summary> }

internal fn Summaries.new(tree: Tree) -> Summaries {
  var words = List.filled(tree.parent_count(), u64(0))

  // Children come after their parent, so going backward finishes them first.
  for parent in reverse 0..words.size {
    children = tree.family(parent)
    var summary = u64(0)
    for child in children.start..children.end { summary |= bit_for(tree.rank(child)) }
    tree.each_parent(children, (_, number) => { summary |= words[number] })
    words[parent] = summary
  }

  Summaries { words }
}

internal fn Summaries.below(self, tree: Tree, node: Node) -> Summary {
  if tree.has_children(node) { @words[tree.parents_before(node)] } else { 0 }
}
