// Moves the long closed sets out of a mined tree, so that the rest can have shortcuts.
//
// Each part of a short set has a short closed set too. So what's left is a whole tree, which has
// the right count for a combination or else has none.
import ./cutting { room_for_long_sets }
import ./findings { MinedNode }
import ./long_sets { LongSet, LongSets }
import ./miner { Mined }
import ./numbering { Item }
import ./ranking { Rank }
import ./tree { Node, Tree, root }

// Returns a tree of the sets of up to `cut` items, and the others. Returns none if those are too
// many.
internal fn split(mined: Mined, cut: Size) -> (Mined, LongSets)? {
  proved require mined.tree.is_sound()
  claim if result is some((short, long)) {
    short.tree.threshold == mined.tree.threshold and long.are_popular(mined.tree.threshold)
  }

  tree = mined.tree
  lacking = items_lacking(tree)
  var short = List<MinedNode>(), long = List<LongSet>()
  var room = room_for_long_sets(tree.size())
  var path = List<Item>(), waiting = List<(Node, Size)>()
  add_children(edit waiting, tree, root, 0)
  for _ in root + 1..tree.size() {
    invariant every each in waiting { each.0 != root }

    (node, depth) = waiting.pop() else panic("each node has a parent")
    (rank, count) = (tree.rank(node), u32(tree.count(node)))
    path.truncate(depth)
    path.push(mined.items[rank])
    if path.size + lacking[node] <= cut {
      short.push(MinedNode { depth: u32(depth), rank, count })
    } else if lacking[node] == 0 {
      room -= path.size
      if room < 0 { return none }
      long.push(LongSet { count, items: path.sorted() })
    }

    add_children(edit waiting, tree, node, depth + 1)
  }

  long.sort_by(set => -Int(set.count))
  sets =
    LongSets.of(long, tree.threshold) else panic("mined sets are popular, and these are sorted")
  (ranked_again(short, mined, cut), sets)
}

// Returns how many items each node's path lacks of being a closed set.
fn items_lacking(tree: Tree) -> List<u32> {
  proved require tree.is_sound()

  var lacking = List.filled(tree.size(), u32(0))
  for node in reverse root + 1..tree.size() {
    if tree.constant_child(node, tree.children(node)) is some(child) {
      lacking[node] = lacking[child] + 1
    }
  }

  lacking
}

fn add_children(edit waiting: List<(Node, Size)>, tree: Tree, parent: Node, depth: Size) {
  proved require tree.is_sound() and every each in waiting { each.0 != root }
  claim every each in waiting { each.0 != root }

  children = tree.children(parent)
  for child in reverse children.start..children.end { waiting.push((child, depth)) }
}

// An item that's only in long sets has no place in the short tree, so the others close ranks.
fn ranked_again(take short: List<MinedNode>, mined: Mined, cut: Size) -> Mined {
  claim result.tree.threshold == mined.tree.threshold

  var is_kept = List.filled(mined.items.size, false)
  for node in short { is_kept[node.rank] = true }

  var items = List<Item>(), new_ranks = List<Rank>()
  for rank, item in mined.items {
    new_ranks.push(u32(items.size))
    if is_kept[rank] { items.push(item) }
  }

  for edit node in short { node.rank = new_ranks[node.rank] }
  Mined {
    items,
    tree: Tree.new(short, mined.tree.threshold),
    drops: mined.drops.within(cut, new_ranks),
  }
}
