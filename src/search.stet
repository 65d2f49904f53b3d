// Finds the stored sets that contain a cart, in a tree that has no shortcuts. A cart here is a list
// of ranks, rarest first.
import ./branches { BranchLists }
import ./ranking { Rank }
import ./summaries { Summaries, Summary, bit_for, may_have }
import ./tree { Node, Siblings, Tree, root }

// What a search needs to skip the branches that lack an item.
internal type Signposts { branches: BranchLists, summaries: Summaries }

internal fn Signposts.new(tree: Tree, item_count: Size) -> Signposts {
  summaries = Summaries.new(tree)
  Signposts { branches: BranchLists.new(tree, summaries, item_count), summaries }
}

// Returns the count of the commonest stored superset of a cart, which is the cart's own count. An
// unpopular cart has no stored superset.
internal fn Signposts.count(self, tree: Tree, cart: [Rank]) -> Int? {
  require not cart.is_empty()
  claim if result is some(count) { count >= tree.threshold }

  if tree.node_for(cart) is some(node) { return tree.count(node) }

  var best: Int? = none
  @each_match(tree, cart, (node, _) => {
    invariant if best is some(count) { count >= tree.threshold }

    best = tree.count(node)
    tree.count(node) + 1
  })

  best
}

// Calls offer with each other item of the cart's stored supersets, and that superset's count. The
// highest count that an item is offered with is that of the cart and the item together. `offer`
// returns the least count that's still of interest.
internal fn Signposts.each_addition(self, tree: Tree, cart: [Rank], offer: fn(Rank, Int) -> Int) {
  var floor = 0, parents = List<Node>()
  @each_match(tree, cart, (found, detours) => {
    for rank in detours { floor = offer(rank, tree.count(found)) }

    parents.push(found)
    while parents.pop() is some(parent) {
      if parent != root and tree.count(parent) < floor { continue }

      // The commonest items tend to have the highest counts, and so raise the floor soonest.
      children = tree.children(parent)
      for child in reverse children.start..children.end {
        if tree.count(child) < floor { continue }
        floor = offer(tree.rank(child), tree.count(child))
        parents.push(child)
      }
    }

    floor
  })
}

// A node that's still to be searched. The path above it has the first `matched` items of the cart,
// and `detour_count` other items.
type Lead { node: Node, matched: Size, detour_count: Size }

// Calls visit with each node that has the cart's last item and the others on its path, and with the
// path's detours, which are its items that aren't in the cart. `visit` returns the least count
// that's still of interest, and nodes with less are skipped from then on.
fn Signposts.each_match(self, tree: Tree, cart: [Rank], visit: fn(Node, [Rank]) -> Int) {
  rarest = cart.first() else {
    _ = visit(root, [])
    return
  }

  still_wanted = summaries_of_ends(cart)
  var leads = List<Lead>(), detours = List<Rank>(), floor = 0
  for place, below in @branches.summaries_for(rarest) {
    if not may_have(below, still_wanted[1]) { continue }
    branch = @branches.get(rarest, place)
    if branch.count < floor { break }

    leads.push(Lead { node: branch.top, matched: 0, detour_count: 0 })
    while leads.pop() is some(lead) {
      if tree.count(lead.node) < floor { continue }

      rank = tree.rank(lead.node)
      matched = lead.matched + Int(rank == cart[lead.matched])
      detours.truncate(lead.detour_count)
      if matched == lead.matched { detours.push(rank) }

      if matched == cart.size {
        floor = visit(lead.node, detours)
      } else {
        @each_way_on(tree, lead.node, cart[matched], still_wanted[matched], node => {
          leads.push(Lead { node, matched, detour_count: detours.size })
        })
      }
    }
  }
}

// Calls visit with each child that has the cart's next item, or may have the rest of the cart below
// it. Paths only get commoner, so the item can't be below a child that's commoner than it.
inline fn Signposts.each_way_on(
  self,
  tree: Tree,
  parent: Node,
  next: Rank,
  rest: Summary,
  visit: fn(Node),
) {
  children = tree.children(parent)
  place = tree.seek(children, next)
  tree.each_parent(Siblings { start: children.start, end: place }, (child, number) => {
    if may_have(@summaries.words[number], rest) { visit(child) }
  })

  if place < children.end and tree.rank(place) == next { visit(place) }
}

// Returns a summary of the cart's items from each position on.
fn summaries_of_ends(cart: [Rank]) -> List<Summary> {
  var ends = List.filled(cart.size + 1, u64(0))
  for i, rank in reverse cart { ends[i] = ends[i + 1] | bit_for(rank) }
  ends
}
