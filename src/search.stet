// Finds the stored sets that contain a cart. A cart here is a list of ranks, rarest first.
import ./ranking { Rank }
import ./summaries { Summary, bit_for, may_have, summarize }
import ./tree { Node, Siblings, Tree, root }

internal type SearchTree { internal readonly tree: Tree, summaries: List<Summary> }

internal fn SearchTree.new(take tree: Tree) -> SearchTree {
  SearchTree { summaries: summarize(tree), tree }
}

// Returns the count of the commonest stored superset of a cart, which is the cart's own count. An
// unpopular cart has no stored superset.
internal fn SearchTree.count(self, cart: [Rank]) -> Int? {
  require not cart.is_empty()

  if @node_for(cart) is some(node) { return @tree.count(node) }

  var best: Int? = none
  @each_match(cart, (node, _) => {
    best = @tree.count(node)
    @tree.count(node) + 1
  })

  best
}

// Returns the node whose path is just the cart. A popular cart has one, unless it always comes with
// some other item that's rarer than its commonest.
fn SearchTree.node_for(self, cart: [Rank]) -> Node? {
  var node = root
  for rank in cart {
    children = @tree.children(node)
    node = @tree.seek(children, rank)
    if node == children.end or @tree.rank(node) != rank { return none }
  }

  node
}

// Calls offer with each other item of the cart's stored supersets, and that superset's count. The
// highest count that an item is offered with is that of the cart and the item together. `offer`
// returns the least count that's still of interest.
internal fn SearchTree.each_addition(self, cart: [Rank], offer: fn(Rank, Int) -> Int) {
  var floor = 0, parents = List<Node>()
  @each_match(cart, (found, detours) => {
    for rank in detours { floor = offer(rank, @tree.count(found)) }

    parents.push(found)
    while parents.pop() is some(parent) {
      if parent != root and @tree.count(parent) < floor { continue }

      // The commonest items tend to have the highest counts, and so raise the floor soonest.
      children = @tree.children(parent)
      for child in reverse children.start..children.end {
        if @tree.count(child) < floor { continue }
        floor = offer(@tree.rank(child), @tree.count(child))
        parents.push(child)
      }
    }

    floor
  })
}

// A node that's still to be searched. Its path has the first `matched` items of the cart, and
// `detour_count` other items.
type Lead { node: Node, matched: Size, detour_count: Size, is_detour: Bool = false }

// Calls visit with each node that has the cart's last item and the others on its path, and with the
// path's detours, which are its items that aren't in the cart. `visit` returns the least count
// that's still of interest, and nodes with less are skipped from then on.
fn SearchTree.each_match(self, cart: [Rank], visit: fn(Node, [Rank]) -> Int) {
  var leads: List<Lead> = [Lead { node: root, matched: 0, detour_count: 0 }]
  var detours = List<Rank>(), floor = 0
  still_wanted = summaries_of_ends(cart)
  while leads.pop() is some(lead) {
    if lead.node != root and @tree.count(lead.node) < floor { continue }
    if lead.is_detour {
      detours.truncate(lead.detour_count - 1)
      detours.push(@tree.rank(lead.node))
    }

    if lead.matched == cart.size {
      floor = visit(lead.node, detours[..lead.detour_count])
      continue
    }

    // Paths only get commoner, so the wanted item can't be below a child that's commoner than it.
    wanted = cart[lead.matched]
    children = @tree.children(lead.node)
    place = @tree.seek(children, wanted)
    @tree.each_parent(Siblings { start: children.start, end: place }, (child, number) => {
      if not may_have(@summaries[number], still_wanted[lead.matched]) { return }
      leads.push(Lead { ..lead, node: child, detour_count: lead.detour_count + 1, is_detour: true })
    })

    if place < children.end and @tree.rank(place) == wanted {
      leads.push(Lead { ..lead, node: place, matched: lead.matched + 1, is_detour: false })
    }
  }
}

// Returns a summary of the cart's items from each position on.
fn summaries_of_ends(cart: [Rank]) -> List<Summary> {
  var ends = List.filled(cart.size + 1, u64(0))
  for i, rank in reverse cart { ends[i] = ends[i + 1] | bit_for(rank) }
  ends
}
