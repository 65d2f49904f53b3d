// Finds the stored sets that contain a cart. A cart here is a list of ranks, rarest first.
import ./ranking { Rank }
import ./tree { Node, Tree, root }

internal type SearchTree { internal readonly tree: Tree }

internal fn SearchTree.new(take tree: Tree) -> SearchTree { SearchTree { tree } }

// Returns the count of the commonest stored superset of a cart, which is the cart's own count. An
// unpopular cart has no stored superset.
internal fn SearchTree.count(self, cart: [Rank]) -> Int? {
  require not cart.is_empty()

  if @node_for(cart) is some(node) { return @tree.count(node) }

  var best: Int? = none
  @each_match(cart, node => {
    best = @tree.count(node)
    @tree.count(node) + 1
  })

  best
}

// Returns the node whose path is just the cart. A popular cart has one, unless it always comes with
// some other item that's rarer than its commonest.
fn SearchTree.node_for(self, cart: [Rank]) -> Node? {
  var node = root
  for rank in cart {
    children = @tree.children(node)
    node = @tree.seek(children, rank)
    if node == children.end or @tree.rank(node) != rank { return none }
  }

  node
}

// A node that's still to be searched, whose path has the first `matched` items of the cart.
type Lead { node: Node, matched: Size }

// Calls visit with each node that has the cart's last item, and the others on its path. It returns
// the least count that's still of interest, and nodes with less are skipped from then on.
fn SearchTree.each_match(self, cart: [Rank], visit: fn(Node) -> Int) {
  var leads: List<Lead> = [Lead { node: root, matched: 0 }], floor = 0
  while leads.pop() is some(lead) {
    if lead.node != root and @tree.count(lead.node) < floor { continue }
    if lead.matched == cart.size {
      floor = visit(lead.node)
      continue
    }

    // Paths only get commoner, so the wanted item can't be below a child that's commoner than it.
    wanted = cart[lead.matched]
    children = @tree.children(lead.node)
    place = @tree.seek(children, wanted)
    for child in children.start..place { leads.push(Lead { node: child, matched: lead.matched }) }
    if place < children.end and @tree.rank(place) == wanted {
      leads.push(Lead { node: place, matched: lead.matched + 1 })
    }
  }
}
