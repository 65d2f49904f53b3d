// Shows that the search for a cart's matches skips none.
part of search

proof fn later_is_lighter(tree: Tree, node: Int, later: Int) {
  require node < later <= tree.size()
  decreases later - node
  claim 2 * weight_of(tree, later) <= weight_of(tree, node)

  if node + 1 < later { later_is_lighter(tree, node + 1, later) }
}

proof fn Query.top_is_a_lead(self, top: Node, detours: [Rank]) {
  require @tree.is_child(root, top), @tree.rank_of(top) >= @cart[0]
  claim @is_lead(Lead { node: top, matched: 0, detour_count: 0 }, detours)

  @tree.is_the_parent(root, top)
}

proof fn Query.passes_a_node(self, lead: Lead, earlier: [Rank], matched: Int, detours: [Rank]) {
  spec rank = @tree.rank_of(lead.node)

  require @is_lead(lead, earlier), lead.matched < @cart.size
  require matched == lead.matched + Int(rank == @cart[lead.matched])
  require detours
    == if matched == lead.matched {
      earlier[..lead.detour_count] + [rank]
    } else {
      earlier[..lead.detour_count]
    }

  claim are_detours(detours, @tree, lead.node, @cart)
  claim if matched == @cart.size { @is_match(lead.node) } else { @has_matched(lead.node, matched) }

  parent = @tree.parent_of(lead.node)
  adds_its_rank(@tree, lead.node)
  prove every i in 0..lead.matched { @cart[i] > rank } by {
    has_only_rarer_ranks(@tree, parent, @cart[i])
  }
}

// A summary has all of the cart's items that are below it.
proof fn Query.rest_is_below(self, node: Int, top: Int, start: Int) {
  require @is_match(node), root < top, is_under(@tree, node, top), 0 <= start <= @cart.size
  require start == @cart.size or @cart[start] < @tree.rank_of(top)
  decreases @cart.size - start

  spec below = @signposts.summaries.below_of(@tree, top)
  claim may_have(below, summary_from(@cart, start))
    and (start == @cart.size or @tree.is_a_parent(top))

  if start < @cart.size {
    @rest_is_below(node, top, start + 1)
    @signposts.summaries.have_all_below(@tree, node, top, @cart[start])
  }
}

proof fn Query.match_is_on_a_way(self, parent: Int, matched: Int, node: Int) {
  require @has_matched(parent, matched), @is_match(node), is_under(@tree, node, parent)

  spec child = way_down(@tree, parent, node)
  claim @tree.is_child(parent, child)
    and is_under(@tree, node, child)
    and @is_a_way_on(child, matched)

  is_under_a_child(@tree, node, parent)
  inherits(@tree, node, parent)
  inherits(@tree, node, child)
  adds_its_rank(@tree, child)
  if @tree.rank_of(child) > @cart[matched] { @rest_is_below(node, child, matched) }
}

proof fn Query.match_is_in_a_branch(self, node: Int) {
  require @is_match(node)
  claim @is_in_a_branch(0, node)

  summaries = @signposts.summaries
  rarest = node_with(@tree, node, @cart[0])
  has_only_rarer_ranks(@tree, node, @cart[0])
  inherits(@tree, node, rarest)
  @rest_is_below(node, rarest, 1)
  prove leads_to(@branches(), @tree, summaries, rarest)

  if @branches().find_where(entry => entry.covers(@tree, summaries, rarest)) is some(at) {
    is_on_one_path(@tree, node, rarest, @branches()[at].top)
    has_what_its_parts_have(
      @branches()[at].below,
      summaries.below_of(@tree, rarest),
      @still_wanted[1],
    )
  }
}

// Each stored superset of the cart is at a match or below one, whose count is no lower.
proof fn Query.is_under_a_match(self, node: Int) {
  require root < node < @tree.size(), contains(@tree, node, @cart)

  spec found = node_with(@tree, node, @cart[@cart.size - 1])
  claim @is_match(found)
    and is_under(@tree, node, found)
    and @tree.count_of(node) <= @tree.count_of(found)

  has_only_rarer_ranks(@tree, node, @cart[@cart.size - 1])
  inherits(@tree, node, found)
}
