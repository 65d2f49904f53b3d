// Finds a cart's matches, which are the nodes that have its last item and the others on their path.
part of search

// `still_wanted[i]` is a summary of the cart's items from the ith on.
type Query {
  signposts: read Signposts,
  tree: read Tree,
  item_count: Size,
  cart: [Rank],
  still_wanted: List<Summary>,
}
  claim @signposts.fit(@tree, @item_count) and is_cart(@cart, @item_count) and @cart.size > 0
  claim @still_wanted.size == @cart.size + 1
  claim every i, wanted in @still_wanted { wanted == summary_from(@cart, i) }

// `place` is the next of the rarest item's branches. After a match, `detours` has the items on its
// path that aren't in the cart.
data Progress { place: Size = 0, leads: List<Lead> = [], detours: List<Rank> = [] }

// A node that's still to be searched. The path above it has the first `matched` items of the cart,
// and `detour_count` other items.
data Lead { node: Node, matched: Size, detour_count: Size }

spec fn summary_from(cart: [Rank], start: Int) -> Summary {
  opaque

  decreases max(cart.size - start, 0)
  claim start < cart.size or result == 0

  if 0 <= start < cart.size { summary_from(cart, start + 1) | bit_for(cart[start]) } else { 0 }
}

spec fn Query.branches(self) -> [Entry] { @signposts.branches.list_of(@cart[0]) }

spec fn Query.is_match(self, node: Int) -> Bool {
  root < node < @tree.size()
    and @tree.rank_of(node) == @cart[@cart.size - 1]
    and contains(@tree, node, @cart)
}

spec fn are_detours(detours: [Rank], tree: Tree, node: Int, cart: [Rank]) -> Bool {
  opaque

  every rank: Rank {
    detours.has(rank) == (has_rank(tree, node, rank) and not cart.has(rank))
  }
}

spec fn Query.is_lead(self, lead: Lead, detours: [Rank]) -> Bool {
  @is_on_course(lead.node, lead.matched)
    and lead.detour_count <= detours.size
    and are_detours(detours[..lead.detour_count], @tree, @tree.parent_of(lead.node), @cart)
}

spec fn Query.is_on_course(self, node: Int, matched: Int) -> Bool {
  opaque

  root < node < @tree.size()
    and 0 <= matched < @cart.size
    and @tree.rank_of(node) >= @cart[matched]
    and every i in 0..matched { has_rank(@tree, @tree.parent_of(node), @cart[i]) }
}

spec fn Query.are_leads(self, leads: [Lead], detours: [Rank]) -> Bool {
  (every lead in leads { @is_lead(lead, detours) }) and every later in 0..leads.size {
    every earlier in 0..later { leads[earlier].detour_count <= leads[later].detour_count }
  }
}

spec fn Query.is_valid(self, progress: Progress) -> Bool {
  progress.place <= @branches().size and @are_leads(progress.leads, progress.detours)
}

// The search has yet to come to a node.
spec fn Query.is_ahead(self, progress: Progress, node: Int) -> Bool {
  is_under_a_lead(@tree, progress.leads, node) or @is_in_a_branch(progress.place, node)
}

spec fn is_under_a_lead(tree: Tree, leads: [Lead], node: Int) -> Bool {
  any lead in leads { is_under(tree, node, lead.node) }
}

spec fn Query.is_in_a_branch(self, place: Int, node: Int) -> Bool {
  opaque

  any at in max(place, 0)..@branches().size { @may_be_in(@branches()[at], node) }
}

spec fn Query.may_be_in(self, branch: Entry, node: Int) -> Bool {
  is_under(@tree, node, branch.top)
    and branch.count >= @tree.count_of(node)
    and may_have(branch.below, @still_wanted[1])
}

// A node outweighs any set of later nodes, such as its children. So a search's load always falls.
spec fn weight_of(tree: Tree, node: Int) -> Int {
  opaque

  decreases max(tree.size() - node, 0)
  claim result >= 1

  if node < tree.size() { 2 * weight_of(tree, node + 1) } else { 1 }
}

spec fn load_of(tree: Tree, leads: [Lead]) -> Int {
  claim result >= 0

  leads.sum(lead => weight_of(tree, lead.node))
}

inline fn Query.new(signposts: Signposts, tree: Tree, item_count: Size, cart: [Rank]) -> Query {
  proved require signposts.fit(tree, item_count) and is_cart(cart, item_count) and cart.size > 0
  claim never panics
  claim result.tree == tree and result.cart == cart

  var still_wanted = List.filled(cart.size + 1, u64(0))
  for i, rank in reverse cart {
    invariant every done in i..cart.size + 1 { still_wanted[done] == summary_from(cart, done) }

    still_wanted[i] = still_wanted[i + 1] | bit_for(rank)
  }

  Query { signposts, tree, item_count, cart, still_wanted }
}

inline fn Query.start(self) -> Progress {
  claim never panics
  claim @is_valid(result)
    and every node in root + 1..@tree.size() { not @is_match(node) or @is_ahead(result, node) }

  prove every node in root + 1..@tree.size() {
    not @is_match(node) or @is_in_a_branch(0, node)
  } by {
    @match_is_in_a_branch(node)
  }

  Progress {}
}

// Returns another match, and skips for good those whose count is under `floor`.
fn Query.next_match(self, edit progress: Progress, floor: Int) -> Node? {
  proved require @is_valid(progress)
  claim never panics
  claim terminates
  claim @is_valid(progress)
  claim if result is some(node) {
    @is_match(node)
      and @tree.count_of(node) >= floor
      and are_detours(progress.detours, @tree, node, @cart)
      and (progress.place > old progress.place
        or (progress.place == old progress.place
          and load_of(@tree, progress.leads) < load_of(@tree, old progress.leads)))
  }

  claim every node in root + 1..@tree.size() {
    if @is_match(node) and @tree.count_of(node) >= floor and @is_ahead(old progress, node) {
      result is some(found) and (found == node or @is_ahead(progress, node))
    }
  }

  spec before = progress
  loop {
    invariant @is_valid(progress) and progress.place >= before.place
    invariant progress.place > before.place
      or load_of(@tree, progress.leads) <= load_of(@tree, before.leads)
    invariant every node in root + 1..@tree.size() {
      if @is_match(node) and @tree.count_of(node) >= floor and @is_ahead(before, node) {
        @is_ahead(progress, node)
      }
    }

    decreases (@branches().size - progress.place, load_of(@tree, progress.leads))

    spec stack = progress.leads
    lead = progress.leads.pop() else {
      top = try @next_branch(edit progress.place, floor)
      proof @top_is_a_lead(top, progress.detours)
      progress.leads.push(Lead { node: top, matched: 0, detour_count: 0 })
      continue
    }

    prove @is_lead(lead, progress.detours) and stack == progress.leads + [lead]

    if @tree.count(lead.node) < floor {
      prove every node in root + 1..@tree.size() {
        @tree.count_of(node) < floor or not is_under(@tree, node, lead.node)
      } by {
        inherits(@tree, node, lead.node)
      }

      continue
    }

    if @follow(lead, edit progress.leads, edit progress.detours) { return lead.node }
  }
}

// Returns the top of the next of the rarest item's branches that may have a match worth finding.
inline fn Query.next_branch(self, edit place: Size, floor: Int) -> Node? {
  proved require place <= @branches().size
  claim never panics
  claim terminates
  claim place <= @branches().size
  claim if result is some(top) {
    place > old place and @tree.is_child(root, top) and @tree.rank_of(top) >= @cart[0]
  }

  claim every node in root + 1..@tree.size() {
    if @tree.count_of(node) >= floor and @is_in_a_branch(old place, node) {
      result is some(top) and (is_under(@tree, node, top) or @is_in_a_branch(place, node))
    }
  }

  spec first = place
  proof @signposts.branches.fit_at(@tree, @signposts.summaries, @item_count, @cart[0])

  summaries = @signposts.branches.summaries_for(@cart[0])
  wanted = @still_wanted[1]
  var at = place
  while at < summaries.size and not may_have(summaries[at], wanted) {
    invariant first <= at <= summaries.size
      and every i in first..at { not may_have(@branches()[i].below, wanted) }

    at += 1
  }

  prove every node in root + 1..@tree.size() {
    if @is_in_a_branch(first, node) {
      at < summaries.size
        and @branches()[at].count >= @tree.count_of(node)
        and (is_under(@tree, node, @branches()[at].top) or @is_in_a_branch(at + 1, node))
    }
  } by {
    unfold @is_in_a_branch(first, node)
  }

  if at == summaries.size { return none }
  place = at + 1
  branch = @signposts.branches.get(@cart[0], at)
  if branch.count < floor { none } else { branch.top }
}

// Returns whether a lead is a match, and otherwise adds the leads that go on from it.
inline fn Query.follow(self, lead: Lead, edit leads: List<Lead>, edit detours: List<Rank>) -> Bool {
  proved require @is_lead(lead, detours) and @are_leads(leads, detours)
  proved require every other in leads { other.detour_count <= lead.detour_count }
  claim never panics
  claim terminates
  claim @are_leads(leads, detours)
    and load_of(@tree, leads) < load_of(@tree, old leads) + weight_of(@tree, lead.node)
  claim if result {
    @is_match(lead.node) and are_detours(detours, @tree, lead.node, @cart)
  }

  claim every node in root + 1..@tree.size() {
    if @is_match(node)
        and (is_under(@tree, node, lead.node) or is_under_a_lead(@tree, old leads, node)) {
      (result and node == lead.node) or is_under_a_lead(@tree, leads, node)
    }
  }

  spec earlier = detours
  rank = @tree.rank(lead.node)
  matched = lead.matched + Int(rank == @cart[lead.matched])
  detours.truncate(lead.detour_count)
  if matched == lead.matched { detours.push(rank) }

  proof @passes_a_node(lead, earlier, matched, detours)

  if matched == @cart.size {
    prove every node in root + 1..@tree.size() {
      node == lead.node or not @is_match(node) or not is_under(@tree, node, lead.node)
    } by {
      inherits(@tree, node, lead.node)
    }

    return true
  }

  @add_ways_on(lead.node, matched, edit leads, detours)
  false
}

// Adds each child that has the cart's next item, or may have the rest of the cart below it. Paths
// only get commoner, so the item can't be below a child that's commoner than it.
inline fn Query.add_ways_on(
  self,
  parent: Node,
  matched: Size,
  edit leads: List<Lead>,
  detours: [Rank],
) {
  proved require @has_matched(parent, matched) and are_detours(detours, @tree, parent, @cart)
  proved require @are_leads(leads, detours)
  claim never panics
  claim terminates
  claim @are_leads(leads, detours)
    and load_of(@tree, leads) < load_of(@tree, old leads) + weight_of(@tree, parent)
  claim every node in root + 1..@tree.size() {
    if @is_match(node)
        and (is_under(@tree, node, parent) or is_under_a_lead(@tree, old leads, node)) {
      is_under_a_lead(@tree, leads, node)
    }
  }

  spec before = leads
  proof @signposts.summaries.fit_a_sound_tree(@tree)

  children = @tree.children(parent)
  prove every node in root + 1..@tree.size() {
    if @is_match(node) and is_under(@tree, node, parent) {
      child = way_down(@tree, parent, node)
      @tree.is_child(parent, child)
        and is_under(@tree, node, child)
        and @is_a_way_on(child, matched)
    }
  } by {
    @match_is_on_a_way(parent, matched, node)
  }

  if children.start == children.end { return }

  place = @tree.seek(children, @cart[matched])
  var child = @tree.next_parent(children.start, place)
  var number = @tree.parents_before(children.start)
  spec var last = parent
  while child < place {
    invariant child == place
      or (@tree.is_a_parent(child)
        and @tree.parent_number(child + 1) == number + 1 <= @tree.parent_count())
    invariant load_of(@tree, leads) + weight_of(@tree, last)
      <= load_of(@tree, before) + weight_of(@tree, parent)
    invariant every done in children.start..child {
      not @is_a_way_on(done, matched) or any lead in leads { lead.node == done }
    }

    if may_have(@signposts.summaries.words[number], @still_wanted[matched]) {
      proof later_is_lighter(@tree, last, child)
      @add_lead(parent, child, matched, edit leads, detours)
      spec last = child
    }

    number += 1
    child = @tree.next_parent(child + 1, place)
  }

  if place < children.end and @tree.rank(place) == @cart[matched] {
    proof later_is_lighter(@tree, last, place)
    @add_lead(parent, place, matched, edit leads, detours)
  }
}

inline fn Query.add_lead(
  self,
  parent: Node,
  child: Node,
  matched: Size,
  edit leads: List<Lead>,
  detours: [Rank],
) {
  proved require @has_matched(parent, matched) and are_detours(detours, @tree, parent, @cart)
  proved require @are_leads(leads, detours)
    and @tree.is_child(parent, child)
    and @tree.rank_of(child) >= @cart[matched]
  claim never panics
  claim @are_leads(leads, detours) and (old leads).is_prefix_of(leads)
  claim load_of(@tree, leads) == load_of(@tree, old leads) + weight_of(@tree, child)
  claim (any lead in leads { lead.node == child }) and every lead in old leads { leads.has(lead) }

  proof @tree.is_the_parent(parent, child)

  leads.push(Lead { node: child, matched, detour_count: detours.size })
}

// A node's path has just the first few of the cart's items.
spec fn Query.has_matched(self, node: Int, matched: Int) -> Bool {
  root < node < @tree.size()
    and 0 <= matched < @cart.size
    and @tree.rank_of(node) > @cart[matched]
    and every i in 0..matched { has_rank(@tree, node, @cart[i]) }
}

spec fn Query.is_a_way_on(self, child: Int, matched: Int) -> Bool {
  require 0 <= matched < @cart.size

  @tree.rank_of(child) == @cart[matched]
    or (@tree.rank_of(child) > @cart[matched]
      and @tree.is_a_parent(child)
      and may_have(@signposts.summaries.below_of(@tree, child), @still_wanted[matched]))
}
