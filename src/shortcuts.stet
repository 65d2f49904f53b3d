// Answers a cart from a linked tree, with an index of the tree's first levels.
//
// A cart's items can only be together in its rarest item's branch, or where that branch's links
// lead. Most carts are turned away by a summary of what's there. One or two items have their count
// and their additions listed. A larger cart walks on down the tree from its rarest pair.
import ./additions { Addition, AdditionLists, addition, best_sellers, suggestion_for }
import ./links { Links }
import ./numbering { Item, Numbering }
import ./ranking { Rank, ranks_of }
import ./shortlist { Suggestion }
import ./small_sets { SmallSets }
import ./summaries { Summary, bit_for, may_have }
import ./tree { Node, Tree }

// A pair is a place in `partners` and in `pairs`. An item's partners are the commoner items that
// it's popular with, in rising ranks from `partner_starts[rank]`. Its summary has those and itself.
internal type Shortcuts {
  internal readonly links: Links,
  summaries: List<Summary>,
  partner_starts: List<u32>,
  partners: List<Rank>,
  best_sellers: List<Addition>,
  singles: AdditionLists,
  pairs: AdditionLists,
}
  tested claim @best_sellers.is_sorted()

// Returns none if the lists would be too large.
internal fn Shortcuts.new(tree: Tree, take links: Links, items: [Item]) -> Shortcuts? {
  sets = try SmallSets.of(tree, links, items.size)
  summaries = List.filled_by(items.size, rank => {
    var summary = bit_for(u32(rank))
    for pair in sets.pairs[sets.pair_starts[rank]..sets.pair_starts[rank + 1]] {
      summary |= bit_for(pair.rank)
    }

    summary
  })

  Shortcuts {
    links,
    summaries,
    partner_starts: sets.pair_starts.map(start => u32(start)),
    partners: sets.pairs.map(pair => pair.rank),
    best_sellers: best_sellers(sets, items),
    singles: AdditionLists.for_singles(sets, items),
    pairs: try AdditionLists.for_pairs(sets, items),
  }
}

// What one look at each of a cart's items says about it.
type Glance = unpopular | single(Rank) | pair(Size) | larger

inline fn Shortcuts.glance(self, ranks: Numbering, items: [Item]) -> Glance {
  var rarest = u32(0), commonest = u32.max_value(), wanted = u64(0)
  for item in items {
    rank = ranks.get(item) else return :unpopular
    (rarest, commonest) = (max(rarest, rank), min(commonest, rank))
    wanted |= bit_for(rank)
  }

  if not may_have(@summaries[rarest], wanted) { return :unpopular }
  if rarest == commonest { return :single(rarest) }

  pair = @pair_of(rarest, commonest) else return :unpopular
  if items.size == 2 { :pair(pair) } else { :larger }
}

fn Shortcuts.pair_of(self, rarer: Rank, commoner: Rank) -> Size? {
  start = @partner_starts[rarer]
  partners = @partners[start..@partner_starts[rarer + 1]]
  place = partners.partition_point(partner => partner < commoner)
  if partners.get(place) == commoner { start + place } else { none }
}

// Counts a cart that isn't empty, unless it's unpopular.
internal fn Shortcuts.count(self, tree: Tree, ranks: Numbering, items: [Item]) -> Int? {
  match @glance(ranks, items) {
    :unpopular => none
    :single(rank) => tree.threshold + @singles.sets[rank].excess
    :pair(pair) => tree.threshold + @pairs.sets[pair].excess
    :larger => {
      cart = try ranks_of(ranks, items)
      tree.count(try @walk(tree, try @pair_node(cart[0], cart[1]), cart[2..]))
    }
  }
}

fn Shortcuts.pair_node(self, rarer: Rank, commoner: Rank) -> Node? {
  @pairs.sets[try @pair_of(rarer, commoner)].node
}

fn Shortcuts.walk(self, tree: Tree, from: Node, ranks: [Rank]) -> Node? {
  var node = from
  for rank in ranks { node = try @links.follow(tree, node, rank) }
  node
}

internal fn Shortcuts.suggest(
  self,
  tree: Tree,
  ranks: Numbering,
  items: [Item],
  limit: Size,
) -> List<Suggestion> {
  if items.is_empty() { return @best_sellers.first_items(limit).map(suggestion_for) }

  match @glance(ranks, items) {
    :unpopular => []
    :single(rank) => @singles.of(rank).first_items(limit).map(suggestion_for)
    :pair(pair) => @pairs.of(pair).first_items(limit).map(suggestion_for)
    :larger => {
      cart = ranks_of(ranks, items) else return []
      best = @best_additions(tree, ranks, cart, limit) else return []
      best.map(suggestion_for)
    }
  }
}

// Takes a cart of two or more ranks, rarest first, and returns none if it's unpopular.
fn Shortcuts.best_additions(
  self,
  tree: Tree,
  ranks: Numbering,
  cart: [Rank],
  limit: Size,
) -> List<Addition>? {
  // `nodes[i]` counts the cart's first i + 2 items.
  var nodes: List<Node> = [try @pair_node(cart[0], cart[1])]
  for i, rank in cart[2..] { nodes.push(try @links.follow(tree, nodes[i], rank)) }

  var best = Best { limit }
  @links.each_follower(tree, nodes[nodes.size - 1], (rank, node) => {
    best.offer(addition(ranks.items[rank], u32(tree.count(node))))
  })

  // Any other addition is also one to each of the cart's pairs, and has no higher a count than it
  // has there. So only the top of one pair's list has to be tried.
  for bound in @pairs.of(try @scarcest_pair(cart)) {
    if bound > best.cutoff { break }

    item = suggestion_for(bound).item
    rank = try ranks.get(item)
    place = cart.count(other => other > rank)
    if place == cart.size or cart[place] == rank { continue }

    node = match place {
      0 => @walk(tree, @pair_node(rank, cart[0]) else continue, cart[1..])
      1 => @walk(tree, @pair_node(cart[0], rank) else continue, cart[1..])
      else => @walk(tree, @links.follow(tree, nodes[place - 2], rank) else continue, cart[place..])
    }

    if node is some(found) { best.offer(addition(item, u32(tree.count(found)))) }
  }

  take best.additions
}

// Returns the one of the rarest item's pairs that's in the fewest orders.
fn Shortcuts.scarcest_pair(self, cart: [Rank]) -> Size? {
  var scarcest = try @pair_of(cart[0], cart[1])
  for rank in cart[2..] {
    pair = try @pair_of(cart[0], rank)
    if @pairs.sets[pair].excess < @pairs.sets[scarcest].excess { scarcest = pair }
  }

  scarcest
}

// The best additions so far, in order. One that's over `cutoff` can't be among them.
type Best { limit: Size, additions: List<Addition> = [], cutoff: Addition = u64.max_value() }

fn Best.offer(edit self, packed: Addition) {
  if packed > @cutoff { return }

  @additions.insert(@additions.partition_point(other => other < packed), packed)
  @additions.truncate(@limit)
  if @additions.get(@limit - 1) is some(last) { @cutoff = last }
}
