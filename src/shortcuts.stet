// Answers a cart from a linked tree, with an index of the tree's first levels.
//
// A cart's items can only be together in its rarest item's branch, or where that branch's links
// lead. Most carts are turned away by a summary of what's there. One or two items have their count
// and their additions listed. A larger cart walks on down the tree from its rarest pair.
import ./addition { Addition, addition, suggestion_for }
import ./additions { AdditionLists, best_sellers }
import ./best { Best }
import ./carts { ranks_of }
import ./links { Follower, Links }
import ./numbering { Item, Numbering }
import ./partners { Partners }
import ./ranking { Rank }
import ./shortlist { Suggestion }
import ./small_sets { SmallSets }
import ./summaries { Summary, may_have }
import ./tree { Node, Siblings, Tree }

// A pair is a place in `partners` and in `pairs`. An item's partners are the commoner items that
// it's popular with, in rising ranks from `partner_starts[rank]`. Its summary has those and itself.
internal type Shortcuts {
  internal readonly links: Links,
  summaries: List<Summary>,
  partners: Partners,
  best_sellers: List<Addition>,
  singles: AdditionLists,
  pairs: AdditionLists,
}
  tested claim @best_sellers.is_sorted()

// Two bits for each item turn away more carts than one, since most items have few partners.
inline fn bits_for(rank: Rank) -> Summary {
  scrambled = rank *% 0x9e37_79b9
  (u64(1) << (scrambled >> 26)) | (u64(1) << ((scrambled >> 20) & 63))
}

// Returns none if the lists would be too large.
internal fn Shortcuts.new(tree: Tree, take links: Links, ranks: Numbering) -> Shortcuts? {
  items = ranks.items
  sets = try SmallSets.of(tree, links, items.size)
  var summaries = List.filled_by(items.size, rank => bits_for(u32(rank)))
  for pair in sets.pairs { summaries[pair.leader] |= bits_for(pair.rank) }

  best = best_sellers(sets, tree, links, ranks)
  singles = try AdditionLists.new(:singles, sets, tree, links, ranks)
  pairs = try AdditionLists.new(:pairs, sets, tree, links, ranks)
  Shortcuts { links, summaries, partners: take sets.partners, best_sellers: best, singles, pairs }
}

// What one look at each of a cart's items says about it.
type Glance = unpopular | single(Rank) | pair(Size) | larger

inline fn Shortcuts.glance(self, ranks: Numbering, items: [Item]) -> Glance {
  var rarest = u32(0), commonest = u32.max_value(), wanted = u64(0)
  for item in items {
    rank = ranks.get(item) else return :unpopular
    (rarest, commonest) = (max(rarest, rank), min(commonest, rank))
    wanted |= bits_for(rank)
  }

  if rarest == commonest { return :single(rarest) }
  if not may_have(@summaries[rarest], wanted) { return :unpopular }

  pair = @pair_of(rarest, commonest) else return :unpopular
  if items.size == 2 { :pair(pair) } else { :larger }
}

fn Shortcuts.pair_of(self, rarer: Rank, commoner: Rank) -> Size? {
  @partners.find(rarer, commoner, place => @pairs.sets.prefetch(place))
}

// Counts a cart that isn't empty, unless it's unpopular.
internal fn Shortcuts.count(self, tree: Tree, ranks: Numbering, items: [Item]) -> Int? {
  match @glance(ranks, items) {
    :unpopular => none
    :single(rank) => tree.threshold + @singles.sets[rank].excess
    :pair(pair) => tree.threshold + @pairs.sets[pair].excess
    :larger => {
      cart = try ranks_of(ranks, items)
      tree.count(try @walk(tree, try @pair_node(cart[0], cart[1]), cart[2..]))
    }
  }
}

fn Shortcuts.pair_node(self, rarer: Rank, commoner: Rank) -> Node? {
  @pairs.sets[try @pair_of(rarer, commoner)].node
}

fn Shortcuts.walk(self, tree: Tree, from: Node, ranks: [Rank]) -> Node? {
  var node = from
  for rank in ranks { node = try @links.follow(tree, node, rank) }
  node
}

internal fn Shortcuts.suggest(
  self,
  tree: Tree,
  ranks: Numbering,
  items: [Item],
  limit: Size,
) -> List<Suggestion> {
  if items.is_empty() { return @best_sellers.first_items(limit).map(suggestion_for) }

  match @glance(ranks, items) {
    :unpopular => []
    :single(rank) => @singles.of(rank).first_items(limit).map(suggestion_for)
    :pair(pair) => @pairs.of(pair).first_items(limit).map(suggestion_for)
    :larger => {
      cart = ranks_of(ranks, items) else return []
      best = @best_additions(tree, ranks, cart, limit) else return []
      best.map(suggestion_for)
    }
  }
}

// Takes a cart of two or more ranks, rarest first, and returns none if it's unpopular.
simd fn Shortcuts.best_additions(
  self,
  tree: Tree,
  ranks: Numbering,
  cart: [Rank],
  limit: Size,
) -> List<Addition>? {
  first = try @pair_node(cart[0], cart[1])
  bounds = @pairs.of(try @scarcest_pair(cart))
  bounds.prefetch(0)
  bounds.prefetch(8)

  // `nodes[i]` counts the cart's first i + 2 items.
  var nodes = List<Node>()
  nodes.reserve(cart.size)
  nodes.push(first)
  for i, rank in cart[2..] { nodes.push(try @links.follow(tree, nodes[i], rank)) }

  var best = Best.new(limit)
  last = nodes[nodes.size - 1]
  var followers = List.filled(@links.follower_count(tree, last), Follower {})
  @links.list_followers(tree, last, 0, edit followers)
  for each in followers {
    if addition(0, each.count) <= best.cutoff {
      best.offer(addition(ranks.items[each.rank], each.count))
    }
  }

  // Any other addition is also one to each of the cart's pairs, and has no higher a count than it
  // has there. So only the top of one pair's list has to be tried.
  var walks = [Walk {}; walks_at_once], size = 0
  for bound in bounds {
    if bound > best.cutoff { break }

    item = suggestion_for(bound).item
    rank = try ranks.get(item)
    var place = 0
    for other in cart { place += Int(other > rank) }
    if place == cart.size or cart[place] == rank { continue }

    if place == 0 { @partners.starts.prefetch(rank) }
    walks[size] = Walk { item, rank, place }
    size += 1
    if size == walks_at_once {
      @finish_walks(tree, cart, nodes, edit walks, edit best)
      size = 0
    }
  }

  @finish_walks(tree, cart, nodes, edit walks[..size], edit best)
  best.finish()
}

const walks_at_once = 16

// A walk down the tree with the cart and one more item, which goes at `place` among the cart's. It
// has taken `depth` items to reach `node`. If the item is among the first two, it starts at `pair`.
data Walk {
  item: Item = 0,
  rank: Rank = 0,
  place: Size = 0,
  depth: Size = 0,
  pair: Size = 0,
  node: Node = 0,
  children: Siblings = Siblings { start: 0, end: 0 },
}

inline fn Walk.rank_at(self, cart: [Rank], depth: Size) -> Rank {
  other = cart[min(depth - Int(depth > @place), cart.size - 1)]
  if depth == @place { @rank } else { other }
}

// Nearly every step of a walk waits for memory. So the walks go side by side, and each loop here
// fetches what the next will read for all of them.
simd fn Shortcuts.finish_walks(
  self,
  tree: Tree,
  cart: [Rank],
  nodes: [Node],
  edit walks: [Walk],
  edit best: Best,
) {
  for walk in walks {
    if walk.place == 0 { @partners.prefetch(walk.rank) }
  }

  var size = 0
  for i in 0..walks.size {
    var walk = walks[i]
    walk.depth = max(walk.place, 2)
    if walk.place < 2 {
      walk.pair = @pair_of(max(walk.rank, cart[0]), min(walk.rank, cart[0])) else continue
      @pairs.sets.prefetch(walk.pair)
    }

    walks[size] = walk
    size += 1
  }

  for edit walk in walks[..size] {
    walk.node = if walk.place < 2 { @pairs.sets[walk.pair].node } else { nodes[walk.place - 2] }
    tree.prefetch_shape(walk.node)
  }

  while size > 0 {
    for walk in walks[..size] { tree.prefetch_family(walk.node) }
    for edit walk in walks[..size] {
      walk.children = tree.children(walk.node)
      tree.prefetch_blocks(walk.children)
    }

    for walk in walks[..size] {
      tree.prefetch_search(walk.children, walk.rank_at(cart, walk.depth))
    }

    var kept = 0
    for i in 0..size {
      var walk = walks[i]
      rank = walk.rank_at(cart, walk.depth)
      walk.node = @links.follow_from(tree, walk.node, walk.children, rank) else continue
      walk.depth += 1
      packed = addition(walk.item, u32(tree.count(walk.node)))
      if packed > best.cutoff { continue }

      if walk.depth > cart.size {
        best.offer(packed)
      } else {
        tree.prefetch_shape(walk.node)
        walks[kept] = walk
        kept += 1
      }
    }

    size = kept
  }
}

// Returns the one of the rarest item's pairs that's in the fewest orders.
fn Shortcuts.scarcest_pair(self, cart: [Rank]) -> Size? {
  var scarcest = try @pair_of(cart[0], cart[1])
  for rank in cart[2..] {
    pair = try @pair_of(cart[0], rank)
    if @pairs.sets[pair].excess < @pairs.sets[scarcest].excess { scarcest = pair }
  }

  scarcest
}
