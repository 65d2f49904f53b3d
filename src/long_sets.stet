// Keeps the closed sets that are too long for shortcuts, each as a plain list of its items.
//
// A standing order of 1,000 products is one closed set, but has 166 million triples. So it's kept
// apart from the tree, and only costs time for a cart whose items are all in it.

must only panic explicitly

import cursor { Cursor }

import ./addition { Addition, addition }
import ./numbering { Item }
import ./ranking { Threshold }
import ./shortlist { Shortlist, Suggestion }

// `count` orders have all of the items, whose numbers rise.
internal data LongSet { count: u32, items: List<Item> }

// The commonest set comes first. An item's holders are the places of the sets that have it, in
// rising order.
internal type LongSets { internal readonly all: List<LongSet>, holders: Map<Item, List<Size>> }

internal spec fn LongSets.reach(self, threshold: Int) -> Bool {
  every set in @all { set.count >= threshold }
}

internal fn LongSets.new(take all: List<LongSet>) -> LongSets {
  var holders = Map<Item, List<Size>>()
  for place, set in all {
    for item in set.items { holders.get_or_insert(item, []).push(place) }
  }

  LongSets { all, holders }
}

fn LongSet.has_all(self, cart: [Item]) -> Bool {
  cart.all(item => @items.get(@items.partition_point(other => other < item)) == item)
}

// Returns all of the items, each with the set's count.
internal fn LongSet.additions(self) -> List<Addition> { @items.map(item => addition(item, @count)) }

// Returns the first place, from `from` on, of a set that has all of a cart and is in at least
// `least` orders.
internal inline fn LongSets.next_with(self, cart: [Item], from: Size, least: u32) -> Size? {
  if @all.get(from) is not some(first) or first.count < least { return none }
  if cart.is_empty() { return from }

  places = try @fewest_holders(cart)
  for place in places[places.partition_point(place => place < from)..] {
    if @all[place].count < least { return none }
    if @all[place].has_all(cart) { return place }
  }

  none
}

// Returns the holders of the cart's item that has fewest, unless one has none.
fn LongSets.fewest_holders(self, cart: [Item]) -> [Size]? {
  proved require cart.size > 0

  var fewest = (try @holders.get(cart[0]))[..]
  for item in cart[1..] {
    places = try @holders.get(item)
    if places.size < fewest.size { fewest = places[..] }
  }

  fewest
}

// Returns the count of the commonest set that has all of a cart.
internal fn LongSets.count(self, cart: [Item]) -> Int? { @all[try @next_with(cart, 0, 0)].count }

// Merges the best additions that the tree has for a cart with those in the sets. An item that's in
// several places gets its highest count.
internal fn LongSets.suggest(
  self,
  cart: [Item],
  take from_tree: List<Suggestion>,
  limit: Size,
  least: u32,
) -> List<Suggestion> {
  proved require limit > 0

  var place = @next_with(cart, 0, least) else return from_tree
  var best = Shortlist.new(limit, least)
  for each in from_tree { best.offer(each.item, u32(each.count)) }

  in_cart = Set.of(cart)
  loop {
    set = @all[place]
    for item in set.items {
      if not in_cart.has(item) { best.offer(item, set.count) }
    }

    place = @next_with(cart, place + 1, best.floor()) else return best.finish()
  }
}

// Writes the number of sets, and then each one's count, size and items.
internal fn write(sets: [LongSet], edit out: List<u8>) {
  out.put_le64(u64(sets.size))
  for set in sets {
    out.put_le32(set.count)
    out.put_le64(u64(set.items.size))
    out.put_le32s(set.items, item => item)
  }
}

// Returns none unless the sets and their items are in order, and each count is possible.
internal fn LongSets.read(edit input: Cursor, threshold: Threshold, order_count: u32) -> LongSets? {
  var all = List<LongSet>()
  for _ in 0..try Size.of(input.le64() catch _ { return none }) {
    count = input.le32() catch _ { return none }
    size = try Size.of(input.le64() catch _ { return none })
    items = (input.bytes(4 * size) catch _ { return none }).load_le32s(item => item)
    if not (threshold <= count <= (all.last()?.count else order_count)) { return none }
    if not every i in 1..items.size { items[i - 1] < items[i] } { return none }
    all.push(LongSet { count, items })
  }

  LongSets.new(all)
}
