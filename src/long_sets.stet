// Keeps the closed sets that are too long for shortcuts, each as a plain list of its items.
//
// A standing order of 1,000 products is one closed set, but has 166 million triples. So it's kept
// apart from the tree, and only costs time for a cart whose items are all in it.

must only panic explicitly

import cursor { Cursor }

import ./addition { Addition, addition, count_in, are_strictly_sorted, item_in }
import ./numbering { Item }
import ./ranking { Threshold }
import ./shortlist { Shortlist }
import ./suggestions { Suggestion, has_no_repeats, is_best_first, is_matched }

// `count` orders have all of the items, whose numbers rise.
internal data LongSet { count: u32, items: List<Item> }

// The commonest set comes first. An item's holders are the places of the sets that have it.
internal type LongSets { internal readonly all: List<LongSet>, holders: Map<Item, List<Size>> }
  claim are_in_order(@all) and are_holders(@holders, @all, @all.size)

spec fn are_in_order(sets: [LongSet]) -> Bool {
  (every set in sets { set.has_rising_items() }) and every later in 0..sets.size {
    every earlier in 0..later { sets[earlier].count >= sets[later].count }
  }
}

spec fn LongSet.has_rising_items(self) -> Bool {
  opaque

  every later in 0..@items.size {
    every earlier in 0..later { @items[earlier] < @items[later] }
  }
}

// The lists are in order, and have the first `size` of the sets.
spec fn are_holders(holders: Map<Item, List<Size>>, sets: [LongSet], size: Int) -> Bool {
  (every _, places in holders { are_places(places, size) }) and every place, set in sets {
    place >= size or every item in set.items { is_held(holders, item, place) }
  }
}

spec fn are_places(places: [Size], end: Int) -> Bool {
  (every place in places { place < end }) and every later in 0..places.size {
    every earlier in 0..later { places[earlier] <= places[later] }
  }
}

spec fn is_held(holders: Map<Item, List<Size>>, item: Item, place: Int) -> Bool {
  holders.get(item) is some(places) and any each in places { each == place }
}

internal spec fn LongSet.contains(self, cart: [Item]) -> Bool {
  every item in cart { @items.has(item) }
}

internal spec fn LongSets.are_popular(self, threshold: Int) -> Bool {
  every set in @all { set.count >= threshold }
}

// The count of the commonest set that has all of a cart, or 0 if none has.
internal spec fn LongSets.count_of(self, cart: [Item]) -> Int {
  opaque

  claim 0 <= result <= u32.max_value()
  claim result == 0 or any set in @all { set.contains(cart) and set.count == result }
  claim every set in @all { set.count <= result or not set.contains(cart) }

  @all.first_where(set => set.contains(cart))?.count else 0
}

// The same with one more item, or 0 if the cart has the item already.
internal spec fn LongSets.count_with(self, cart: [Item], item: Item) -> Int {
  if cart.has(item) { 0 } else { @count_of(cart + [item]) }
}

internal fn LongSets.empty() -> LongSets {
  claim never panics
  claim result.all.is_empty()

  LongSets { all: [], holders: Map() }
}

// Returns none unless the sets and their items are in order, and each set is popular.
internal fn LongSets.of(take all: List<LongSet>, threshold: Threshold) -> LongSets? {
  claim never panics
  claim terminates
  claim if result is some(long) { long.are_popular(threshold) }

  if not all.is_sorted_by(set => -Int(set.count)) { return none }
  if not all.all(set => set.count >= threshold and set.is_in_order()) { return none }

  var holders = Map<Item, List<Size>>()
  for place, set in all { add_holder(edit holders, set.items, place) }

  LongSets { all, holders }
}

fn LongSet.is_in_order(self) -> Bool {
  claim never panics
  claim terminates
  claim if result { @has_rising_items() }

  every i in 1..@items.size { @items[i - 1] < @items[i] }
}

fn add_holder(edit holders: Map<Item, List<Size>>, items: [Item], place: Size) {
  proved require every _, places in holders { are_places(places, place) }
  claim never panics
  claim terminates
  claim every _, places in holders { are_places(places, place + 1) }
  claim every item in items { is_held(holders, item, place) }
  claim every item: Item, other: Int {
    is_held(holders, item, other) or not is_held(old holders, item, other)
  }

  spec before = holders
  for at, item in items {
    invariant every _, places in holders { are_places(places, place + 1) }
    invariant every done in 0..at { is_held(holders, items[done], place) }
    invariant every each: Item, other: Int {
      is_held(holders, each, other) or not is_held(before, each, other)
    }

    holders.get_or_insert(item, []).push(place)
  }
}

fn LongSet.has_all(self, cart: [Item]) -> Bool {
  proved require @has_rising_items()
  claim never panics
  claim terminates
  claim result == @contains(cart)

  cart.all(item => @has(item))
}

fn LongSet.has(self, item: Item) -> Bool {
  proved require @has_rising_items()
  claim never panics
  claim terminates
  claim result == @items.has(item)

  @items.get(@items.partition_point(other => other < item)) == item
}

// Returns the items of the set at a place, each with the set's count.
internal fn LongSets.additions_at(self, place: Size) -> List<Addition> {
  proved require place < @all.size
  claim never panics
  claim terminates
  claim are_strictly_sorted(result) and every item in @all[place].items {
    any packed in result {
      item_in(packed) == item and count_in(packed) == @all[place].count
    }
  }

  set = @all[place]
  set.items.map(item => addition(item, set.count))
}

// Returns the first place, from `from` on, of a set that has all of a cart and is in at least
// `least` orders.
internal inline fn LongSets.next_with(self, cart: [Item], from: Size, least: u32) -> Size? {
  claim never panics
  claim terminates
  claim @is_next(result, cart, from, least)

  if @all.get(from) is not some(first) or first.count < least { return none }
  if cart.is_empty() { return from }
  @next_holder(cart, from, least)
}

internal spec fn LongSets.is_next(self, found: Size?, cart: [Item], from: Int, least: Int) -> Bool {
  if found is some(next) {
    from <= next < @all.size
      and @all[next].contains(cart)
      and every place in max(from, 0)..next { not @all[place].contains(cart) }
  } else {
    every place in max(from, 0)..@all.size {
      @all[place].count < least or not @all[place].contains(cart)
    }
  }
}

fn LongSets.next_holder(self, cart: [Item], from: Size, least: u32) -> Size? {
  proved require cart.size > 0
  claim never panics
  claim terminates
  claim @is_next(result, cart, from, least)

  places = try @fewest_holders(cart)
  start = places.partition_point(place => place < from)
  for at in start..places.size {
    set = @all[places[at]]
    if set.count < least { return none }
    if set.has_all(cart) { return places[at] }
  }

  none
}

// Returns the holders of the cart's item that has fewest, unless one has none.
fn LongSets.fewest_holders(self, cart: [Item]) -> [Size]? {
  proved require cart.size > 0
  claim never panics
  claim terminates
  claim if result is some(places) { are_places(places, @all.size) }
  claim every place, set in @all {
    not set.contains(cart) or (result is some(places) and any each in places { each == place })
  }

  var fewest = (try @holders.get(cart[0]))[..]
  for item in cart[1..] {
    places = try @holders.get(item)
    if places.size < fewest.size { fewest = places[..] }
  }

  fewest
}

// Returns the count of the commonest set that has all of a cart.
internal inline fn LongSets.count(self, cart: [Item]) -> Int? {
  claim never panics
  claim terminates
  claim (result else 0) == @count_of(cart)
  claim if result is some(count) {
    any set in @all { set.count == count }
  }

  @all[try @next_with(cart, 0, 0)].count
}

// Merges the best additions that the tree has for a cart with those in the sets. An item that's in
// several places gets its highest count.
internal inline fn LongSets.suggest(
  self,
  cart: [Item],
  take from_tree: List<Suggestion>,
  limit: Size,
) -> List<Suggestion> {
  proved require limit > 0 and every each in from_tree { 0 <= each.count <= u32.max_value() }
  proved require from_tree.size <= limit and is_best_first(from_tree) and has_no_repeats(from_tree)
  claim never panics
  claim terminates
  claim @are_merged(result, cart, old from_tree, limit)

  if @next_with(cart, 0, 0) is none { from_tree } else { @merged(cart, from_tree, limit) }
}

internal spec fn LongSets.are_merged(
  self,
  merged: [Suggestion],
  cart: [Item],
  from_tree: [Suggestion],
  limit: Int,
) -> Bool {
  merged.size <= limit
    and is_best_first(merged)
    and has_no_repeats(merged)
    and (every each in merged { from_tree.has(each) or @offer(cart, each.item, each.count) })
    and (every each in from_tree { is_matched(merged, limit, each.item, each.count) })
    and every item: Item {
      @count_with(cart, item) == 0 or is_matched(merged, limit, item, @count_with(cart, item))
    }
}

// A set with this count has the cart, and has the item too.
internal spec fn LongSets.offer(self, cart: [Item], item: Item, count: Int) -> Bool {
  not cart.has(item) and any set in @all {
    set.count == count and set.contains(cart) and set.items.has(item)
  }
}

fn LongSets.merged(self, cart: [Item], from_tree: [Suggestion], limit: Size) -> List<Suggestion> {
  proved require limit > 0 and every each in from_tree { 0 <= each.count <= u32.max_value() }
  claim never panics
  claim terminates
  claim @are_merged(result, cart, from_tree, limit)

  var best = Shortlist.new(limit, 0)
  for at, each in from_tree {
    invariant best.limit == limit and best.least == 0 and @are_offers(best, cart, from_tree)
    invariant every done in 0..at {
      is_covered(best, from_tree[done].item, from_tree[done].count)
    }

    best.offer(each.item, u32(each.count))
  }

  in_cart = Set.of(cart)
  var from = 0
  loop {
    invariant 0 <= from <= @all.size
    invariant best.limit == limit and best.least == 0 and @are_offers(best, cart, from_tree)
    invariant every each in from_tree { is_covered(best, each.item, each.count) }
    invariant every done in 0..from { @all[done].is_seen(cart, best) }
    decreases @all.size - from

    place = @next_with(cart, from, best.floor()) else break
    @all[place].offer_items(in_cart, edit best)
    from = place + 1
  }

  prove every set in @all { set.is_seen(cart, best) }
  spec kept = best
  merged = best.finish()
  prove every item: Item {
    @count_with(cart, item) == 0 or is_matched(merged, limit, item, @count_with(cart, item))
  } by {
    if @count_with(cart, item) != 0 { prove is_covered(kept, item, @count_with(cart, item)) }
  }

  merged
}

spec fn LongSets.are_offers(self, best: Shortlist, cart: [Item], from_tree: [Suggestion]) -> Bool {
  every packed: Addition {
    not best.has(packed)
      or (any each in from_tree {
        each.item == item_in(packed) and each.count == count_in(packed)
      })
      or @offer(cart, item_in(packed), count_in(packed))
  }
}

spec fn is_covered(best: Shortlist, item: Item, count: Int) -> Bool {
  0 <= count <= u32.max_value() and best.covers(addition(item, u32(count)))
}

spec fn LongSet.is_seen(self, cart: [Item], best: Shortlist) -> Bool {
  not @contains(cart) or every item in @items { cart.has(item) or is_covered(best, item, @count) }
}

fn LongSet.offer_items(self, in_cart: Set<Item>, edit best: Shortlist) {
  claim never panics
  claim terminates
  claim best.limit == old best.limit and best.least == old best.least
  claim every item in @items { in_cart.has(item) or is_covered(best, item, @count) }
  claim @only_adds_its_own(old best, best, in_cart)

  for item in @items {
    if not in_cart.has(item) { best.offer(item, @count) }
  }
}

spec fn LongSet.only_adds_its_own(
  self,
  before: Shortlist,
  after: Shortlist,
  in_cart: Set<Item>,
) -> Bool {
  (every packed: Addition { after.covers(packed) or not before.covers(packed) })
    and every packed: Addition {
      before.has(packed)
        or not after.has(packed)
        or (count_in(packed) == @count
          and @items.has(item_in(packed))
          and not in_cart.has(item_in(packed)))
    }
}

// Writes the number of sets, and then each one's count, size and items.
internal fn write(sets: [LongSet], edit out: List<u8>) {
  out.put_le64(u64(sets.size))
  for set in sets {
    out.put_le32(set.count)
    out.put_le64(u64(set.items.size))
    out.put_le32s(set.items, item => item)
  }
}

// Returns none unless the sets and their items are in order, and each count is possible.
internal fn LongSets.read(edit input: Cursor, threshold: Threshold, order_count: u32) -> LongSets? {
  claim never panics
  claim terminates
  claim if result is some(long) { long.are_popular(threshold) }

  var all = List<LongSet>()
  for _ in 0..try Size.of(input.le64() catch _ { return none }) {
    count = input.le32() catch _ { return none }
    size = try Size.of(input.le64() catch _ { return none })
    items = (input.bytes(4 * size) catch _ { return none }).load_le32s(item => item)
    if count > order_count { return none }
    all.push(LongSet { count, items })
  }

  LongSets.of(all, threshold)
}
