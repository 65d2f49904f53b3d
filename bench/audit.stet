// Checks an index's answers for every popular combination of a made-up shop.
//
//     audit ORDERS PRODUCTS THRESHOLD
//
// The proofs take it on trust that a build stores the right counts, and that saving keeps them. So
// this lists the popular combinations in the obvious way, and asks about each. Its suggestions show
// whether any unpopular one with one more item has been given a count.
import ../baskets { Count, Index, Item, Orders, Suggestion }
import ../made_up { Shop }

// `tallies` is by item, and is all zeros between calls.
type Auditor { orders: [List<Item>], index: read Index, tallies: List<Int>, checked: Int = 0 }

data WrongAnswer { cart: List<Item> }

fn main() -> u8 {
  [order_count, product_count, threshold] = Env.args().filter_map(arg => arg.to_int()) else {
    Log.line("usage: audit ORDERS PRODUCTS THRESHOLD")
    return 2
  }

  var shop = Shop.new(product_count, 1), history = Orders.new(), orders = List<List<Item>>()
  for _ in 0..order_count {
    order = shop.next_order()
    history.add(order)
    orders.push(Set.of(order).keys())
  }

  index = Index.from_bytes(Index.build(history, threshold).to_bytes())
  var auditor = Auditor { orders, index, tallies: List.filled(2 * product_count + 2, 0) }
  auditor.check([], List.filled_by(order_count, number => number)) catch e {
    Log.line("the answer for {e.cart} is wrong")
    return 1
  }

  Console.print("{auditor.checked} popular combinations have the right answers")
  0
}

// Checks a cart that's in just these orders, and each popular one that adds higher item numbers.
fn Auditor.check(edit self, cart: [Item], numbers: [Int]) fails WrongAnswer {
  expected = @additions(cart, numbers)
  if @index.count(cart) != Count.exactly(numbers.size) { fail WrongAnswer { cart } }
  for limit in [3, expected.size + 1] {
    if @index.suggest(cart, limit) != expected.first_items(limit) { fail WrongAnswer { cart } }
  }

  @checked += 1
  var longer = Map<Item, List<Int>>()
  for each in expected {
    if cart.all(item => item < each.item) { longer[each.item] = [] }
  }

  if longer.is_empty() { return }
  for number in numbers {
    for item in @orders[number] {
      if edit longer.get(item) is some(with_item) { with_item.push(number) }
    }
  }

  // allow(may-not-terminate): each call adds a higher item, which is in all of its orders.
  for item, with_item in longer { @check(cart + [item], with_item) }
}

fn Auditor.additions(edit self, cart: [Item], numbers: [Int]) -> List<Suggestion> {
  var items = List<Item>(), found = List<Suggestion>()
  for number in numbers {
    for item in @orders[number] {
      if @tallies[item] == 0 { items.push(item) }
      @tallies[item] += 1
    }
  }

  for item in items {
    count = replace(edit @tallies[item], 0)
    if count >= @index.threshold() and not cart.has(item) { found.push(Suggestion { item, count }) }
  }

  found.sorted_by(each => (-each.count, each.item))
}
