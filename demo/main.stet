// A grocer mines its orders, throws them away, and helps a returning buyer fill a cart.
import random

import ../baskets { Index, Item, Orders }

const order_count = 50_000
const threshold = 100

// An item's number is its position here.
type Grocery = bread | butter | jam | milk | tea | pasta | tomatoes | basil | parmesan | caviar

// Each order is for one or two meals, with something forgotten now and then.
fn made_up_orders() -> Orders {
  meals: List<List<Grocery>> = [
    [:bread, :butter, :jam],
    [:bread, :milk],
    [:tea, :milk],
    [:pasta, :tomatoes, :basil, :parmesan],
    [:pasta, :butter, :parmesan],
  ]

  var rng = random.new(1), orders = Orders.new()
  for _ in 0..order_count {
    var order = rng.sample(meals, rng.between(1, 2)).flatten()
    order.retain(_ => rng.chance(0.8))
    if rng.chance(0.001) { order.push(:caviar) }
    orders.add(items_for(order))
  }

  orders
}

fn items_for(groceries: [Grocery]) -> List<Item> { groceries.map(grocery => u32(Int(grocery))) }

fn advise(index: Index, cart: [Grocery]) {
  names = cart.map(grocery => grocery.name).join(" + ")
  items = items_for(cart)
  match index.count(items) {
    :exactly(count) => Console.print("{names}: in {count} orders")
    :below_threshold => Console.print("{names}: in fewer than {index.threshold()} orders")
  }

  for suggestion in index.suggest(items, 3) {
    Console.print("  add {Grocery.all[suggestion.item].name}? {suggestion.count} of those did")
  }
}

fn main() {
  saved = Index.build(made_up_orders(), threshold).to_bytes()
  Console.print("{order_count} orders are gone, and {saved.size} bytes are left.")

  index = Index.from_bytes(saved)
  advise(index, [:pasta])
  advise(index, [:pasta, :basil])
  advise(index, [:tea, :jam])
  advise(index, [:bread, :caviar])
}
