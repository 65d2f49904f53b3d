// A grocer mines its orders, throws them away, and helps a returning buyer fill a cart.
import random

import ../baskets { Index, Item, OnOffer, Orders }

const order_count = 50_000
const threshold = 100

// An item's number is its position here.
type Grocery =
  | bread
  | butter
  | jam
  | milk
  | tea
  | pasta
  | tomatoes
  | basil
  | parmesan
  | caviar
  | honey

// Each order is for one or two meals, with something forgotten now and then.
fn made_up_orders() -> Orders {
  meals: List<List<Grocery>> = [
    [:bread, :butter, :jam],
    [:bread, :milk],
    [:tea, :milk],
    [:pasta, :tomatoes, :basil, :parmesan],
    [:pasta, :butter, :parmesan],
  ]

  var rng = random.new(1), orders = Orders.new()
  for _ in 0..order_count {
    var order = rng.sample(meals, rng.between(1, 2)).flatten()
    order.retain(_ => rng.chance(0.8))
    if rng.chance(0.001) { order.push(:caviar) }
    orders.add(items_for(order))
  }

  orders
}

fn item_for(grocery: Grocery) -> Item { u32(Int(grocery)) }

fn items_for(groceries: [Grocery]) -> List<Item> { groceries.map(item_for) }

fn advise(index: Index, cart: [Grocery]) {
  names = cart.map(grocery => grocery.name).join(" + ")
  items = items_for(cart)
  match index.count(items) {
    :exactly(count) => Console.print("{names}: in {count} orders")
    :below_threshold => Console.print("{names}: in fewer than {index.threshold()} orders")
  }

  for suggestion in index.suggest(items, 3) {
    Console.print("  add {name_of(suggestion.item)}? {suggestion.count} of those did")
  }
}

fn recommend(index: Index, cart: [Grocery], on_offer: OnOffer) {
  Console.print("{cart.map(grocery => grocery.name).join(" + ")}:")
  for each in index.recommend(items_for(cart), 3, on_offer, least_share: 25) {
    bought = each.reason.map(name_of).join(" and ")
    buyers = if each.reason.is_empty() { "shopped here" } else { "bought {bought}" }
    taken = name_of(each.counted_item())
    Console.print("  {each.count} of the {each.base} who {buyers} took {taken}")
    if each.in_place_of is not none {
      Console.print("    We're out of that, so try {name_of(each.item)}.")
    }
  }
}

fn name_of(item: Item) -> Str { Grocery.all[item].name }

fn main() {
  saved = Index.build(made_up_orders(), threshold).to_bytes()
  Console.print("{order_count} orders are gone, and {saved.size} bytes are left.")

  index = Index.from_bytes(saved)
  advise(index, [:pasta])
  advise(index, [:pasta, :basil])
  advise(index, [:tea, :jam])
  advise(index, [:bread, :caviar])

  Console.print("Any cart gets recommendations, even one that's rare.")
  recommend(index, [:bread, :butter, :caviar], OnOffer.everything())

  Console.print("Now jam is out of stock.")
  in_stock = OnOffer.all_but(items_for([:jam]))
  recommend(index, [:bread, :butter, :caviar], in_stock)
  recommend(index, [:caviar], in_stock)

  Console.print("Honey is new, and can stand in for jam.")
  with_honey = OnOffer.all_but(items_for([:jam]), [(item_for(:jam), item_for(:honey))])
  recommend(index, [:bread, :butter, :caviar], with_honey)
}
