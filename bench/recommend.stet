// Times recommendations in a shop of 5 million orders, with a fifth of its products out of stock.
//
// Each load has a time limit, and the exit code is 1 if any is missed. It's also 1 if the same
// index in the first release's format gives other answers.
import crc
import random

import ../baskets { Index, Item, OnOffer, Recommendation }
import ./checks { Missed }
import ./large_shop { threshold }

const limit = 10

// This counts the kits, which follow the ordinary products.
const catalog_size = 60_000

type Load { name: Text, carts: List<List<Item>>, on_offer: OnOffer }

fn main() {
  var (shop, orders) = large_shop.open()
  var rng = random.new(2)
  index = Index.build(orders, threshold)
  first_release = Index.from_bytes(without_links(index.to_bytes()))

  catalog = List.filled_by(catalog_size, item => u32(item))
  sold_out = rng.sample(catalog, catalog_size / 5)
  in_stock = OnOffer.all_but(sold_out)
  carts = List.filled_by(100_000, _ => shop.next_order())
  best_sellers = index.suggest([], 300).map(each => each.item)
  _ = served(index, "built", Load { name: "ordinary", carts, on_offer: in_stock }, 30s)

  on_shelves = Set.of(catalog).difference(Set.of(sold_out)).keys()
  substitutes = substitutes_among(on_shelves, sold_out)
  with_stand_ins = OnOffer.all_but(sold_out, substitutes)
  few: List<Item> = [10, 100, 1000, 10_000, 50_000]
  full_loads = [
    Load { name: "stand-ins", carts, on_offer: with_stand_ins },
    Load {
      name: "stand-ins, listing the stock",
      carts,
      on_offer: OnOffer.only(on_shelves, substitutes),
    },
    Load {
      name: "one stand-in for all",
      carts,
      on_offer: OnOffer.all_but(sold_out, substitutes_among([1000], sold_out)),
    },
    Load {
      name: "five stand-ins and nothing else",
      carts,
      on_offer: OnOffer.only(few, substitutes_among(few, catalog)),
    },
  ]

  for load in full_loads { _ = served(index, "built", load, 30s) }

  loads = [
    Load { name: "ordinary", carts: copy carts[..1000], on_offer: in_stock },
    Load { name: "stand-ins", carts: copy carts[..1000], on_offer: with_stand_ins },
    Load { name: "best sellers", carts: [best_sellers], on_offer: in_stock },
    Load { name: "most of the shop", carts: [copy catalog[20..]], on_offer: in_stock },
    Load { name: "promotion of 5", carts: copy carts[..1000], on_offer: promotion(catalog, 5) },
    Load { name: "promotion of 500", carts: copy carts[..100], on_offer: promotion(catalog, 500) },
  ]

  for load in loads {
    // A search is far slower than shortcuts.
    if served(index, "built", load, 1s) != served(first_release, "first release", load, 60s) {
      fail Missed { what: "the same answers for {load.name}" }
    }
  }
}

fn promotion(catalog: [Item], size: Size) -> OnOffer {
  var rng = random.new(size)
  OnOffer.only(rng.sample(catalog, size))
}

fn substitutes_among(choices: [Item], items: [Item]) -> List<(Item, Item)> {
  var rng = random.new(3)
  items.map(item => (item, choices[rng.below(choices.size)]))
}

fn served(index: Index, kind: Str, load: Load, time_limit: Duration) -> List<List<Recommendation>> {
  start = Clock.monotonic()
  answers = load.carts.map(cart => index.recommend(cart, limit, load.on_offer))
  time = Clock.monotonic() - start
  given = answers.sum(answer => answer.size)
  Console.print("{load.name}, {kind}: {given} recommendations for {answers.size} carts in {time}")
  if time > time_limit { fail Missed { what: "under {time_limit} for {load.name}" } }
  answers
}

// Turns a save into version 1 of the format, which src/saving.stet describes.
fn without_links(saved: [u8]) -> List<u8> {
  size_at = 16 + 4 * Int(saved.load_le32(12)) + 8
  blocks = Int(saved.load_le64(size_at)).ceil_div(64)
  var end = size_at + 8 + 2 * 8 * blocks
  for _ in 0..2 {
    end += blocks + 8 * saved[end..end + blocks].sum(width => Int(width))
  }

  var bytes = copy saved[..end]
  bytes[4] = 1
  bytes.put_le32(crc.crc32(0, bytes))
  bytes
}
