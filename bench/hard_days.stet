// Times a day's carts in a shop of 5 million orders, on days that are harder than the plain one.
//
//     hard_days DAY...
//
// The exit code is 1 if a day takes too long, or if any of its answers has changed. The time limits
// are for a machine that serves the plain day in 3 s, and are stretched to fit a slower or busier
// one.
import ../baskets { Index, Item, OnOffer, Recommendation }
import ../made_up { Shop }
import ./checks { Missed, mixed }
import ./large_shop { past_orders, standing_order, threshold }

const cart_count = 100_000
const limit = 10
const weeks = 52
const plain_time = 3s

// After each batch of carts, the plain shop serves a tenth of them, to show the machine's speed.
const batch_size = 10_000

// Each digest is of the answers that an earlier release gave, which found them in another way.
table Day       | time_limit: Duration | digest: Str {
  plain         | 15s                  | "b12256b3455ab79d"
  subscribers   | 15s                  | "3b162a1a769e913b"
  repeaters     | 15s                  | "98d16d20667965e4"
  standing_65   | 15s                  | "694a553a3cf86415"
  standing_1000 | 15s                  | "f3c7290030d0d102"
  sold_out      | 15s                  | "38bb948b67fcde74"
  stand_ins     | 15s                  | "2290c232a571a3b5"
  wholesale     | 5s                   | "6e587a89409fad1e"
}

fn main() {
  plain = Index.build(past_orders(), threshold)
  for name in Env.args() {
    day = Day.from_name("{name}") else fail Missed { what: "a day's name, and not {name}" }
    var (shop, orders) = large_shop.open()
    carts = List.filled_by(cart_count, _ => shop.next_order())
    for order in regular_orders(day, edit shop) {
      for _ in 0..weeks { orders.add(order) }
    }

    start = Clock.monotonic()
    index = Index.build(orders, threshold)
    Console.print("{day.name}: built in {Clock.monotonic() - start}")
    serve(day, index, plain, carts)
  }
}

// Returns the order that each regular customer makes every week.
fn regular_orders(day: Day, edit shop: Shop) -> List<List<Item>> {
  match day {
    :plain | :sold_out | :stand_ins => []
    :subscribers => {
      List.filled_by(2000, customer => List.filled_by(15, i => u32(customer + 3001 * i)))
    }
    :repeaters => List.filled_by(10_000, _ => shop.next_order())
    :standing_65 => [standing_order(65)]
    :standing_1000 | :wholesale => [standing_order(1000)]
  }
}

fn stock(day: Day, index: Index) -> OnOffer {
  fifths = List.filled_by(12_000, i => u32(5 * i))
  best = index.suggest([], 12_000).map(each => each.item)
  match day {
    :sold_out => OnOffer.all_but(best)
    :stand_ins => OnOffer.all_but(best, best.map(item => (item, 100_000 + item % 5)))
    :wholesale => OnOffer.everything()
    else => OnOffer.all_but(fifths, fifths.map(item => (item, item + 1)))
  }
}

// The index serves the first half of the day as it was built, and the rest after a save and a load.
fn serve(day: Day, built: Index, plain: Index, ordinary: [List<Item>]) {
  loaded = Index.from_bytes(built.to_bytes())
  (on_offer, usual_stock) = (stock(day, built), stock(:plain, plain))
  check_examples(day, built, on_offer)
  check_examples(day, loaded, on_offer)

  carts = if day is :wholesale { List.filled(2, standing_order(1000)) } else { copy ordinary }
  var digest = u64(0), time = 0s, sample_time = 0s
  for first in 0..carts.size by batch_size {
    start = Clock.monotonic()
    for at in first..min(first + batch_size, carts.size) {
      index = if at < carts.size / 2 { built } else { loaded }
      for each in index.recommend(carts[at], limit, on_offer) { digest = digest_with(digest, each) }
    }

    served = Clock.monotonic()
    for cart in ordinary[first..][..batch_size / 10] {
      _ = plain.recommend(cart, limit, usual_stock)
    }

    time += served - start
    sample_time += Clock.monotonic() - served
  }

  allowed = day.time_limit * max(10 * sample_time.ms(), plain_time.ms()) / plain_time.ms()
  Console.print("{day.name}: {carts.size} carts in {time}, of the {allowed} that's allowed")
  if digest.hex(16) != day.digest {
    fail Missed { what: "the digest {day.digest}, and not {digest.hex(16)}" }
  }

  if time > allowed { fail Missed { what: "under {allowed} for {day.name}" } }
}

fn check_examples(day: Day, index: Index, on_offer: OnOffer) {
  if day is :stand_ins {
    expect_answer(index.recommend([], 6, on_offer), [
      "100000 in place of 0 for [], 555313 of 5000000",
      "100001 in place of 1 for [], 459850 of 5000000",
      "100002 in place of 2 for [], 391214 of 5000000",
      "100003 in place of 3 for [], 341775 of 5000000",
      "100004 in place of 4 for [], 302476 of 5000000",
      "49896 for [], 612 of 5000000",
    ])
  } else if day is :wholesale {
    expect_answer(index.recommend(standing_order(1000), limit).first_items(4), [
      "1029 for [29749, 41749], 10425 of 13543",
      "30048 for [42799], 5304 of 6968",
      "15728 for [34499], 9375 of 12326",
      "38860 for [3899, 32649], 1258 of 1656",
    ])
  }
}

fn expect_answer(answer: [Recommendation], expected: [Text]) {
  lines = answer.map(each => {
    in_place = if each.in_place_of is some(missing) { " in place of {missing}" } else { "" }
    "{each.item}{in_place} for {each.reason}, {each.count} of {each.base}"
  })

  if lines != expected { fail Missed { what: "{expected}, and not {lines}" } }
}

fn digest_with(digest: u64, each: Recommendation) -> u64 {
  var sum = digest
  for number in [each.item, each.counted_item(), each.count, each.base, each.reason.size] {
    sum = mixed(sum, number)
  }

  for item in each.reason { sum = mixed(sum, item) }
  sum
}
