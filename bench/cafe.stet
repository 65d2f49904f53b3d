// Builds a shop of 5 million orders with a ceiling, first with a café's orders and then without.
//
// The exit code is 1 unless the first is refused within a minute, and the second is the whole
// index.
import ../baskets { Index, Orders }
import ../made_up { Shop }

const threshold = 50
const ceiling = 10_000_000

// This was counted in the plain shop's tree, and not by the miner.
const plain_set_count = 3_771_874

type Missed { what: Text }

Missed is Shown {
  fn text(self) -> Text { "expected {@what}" }
}

fn main() {
  var with_cafe = plain_orders()
  usual = List.filled_by(30, i => u32(50 * i + 49))
  for day in 0..120 { with_cafe.add(usual.filter(item => item != usual[day % 30])) }

  start = Clock.monotonic()
  if saved_within(with_cafe, ceiling) is not none { fail Missed { what: "the café to be refused" } }

  time = Clock.monotonic() - start
  Console.print("the café was refused in {time}")
  if time > 1m { fail Missed { what: "a refusal within a minute" } }

  whole = Index.build(plain_orders(), threshold).to_bytes()
  for enough in [ceiling, plain_set_count] {
    if saved_within(plain_orders(), enough) != whole {
      fail Missed { what: "the whole index with a ceiling of {enough}" }
    }
  }

  if saved_within(plain_orders(), plain_set_count - 1) is not none {
    fail Missed { what: "a refusal for one set too many" }
  }
}

fn plain_orders() -> Orders {
  var shop = Shop.new(50_000, 1), orders = Orders.new()
  for _ in 0..5_000_000 { orders.add(shop.next_order()) }
  orders
}

fn saved_within(take orders: Orders, most: Size) -> List<u8>? {
  index = Index.build_within(orders, threshold, most) catch _ { return none }
  index.to_bytes()
}
