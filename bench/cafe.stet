// Builds a shop of 5 million orders with a ceiling, first with a café's orders and then without.
//
// The exit code is 1 unless the first is refused within a minute, and the second is the whole
// index.
import ../baskets { Index, Orders }
import ./checks { Missed }
import ./large_shop { past_orders, standing_order, threshold }

const ceiling = 10_000_000

// This was counted in the plain shop's tree, and not by the miner.
const plain_set_count = 3_771_874

fn main() {
  var with_cafe = past_orders()
  usual = standing_order(30)
  for day in 0..120 { with_cafe.add(usual.filter(item => item != usual[day % 30])) }

  start = Clock.monotonic()
  if saved_within(with_cafe, ceiling) is not none { fail Missed { what: "the café to be refused" } }

  time = Clock.monotonic() - start
  Console.print("the café was refused in {time}")
  if time > 1m { fail Missed { what: "a refusal within a minute" } }

  whole = Index.build(past_orders(), threshold).to_bytes()
  for enough in [ceiling, plain_set_count] {
    if saved_within(past_orders(), enough) != whole {
      fail Missed { what: "the whole index with a ceiling of {enough}" }
    }
  }

  if saved_within(past_orders(), plain_set_count - 1) is not none {
    fail Missed { what: "a refusal for one set too many" }
  }
}

fn saved_within(take orders: Orders, most: Size) -> List<u8>? {
  index = Index.build_within(orders, threshold, most) catch _ { return none }
  index.to_bytes()
}
