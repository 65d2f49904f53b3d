# baskets
Counts the orders that contain a combination of items, and suggests what to add to a cart, after the orders themselves are gone.

You choose a threshold. A combination that's in at least that many orders is *popular*, and gets its exact count. Any other is only reported as below the threshold.

Add the package with `stet add PATH shop/baskets`, where PATH is this folder.

```stet
import shop/baskets { Index, Orders }

fn main() {
  var orders = Orders.new()  // An item is any u32, such as a product number.
  orders.add([1, 2, 3])
  orders.add([1, 2, 3, 4])
  orders.add([1, 2])
  orders.add([1, 4])

  saved = Index.build(orders, 2).to_bytes()  // This is all that you need to keep.
  index = Index.from_bytes(saved)

  Console.print("{index.count([2, 1])}")  // exactly(3)
  Console.print("{index.count([3, 4])}")  // below_threshold
  for each in index.suggest([2], 5) {
    Console.print("item {each.item}: {each.count}")  // item 1: 3, and then item 3: 2
  }
}
```

| Call | What it does |
|-|-|
| `orders.add(items)` | Adds an order. It fails with `Full` once orders and their items together would pass 2^32 - 1. |
| `Index.build(orders, threshold)` | Mines the orders, on all cores. The threshold is a number of orders, 1 or more. |
| `index.count(items)` | Returns `:exactly(n)` or `:below_threshold`. |
| `index.suggest(cart, limit)` | Returns up to `limit` items that aren't in the cart and leave it popular, each with the count of the cart plus that item. The highest count comes first, and in a tie, the lowest item number. |
| `index.to_bytes()`, `Index.from_bytes(bytes)` | Save and load. Loading fails with a `LoadError` if the bytes are damaged or aren't an index. |
| `made_up.Shop.new(products, seed).next_order()` | Makes up orders to try it on. Import `shop/baskets/made_up`. |

The sequence of items never matters, and nor do repeats. A cart that's below the threshold gets no suggestions, and an empty one gets the best sellers.

demo/main.stet is a grocer's use of it: `stet build demo/main.stet -o tmp/demo && tmp/demo`.

## How it works
The index keeps only the popular *closed* sets, which can't be enlarged without losing an order. Any other popular combination has the count of its commonest stored superset.
- **Mining** (src/miner.stet) writes each set rarest item first, and grows a tree in which sets that begin alike share their nodes.
- **The tree** (src/tree.stet) is stored level by level, with two bits of shape for each node, and its items and counts packed into blocks of as few bits as they need.
- **A search** (src/search.stet) opens only the branches that have the cart's rarest item. It skips any whose 64-bit summary lacks another of its items, or whose count is too low to matter.

## Speed and size
These are from a shared machine with four cores, where times vary by up to twice. The orders are made up, with about ten items each, and the carts have one to four.

| Orders | Products | Threshold | Build | Saved | Load | Count | Suggest five |
|-|-|-|-|-|-|-|-|
| 1 million | 20,000 | 50 | 0.8 s | 1.4 MB | 30 ms | 1 to 2 µs | 1 to 8 µs |
| 1 million | 20,000 | 20 | 1.4 s | 4.7 MB | 100 ms | 1 to 4 µs | 5 to 30 µs |
| 10 million | 100,000 | 100 | 11 s | 8.1 MB | 230 ms | 3 to 5 µs | 2 to 20 µs |

In the second row, building peaks at about 210 MB with the orders, and loading at 34 MB. To repeat the first, run `stet build bench/main.stet -o tmp/bench && tmp/bench 1000000 20000 50`.

The number of closed sets can grow exponentially as the threshold falls, most of all when large orders share few products. Nothing limits it but memory, so start with a high threshold.

## What's proved and what's tested
Proved, for calls that return:
- `count` never gives a number that's under the threshold.
- `suggest` returns at most `limit` suggestions, in order of the counts that they carry, and then of item number.

The rest is only tested, mostly against a plain version that keeps the orders (src/plain.tests). That's done for every combination of seven items on generated orders, and for samples from shops of up to a million orders.
- Popular combinations get their exact counts, and all others are below the threshold.
- Suggestions are the best ones, carry exact counts, and never repeat each other or the cart.
- The tree holds just the popular closed sets.
- A loaded index gives the same answers. Its checksum and its shape are checked on every load. Bytes that were forged to pass can give false counts, and it's only tested that they can't cause a panic.

Indexes and sums that aren't proved safe are checked at run time.
