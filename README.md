# baskets
Counts the orders that contain a combination of items, and suggests what to add to a cart, after the orders themselves are gone.

You choose a threshold. A combination that's in at least that many orders is *popular*, and gets its exact count. Any other is only reported as below the threshold.

Add the package with `stet add PATH shop/baskets`, where PATH is this folder.

```stet
import shop/baskets { Index, Orders }

fn main() {
  var orders = Orders.new()  // An item is any u32, such as a product number.
  orders.add([1, 2, 3])
  orders.add([1, 2, 3, 4])
  orders.add([1, 2])
  orders.add([1, 4])

  saved = Index.build(orders, 2).to_bytes()  // This is all that you need to keep.
  index = Index.from_bytes(saved)

  Console.print("{index.count([2, 1])}")  // exactly(3)
  Console.print("{index.count([3, 4])}")  // below_threshold
  for each in index.suggest([2], 5) {
    Console.print("item {each.item}: {each.count}")  // item 1: 3, and then item 3: 2
  }
}
```

| Call | What it does |
|-|-|
| `orders.add(items)` | Adds an order. It fails with `Full` once orders and their items together would pass 2^32 - 1. |
| `Index.build(orders, threshold)` | Mines the orders, on all cores and in their own memory, so they're copied if you use them again. The threshold is a number of orders, 1 or more. |
| `index.count(items)` | Returns `:exactly(n)` or `:below_threshold`. |
| `index.suggest(cart, limit)` | Returns up to `limit` items that aren't in the cart and leave it popular, each with the count of the cart plus that item. The highest count comes first, and in a tie, the lowest item number. |
| `index.to_bytes()`, `Index.from_bytes(bytes)` | Save and load. Loading fails with a `LoadError` if the bytes are damaged or aren't an index. Indexes that the first release saved still open. |
| `made_up.Shop.new(products, seed).next_order()` | Makes up orders to try it on. Import `shop/baskets/made_up`. |

The sequence of items never matters, and nor do repeats. A cart that's below the threshold gets no suggestions, and an empty one gets the best sellers.

demo/main.stet is a grocer's use of it: `stet build demo/main.stet -o tmp/demo && tmp/demo`.

## How it works
The index keeps only the popular *closed* sets, which can't be enlarged without losing an order. Any other popular combination has the count of its commonest stored superset.
- **Mining** (src/miner.stet) writes each set rarest item first, and grows a tree in which sets that begin alike share their nodes. Most of each branch is mined in a table of bits (src/table.stet).
- **The tree** (src/tree.stet) is stored level by level, with two bits of shape for each node, and its items and counts packed into blocks of as few bits as they need.
- **Links** (src/links.stet) lead a combination that has no node of its own to its commonest stored superset, so a count is one walk down the tree.
- **Shortcuts** (src/shortcuts.stet) are worked out from the tree after each build or load. A 64-bit summary of each item's branch turns most unpopular carts away. Each item and each popular pair has its node, its count and its additions listed, best first. A larger cart walks on from its rarest pair, and only into the branches that a pair's list names.
- **A search** (src/search.stet) answers for an index that has no links, or whose shortcuts would be far larger than its tree. It opens only the branches that have the cart's rarest item, and skips any whose summary lacks another of its items, or whose count is too low to matter. The answers are the same, at some 10 to 20 µs a cart. It's used for the first release's files, at thresholds as low as 1 or 2, and when dozens of items always come together.

## Speed and size
These are from a shared machine with four cores, where times vary by up to twice. The orders are made up, with about ten items each. A cart has one to six items, and is counted and given up to ten suggestions.

| Orders | Products | Threshold | Add | Build | Saved | Load | A cart | Peak memory |
|-|-|-|-|-|-|-|-|-|
| 1 million | 20,000 | 50 | 0.05 s | 0.2 s | 1.4 MB | 13 ms | 0.3 µs | 45 MB |
| 1 million | 20,000 | 5 | 0.05 s | 3.5 s | 50 MB | 465 ms | 1.5 µs | 435 MB |
| 5 million | 50,000 | 50 | 0.2 s | 1.2 s | 9.5 MB | 65 ms | 0.45 µs | 195 MB |
| 10 million | 100,000 | 100 | 1 s | 2.5 s | 8.1 MB | 50 ms | 0.45 µs | 565 MB |

To repeat the third row, run `stet build bench/day.stet -o tmp/day && tmp/day`. For another, add its orders, products and threshold, and a number of carts.

Orders take two bytes an item until there are over 65,535 different ones, and then four. Adding them is quickest while every item number is below 65,535. With its shortcuts, the third row's index takes about 50 MB once it's loaded.

The number of closed sets can grow exponentially as the threshold falls, most of all when large orders share few products. Nothing limits it but memory, so start with a high threshold. An order also costs a build time that grows with the square of its number of popular items, so one with 100,000 of them adds seconds.

## What's proved and what's tested
**Proved of every index, even one that was loaded from forged bytes:**
- `from_bytes`, `to_bytes`, `count` and `suggest` always end and never panic, whatever the bytes or the cart, unless memory runs out. How long they take isn't proved.
- A buyer is never offered something that's in the cart, or the same thing twice.
- Suggestions come highest count first, and in a tie, lowest item number first. There are at most `limit`.
- No count that `count` or `suggest` gives is under the threshold.

**Proved of every build that returns:** the index has the threshold that you asked for.

**Proved of an index whose tree and links give the right counts for its orders,** with shortcuts or without:
- `count` gives the exact number of orders for every popular combination, and says that every other is below the threshold.
- Each suggestion has the exact count of the cart with that item.
- An item that would leave the cart popular is only left out if `limit` better ones are given.

`Index.is_mined_from` (src/exactness.stet) says what "the right counts" are, and that's where these three proofs stop. They cover all that's worked out from a tree and its links, and every way of answering a cart. **That a build finds the popular items and makes such a tree and links, and that saving and loading keep them, are only tested.** Forged bytes can give false counts, or make each cart take seconds or worse, so only load a file that you trust.

The claims are on `Index`'s methods in src/index.stet. They assume those of Stet's own libraries, and that parallel work gives a plain loop's result.

**Only tested,** mostly against a plain version that keeps the orders (src/plain.tests):
- A build stores the right counts. That's tried for every combination of seven items on generated orders, for every popular combination of four shops of up to 300,000 orders (test/audit.sh), and for samples from shops of up to a million (test/large.sh). Two million carts' answers are also compared with the first release's (test/day.sh).
- The tree holds just the popular closed sets.
- A saved index loads, and gives the same answers. Damaged bytes are refused.
- The same orders are saved as the same bytes.
- Deeply nested orders are mined in little memory, a huge `limit` doesn't make a search take much, and a node's children are found in a few steps however many there are.

**Checked at run time:**
- Each load checks the checksum, and the shape of the tree and its links. Each build checks the shape too, and panics if it's wrong. It's proved that these checks give what the proofs above rely on. test/forged.sh also tries them on 200,000 forgeries.
- Adding orders and building have indexes and sums that aren't proved safe, and would panic if one failed. The miner's recursion and two of a build's loops aren't proved to end. No file or cart reaches any of those.

`stet review --guards` still lists guards in the code that loads and answers, and four of the search's loops. The claims above prove that those guards can't fail, and that those loops end.
