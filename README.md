# baskets
Counts the orders that contain a combination of items, and suggests or recommends what to add to a cart, after the orders themselves are gone.

You choose a threshold. A combination that's in at least that many orders is *popular*, and gets its exact count. Any other is only reported as below the threshold.

Add the package with `stet add PATH shop/baskets`, where PATH is this folder.

```stet
import shop/baskets { Index, OnOffer, Orders }

fn main() {
  var orders = Orders.new()  // An item is any u32, such as a product number.
  orders.add([1, 2, 3])
  orders.add([1, 2, 3, 4])
  orders.add([1, 2])
  orders.add([1, 4])

  saved = Index.build(orders, 2).to_bytes()  // This is all that you need to keep.
  index = Index.from_bytes(saved)

  Console.print("{index.count([2, 1])}")  // exactly(3)
  Console.print("{index.count([3, 4])}")  // below_threshold
  for each in index.suggest([2], 5) {
    Console.print("item {each.item}: {each.count}")  // item 1: 3, and then item 3: 2
  }

  // Make this once, and use it for any number of carts. 3 and 4 are sold out, and 30 can replace 3.
  in_stock = OnOffer.all_but([3, 4], [(3, 30)])
  for each in index.recommend([1, 2, 99], 5, in_stock) {
    // 2 of the 3 who bought [2] took 3
    taken = each.counted_item()
    Console.print("{each.count} of the {each.base} who bought {each.reason} took {taken}")
    if each.in_place_of is not none { Console.print("We're out of that, so try {each.item}.") }
  }
}
```

| Call | What it does |
|-|-|
| `orders.add(items)` | Adds an order. It fails with `Full` once orders and their items together would pass 2^32 - 1. |
| `Index.build(orders, threshold)` | Mines the orders, on all cores and in their own memory, so they're copied if you use them again. The threshold is a number of orders, 1 or more. |
| `Index.build_within(orders, threshold, ceiling)` | The same, but fails with `OverCeiling` if there are more than `ceiling` popular closed sets. |
| `index.count(items)` | Returns `:exactly(n)` or `:below_threshold`. |
| `index.suggest(cart, limit)` | Returns up to `limit` items that aren't in the cart and leave it popular, each with the count of the cart plus that item. The highest count comes first, and in a tie, the lowest item number. |
| `index.recommend(cart, limit, on_offer, least_share)` | Returns up to `limit` items for any cart, each with a reason, a count and a base. The last two arguments can be left out. |
| `OnOffer.all_but(items)`, `OnOffer.only(items)` | Prepare a list of what's out of stock, or of a promotion. It works with any index. The default is `OnOffer.everything()`. |
| `OnOffer.all_but(items, substitutes)`, `OnOffer.only(items, substitutes)` | The same, with pairs of an item and its substitute, such as `[(3, 30), (4, 40)]`. |
| `index.to_bytes()`, `Index.from_bytes(bytes)` | Save and load. Loading fails with a `LoadError` if the bytes are damaged or aren't an index. Indexes that earlier releases saved still open. |
| `made_up.Shop.new(products, seed).next_order()` | Makes up orders to try it on. Import `shop/baskets/made_up`. |

The sequence of items never matters, and nor do repeats. A cart that's below the threshold gets no suggestions, and an empty one gets the best sellers.

### Recommendations
Suggestions need the whole cart to be popular, which few real carts are. Recommendations only need a part of it to be.
- A *reason* for an item is a part of the cart, of two items, one or none, that's popular together with that item. Its *count* is the number of orders with the reason and the item, its *base* is the number with the reason, and its *share* is the count over the base. The empty reason's base is all orders, so best sellers fill in.
- Each item comes once, with its best reason, lowest item number first. That reason has the highest share, then the highest count, then the fewest items, and then the lowest item numbers. Shares are compared exactly.
- The highest share comes first, then the highest count, and then the lowest item number.
- An item that's in the cart or isn't on offer is never recommended, and takes no place in the limit unless something stands in for it. One that's in the cart serves in reasons whether or not it's on offer.
- `least_share` is a `Percent`, from 0 to 100, and is 0 by default. An item whose best share is under it is left out. For a number from outside, `Percent.of(n)` returns none if it's out of range.

### Stand-ins
When an item would qualify but for not being on offer, its substitute can *stand in* for it. If it was given several, the last one counts. A substitute needs no orders of its own.
- The stand-in has the place that the item would have had, even in a tie, and uses up one place in the limit. It has that item's best reason, count and base, and the least share applies to those.
- A recommendation's `item` is what to offer. Its `in_place_of` is the item that it stands in for, or none. **A page should credit the count to `counted_item()`,** which is right for both kinds.
- A substitute that's in the cart or isn't on offer doesn't stand in, and nor does that substitute's own. So with `OnOffer.only`, list the substitutes among the items too.
- Nothing comes twice. A substitute that could have several places, as itself or for other items, has just the best one, and the others take no place in the limit.

### Ceilings
The index keeps each popular *closed* set, which is one that can't be enlarged without losing an order. One customer can make nearly a billion of those, such as a café that leaves a different one of its 30 usual products out of each order. `Index.build` has no limit, and would use up the memory. So give a nightly build a ceiling:

```stet
index = Index.build_within(orders, 50, 10_000_000) catch e {
  Log.line("keeping yesterday's index, since {e}")
  return
}
```

The empty set doesn't count. A build that's within its ceiling is saved as the same bytes as with none. Neither the orders' sequence nor the number of cores changes whether it's refused. A refused build has still used up its orders, unless you go on to use them.

**To choose a ceiling,** divide the memory that the build can have, beyond its orders, by 100 bytes. Then check that it's at least twice what a normal night needs, by seeing that half of it passes.
- The shop of 5 million orders below has 3.8 million sets, so 10 million suits it. With the café, it's refused in about a second and 260 MB.
- A ceiling counts sets and not bytes. Sets of dozens of items take several times as much memory and time, so leave more room if large orders vary from week to week. A café of 60 products takes 20 s to refuse, and one of 300 takes over a minute.
- A ceiling that's close to the true number makes part of the mining run again.
- After a refusal, raise the threshold or leave that customer's orders out.

demo/main.stet is a grocer's use of it: `stet build demo/main.stet -o tmp/demo && tmp/demo`.

## How it works
The index keeps only the popular closed sets. Any other popular combination has the count of its commonest stored superset.
- **Mining** (src/miner.stet) writes each set rarest item first, and grows a tree in which sets that begin alike share their nodes. Most of each branch is mined in a table of bits (src/table.stet).
- **The tree** (src/tree.stet) is stored level by level, with two bits of shape for each node, and its items and counts packed into blocks of as few bits as they need.
- **Links** (src/links.stet) lead a combination that has no node of its own to its commonest stored superset, so a count is one walk down the tree.
- **Shortcuts** (src/shortcuts.stet) are worked out from the tree after each build or load. A 64-bit summary of each item's branch turns most unpopular carts away. Each item and each popular pair has its node, its count and its additions listed, best first. A larger cart walks on from its rarest pair, and only into the branches that a pair's list names.
- **Long sets** (src/long_sets.stet) are the closed sets that would make the shortcuts far larger than the tree, such as a standing order of 100 products. The build moves as few as it can out of the tree (src/layout.stet), into plain lists that only cost time for a cart whose items they have.
- **A search** (src/search.stet) answers for an index that has no links, or that has too many long sets to move. It opens only the branches that have the cart's rarest item, and skips any whose summary lacks another of its items, or whose count is too low to matter. The answers are the same, at some 10 to 20 µs for a count and suggestions.
- **Recommendations** (src/recommending.stet) go through the cart's popular items and pairs, and read each one's suggestions down to the first that can't make the answer. A sieve (src/sieve.stet) passes over what can't be offered, and a pair that's in just the same orders as the last is skipped. A small promotion's items are counted one by one instead. They need nothing more in the index.

## Speed and size
These are from a shared machine with four cores, where times vary by up to twice. The orders are made up, with about ten items each. A cart has one to six items, and is counted and given up to ten suggestions.

| Orders | Products | Threshold | Add | Build | Saved | Load | A cart | Peak memory |
|-|-|-|-|-|-|-|-|-|
| 1 million | 20,000 | 50 | 0.05 s | 0.2 s | 1.4 MB | 13 ms | 0.3 µs | 45 MB |
| 1 million | 20,000 | 5 | 0.05 s | 3.5 s | 50 MB | 465 ms | 1.5 µs | 520 MB |
| 5 million | 50,000 | 50 | 0.2 s | 1.2 s | 9.5 MB | 65 ms | 0.45 µs | 195 MB |
| 10 million | 100,000 | 100 | 1 s | 2.5 s | 8.1 MB | 50 ms | 0.45 µs | 565 MB |

To repeat the third row, run `stet build bench/day.stet -o tmp/day && tmp/day`. For another, add its orders, products and threshold, and a number of carts.

These are the times for ten recommendations a cart from the third row's index, on one core. test/recommend.sh repeats them.

| Cart | On offer | As it's built now | From the first release's file |
|-|-|-|-|
| About ten items | Four fifths of the products | 25 µs | 0.8 ms |
| About ten items | The same, with a substitute for each of the rest | 27 µs | 0.8 ms |
| About ten items | A promotion of 5 | 7 µs | 70 µs |
| About ten items | A promotion of 500 | 0.1 ms | 12 ms |
| 300 best sellers | Four fifths of the products | 6 ms | 0.6 s |
| Nearly every product | Four fifths of the products | 0.13 s | 4 s |

These are for 100,000 ordinary carts in the same shop, on harder days. A regular customer orders the same things for 52 weeks. test/regulars.sh and test/sold_out.sh repeat them.

| The day | Build | The carts |
|-|-|-|
| Every fifth product is sold out, and has a substitute | 1 s | 3 s |
| The same, with 2,000 regular customers of 15 products each | 1 s | 3 s |
| The same, with 10,000 who each repeat a made-up order | 6 s | 3 s |
| The same, with one of 65 products | 1 s | 3 s |
| The same, with one of 1,000 products | 4 s | 3 s |
| The 12,000 best sellers are sold out | 1 s | 4.5 s |
| The same, and they share five substitutes | 1 s | 7 s |

That order of 1,000 products takes 0.2 s as a cart.

### What's still slow
- **An index that has to be searched** takes about 1 ms to recommend for an ordinary cart, and can take a minute for a large standing order. A build gives no warning, but the fifth byte of such an index's saved bytes is 1. It happens:
  - with the first release's files, and with later ones from before long sets if the shop had regular customers. Build those again.
  - at a very low threshold, such as 2 for 100,000 orders, or 3 for a million.
  - when a large order varies enough to make a great many long sets. One of 100 products does, if any one of 18 may be left out.
- **A large order that varies less** slows only the carts that have its products. If any one of 14 may be left out, that order takes 8 s as a cart. Part of it can take far longer if there's no limit on the answer. If the best sellers are also sold out and share a few substitutes, ordinary carts average 3 ms.
- **A large standing order** adds to the build by the cube of its size: 3 s for 1,000 products, 20 s for 2,000 and a minute for 3,000. A ceiling doesn't stop that, since it has few sets. As a cart, one of 2,000 takes a second, and half of it takes 6 s with no limit on the answer.
- **What's sold out** still costs a cart about 2 ns for each item that's passed over. With almost nothing on offer that's 0.1 ms, and `OnOffer.only` is far quicker than a long `OnOffer.all_but`. It's also 0.1 to 0.2 ms for a small promotion whose items stand in for thousands of products.

### Memory

Orders take two bytes an item until there are over 65,535 different ones, and then four. Adding them is quickest while every item number is below 65,535. With its shortcuts, the third row's index takes about 50 MB once it's loaded.

The number of closed sets can grow exponentially as the threshold falls, most of all when large orders share few products. Without a ceiling, nothing limits it but memory, so start with a high threshold. An order also costs a build time that grows with the square of its number of popular items, so one with 100,000 of them adds seconds.

## What's proved and what's tested
**Proved of every index, even one that was loaded from forged bytes:**
- `from_bytes`, `to_bytes`, `count`, `suggest` and `recommend` always end and never panic, whatever the bytes or the cart, unless memory runs out. How long they take isn't proved.
- Nothing that's in the cart is suggested or recommended, and nothing comes twice in one answer, even as a stand-in.
- Only what's on offer is recommended, even as a stand-in.
- Suggestions and recommendations come in the order that's described above, and there are at most `limit`.
- No count or base is under the index's threshold, and no recommendation's share is under the least share.
- A recommendation's reason is up to two of the cart's items.
- A stand-in names an item that isn't on offer or in the cart, and is the last substitute that was given for it. So without substitutes there are no stand-ins.

**Proved of every build that returns:** the index has the threshold that you asked for.

**Proved only if the index stores the right counts for your orders:**
- `count` gives the exact number of orders for every popular combination, and says that every other is below the threshold.
- Each suggestion has the exact count of the cart with that item.
- An item that would leave the cart popular is suggested, unless `limit` better ones are.
- Each recommendation has the best reason for its `counted_item()`, with that item's exact count and base. So a stand-in has the sales of the item that it names, and any other has its own.
- A product that qualifies, by its own sales or as a stand-in, is recommended unless `limit` better ones are. If it qualifies in several ways, it comes once, in the best of those places.

**That an index does store the right counts is only tested.** No proof covers adding the orders, mining them, moving the long sets out of the tree, or keeping the counts and the threshold through a save and a load. So these five proofs say that answering a cart adds no mistake, with shortcuts, long sets or a search. `Index.is_mined_from` (src/exactness.stet) says exactly what they assume. Forged bytes can give false counts, or make each cart take seconds or worse, so only load a file that you trust.

The claims are on `Index`'s methods in src/index.stet and src/recommending.stet, and on `OnOffer`'s in src/on_offer.stet. They assume those of Stet's own libraries, and that parallel work gives a plain loop's result.

**Only tested,** mostly against a plain version that keeps the orders (src/plain.tests):
- A build stores the right counts. That's tried for every combination of seven items on generated orders, for every popular combination of four shops of up to 300,000 orders (test/audit.sh), and for samples from shops of up to a million (test/large.sh). Two million carts' answers are also compared with the first release's (test/day.sh).
- The tree and the long sets hold just the popular closed sets.
- A build is refused just when it passes its ceiling, and otherwise gives the same bytes as with none. The café of 30 products is refused in little time and memory (test/cafe.sh).
- A saved index loads, and gives the same answers. Damaged bytes are refused.
- The same orders are saved as the same bytes.
- Recommendations take good time and little memory in the made-up shops, even with a huge cart or `limit`. On the harder days above, they're also the same as an earlier release's.
- Deeply nested orders are mined in little memory, a huge `limit` doesn't make a search take much, and a node's children are found in a few steps however many there are.

**Checked at run time:**
- Each load checks the checksum, the shape of the tree and its links, and the order of the long sets. Each build checks the shape too, and panics if it's wrong. It's proved that these checks give what the proofs above rely on. test/forged.sh also tries them on 250,000 forgeries.
- Adding orders and building have indexes and sums that aren't proved safe, and would panic if one failed. The miner's recursion and a few of a build's loops aren't proved to end. No file or cart reaches any of those.

`stet review --guards` still lists guards in the code that loads and answers, and four of the search's loops. The claims above prove that those guards can't fail, and that those loops end.
