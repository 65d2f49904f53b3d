# baskets
This package helps an online shop recommend what usually goes with the items in a buyer's cart. It turns the shop's past orders into a small index, which gives exact counts after the orders themselves are gone.

You choose a *threshold*. A combination of items that's in at least that many orders is *popular*, and the index knows its count. It knows nothing more of any other combination than that it's below the threshold.

## Build, save, load and recommend
Add the package to your project with `stet add PATH shop/baskets`, where PATH is this folder. Then put this in src/main.stet, and run it with `stet run src/main.stet`.

```stet
import shop/baskets { Index, OnOffer, Orders }

const threshold = 2

// A build fails if it would keep more sets of items than this, so that it can't fill the memory.
const ceiling = 10_000_000

fn main() {
  // Each night, build an index from all of the orders.
  var orders = Orders.new()
  orders.add([1, 2, 3])  // An item is any u32, such as a product number.
  orders.add([1, 2, 3, 4])
  orders.add([1, 2, 4])
  orders.add([1, 4])
  orders.add([1, 5])
  orders.add([5])
  built = Index.build_within(orders, threshold, ceiling) catch e {
    Log.line("keeping yesterday's index, since {e}")
    return
  }

  // Save it. These bytes are all that you need to keep, in a file or wherever you like.
  saved = built.to_bytes()

  // Each morning, load it and say what's sold out. Both then serve any number of carts.
  index = Index.from_bytes(saved)
  in_stock = OnOffer.all_but([1])

  // Recommend up to three items for a cart that has items 2 and 99.
  for each in index.recommend([2, 99], 3, in_stock) {
    among = if each.reason.is_empty() { "orders" } else { "orders with {each.reason}" }
    Console.print("Try item {each.item}, which is in {each.count} of {each.base} {among}.")
  }
}
```

It prints:

```text
Try item 3, which is in 2 of 3 orders with [2].
Try item 4, which is in 2 of 3 orders with [2].
Try item 5, which is in 2 of 6 orders.
```

There's a longer example, for a grocer, which you can run with `stet run demo/main.stet`.

## What's proved and what's only tested
In short, it's proved that answering a cart adds no mistake to what the index stores. That a build stores the right counts is only tested.

**These are proved of every index, even one that was loaded from forged bytes:**
- Loading, saving, counting, suggesting and recommending always end and never panic, whatever the bytes or the cart, unless memory runs out. How long they take isn't proved.
- Nothing that's in the cart is suggested or recommended, nothing comes twice in one answer, and only what's on offer is recommended.
- Suggestions and recommendations come best first, and there are no more than you asked for.
- No count that an answer gives is under the index's threshold, and no recommendation falls short of the least share that you asked for.
- A recommendation's reason is up to two of the cart's items.
- If you give substitutes for what's sold out, all of that holds for them too. One that's recommended in an item's place names that item, which isn't on offer or in the cart, and it's the last substitute that was given for it.

It's also proved that a build which returns has the threshold that you asked for.

**These are proved only if the index stores the right counts for your orders:**
- Every popular combination gets its exact count, and every other is said to be below the threshold.
- Each suggestion has the exact count of the cart with that item. An item that would leave the cart popular is suggested, unless the limit is filled by better ones.
- Each recommendation has its best reason, and exact counts. A substitute has those of the item that it names.
- A product that qualifies, by its own sales or as a substitute, is recommended unless the limit is filled by better ones. If it qualifies in several ways, it has the best of those places.

**These are only tested,** mostly against a plain version that keeps the orders (src/plain.tests):
- An index stores the right counts. No proof covers adding the orders, mining them or laying out the result. It's tried for every combination of seven items on generated orders, for every popular combination of four shops of up to 300,000 orders (test/audit.sh), and for samples from shops of up to a million (test/large.sh).
- An index keeps just the sets of items that it needs.
- A build is refused just when it passes its ceiling, and otherwise gives the same bytes as with none. A shop with far too many sets is refused in little time and memory (test/cafe.sh).
- A saved index loads with the same threshold and answers, and damaged bytes are refused.
- The same orders and threshold are saved as the same bytes, in whatever sequence they were added.
- Builds and carts take good time and little memory in made-up shops, even with deeply nested orders, a huge cart or a huge limit. Millions of carts' answers there are also compared with those of earlier code that worked in another way.

**These are checked as the program runs:**
- Each load checks the checksum and the index's structure. Each build checks the structure too, and panics if it's wrong. It's proved that these checks give what the proofs above rely on, and test/forged.sh tries them on 250,000 forgeries.
- Adding orders and building have indexes and sums that aren't proved safe, and would panic if one failed. The miner's recursion and a few of a build's loops aren't proved to end. No file or cart reaches any of those.

Saved files have no signature. Bytes that were forged to pass the checksum can give false counts, or make each cart take seconds or worse, so only load a file that you trust.

## The calls and their rules
| Call | What it does |
|-|-|
| `orders.add(items)` | Adds an order. It fails with `Full` once orders and their items together would pass 2^32 - 1. |
| `Index.build_within(orders, threshold, ceiling)` | Mines the orders on all cores, or fails with `OverCeiling`. The threshold is 1 or more. It works in the orders' own memory, so they're copied if you use them again, even after a refusal. |
| `Index.build(orders, threshold)` | Does the same with no ceiling. |
| `index.to_bytes()`, `Index.from_bytes(bytes)` | Save and load. Loading fails with a `LoadError` if the bytes are damaged or aren't an index. |
| `index.count(items)` | Returns `:exactly(n)` or `:below_threshold`. |
| `index.suggest(cart, limit)` | Returns up to `limit` items that leave the whole cart popular, each with the count of the cart plus that item. The highest count comes first, and in a tie, the lowest item number. |
| `index.recommend(cart, limit, on_offer, least_share)` | Returns up to `limit` items for any cart, each with a reason, a count and a base. The last two arguments can be left out. |
| `OnOffer.all_but(items)`, `OnOffer.only(items)` | Prepare a list of what's out of stock, or of a promotion. It works with any index. The default is `OnOffer.everything()`. |
| `OnOffer.all_but(items, substitutes)`, `OnOffer.only(items, substitutes)` | Do the same, with pairs of an item and its substitute, such as `[(3, 30), (4, 40)]`. |
| `made_up.Shop.new(products, seed).next_order()` | Makes up orders to try the package on. Import `shop/baskets/made_up`. |

The sequence of items never matters, and nor do repeats. A cart that's below the threshold gets no suggestions, and an empty one gets the best sellers.

### Recommendations
Suggestions need the whole cart to be popular, which few real carts are. Recommendations only need a part of it to be.
- A *reason* for an item is a part of the cart, of two items, one or none, that's popular together with that item. Its *count* is the number of orders with the reason and the item, its *base* is the number with the reason, and its *share* is the count over the base. The empty reason's base is all orders, so best sellers fill in.
- Each item comes once, with its best reason, lowest item number first. That reason has the highest share, then the highest count, then the fewest items, and then the lowest item numbers. Shares are compared exactly.
- The highest share comes first, then the highest count, and then the lowest item number.
- An item that isn't on offer takes no place in the limit, unless something stands in for it. One that's in the cart never takes a place, and serves in reasons whether or not it's on offer.
- `least_share` is a `Percent`, from 0 to 100, and is 0 by default. An item whose best share is under it is left out. For a number from outside, `Percent.of(n)` returns none if it's out of range.

### Stand-ins
When an item would qualify but for not being on offer, its substitute can *stand in* for it. If it was given several, the last one counts. A substitute needs no orders of its own.
- The stand-in has the place that the item would have had, even in a tie, and uses up one place in the limit. It has that item's best reason, count and base, and the least share applies to those.
- A recommendation's `item` is what to offer. Its `in_place_of` is the item that it stands in for, or none. **A page should credit the count to `counted_item()`,** which is right for both kinds.
- A substitute that's in the cart or isn't on offer doesn't stand in, and nor does that substitute's own. So with `OnOffer.only`, list the substitutes among the items too.
- A substitute that could have several places, as itself or for other items, has just the best one, and the others take no place in the limit.

### Ceilings
The index keeps each popular *closed* set, which is one that can't be enlarged without losing an order. A ceiling is the most of those that a build may have, not counting the empty set.

Their number can grow exponentially as the threshold falls, most of all when large orders share few products, so start with a high threshold. Even one customer can make nearly a billion, such as a café that leaves a different one of its 30 usual products out of each order. Without a ceiling, that would use up the memory. After a refusal, raise the threshold or leave that customer's orders out.

**To choose a ceiling,** divide the memory that the build can have, beyond its orders, by 100 bytes. Then check that it's at least twice what a normal night needs, by seeing that half of it passes.
- The shop of 5 million orders below has 3.8 million sets, so 10 million suits it. With the café, it's refused in about a second and 260 MB.
- A ceiling counts sets and not bytes. Sets of dozens of items take several times as much memory and time, so leave more room if large orders vary from week to week. A café of 60 products takes 20 s to refuse, and one of 300 takes over a minute.
- A ceiling that's close to the true number makes part of the mining run again.

## How it works
A popular combination that isn't closed has the count of its commonest stored superset.
- **Mining** (src/miner.stet) writes each set rarest item first, and grows a tree in which sets that begin alike share their nodes. Most of each branch is mined in a table of bits (src/table.stet).
- **The tree** (src/tree.stet) is stored level by level, with two bits of shape for each node, and its items and counts packed into blocks of as few bits as they need.
- **Links** (src/links.stet) lead a combination that has no node of its own to its commonest stored superset, so a count is one walk down the tree.
- **Shortcuts** (src/shortcuts.stet) are worked out from the tree after each build or load. A 64-bit summary of each item's branch turns most unpopular carts away. Each item and each popular pair has its node, its count and its additions listed, best first. A larger cart walks on from its rarest pair, and only into the branches that a pair's list names.
- **Long sets** (src/long_sets.stet) are the closed sets that would make the shortcuts far larger than the tree, such as a standing order of 100 products. The build moves as few as it can out of the tree (src/cutting.stet), into plain lists that only cost time for a cart whose items they have.
- **A search** (src/search.stet) answers for an index that has no links, or that has too many long sets to move. It opens only the branches that have the cart's rarest item, and skips any whose summary lacks another of its items, or whose count is too low to matter. The answers are the same, at some 10 to 20 µs for a count and suggestions.
- **Recommendations** (src/recommending.stet) go through the cart's popular items and pairs (src/reasons.stet), and read each one's suggestions down to the first that can't make the answer (src/candidates.stet). A sieve (src/sieve.stet) passes over what can't be offered, and a pair that's in just the same orders as the last is skipped. A small promotion's items are counted one by one instead.

The claims are on `Index`'s methods in src/index.stet, src/saving.stet and src/recommending.stet, and on `OnOffer`'s in src/on_offer.stet. `Index.is_mined_from` (src/exactness.stet) says exactly what it means to store the right counts. The proofs assume the claims of Stet's own libraries, and that parallel work gives a plain loop's result. `stet review --guards` still lists guards in the code that loads and answers, and four of the search's loops, but the claims prove that those guards can't fail and that those loops end.

Each module's tests are beside it. test/ has the tests of whole features, their helpers, and the scripts that run the programs in bench/.

## Speed and size
These are from a shared machine with four cores, where times vary by up to twice. The orders are made up, with about ten items each. A cart has one to six items, and is counted and given up to ten suggestions.

| Orders | Products | Threshold | Add | Build | Saved | Load | A cart | Peak memory |
|-|-|-|-|-|-|-|-|-|
| 1 million | 20,000 | 50 | 0.05 s | 0.2 s | 1.4 MB | 13 ms | 0.3 µs | 45 MB |
| 1 million | 20,000 | 5 | 0.05 s | 3.5 s | 50 MB | 465 ms | 1.5 µs | 520 MB |
| 5 million | 50,000 | 50 | 0.2 s | 1.2 s | 9.5 MB | 65 ms | 0.45 µs | 195 MB |
| 10 million | 100,000 | 100 | 1 s | 2.5 s | 8.1 MB | 50 ms | 0.45 µs | 565 MB |

To repeat the third row, run `stet build bench/day.stet -o tmp/day && tmp/day`. For another, add its orders, products and threshold, and a number of carts.

These are the times for ten recommendations a cart from the third row's index, on one core. test/recommend.sh repeats them.

| Cart | On offer | With shortcuts | By a search |
|-|-|-|-|
| About ten items | Four fifths of the products | 25 µs | 0.8 ms |
| About ten items | The same, with a substitute for each of the rest | 27 µs | 0.8 ms |
| About ten items | A promotion of 5 | 7 µs | 70 µs |
| About ten items | A promotion of 500 | 0.1 ms | 12 ms |
| 300 best sellers | Four fifths of the products | 6 ms | 0.6 s |
| Nearly every product | Four fifths of the products | 0.13 s | 4 s |

These are for 100,000 ordinary carts in the same shop, on harder days. A regular customer orders the same things for 52 weeks. test/regulars.sh and test/sold_out.sh repeat them.

| The day | Build | The carts |
|-|-|-|
| Every fifth product is sold out, and has a substitute | 1 s | 3 s |
| The same, with 2,000 regular customers of 15 products each | 1 s | 3 s |
| The same, with 10,000 who each repeat a made-up order | 6 s | 3 s |
| The same, with one of 65 products | 1 s | 3 s |
| The same, with one of 1,000 products | 4 s | 3 s |
| The 12,000 best sellers are sold out | 1 s | 4.5 s |
| The same, and they share five substitutes | 1 s | 7 s |

That order of 1,000 products takes 0.2 s as a cart.

### What's still slow
- **An index that has to be searched** takes about 30 times as long to recommend, and can take a minute for a large standing order. A build gives no warning, but the fifth byte of such an index's saved bytes is 1. It happens:
  - at a very low threshold, such as 2 for 100,000 orders, or 3 for a million.
  - when a large order varies enough to make a great many long sets. One of 100 products does, if any one of 18 may be left out.
  - with the first release's files, and with later ones from before long sets if the shop had regular customers. Earlier releases' files all still open and give the same answers, but build those again for speed.
- **A large order that varies less** slows only the carts that have its products. If any one of 14 may be left out, that order takes 8 s as a cart. Part of it can take far longer if there's no limit on the answer. If the best sellers are also sold out and share a few substitutes, ordinary carts average 3 ms.
- **A large standing order** adds to the build by the cube of its size: 3 s for 1,000 products, 20 s for 2,000 and a minute for 3,000. A ceiling doesn't stop that, since it has few sets. As a cart, one of 2,000 takes a second, and half of it takes 6 s with no limit on the answer.
- **Any order** adds to the build by the square of its number of popular items, so one with 100,000 of them adds seconds.
- **What's sold out** still costs a cart about 2 ns for each item that's passed over. With almost nothing on offer that's 0.1 ms, and `OnOffer.only` is far quicker than a long `OnOffer.all_but`. It's also 0.1 to 0.2 ms for a small promotion whose items stand in for thousands of products.

### Memory
Orders take two bytes an item until there are over 65,535 different ones, and then four. Adding them is quickest while every item number is below 65,535. With its shortcuts, the index of 5 million orders takes about 50 MB once it's loaded.
