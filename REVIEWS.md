# Reviews

## 2027-01-09, of commit 98676f8
I found no wrong answer, panic or lost data. I found two cases of a minute or more where seconds would do. Times are of optimized code, on four cores, of which a cart uses one.

### Bugs
Both use the ticket's shop, with one customer's weekly order added for a year:

```stet
var shop = Shop.new(50_000, 1), orders = Orders.new()
for _ in 0..5_000_000 { orders.add(shop.next_order()) }
standing = List.filled_by(size, i => u32(50 * i + 49))  // Ordinary products, which others buy too.
for _ in 0..52 { orders.add(standing) }
index = Index.build(orders, 50)
```

**1. One standing order of 65 products makes every buyer's recommendations 30 times slower.**
- *Input:* `size` is 65. Every fifth item below 60,000 is sold out, and has the next number as its substitute. The shop's next 100,000 orders are the carts, with a limit of 10.
- *Right:* about 3 s. The ticket asks for seconds in this shop, and README.md gives under 3 s for a new build. Only the first release's files are let off the times. README.md does say that an index is searched "when dozens of items always come together", but these products mostly sell apart, and the cost that it gives there is 10 to 20 µs a cart.
- *Seen:* **84 s**, with no warning from the build. It's 2.7 s if `size` is 64, or if the order is added only 49 times. With 65 products drawn at random it was 85 s, and a promotion of 500 went from 0.1 ms a cart to 13 ms, which would be over 20 minutes for 100,000.

**2. A buyer with a large standing order waits a minute for one cart.**
- *Input:* `size` is 1,000, as a wholesale buyer's might be, and the call is `index.recommend(standing, 10)`.
- *Right:* well under a second. README.md says that a huge cart takes good time, and gives 0.13 s for nearly every product, or 4 s from an index that has to be searched.
- *Seen:* **64 s** for the one call. It's 3 ms if the order is added only 49 times. With a `size` of 300 it's 1.5 s, where the earlier ticket allowed a second for 300 best sellers.
- *A smaller input:* with just three orders, each of the items `0..20_000`, and a threshold of 2, the cart `0..300` takes 21 s, and a cart of ten of the items takes 22 ms.

### For the owner to decide
README.md or NOTES.md names each of these. I tried them, and each could hurt a user.
- **A small promotion with many substitutes misses the ticket's time.** With ten products on offer, five of which stand in for the 12,000 that are sold out, 100,000 carts took 245 s. Without the substitutes they take under a second. The ticket asks for seconds, and allows either kind of list.
- **So does a shop with almost nothing in stock.** `all_but`, with all but ten products listed, takes 1.9 ms a cart. `only` takes 8 µs for the same answers.
- **A product that's on offer can lose its own recommendation.** In the ticket's 20 orders, with 5 sold out and 7 as its substitute, the cart {1, 2, 4} gets "7 in place of 5" and never 7 as itself. The ticket says both that a stand-in takes its item's place, and that an item on offer is recommended as itself.
- **A substitute that can't be used is dropped silently.** If 5 is given 50 and then 51, and 51 is sold out too, nothing stands in, though 50 is on the shelf. `OnOffer.only([7], [(5, 50)])` never offers 50.
- **Long orders that overlap make a build slow.** At a threshold of 2, the 10,000 orders `0..=i` took 149 s, though they have only 9,999 closed sets. I stopped the build of the 4,700 orders `i..i + 300` after 4 minutes.
- **A forged file gives false counts.** Swapping two item numbers and mending the checksum loads, and gave 23,975 for an item that's in 29,015 orders. The owner has already accepted this.

### Tried, and right
- 2,570 generated shops against a separate model in Python, each as built, after saving and loading, and in version 1 of the format. They had kits, nested and dense orders, many ties, item numbers around 65,535 and 2^32, and sizes on each side of the miner's limits. I compared counts, suggestions and recommendations, with both kinds of list, shared and chained substitutes, least shares, and limits up to 2^56. Shuffled orders gave the same size and checksum when saved.
- The largest input: 405 million orders that fill the limit of 2^32 - 1 exactly, made of 4,055 copies of a small shop and some empty orders. The next was refused. The build and reload took 25 s and 13 GB, and 13 million suggestions had 4,055 times the small shop's counts.
- A file written by the first release's own code gave a new build's recommendations for 20,000 carts.
- Every cut and every flipped bit of a 7,694-byte file was refused, and so was the file twice over.
- README.md's example, in a new project that adds the package.
- Times in the ticket's shop, changing one thing at a time: the limit, the threshold, the size of a promotion, the substitutes, the item numbers, and up to five orders of the whole catalog.

## 2027-01-09, a second review, of commit 77b113d
The code is the same as above, so I looked where that review didn't. I found no wrong answer, panic or lost data. I found two more cases of minutes where seconds would do. Times are of optimized code, and those marked "about" are scaled up from a few seconds' carts.

### Bugs
Both start from the ticket's shop. The carts are its next 100,000 orders, with a limit of 10.

```stet
var shop = Shop.new(50_000, 1), orders = Orders.new(), rng = random.new(2)
for _ in 0..5_000_000 { orders.add(shop.next_order()) }
```

**1. Subscribers with ordinary weekly orders make every buyer's recommendations nearly 30 times slower.** It looks like the first bug above, but no order is anywhere near 65 products.
- *Input:* 2,000 customers each order the same 15 products for a year, which adds 2% to the orders. Every fifth item below 60,000 is sold out, and has the next number as its substitute.
  ```stet
  for _ in 0..2000 {
    standing = List.filled_by(15, _ => u32(rng.below(50_000)))
    for _ in 0..52 { orders.add(standing) }
  }
  index = Index.build(orders, 50)
  ```
- *Right:* about 3 s. The ticket asks for seconds in this shop, and lets off only the first release's files. README.md warns of "dozens of items" that always come together, and of a popular order of "over 64 products". Neither is so here.
- *Seen:* **97 s**, with no warning from the build. It's 3.4 s with 49 weeks in place of 52, so a nightly build turns slow from one day to the next. It's also about 90 s with 1,000 customers of 20 products, 200 of 30 or 50 of 60. It's about 110 s with 10,000 customers who each repeat one of the shop's own made-up orders.

**2. When the best sellers are what's sold out, 100,000 carts take minutes, and a few shared substitutes make it worse.**
- *Input:* a fifth of the products are out of stock, as in the ticket, but they're the ones that sell best. Each has one of five new products as its substitute.
  ```stet
  index = Index.build(orders, 50)
  sold_out = index.suggest([], 12_000).map(each => each.item)
  on_offer = OnOffer.all_but(sold_out, sold_out.map(item => (item, 100_000 + item % 5)))
  ```
- *Right:* seconds. The ticket says so of this shop "with a substitute for every product that's out of stock", and doesn't say which those are. README.md gives under 3 s for four fifths of the products on offer, "with substitutes or without". It warns only of a small promotion, or of almost nothing on offer, and here 48,000 products are.
- *Seen:* **286 s.** It's 212 s with nine substitutes, and 3.9 s with ten. With no substitutes it's **69 s**, against the earlier ticket's "seconds, not minutes". With just the top 1,000 sold out, it's about 39 s with the five substitutes, and about 13 s with none.

### For the owner to decide
README.md names both gaps, but a reader wouldn't expect to meet them so soon.
- **One regular customer can stop the nightly build.** You've settled that a build has no limit. In the ticket's shop, a café has 30 usual products, `50 * i + 49`, and leaves each out of an order at random.
  - With 104 weekly orders, and a 5% chance of leaving each out, the build goes from under a second to 40 s, and the saved index from 9.5 MB to 325 MB.
  - With 365 daily orders and a 10% chance, the build passed 12 GB in a minute, and I stopped it.
- **A threshold of 3 is searched too, and recommendations pay far more for that than README.md's 10 to 20 µs.** It names thresholds of 1 or 2. With just the first 100,000 of the shop's orders, 100,000 carts take about 43 s at a threshold of 3, and about 3 s at 5.

### Tried, and right
- 11,110 generated shops of up to 14 million orders, with 1.6 million carts' counts and suggestions compared with a plain count of the orders, as built and after loading. They had subscriptions that change over time, fees and deposits that come with other products, an item in every order, the same history twice, sorted histories, and scattered item numbers.
- Each of those was saved as the same bytes from its orders reversed, and again after a load. 300 of them gave the same bytes on one core as on four.
- Eight builds at once, a build in a canceled task, more orders added after a build, and one index and list serving carts on all cores. Each matched the same work done plainly.
- No orders at all, and thresholds on each side of the number of orders, at 2^32 and at the largest Int.
- 3,000 loads in one process, with no rise in its peak memory.
- Times with other seeds, catalogs of 1,000 to 500,000 products, least shares, and promotions of new or slow products. The slowest was a promotion of 8,000 slow sellers, at about 48 s for 100,000 carts. A cart of 300 best sellers took under 40 ms with each promotion of slow sellers.
