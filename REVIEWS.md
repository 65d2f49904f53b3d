# Reviews

## 2027-01-09, of commit 98676f8
I found no wrong answer, panic or lost data. I found two cases of a minute or more where seconds would do. Times are of optimized code, on four cores, of which a cart uses one.

### Bugs
Both use the ticket's shop, with one customer's weekly order added for a year:

```stet
var shop = Shop.new(50_000, 1), orders = Orders.new()
for _ in 0..5_000_000 { orders.add(shop.next_order()) }
standing = List.filled_by(size, i => u32(50 * i + 49))  // Ordinary products, which others buy too.
for _ in 0..52 { orders.add(standing) }
index = Index.build(orders, 50)
```

**1. One standing order of 65 products makes every buyer's recommendations 30 times slower.**
- *Input:* `size` is 65. Every fifth item below 60,000 is sold out, and has the next number as its substitute. The shop's next 100,000 orders are the carts, with a limit of 10.
- *Right:* about 3 s. The ticket asks for seconds in this shop, and README.md gives under 3 s for a new build. Only the first release's files are let off the times. README.md does say that an index is searched "when dozens of items always come together", but these products mostly sell apart, and the cost that it gives there is 10 to 20 µs a cart.
- *Seen:* **84 s**, with no warning from the build. It's 2.7 s if `size` is 64, or if the order is added only 49 times. With 65 products drawn at random it was 85 s, and a promotion of 500 went from 0.1 ms a cart to 13 ms, which would be over 20 minutes for 100,000.

**2. A buyer with a large standing order waits a minute for one cart.**
- *Input:* `size` is 1,000, as a wholesale buyer's might be, and the call is `index.recommend(standing, 10)`.
- *Right:* well under a second. README.md says that a huge cart takes good time, and gives 0.13 s for nearly every product, or 4 s from an index that has to be searched.
- *Seen:* **64 s** for the one call. It's 3 ms if the order is added only 49 times. With a `size` of 300 it's 1.5 s, where the earlier ticket allowed a second for 300 best sellers.
- *A smaller input:* with just three orders, each of the items `0..20_000`, and a threshold of 2, the cart `0..300` takes 21 s, and a cart of ten of the items takes 22 ms.

### For the owner to decide
README.md or NOTES.md names each of these. I tried them, and each could hurt a user.
- **A small promotion with many substitutes misses the ticket's time.** With ten products on offer, five of which stand in for the 12,000 that are sold out, 100,000 carts took 245 s. Without the substitutes they take under a second. The ticket asks for seconds, and allows either kind of list.
- **So does a shop with almost nothing in stock.** `all_but`, with all but ten products listed, takes 1.9 ms a cart. `only` takes 8 µs for the same answers.
- **A product that's on offer can lose its own recommendation.** In the ticket's 20 orders, with 5 sold out and 7 as its substitute, the cart {1, 2, 4} gets "7 in place of 5" and never 7 as itself. The ticket says both that a stand-in takes its item's place, and that an item on offer is recommended as itself.
- **A substitute that can't be used is dropped silently.** If 5 is given 50 and then 51, and 51 is sold out too, nothing stands in, though 50 is on the shelf. `OnOffer.only([7], [(5, 50)])` never offers 50.
- **Long orders that overlap make a build slow.** At a threshold of 2, the 10,000 orders `0..=i` took 149 s, though they have only 9,999 closed sets. I stopped the build of the 4,700 orders `i..i + 300` after 4 minutes.
- **A forged file gives false counts.** Swapping two item numbers and mending the checksum loads, and gave 23,975 for an item that's in 29,015 orders. The owner has already accepted this.

### Tried, and right
- 2,570 generated shops against a separate model in Python, each as built, after saving and loading, and in version 1 of the format. They had kits, nested and dense orders, many ties, item numbers around 65,535 and 2^32, and sizes on each side of the miner's limits. I compared counts, suggestions and recommendations, with both kinds of list, shared and chained substitutes, least shares, and limits up to 2^56. Shuffled orders gave the same size and checksum when saved.
- The largest input: 405 million orders that fill the limit of 2^32 - 1 exactly, made of 4,055 copies of a small shop and some empty orders. The next was refused. The build and reload took 25 s and 13 GB, and 13 million suggestions had 4,055 times the small shop's counts.
- A file written by the first release's own code gave a new build's recommendations for 20,000 carts.
- Every cut and every flipped bit of a 7,694-byte file was refused, and so was the file twice over.
- README.md's example, in a new project that adds the package.
- Times in the ticket's shop, changing one thing at a time: the limit, the threshold, the size of a promotion, the substitutes, the item numbers, and up to five orders of the whole catalog.
