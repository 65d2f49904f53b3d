# Notes

## Open questions about the spec
- Do the times for recommendations also apply to a file that the first release saved? The package assumes that only the answers do. At 5 million orders, 100,000 carts take about 80 s from such a file, and 2.5 s from a new build. The alternative is to list its pairs and triples as it's loaded, which would make loading it much slower.

## Rules that must always hold
1. A combination that's in at least `threshold` orders gets its exact count, without the orders.
2. Any other combination is only said to be below the threshold. It never gets a number.
3. A buyer is never offered something that's already in the cart, or the same thing twice, even by an index whose bytes were forged.
4. Suggestions come in order of their exact counts, and none that was left out beats one that was given.
5. The index holds the popular closed sets, all of them and no others.
6. A saved index gives the same answers when it's loaded, and a damaged one is refused.
7. A buyer is never recommended something that's in the cart or isn't on offer, or the same thing twice, even by an index whose bytes were forged.
8. Every recommendation's count and base are exact, and neither is below the threshold.
9. Recommendations come best first, each with its best reason, and no item that qualifies is left out unless the limit is filled by better ones.

## Other rules
- An empty order counts as an order.
- The empty combination is in every order, so it's below the threshold only if there are fewer orders than that.
- The total number of orders is no secret. `index.order_count` gives it even when it's below the threshold.
- An item that was never ordered is below the threshold, like any rare one. It isn't an error.
- Toward the limit on orders and their items, the repeats in the order that's being added count, and those in earlier ones don't.
- An index can't be added to. New orders need a new build, from all of the orders.
- The same orders and threshold are saved as the same bytes, in whatever sequence they were added.
- An index with links is saved as version 2 of the format, which the first release can't open. One without is saved as version 1, as is one that was loaded from version 1. Only a new build gives it links.
- Saved files are the shop's own, and have no signature. Bytes that were forged to pass the checksum may load and give false counts. They're refused as damaged if they have a link to an item that the tree already leads to from there. They never cause a panic or an endless loop.
