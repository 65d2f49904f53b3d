# Notes

## Open questions about the spec
- What if a substitute is in the cart, or isn't on offer itself? Rule 7 outranks the ticket, so it doesn't stand in, and the item is left out and takes no place. The alternative is to fall back on an earlier substitute, or on the substitute's own.
- What if a substitute would come twice, as itself and as a stand-in, or for two items? By rule 7 it comes once, in the best of those places, and the others take no place in the limit. So a product that qualifies by its own sales may come as a stand-in, higher up. The alternative is that it always comes as itself, and the sold-out item loses its place.

## Rules that must always hold
1. A combination that's in at least `threshold` orders gets its exact count, without the orders.
2. Any other combination is only said to be below the threshold. It never gets a number.
3. A buyer is never offered something that's already in the cart, or the same thing twice, even by an index whose bytes were forged.
4. Suggestions come in order of their exact counts, and none that was left out beats one that was given.
5. The index holds the popular closed sets, all of them and no others.
6. A saved index gives the same answers when it's loaded, and a damaged one is refused.
7. A buyer is never recommended something that's in the cart or isn't on offer, or the same thing twice, even as a stand-in, and even by an index whose bytes were forged.
8. Every recommendation's count and base are exact, and neither is below the threshold.
9. Recommendations come best first, each with its best reason, and no item that qualifies is left out unless the limit is filled by better ones. A stand-in has the place that its item would have had.
10. Without substitutes there are no stand-ins, and every answer is what it was before there were substitutes.
11. A stand-in always names the item that it stands in for, and its count and base are exactly that item's, so that a page never credits one product with another's sales.

## Other rules
- An empty order counts as an order.
- The empty combination is in every order, so it's below the threshold only if there are fewer orders than that.
- The total number of orders is no secret. `index.order_count` gives it even when it's below the threshold.
- An item that was never ordered is below the threshold, like any rare one. It isn't an error.
- Toward the limit on orders and their items, the repeats in the order that's being added count, and those in earlier ones don't.
- An index can't be added to. New orders need a new build, from all of the orders.
- The same orders and threshold are saved as the same bytes, in whatever sequence they were added.
- An index with links is saved as version 2 of the format, which the first release can't open. One without is saved as version 1, as is one that was loaded from version 1. Only a new build gives it links.
- Saved files are the shop's own, and have no signature. Bytes that were forged to pass the checksum may load and give false counts. They're refused as damaged if they have a link to an item that the tree already leads to from there. They never cause a panic or an endless loop.
- A file that the first release saved gives the same recommendations as a new build, but needn't meet the times.
