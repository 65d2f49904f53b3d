# Notes

## Open questions about the spec
None.

## Rules that must always hold
1. A combination that's in at least `threshold` orders gets its exact count, without the orders.
2. Any other combination is only said to be below the threshold. It never gets a number.
3. A buyer is never offered something that's already in the cart, or the same thing twice, even by an index whose bytes were forged.
4. Suggestions come in order of their exact counts, and none that was left out beats one that was given.
5. The index holds the popular closed sets, all of them and no others.
6. A saved index gives the same answers when it's loaded, and a damaged one is refused.
7. A buyer is never recommended something that's in the cart or isn't on offer, or the same thing twice, even as a stand-in, and even by an index whose bytes were forged.
8. Every recommendation's count and base are exact, and neither is below the threshold.
9. Recommendations come best first, each with its best reason, and no item that qualifies is left out unless the limit is filled by better ones. A stand-in has the place that its item would have had.
10. Without substitutes there are no stand-ins, and every answer is what it was before there were substitutes.
11. A stand-in always names the item that it stands in for, and its count and base are exactly that item's, so that a page never credits one product with another's sales.
12. A build gives the whole, exact index, or is refused for passing its ceiling. It never leaves sets out to fit.
13. A build is refused just when the orders have more popular closed sets than its ceiling, in any sequence and on any number of cores. Otherwise it's saved as the same bytes as with no ceiling.

## Other rules
- An empty order counts as an order.
- The empty combination is in every order, so it's below the threshold only if there are fewer orders than that.
- The total number of orders is no secret. `index.order_count` gives it even when it's below the threshold.
- An item that was never ordered is below the threshold, like any rare one. It isn't an error.
- Toward the limit on orders and their items, the repeats in the order that's being added count, and those in earlier ones don't.
- An index can't be added to. New orders need a new build, from all of the orders.
- The same orders and threshold are saved as the same bytes, in whatever sequence they were added.
- An index with long sets is saved as version 3 of the format, which earlier releases can't open. Any other with links is saved as version 2, which the first release can't open. One without is saved as version 1, as is one that was loaded from version 1. Only a new build gives it links or long sets.
- Saved files are the shop's own, and have no signature. Bytes that were forged to pass the checksum may load and give false counts. They're refused as damaged if they have a link to an item that the tree already leads to from there. They never cause a panic or an endless loop.
- A file that an earlier release saved gives the same answers as a new build, but needn't meet the times.
- A refused build says what its ceiling was, but not how many sets there are, since it stops as soon as it knows.
