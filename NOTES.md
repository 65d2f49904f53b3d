# Notes

## Open questions about the spec
None.

## Rules that must always hold
1. A combination that's in at least `threshold` orders gets its exact count, without the orders. Any other is only said to be below the threshold, and never gets a number.
2. A buyer is never suggested or recommended something that's in the cart, or the same thing twice, and is never recommended something that isn't on offer. That holds of stand-ins too, and of an index whose bytes were forged.
3. Suggestions come in order of their exact counts, and recommendations come best first, each with its best reason. A stand-in has the place that its item would have had. No item that qualifies is left out unless the limit is filled by better ones.
4. Every recommendation's count and base are exact, and neither is below the threshold. A stand-in always names the item that it stands in for, and has that item's count and base, so that a page never credits one product with another's sales.
5. The index holds the popular closed sets, all of them and no others.
6. A build is refused just when the orders have more popular closed sets than its ceiling, in any sequence and on any number of cores. Otherwise it's saved as the same bytes as with no ceiling, so it never leaves sets out to fit.
7. A saved index gives the same answers when it's loaded, and a damaged one is refused.

## Other rules
- An empty order counts as an order.
- The empty combination is in every order, so it's below the threshold only if there are fewer orders than that.
- The total number of orders is no secret. `index.order_count` gives it even when it's below the threshold.
- An item that was never ordered is below the threshold, like any rare one. It isn't an error.
- Toward the limit on orders and their items, the repeats in the order that's being added count, and those in earlier ones don't.
- An index can't be added to. New orders need a new build, from all of the orders.
- An index with long sets is saved as version 3 of the format, any other with links as version 2, and one without links as version 1. Only a new build gives an index links or long sets, so one that was loaded from version 1 is saved as version 1. A release can't open a later version than it writes.
- Forged bytes are refused as damaged if they have a link to an item that the tree already leads to from there.
- A refused build says what its ceiling was, but not how many sets there are, since it stops as soon as it knows.
