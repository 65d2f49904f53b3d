# Notes

## Open questions about the spec
- SPEC.md keeps sets "above a chosen frequency", but promises counts "at or above the threshold". The package follows the promise: a combination in exactly `threshold` orders is popular.
- It doesn't say whether the frequency is a count or a share. It's a number of orders, 1 or more.
- It doesn't say what to suggest for a cart that's itself below the threshold. Nothing is suggested, since no addition to it has a known count. The caller can ask again with fewer items.
- It doesn't say whether a saved index can come from someone who isn't trusted. The package assumes not, and has only a checksum. A forged file can give false counts, and can make a cart take time that grows with the square of the file's size: 7 s for half a megabyte. The alternative is to sign saves with a key of the shop's.
- It sets no limit on a build. One whose threshold is too low runs until memory runs out, which ends the program. The alternative is a limit on the number of closed sets, past which `Index.build` would fail.
- It doesn't say whether the total number of orders is secret when that's below the threshold. `count([])` then says just that, but `index.order_count` always gives the number.

## Rules that must always hold
1. A combination that's in at least `threshold` orders gets its exact count, without the orders.
2. Any other combination is only said to be below the threshold. It never gets a number.
3. A buyer is never offered something that's already in the cart, or the same thing twice, even by an index whose bytes were forged.
4. Suggestions come in order of their exact counts, and none that was left out beats one that was given.
5. The index holds the popular closed sets, all of them and no others.
6. A saved index gives the same answers when it's loaded, and a damaged one is refused.

## Other rules
- An empty order counts as an order.
- The empty combination is in every order, so it's below the threshold only if there are fewer orders than that.
- An item that was never ordered is below the threshold, like any rare one. It isn't an error.
- Toward the limit on orders and their items, the repeats in the order that's being added count, and those in earlier ones don't.
- An index can't be added to. New orders need a new build, from all of the orders.
- The same orders and threshold are saved as the same bytes, in whatever sequence they were added.
- An index with links is saved as version 2 of the format, which the first release can't open. One without is saved as version 1, as is one that was loaded from version 1. Only a new build gives it links.
- Bytes that were forged to pass the checksum may load and give false counts. They're refused as damaged if they have a link to an item that the tree already leads to from there. They never cause a panic or an endless loop.
