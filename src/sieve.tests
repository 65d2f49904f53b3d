import ./addition { addition }

// Returns what a sieve lets through of the items from 1 up, whose counts fall from 1,000.
fn let_through(size: Size, on_offer: OnOffer, cart: [Item], least: u32) -> List<Item> {
  list = List.filled_by(size, at => addition(u32(at + 1), u32(1000 - at)))
  in_cart = Set.of(cart)
  var sieve = Sieve.new(on_offer, in_cart, least), found = List<Item>(), from = 0
  while sieve.next(list, from) is some(at) {
    found.push(u32(at + 1))
    sieve.note(u32(at + 1))
    from = at + 1
  }

  found
}

test "what's sold out, in the cart or too poor is passed over" {
  on_offer = each(OnOffer.all_but([1, 4]), OnOffer.only([2, 3, 5, 6, 7]))
  expect let_through(7, on_offer, [3], 995) == [2, 5, 6]
}

test "a stand-in has one turn, with its first item that isn't in the cart" {
  on_offer = OnOffer.all_but([1, 2, 3, 4, 5], [(1, 50), (2, 50), (3, 60), (4, 50), (5, 60)])
  expect let_through(6, on_offer, [1], 0) == [2, 3, 6]
}

test "stand-ins that share a slot each have a turn" {
  sold_out = List.filled_by(600, at => u32(at + 1))
  on_offer = OnOffer.all_but(sold_out, sold_out.map(item => (item, 1000 + item)))
  expect let_through(600, on_offer, [], 0) == sold_out
}
