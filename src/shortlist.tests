type Few = u32 where it < 12
type Limit = Size where 1 <= it <= 8

fn expect_best_are_kept(offers: [(Item, u32)], limit: Size) {
  var shortlist = Shortlist.new(limit, 0), best = Map<Item, u32>()
  for (item, count) in offers {
    shortlist.offer(item, count)
    best[item] = max(count, best.get(item) else 0)
  }

  ranked = best
    .map((item, count) => Suggestion { item, count })
    .sorted_by(each => (-each.count, each.item))

  expect shortlist.finish() == ranked.first_items(limit)
}

test "the best are kept, among repeats and ties" (offers: List<(Few, Few)>, limit: Limit) {
  expect_best_are_kept(offers.map(((item, count)) => (u32(item), u32(count))), limit)
}

test "the best are kept, whatever the numbers" (offers: List<(Item, u32)>, limit: Limit) {
  expect_best_are_kept(offers, limit)
}

test "the best are kept when repeats are weeded out before the list is full" {
  offers = List.filled_by(5 * spare_offers, i => (u32(i * i % 1999), u32(i * 7 % 101)))
  expect_best_are_kept(offers, each(600, 1000, 1 << 48))
}

test "the floor rises once the list is full" {
  var shortlist = Shortlist.new(2, 0)
  for count in [5, 6, 7, 8] { shortlist.offer(1, u32(count)) }
  expect shortlist.floor() == 0

  for item in [2, 3, 4] { shortlist.offer(u32(item), u32(item)) }
  expect shortlist.floor() == 4
}

test "the floor starts at the least count, and nothing under that is kept" {
  var shortlist = Shortlist.new(5, 7)
  for count in [6, 7, 8] { shortlist.offer(u32(count), u32(count)) }
  expect shortlist.floor() == 7 and shortlist.finish().map(each => each.count) == [8, 7]
}
