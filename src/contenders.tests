type Few = Int where 1 <= it <= 6
type Limit = Size where 1 <= it <= 8

test "the best items are kept with their best reasons" (
  drawn: List<(Few, Few, Few, Few)>,
  limit: Limit,
) {
  offers = drawn.map(((item, reason, count, base)) => {
    Recommendation { item: u32(item), reason: [u32(reason)], count, base }
  })

  var contenders = Contenders.new(limit)
  for offer in offers {
    if not contenders.shut_out(offer) { contenders.offer(offer) }
  }

  // Every base divides 60.
  var best = List<Recommendation>()
  for offer in offers.sorted_by(o => (-o.count * 60 / o.base, -o.count, o.item, o.reason[0])) {
    if best.all(each => each.item != offer.item) { best.push(offer) }
  }

  expect contenders.finish() == best.first_items(limit)
}

test "repeats don't pile up under a huge limit" {
  var contenders = Contenders.new(1 << 48)
  for count in 1..1000 {
    contenders.offer(Recommendation { item: u32(count % 5), reason: [], count, base: 1000 })
    expect contenders.offers.size <= 10
  }
}
