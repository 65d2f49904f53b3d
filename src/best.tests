test "the best are kept, whatever the limit" (drawn: List<u16>, extra: u8) {
  offers =
    Set.of(drawn + List.filled_by(extra, i => u16(i * 97 % 256))).keys().map(each => u64(each))
  for limit in [1, 3, most_in_order, most_in_order + 1, 1 << 48] {
    var best = Best.new(limit)
    for offer in offers {
      if offer <= best.cutoff { best.offer(offer) }
    }

    for again in offers.first_items(3) { best.offer(again) }

    expect best.finish() == offers.sorted().first_items(limit)
  }
}

test "the cutoff falls once there are enough" {
  var best = Best.new(2)
  best.offer(7)
  expect best.cutoff == no_addition

  best.offer(9)
  best.offer(5)
  expect best.cutoff == 7
}
