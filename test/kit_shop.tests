// A shop whose kit of 70 items is too long for shortcuts, so that its index has long sets.
import baskets { Index, Item, OnOffer, OverCeiling }

import ./helpers { built_or_loaded, index_of, orders_of, repeated, said, suggested }

const threshold = 3

fn kit_orders() -> List<List<Item>> {
  kit = List.filled_by(70, at => u32(100 + at))
  repeated([(kit + [u32(1)], 3), (kit, 1), ([1, 2], 4), ([1, 100], 2), ([2, 101], 3)])
}

fn kit_shop() -> Index { built_or_loaded(kit_orders(), threshold) }

test "counts and suggestions come from the tree and the kit together" {
  index = kit_shop()
  expect index.count([100]) == :exactly(6) and index.count([1, 100]) == :exactly(5)
  expect index.count([100, 169]) == :exactly(4) and index.count([1, 169]) == :exactly(3)
  expect index.count([2, 100]) == :below_threshold
  expect suggested(index, [1], 3) == [(100, 5), (2, 4), (101, 3)]
}

test "so do recommendations" {
  expect said(kit_shop().recommend([1, 2], 4))
    == "100 for [1], 5 of 9; 101 for [], 7 of 13; 102 for [1], 3 of 9; 103 for [1], 3 of 9"
}

test "a small promotion stands in for the kit's items" {
  index = kit_shop()
  on_offer = OnOffer.only([2, 169, 500], [(101, 500), (102, 500), (103, 2)])
  expect said(index.recommend([100], 10, on_offer))
    == "500 in place of 101 for [100], 4 of 6; 2 in place of 103 for [100], 4 of 6; "
      + "169 for [100], 4 of 6"
  expect index.recommend([100], 10, on_offer, 67).is_empty()
}

test "the kit shop is saved in version 3, and again as the same bytes" {
  saved = kit_shop().to_bytes()
  expect saved.size == 714 and saved.load_le32(4) == 3 and saved.load_le32(710) == 0x77fb_633d
  expect Index.from_bytes(saved).to_bytes() == saved
}

test "its bytes are refused if they're cut short, or if any bit is flipped" {
  saved = index_of(kit_orders(), threshold).to_bytes()
  for size in 0..saved.size { expect Index.from_bytes(saved[..size]) fails _ }
  for bit in 0..8 * saved.size {
    var damaged = copy saved
    damaged[bit / 8] ^= u8(1) << (bit % 8)
    expect Index.from_bytes(damaged) fails _
  }
}

test "its long sets count toward a ceiling" {
  orders = orders_of(kit_orders())
  expect Index.build_within(orders, threshold, 9).to_bytes() == kit_shop().to_bytes()
  expect Index.build_within(orders, threshold, 8) fails OverCeiling { ceiling: 8 }
}
