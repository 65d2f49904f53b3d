test "each pair is found at its place, and no other is found" (drawn: List<List<u8>>) {
  var starts: List<u32> = [0], ranks = List<Rank>()
  for partners in drawn {
    ranks.extend(Set.of(partners.map(rank => u32(rank % 16))).keys().sorted())
    starts.push(u32(ranks.size))
  }

  partners = Partners.new(starts, ranks)
  for rarer in 0..drawn.size {
    for commoner in 0..=16 {
      place = ranks[starts[rarer]..starts[rarer + 1]].find(u32(commoner))
      expect partners.find(u32(rarer), u32(commoner), _ => {})
        == place.map(at => starts[rarer] + at)
    }
  }
}
