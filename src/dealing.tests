type Owner = u32 where it < 5

test "each owner gets its own positions, in order" (drawn: List<Owner>) {
  owners = drawn.map(owner => u32(owner))
  hands = deal(owners, 5)
  for owner in 0..5 {
    expect hands.all[hands.starts[owner]..hands.starts[owner + 1]].map(at => Int(at))
      == List.filled_by(owners.size, at => at).filter(at => owners[at] == owner)
  }
}
