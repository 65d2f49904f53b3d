// Shows what each owner has been dealt.
part of dealing

proof fn hands_grow(owners: [u32], owner: Int, dealt: Int, later: Int) {
  require 0 <= dealt <= later <= owners.size
  decreases later
  claim hand_of(owners, owner, dealt).size <= hand_of(owners, owner, later).size

  if dealt < later { hands_grow(owners, owner, dealt, later - 1) }
}

proof fn hand_has_its_positions(owners: [u32], owner: Int, dealt: Int) {
  require 0 <= dealt <= owners.size
  decreases dealt

  spec hand = hand_of(owners, owner, dealt)
  claim every at in hand { 0 <= at < dealt and owners[at] == owner }
  claim every at in 0..dealt { owners[at] != owner or hand.has(at) }
  claim every later in 0..hand.size {
    every earlier in 0..later { hand[earlier] < hand[later] }
  }

  if dealt > 0 { hand_has_its_positions(owners, owner, dealt - 1) }
}

proof fn is_the_whole_hand(hand: [u64], owners: [u32], owner: Int) {
  spec whole = hand_of(owners, owner, owners.size)

  require hand.size == whole.size, every i in 0..hand.size { hand[i] == whole[i] }

  claim is_hand(hand, owners, owner)

  hand_has_its_positions(owners, owner, owners.size)
}
