// Deals out positions to their owners, by a counting sort.

must only panic explicitly

part proofs/dealing

import ./jobs { are_starts }

// An owner's hand runs from its start to the next.
internal data Hands { all: List<u64>, starts: List<Int> }

// The hand has each position at which `owners` has this owner, in rising order.
internal spec fn is_hand(hand: [u64], owners: [u32], owner: Int) -> Bool {
  opaque

  (every at in hand { at < owners.size and owners[Int(at)] == owner })
    and (every at, each in owners {
      each != owner or any dealt in hand { dealt == at }
    })
    and every later in 0..hand.size {
      every earlier in 0..later { hand[earlier] < hand[later] }
    }
}

internal fn deal(owners: [u32], owner_count: Size) -> Hands {
  proved require owner_count <= u32.max_value() and owners.size <= u32.max_value()
  proved require every owner in owners { owner < owner_count }
  claim never panics
  claim terminates
  claim result.starts.size == owner_count + 1 and are_starts(result.starts, result.all.size)
  claim result.all.size == owners.size
  claim every owner in 0..owner_count {
    is_hand(result.all[result.starts[owner]..result.starts[owner + 1]], owners, owner)
  }

  starts = hand_starts(owners, owner_count)
  var all = List.filled(owners.size, u64(0)), next = starts.map(start => u32(start))
  for at, owner in owners {
    invariant every each in 0..owner_count {
      next[each] == starts[each] + hand_of(owners, each, at).size <= starts[each + 1]
        and every i in 0..hand_of(owners, each, at).size {
          all[starts[each] + i] == hand_of(owners, each, at)[i]
        }
    }

    proof hands_grow(owners, owner, at + 1, owners.size)

    all[next[owner]] = u64(at)
    next[owner] += 1
  }

  prove every owner in 0..owner_count {
    is_hand(all[starts[owner]..starts[owner + 1]], owners, owner)
  } by {
    is_the_whole_hand(all[starts[owner]..starts[owner + 1]], owners, owner)
  }

  Hands { all, starts }
}

fn hand_starts(owners: [u32], owner_count: Size) -> List<Int> {
  proved require owner_count <= u32.max_value() and owners.size <= u32.max_value()
  proved require every owner in owners { owner < owner_count }
  claim never panics
  claim terminates
  claim result.size == owner_count + 1 and are_starts(result, owners.size)
  claim every owner in 0..owner_count {
    result[owner + 1] - result[owner] == hand_of(owners, owner, owners.size).size
  }

  var sizes = List.filled(owner_count, u32(0))
  for at, owner in owners {
    invariant sizes.size == owner_count and sizes.sum() == at
    invariant every each, size in sizes { size == hand_of(owners, each, at).size <= at }

    sizes[owner] += 1
  }

  var starts: List<Int> = [0]
  starts.reserve(owner_count)
  for owner, size in sizes {
    invariant starts.size == owner + 1 and are_starts(starts, starts[owner])
    invariant starts[owner] == sizes[..owner].sum()

    starts.push(starts[owner] + size)
  }

  starts
}

// What an owner has once that many positions have been dealt.
spec fn hand_of(owners: [u32], owner: Int, dealt: Int) -> [Int] {
  opaque

  decreases max(dealt, 0)
  claim dealt > 0 or result.size == 0

  if not (0 < dealt <= owners.size) { return [] }
  earlier = hand_of(owners, owner, dealt - 1)
  if owners[dealt - 1] == owner { earlier + [dealt - 1] } else { earlier }
}
