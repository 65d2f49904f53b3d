// Copies out what follows an item in each of its orders, and counts the items there.
import ./cells { Cell, Place, cells_before_end }
import ./ranking { Rank }

// An item's orders are scattered over all the cells, so each is fetched this many orders early.
const prefetch_distance = 32

// Counting one batch of tails overlaps with fetching the next.
const batch_size = 16

// An item that can come next on the path, in `count` orders.
internal data Follower { rank: Rank, count: u32 }

// The tails are the first `size` of `copied`, each with the 0 that ends it. `tallies` is by a
// cell's number. It's seldom cleared: a tally counts from `floor`, and anything less is left from
// before.
internal type Tails<T: Cell> { copied: List<T>, size: Size, tallies: List<u32>, floor: u32 }

// Makes room for the tails of items whose ranks are below `rank_end`.
internal fn Tails.new(rank_end: Size) -> Tails<T> {
  Tails { copied: [], size: 0, tallies: List.filled(rank_end, u32(0)), floor: 0 }
}

internal fn Tails.cells(self) -> [T] { @copied[..@size] }

// Copies the tails after the first `count` of the places, and fetches some of the rest. Returns the
// items that are in at least `threshold` of them, commonest first.
internal simd fn Tails.gather(
  edit self,
  cells: [T],
  places: [Place],
  count: u32,
  threshold: u32,
) -> List<Follower> {
  require threshold <= count

  if @floor > u32.max_value() - count {
    @tallies.fill(0)
    @floor = 0
  }

  floor = @floor
  goal = floor + threshold
  var size = 0, popular = List<u32>()
  for first in 0..Int(count) by batch_size {
    start = size
    for i in first..min(first + batch_size, Int(count)) {
      if places.get(i + prefetch_distance) is some(later) {
        cells.prefetch(Int(later) + 1)
        cells.prefetch(Int(later) + 16)
      }

      var at = Int(places[i]) + 1
      loop {
        if @copied.size < size + 16 { @copied.grow_by(@copied.size + 64, T.of(0)) }
        sixteen = cells[at..at + 16]
        @copied[size..size + 16].copy_from(sixteen)
        used = cells_before_end(sixteen)
        if used < 16 {
          size += used + 1
          break
        }

        (at, size) = (at + 16, size + 16)
      }
    }

    edit tallies = @tallies[..]
    for cell in @copied[start..size] {
      tally = max(tallies[cell.number()], floor) + 1
      tallies[cell.number()] = tally
      if tally == goal { popular.push(cell.number()) }
    }
  }

  (@size, @floor) = (size, floor + count)
  popular.sort()
  popular[1..].map(number => Follower { rank: number - 1, count: @tallies[number] - floor })
}

// Returns the places of each follower in turn, in the tails that were just gathered from `places`.
internal fn Tails.places_of(edit self, followers: [Follower], places: [Place]) -> List<Place> {
  // Here a follower's tally is one more than where its next place goes, and the others are 0.
  for cell in @copied[..@size] { @tallies[cell.number()] = 0 }
  var total = 0
  for follower in followers {
    @tallies[follower.rank + 1] = u32(total + 1)
    total += follower.count
  }

  var found = List.filled(total, u32(0)), row = 0, offset = u32(0)
  for cell in @copied[..@size] {
    offset += 1
    edit next = @tallies[cell.number()]
    if next != 0 {
      found[next - 1] = places[row] + offset
      next += 1
    } else if cell.number() == 0 {
      (row, offset) = (row + 1, 0)
    }
  }

  for follower in followers { @tallies[follower.rank + 1] = 0 }
  found
}
