// Collects what one of the miner's jobs finds, and tests whether a branch has any closed sets.
import ./ceiling { OverAllowance }
import ./cells { Cell, Place }
import ./cutting { room_for_drops }
import ./dropped { Drop, Drops }
import ./ranking { Rank }

// A node stands for the items on the path to it, and `count` orders have all of those. They're a
// closed set unless a child has the same count. The nodes at depth 0 have one item each.
internal data MinedNode { depth: u32, rank: Rank, count: u32 }

// `path` is rarest first. A node is added after all that's below it, and after its commoner
// siblings, so `nodes` is depth first when it's read backward.
internal data Findings {
  place_count: Size = 0,
  allowance: Int = Int.max_value(),
  set_count: Int = 0,
  path: List<Rank> = [],
  nodes: List<MinedNode> = [],
  drops: Drops = Drops.new(),
}

// Adds a node below the path.
internal inline fn Findings.add(edit self, rank: Rank, count: u32) {
  @nodes.push(MinedNode { depth: u32(@path.size), rank, count })
}

// The same, for an item that isn't in all of the path's orders. Each such node begins one closed
// set, which ends where its count does.
internal inline fn Findings.add_set(edit self, rank: Rank, count: u32) fails OverAllowance {
  if @set_count >= @allowance { fail OverAllowance {} }
  @set_count += 1
  @add(rank, count)
}

// Drops the branch in which `rank` follows the path, if all of its orders have some item that's
// rarer than `rank` and isn't on the path. `places` has the cell with `rank` in each of them.
internal fn Findings.drop_if_implied<T: Cell>(
  edit self,
  cells: [T],
  rank: Rank,
  places: [Place],
) -> Bool {
  // Such an item would be in the first order, and most of those are ruled out by the second. Each
  // order is read backward just once, from where its cursor has got to.
  var cursors = List<Place>(), implied: Rank? = none
  @each_passed_over(cells, places[0], @path.size, candidate => {
    for i, place in places[1..] {
      if i == cursors.size { cursors.push(place) }
      if not goes_back_to(cells, edit cursors[i], candidate + 1) { return true }
    }

    implied = candidate
    false
  })

  rarer = implied else return false
  if @drops.cut is some(cut) {
    size = if @path.size < cut { shared_item_count(cells, places, cut + 1) } else { cut + 1 }
    drop = Drop { path: @path, rank, implied: rarer, closed_size: u32(size) }
    @drops.add(drop, room_for_drops(@nodes.size, @place_count))
  }

  true
}

// Counts the items that are in all of the orders, as far as `most`. `places` has the cell with the
// same item in each of them.
fn shared_item_count<T: Cell>(cells: [T], places: [Place], most: Size) -> Size {
  var size = 1, at = places[0], cursors = copy places[1..]
  while size < most and at > 0 and cells[at - 1].number() != 0 {
    at -= 1
    size += Int(
      all_pass(edit cursors, (edit cursor) => goes_back_to(cells, edit cursor, cells[at].number()))
    )
  }

  at = places[0]
  cursors.copy_from(places[1..])
  while size < most and cells[at + 1].number() != 0 {
    at += 1
    size += Int(
      all_pass(edit cursors, (edit cursor) => goes_on_to(cells, edit cursor, cells[at].number()))
    )
  }

  size
}

inline fn all_pass(edit cursors: [Place], test: fn(edit Place) -> Bool) -> Bool {
  for edit cursor in cursors {
    if not test(edit cursor) { return false }
  }

  true
}

// Calls visit with each item that comes before a place in its row, and isn't among the first
// `depth` items of the path. They come commonest first, for as long as it returns true.
internal inline fn Findings.each_passed_over<T: Cell>(
  self,
  cells: [T],
  place: Place,
  depth: Size,
  visit: fn(Rank) -> Bool,
) {
  var at = Int(place), on_path = depth
  while at > 0 and cells[at - 1].number() != 0 {
    at -= 1
    rank = cells[at].number() - 1
    if on_path > 0 and @path[on_path - 1] == rank {
      on_path -= 1
    } else if not visit(rank) {
      return
    }
  }
}

// Moves back through a row as far as a number, and returns whether the row has it.
inline fn goes_back_to<T: Cell>(cells: [T], edit at: Place, number: u32) -> Bool {
  while at > 0 and 0 < cells[at - 1].number() <= number { at -= 1 }
  cells[at].number() == number
}

// The same, moving forward.
inline fn goes_on_to<T: Cell>(cells: [T], edit at: Place, number: u32) -> Bool {
  while cells[at].number() > number { at += 1 }
  cells[at].number() == number
}
