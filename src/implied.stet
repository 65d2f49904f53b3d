// Finds the items that all of a branch's orders have, by reading along their rows of cells.
//
// A branch is a path, rarest first, and an item that follows it. `places` has the cell with that
// item in each of the branch's orders.
import ./cells { Cell, Place }
import ./ranking { Rank }

// Returns an item that's in all of the orders, is rarer than the branch's and isn't on the path.
internal inline fn implied_item<T: Cell>(cells: [T], places: [Place], path: [Rank]) -> Rank? {
  // Such an item would be in the first order, and most of those are ruled out by the second. Each
  // order is read backward just once, from where its cursor has got to.
  var cursors = List<Place>(), implied: Rank? = none
  each_passed_over(cells, places[0], path, candidate => {
    for i, place in places[1..] {
      if i == cursors.size { cursors.push(place) }
      if not goes_back_to(cells, edit cursors[i], candidate + 1) { return true }
    }

    implied = candidate
    false
  })

  implied
}

// Returns the size of the branch's closed set, or one more than the cut if it's longer than that.
internal inline fn closed_size<T: Cell>(
  cells: [T],
  places: [Place],
  path: [Rank],
  cut: Size,
) -> u32 {
  u32(if path.size < cut { shared_item_count(cells, places, cut + 1) } else { cut + 1 })
}

// Counts the items that are in all of the orders, as far as `most`.
fn shared_item_count<T: Cell>(cells: [T], places: [Place], most: Size) -> Size {
  var size = 1, at = places[0], cursors = copy places[1..]
  while size < most and at > 0 and cells[at - 1].number() != 0 {
    at -= 1
    size += Int(
      all_pass(edit cursors, (edit cursor) => goes_back_to(cells, edit cursor, cells[at].number()))
    )
  }

  at = places[0]
  cursors.copy_from(places[1..])
  while size < most and cells[at + 1].number() != 0 {
    at += 1
    size += Int(
      all_pass(edit cursors, (edit cursor) => goes_on_to(cells, edit cursor, cells[at].number()))
    )
  }

  size
}

inline fn all_pass(edit cursors: [Place], test: fn(edit Place) -> Bool) -> Bool {
  for edit cursor in cursors {
    if not test(edit cursor) { return false }
  }

  true
}

// Calls visit with each item that comes before a place in its row, and isn't on the path. They
// come commonest first, for as long as it returns true.
internal inline fn each_passed_over<T: Cell>(
  cells: [T],
  place: Place,
  path: [Rank],
  visit: fn(Rank) -> Bool,
) {
  var at = Int(place), on_path = path.size
  while at > 0 and cells[at - 1].number() != 0 {
    at -= 1
    rank = cells[at].number() - 1
    if on_path > 0 and path[on_path - 1] == rank { on_path -= 1 } else if not visit(rank) { return }
  }
}

// Moves back through a row as far as a number, and returns whether the row has it.
inline fn goes_back_to<T: Cell>(cells: [T], edit at: Place, number: u32) -> Bool {
  while at > 0 and 0 < cells[at - 1].number() <= number { at -= 1 }
  cells[at].number() == number
}

// The same, moving forward.
inline fn goes_on_to<T: Cell>(cells: [T], edit at: Place, number: u32) -> Bool {
  while cells[at].number() > number { at += 1 }
  cells[at].number() == number
}
