// Collects the orders that an index is built from.
import ./cells { Cell }
import ./numbering { Item, Numbering }

// The miner has 32-bit places for the cells. An order takes one for each item and one to end it.
const max_cells = 0xffff_ffff

// How many different numbers fit in a narrow cell, besides the 0 that ends a row.
const narrow_numbers = 0xffff

pub data Full {}

Full is Shown {
  fn text(self) -> Text {
    "there can be at most {max_cells} orders and items in orders, taken together"
  }
}

internal type Cells = narrow(List<u16>) | wide(List<u32>)

// `cells` has the items as they were given, with any repeats, since a build can sort those out on
// all cores. The first `tidy` cells are known to have none. An item's cell is one more than its
// number. That's the item itself until one is too large, and from then on it comes from
// `numbering`.
pub type Orders { order_count: Size, cells: Cells, tidy: Size, numbering: Numbering? }

pub fn Orders.new() -> Orders {
  Orders { order_count: 0, cells: :narrow([]), tidy: 0, numbering: none }
}

pub fn Orders.size(self) -> Int { @order_count }

// Adds an order, whose items can come in any sequence. An item that's repeated counts once.
pub fn Orders.add(edit self, items: [Item]) fails Full { @add_within(items, max_cells) }

inline fn Orders.add_within(edit self, items: [Item], limit: Int) fails Full {
  if @cell_count() + items.size >= limit {
    @drop_repeats()
    if @cell_count() + items.size >= limit { fail Full {} }
  }

  @order_count += 1
  if @numbering is none and edit @cells is :narrow(cells) and add_small(edit cells, items) {
    return
  }

  @add_numbered(items)
}

inline fn Orders.cell_count(self) -> Size {
  match @cells {
    :narrow(cells) => cells.size
    :wide(cells) => cells.size
  }
}

// Adds a row of the items themselves, unless one of them is too large.
inline fn add_small(edit cells: List<u16>, items: [Item]) -> Bool {
  start = cells.size
  for item in items {
    if item >= narrow_numbers {
      cells.truncate(start)
      return false
    }

    cells.push(u16(item + 1))
  }

  cells.push(0)
  true
}

fn Orders.add_numbered(edit self, items: [Item]) {
  if @numbering is none { @start_numbering() }
  edit numbering = @numbering else panic("it has just been started")
  if @cells is :narrow(narrow) and numbering.items.size + items.size > narrow_numbers {
    for item in items { _ = numbering.number_for(item) }
    if numbering.items.size > narrow_numbers { @cells = :wide(narrow.map(cell => u32(cell))) }
  }

  match edit @cells {
    :narrow(cells) => add_row(edit cells, edit numbering, items)
    :wide(cells) => add_row(edit cells, edit numbering, items)
  }
}

inline fn add_row<T: Cell>(edit cells: List<T>, edit numbering: Numbering, items: [Item]) {
  for item in items { cells.push(T.of(numbering.number_for(item) + 1)) }
  cells.push(T.of(0))
}

fn Orders.start_numbering(edit self) {
  var numbering = Numbering.of([])
  if edit @cells is :narrow(cells) {
    for edit cell in cells {
      if cell != 0 { cell = u16(numbering.number_for(cell - 1) + 1) }
    }
  }

  @numbering = numbering
}

// Repeats don't count toward the limit, so they're dropped once it's near.
fn Orders.drop_repeats(edit self) {
  match edit @cells {
    :narrow(cells) => drop_repeats_from(edit cells, @tidy)
    :wide(cells) => drop_repeats_from(edit cells, @tidy)
  }

  @tidy = @cell_count()
}

fn drop_repeats_from<T: Cell>(edit cells: List<T>, start: Size) {
  var size = start, in_row = Set<u32>()
  for at in start..cells.size {
    cell = cells[at]
    if in_row.has(cell.number()) { continue }

    cells[size] = cell
    size += 1
    if cell.number() == 0 { in_row.clear() } else { _ = in_row.add(cell.number()) }
  }

  cells.truncate(size)
}

// Returns the cells, and the items by number unless each is its own.
internal fn Orders.into_parts(take self) -> (Cells, List<Item>?) {
  (take @cells, @numbering?.items)
}
