// Orders laid out in one list of cells. Each is a row of numbers that count from 1, and then a 0.
import masks

// A cell is as narrow as the number of items allows, since the miner mostly waits for memory.
internal trait Cell: Plain + Copy + Equal + Ordered {
  number(self) -> u32
  of(number: u32) -> Self
}

u16 is Cell {
  inline fn number(self) -> u32 { self }
  inline fn of(number: u32) -> u16 { u16(number) }
}

u32 is Cell {
  inline fn number(self) -> u32 { self }
  inline fn of(number: u32) -> u32 { number }
}

// A cell's position in the list.
internal type Place = u32

// This many zeros follow the last row, so that a vector can be read from any cell.
internal const padding = 64

// Returns how many of sixteen cells come before the end of the row, or 16 or more if all do.
internal inline fn cells_before_end<T: Cell>(cells: [T]) -> Int {
  require cells.size == 16

  masks.first_set_bit(masks.bitmask_x16(k => cells[k] == T.of(0)))
}
