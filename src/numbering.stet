// Gives items consecutive numbers from 0, so that other code can use arrays in place of maps.

// The shop's own number for a product. The numbers needn't be small or consecutive.
pub type Item = u32

// Each item has just one slot that it can be in, which goes to the first that asks. The others are
// kept in `crowded_out`. So most take one probe, and no choice of items makes a long search.
// `items` is by number, and a slot has one more than a number, or else 0. While `is_direct`, every
// item is small enough to be its own slot.
internal type Numbering {
  internal readonly items: List<Item>,
  slot_bits: Int where 0 <= it <= 32,
  slots: List<u32>,
  is_direct: Bool,
  crowded_out: Map<Item, u32>,
}

// Numbers the items in sequence. One that's repeated keeps its first number.
internal fn Numbering.of(items: [Item]) -> Numbering {
  var numbering = Numbering.with_room(items.size)
  for item in items { _ = numbering.number_for(item) }
  numbering
}

fn Numbering.with_room(size: Size) -> Numbering {
  slot_bits = min((3 * size).bit_width(), 32)
  slots = List.filled(1 << slot_bits, u32(0))
  Numbering { items: [], slot_bits, slots, is_direct: true, crowded_out: Map() }
}

// A small item's slot is the item itself, so a catalog that's numbered from 0 has no collisions.
inline fn Numbering.slot_for(self, item: Item) -> Size {
  scrambled = ((u64(item) >> @slot_bits) *% 0x9e37_79b9_7f4a_7c15) >> 32
  Int((u64(item) ^ scrambled) & ((u64(1) << @slot_bits) - 1))
}

internal inline fn Numbering.get(self, item: Item) -> u32? {
  if @is_direct {
    slot = try @slots.get(item)
    return if slot == 0 { none } else { slot - 1 }
  }

  slot = @slots[@slot_for(item)]
  if slot == 0 { return none }
  if @items[slot - 1] == item { slot - 1 } else { @crowded_out.get(item) }
}

// Returns an item's number, and gives it the next one if it's new.
internal inline fn Numbering.number_for(edit self, item: Item) -> u32 { @get(item) else @add(item) }

fn Numbering.add(edit self, item: Item) -> u32 {
  if 3 * @items.size >= @slots.size and @slot_bits < 32 { @grow() }
  @items.push(item)
  @place(item, @items.size - 1)
  u32(@items.size - 1)
}

fn Numbering.grow(edit self) {
  var larger = Numbering.with_room(@items.size)
  for number, item in @items { larger.place(item, number) }
  larger.items = @items.take()
  self = larger
}

fn Numbering.place(edit self, item: Item, number: Size) {
  edit slot = @slots[@slot_for(item)]
  if slot == 0 { slot = u32(number + 1) } else { @crowded_out[item] = u32(number) }
  @is_direct = @is_direct and item < @slots.size
}
