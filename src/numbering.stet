// Gives items consecutive numbers from 0, so that other code can use arrays in place of maps.

// The shop's own number for a product. The numbers needn't be small or consecutive.
pub type Item = u32

// `number` counts from 1 here, so that 0 can stand for an empty slot.
data Slot { item: Item = 0, number: u32 = 0 }

// Each item has just one slot that it can be in, which goes to the first that asks. The others are
// kept in `crowded_out`. So most take one probe, and no choice of items makes a long search.
// `items` is by number.
internal type Numbering {
  internal readonly items: List<Item>,
  slot_bits: Int where 0 <= it <= 32,
  slots: List<Slot>,
  crowded_out: Map<Item, u32>,
}

// Numbers the items in sequence. One that's repeated keeps its first number.
internal fn Numbering.of(items: [Item]) -> Numbering {
  var numbering = Numbering.with_room(items.size)
  for item in items { _ = numbering.number_for(item) }
  numbering
}

fn Numbering.with_room(size: Size) -> Numbering {
  slot_bits = min((2 * size).bit_width(), 32)
  Numbering {
    items: [],
    slot_bits,
    slots: List.filled(1 << slot_bits, Slot {}),
    crowded_out: Map(),
  }
}

// A small item's slot is the item itself, so a catalog that's numbered from 0 has no collisions.
inline fn Numbering.slot_for(self, item: Item) -> Size {
  scrambled = ((u64(item) >> @slot_bits) *% 0x9e37_79b9_7f4a_7c15) >> 32
  Int((u64(item) ^ scrambled) & ((u64(1) << @slot_bits) - 1))
}

internal inline fn Numbering.get(self, item: Item) -> u32? {
  slot = @slots[@slot_for(item)]
  if slot.number == 0 { return none }
  if slot.item == item { slot.number - 1 } else { @crowded_out.get(item) }
}

// Returns an item's number, and gives it the next one if it's new.
internal inline fn Numbering.number_for(edit self, item: Item) -> u32 { @get(item) else @add(item) }

fn Numbering.add(edit self, item: Item) -> u32 {
  if 2 * @items.size >= @slots.size and @slot_bits < 32 { @grow() }
  @items.push(item)
  @place(item, @items.size - 1)
  u32(@items.size - 1)
}

fn Numbering.grow(edit self) {
  var larger = Numbering.with_room(@items.size)
  for number, item in @items { larger.place(item, number) }
  larger.items = @items.take()
  self = larger
}

fn Numbering.place(edit self, item: Item, number: Size) {
  edit slot = @slots[@slot_for(item)]
  if slot.number == 0 {
    slot = Slot { item, number: u32(number + 1) }
  } else {
    @crowded_out[item] = u32(number)
  }
}
