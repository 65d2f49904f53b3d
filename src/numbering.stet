// Gives items consecutive numbers from 0, so that other code can use arrays in place of maps.

must only panic explicitly

// The shop's own number for a product. The numbers needn't be small or consecutive.
pub type Item = u32

// `items` is by number, and `slots` leads from each of them back to its number.
internal type Numbering { internal readonly items: List<Item>, slots: Slots }
  claim @slots.are_for(@items)

// Each item has just one slot that it can be in, which goes to the first that asks. The others are
// kept in `crowded_out`. So most take one probe, and no choice of items makes a long search. A slot
// has one more than a number, or else 0. While `is_direct`, every item is small enough to be its
// own slot.
type Slots {
  bits: Int where 0 <= it <= 32,
  all: List<u32>,
  is_direct: Bool,
  crowded_out: Map<Item, u32>,
} where all.size == 1 << bits

spec fn Slots.are_for(self, items: [Item]) -> Bool {
  opaque

  items.size <= u32.max_value()
    and (every at, slot in @all {
      slot == 0 or (slot <= items.size and @slot_for(items[slot - 1]) == at)
    })
    and (every item, number in @crowded_out { number < items.size and items[number] == item })
    and (every number, item in items {
      slot = @all[@slot_for(item)]
      slot != 0
        and (slot == number + 1
          or (slot <= items.size
            and items[slot - 1] != item
            and @crowded_out.has(item)
            and @crowded_out[item] == number))
    })
    and (not @is_direct or every item in items { item < @all.size })
}

// Numbers the items in sequence. One that's repeated keeps its first number.
internal fn Numbering.of(items: [Item]) -> Numbering {
  require items.size <= u32.max_value()
  claim never panics
  claim every item: Item { result.items.has(item) == items.has(item) }

  var numbering = Numbering { items: [], slots: Slots.with_room(items.size) }
  for item in items { _ = numbering.number_for(item) }

  numbering
}

fn Slots.with_room(size: Size) -> Slots {
  claim never panics
  claim result.are_for([])

  bits = min((3 * size).bit_width(), 32)
  Slots { bits, all: List.filled(1 << bits, u32(0)), is_direct: true, crowded_out: Map() }
}

// A small item's slot is the item itself, so a catalog that's numbered from 0 has no collisions.
inline fn Slots.slot_for(self, item: Item) -> Size {
  claim never panics
  claim result < @all.size and (item >= @all.size or result == item)

  scrambled = ((u64(item) >> @bits) *% 0x9e37_79b9_7f4a_7c15) >> 32
  Int((u64(item) ^ scrambled) & ((u64(1) << @bits) - 1))
}

internal spec fn Numbering.number_of(self, item: Item) -> u32? {
  opaque

  claim if result is some(number) { number < @items.size and @items[number] == item }
  claim every number, each in @items { each != item or (result is some(found) and found == number) }

  @find(item)
}

internal inline fn Numbering.get(self, item: Item) -> u32? {
  claim never panics
  claim result == @number_of(item)

  @find(item)
}

inline fn Numbering.find(self, item: Item) -> u32? {
  claim never panics
  claim if result is some(number) { number < @items.size and @items[number] == item }
  claim every number, each in @items { each != item or (result is some(found) and found == number) }

  if @slots.is_direct {
    slot = try @slots.all.get(item)
    return if slot == 0 { none } else { slot - 1 }
  }

  slot = @slots.all[@slots.slot_for(item)]
  if slot == 0 { return none }
  if @items[slot - 1] == item { slot - 1 } else { @slots.crowded_out.get(item) }
}

// Returns an item's number, and gives it the next one if it's new.
internal inline fn Numbering.number_for(edit self, item: Item) -> u32 {
  require @items.size < u32.max_value()

  @get(item) else @add(item)
}

fn Numbering.add(edit self, item: Item) -> u32 {
  require @items.size < u32.max_value()
  proved require not @items.has(item)
  claim never panics
  claim @items == old @items + [item]

  if 3 * @items.size >= @slots.all.size and @slots.bits < 32 { @slots = @more_slots() }
  @slots.place(item, @items)
  @items.push(item)
  u32(@items.size - 1)
}

fn Numbering.more_slots(self) -> Slots {
  claim never panics
  claim result.are_for(@items)

  var larger = Slots.with_room(@items.size)
  for number, item in @items { larger.place(item, @items[..number]) }

  larger
}

fn Slots.place(edit self, item: Item, earlier: [Item]) {
  proved require @are_for(earlier)
  proved require earlier.size < u32.max_value() and not earlier.has(item)
  claim never panics
  claim @are_for(earlier + [item])

  edit slot = @all[@slot_for(item)]
  if slot == 0 { slot = u32(earlier.size + 1) } else { @crowded_out[item] = u32(earlier.size) }
  @is_direct = @is_direct and item < @all.size
}

internal proof fn Numbering.has_no_repeats(self) {
  claim @items.size <= u32.max_value()
  claim every j in 0..@items.size {
    every i in 0..j { @items[i] != @items[j] }
  }
}
