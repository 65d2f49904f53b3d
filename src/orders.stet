// Collects the orders that an index is built from.
import ./numbering { Item }

// The miner lays the orders out in one table with 32-bit positions, where each takes a cell for
// each of its items and one to end it.
const max_cells = 0xffff_ffff

pub data Full {}

Full is Shown {
  fn text(self) -> Text {
    "there can be at most {max_cells} orders and items in orders, taken together"
  }
}

// `last_order` counts from 1, so that 0 can stand for no order.
internal data Product { item: Item, count: u32 = 0, last_order: u32 = 0 }

// Items are numbered as they first appear, so that everything later can use arrays in place of
// hash tables. `lines` has those numbers, one order after another.
pub type Orders {
  numbers: Map<Item, u32>,
  internal readonly products: List<Product>,
  lines: List<u32>,
  starts: List<u32>,
}

pub fn Orders.new() -> Orders {
  Orders { numbers: Map(), products: [], lines: [], starts: [0] }
}

pub fn Orders.size(self) -> Int { @starts.size - 1 }

// Adds an order, whose items can come in any sequence. An item that's repeated counts once.
pub fn Orders.add(edit self, items: [Item]) fails Full {
  if not has_room(@lines.size + items.size, @size() + 1) { fail Full {} }

  order = u32(@size() + 1)
  for item in items {
    number = @numbers.get_or_insert(item, u32(@products.size))
    if number == @products.size { @products.push(Product { item }) }

    edit product = @products[number]
    if product.last_order != order {
      product.last_order = order
      product.count += 1
      @lines.push(number)
    }
  }

  @starts.push(u32(@lines.size))
}

fn has_room(line_count: Int, order_count: Int) -> Bool { line_count + order_count <= max_cells }

// Returns an order's items, as positions in `products`.
internal fn Orders.products_in(self, order: Int) -> [u32] {
  @lines[@starts[order]..@starts[order + 1]]
}
