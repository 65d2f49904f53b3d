// The parts of an index, as a build or a load leaves them.
import ./cutting { first_cut, next_cut }
import ./links { Links }
import ./long_sets { LongSets }
import ./miner { Mined }
import ./numbering { Numbering }
import ./small_sets { SmallSets }
import ./splitting { split }
import ./tree { Tree }

// What shortcuts are made from.
internal data Linked { links: Links, sets: SmallSets }

// All that an index is made from. `linked` is none if its tree has to be searched.
internal data Layout {
  order_count: u32,
  ranks: Numbering,
  tree: Tree,
  long: LongSets,
  linked: Linked?,
}

internal spec fn Linked.fit(self, tree: Tree, ranks: Numbering) -> Bool {
  @links.fit(tree) and @sets.are_from(tree, @links) and @sets.singles.size == ranks.items.size
}

internal spec fn Layout.is_sound(self) -> Bool {
  @tree.is_sound()
    and @tree.has_ranks_under(@ranks.items.size)
    and @long.are_popular(@tree.threshold)
    and if @linked is some(linked) { linked.fit(@tree, @ranks) }
}

// Returns none if there are no links, or the shortcuts would be too large.
internal fn Linked.of(tree: Tree, ranks: Numbering, take found: Links?) -> Linked? {
  proved require tree.has_ranks_under(ranks.items.size)
  proved require if found is some(links) { links.fit(tree) }
  claim never panics
  claim terminates
  claim if result is some(linked) { linked.fit(tree, ranks) }

  links = try take found
  Linked { sets: try SmallSets.of(tree, links, ranks.items.size), links }
}

// Leaves as many of the mined sets in the tree as can have shortcuts (src/cutting.stet). The drops
// are used up here, so that they're gone before the shortcuts need their memory.
internal fn Layout.of(take whole: Mined, order_count: u32) -> Layout {
  claim result.is_sound() and result.tree.threshold == old whole.tree.threshold
  claim result.order_count == order_count

  (ranks, linked) = checked(whole, order_count)
  var to_try = if linked is none { first_cut(whole.drops.cut, whole.tree.height()) } else { none }
  while to_try is some(cut) and split(whole, cut) is some((short, long)) {
    if checked(short, order_count) is (short_ranks, some(short_linked)) {
      return Layout {
        order_count,
        ranks: short_ranks,
        tree: short.tree,
        long,
        linked: short_linked,
      }
    }

    to_try = next_cut(cut, short.tree.height())
  }

  Layout { order_count, ranks, tree: take whole.tree, long: LongSets.empty(), linked }
}

fn checked(mined: Mined, order_count: u32) -> (Numbering, Linked?) {
  claim mined.tree.is_sound() and mined.tree.has_ranks_under(result.0.items.size)
  claim if result.1 is some(linked) { linked.fit(mined.tree, result.0) }

  ranks = Numbering.of(mined.items)
  if not mined.tree.is_well_formed(ranks.items.size, order_count) { panic("a mined tree is sound") }

  linked = Linked.of(mined.tree, ranks, Links.new(mined.tree, mined.drops))
  (ranks, linked)
}
