// Chooses the cut, which is the most items that a closed set may have and still stay in the tree.
//
// A closed set of n items needs about n^2 / 2 drops for its links, and has about n^3 / 6 small sets
// for the shortcuts to list. So a few long sets can cost more than all the rest. The cut is as high
// as their cost allows. It only ever falls, and it's chosen in two stages.
//
// 1. The miner keeps drops only for the sets within the cut (src/dropped.stet). The cut starts at
//    `longest_linked_set`. It falls when a longer set has a drop, and whenever a job has more drops
//    than `room_for_drops`. The lowest of the jobs' cuts is the build's.
// 2. If all of the tree has links, and few enough small sets (src/small_sets.stet), it stays whole.
//    Otherwise `first_cut` is tried, and then each `next_cut`, until what's left of the tree can
//    have shortcuts (src/layout.stet). A try moves the longer sets out (src/splitting.stet).
//
// The tree stays whole and is searched if either stage runs out of cuts, or if the long sets would
// pass `room_for_long_sets`. No choice here changes an answer, but each changes the saved bytes.

// Sets of more than this many items never have links.
internal const longest_linked_set = 64

// The miner counts each drop's items as far as the cut. So a tree that has to be cut is cut well
// under the longest, which keeps that quick.
internal const longest_cut = 24

// If even sets this short would cost too much, a tree goes without shortcuts.
const shortest_cut = 6

// Where sets this short have too many drops, the threshold is very low. To cut lower would take
// several times the memory that a search does.
const shortest_cut_for_room = 9

// A job may keep a drop for each of its nodes, and one more for this many of its places. A job of
// rare items has few nodes, and would otherwise have no room for a subscriber's drops.
const places_per_drop = 4
const spare_drops = 4096

// Sets that begin alike share their nodes in a tree, and can take far more room as lists.
const items_per_node = 2
const spare_items = 4096

// Returns how many drops one of the miner's jobs may keep.
internal fn room_for_drops(node_count: Size, place_count: Size) -> Int {
  node_count + place_count / places_per_drop + spare_drops
}

// Returns the cut for a job that has too many drops, of sets of up to `longest` items.
internal fn cut_for_room(longest: Size) -> Size? { cut_under(longest, shortest_cut_for_room) }

// Returns the first cut to try, for a tree that can't have shortcuts as it is.
internal fn first_cut(miners_cut: Size?, tree_height: Size) -> Size? {
  if tree_height > try miners_cut { miners_cut } else { cut_under(tree_height, shortest_cut) }
}

// Returns the cut to try after one that left a tree which still can't have shortcuts.
internal fn next_cut(cut: Size, tree_height: Size) -> Size? {
  claim if result is some(next) { next < cut }

  cut_under(min(cut, tree_height), shortest_cut)
}

// Returns how many items the sets that are moved out of a tree may have in all.
internal fn room_for_long_sets(node_count: Size) -> Int {
  items_per_node * node_count + spare_items
}

fn cut_under(size: Size, shortest: Size) -> Size? {
  claim if result is some(cut) { cut < size }

  if size > shortest { max(min(size * 3 / 4, longest_cut), shortest) } else { none }
}
