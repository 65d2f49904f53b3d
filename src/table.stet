// Mines a branch that has no more than a few hundred followers, in a table of bits.
//
// Column 0 takes the items that aren't followers, which saves testing for them. The followers come
// next, commonest first. As a path gets longer its rows thin out, and once that pays, the ones that
// are left are copied into a shorter table.
import ./cells { Cell, Place }
import ./columns { Columns, Lanes, Rows, Strip, all_common, count_common, intersect, widest_row }
import ./findings { Findings }
import ./ranking { Rank }
import ./tails { Follower }

internal const most_followers = 64 * widest_row - 1

// A follower in a table. Its bits are at `slot` in the current Columns. `partners` has the `bit` of
// each commoner follower that may be popular with it. A longer path only has fewer of those, so
// most pairs needn't be counted.
data Entry { column: u16, slot: u16, count: u32, partners: u64 }

fn Entry.bit(self) -> u64 { u64(1) << (@column % 64) }

// Every signature has this bit, so that 0 can stand for one that hasn't been worked out.
const known: u32 = 1 << 31

// The memory that one table passes on to the next. `columns` is by a cell's number, and is all
// zeros between tables.
internal type TableSpace { columns: List<u16>, rows: Rows, signatures: List<u32>, strip: Strip }

internal fn TableSpace.new(rank_end: Size) -> TableSpace {
  TableSpace {
    columns: List.filled(rank_end, u16(0)),
    rows: Rows.new(),
    signatures: [],
    strip: Strip.new(),
  }
}

// What's fixed about a branch. Its rows are the orders at `places`, whose cells have the item at
// `depth` on the path.
type Branch<T: Cell> {
  cells: [T],
  places: [Place],
  followers: [Follower],
  threshold: u32,
  depth: Size,
}

fn Branch.rank(self, entry: Entry) -> Rank { @followers[entry.column - 1].rank }

// Adds all that's below the path, whose last item is at `places` and has these tails and followers.
internal fn mine_in_table<T: Cell>(
  edit space: TableSpace,
  edit found: Findings,
  cells: [T],
  places: [Place],
  tails: [T],
  followers: [Follower],
  threshold: u32,
) {
  branch = Branch { cells, places, followers, threshold, depth: found.path.size - 1 }
  space.fill_rows(tails, followers, places.size)
  space.signatures.clear()
  space.signatures.grow_by(places.size, 0)

  var entries = List.filled_by(followers.size, i => {
    Entry { column: u16(i + 1), slot: 0, count: followers[i].count, partners: u64.max_value() }
  })

  var off_path = [u64(0); 8]
  for k in 0..space.rows.width { off_path[k] = u64.max_value() }

  table = space.tabulate(List.filled_by(places.size, row => u32(row)), edit entries, threshold)
  grow(
    edit space,
    edit found,
    edit off_path,
    branch,
    table,
    table.every_row(),
    u32(places.size),
    edit entries,
  )
}

fn TableSpace.fill_rows<T: Cell>(edit self, tails: [T], followers: [Follower], row_count: Size) {
  for i, follower in followers { @columns[follower.rank + 1] = u16(i + 1) }
  @rows.reset(followers.size + 1, row_count)
  @rows.fill(tails, @columns)
  for follower in followers { @columns[follower.rank + 1] = 0 }
}

// Makes a table of some of the rows. Keeps just the entries that are popular in those, and gives
// them their counts and slots.
simd fn TableSpace.tabulate(
  edit self,
  take origins: List<u32>,
  edit entries: List<Entry>,
  threshold: u32,
) -> Columns {
  var table = Columns.new(origins), word = -1, kept = 0
  for i in 0..entries.size {
    entry = entries[i]
    if entry.column / 64 != word {
      word = entry.column / 64
      @strip.fill(@rows, word, table.origins)
    }

    count = @strip.count(entry.column % 64)
    if count >= threshold {
      entries[kept] = Entry { ..entry, slot: u16(table.add(@strip, entry.column % 64)), count }
      kept += 1
    }
  }

  entries.truncate(kept)
  table
}

// Adds a node for each of the entries, and all that's below them. The path has `count` rows.
simd fn grow<T: Cell>(
  edit space: TableSpace,
  edit found: Findings,
  edit off_path: Lanes,
  branch: Branch<T>,
  table: Columns,
  rows: [Lanes],
  count: u32,
  edit entries: [Entry],
) {
  // An item that's in every row has all of the commoner ones below it.
  for entry in reverse entries {
    if entry.count == count { enter(edit found, edit off_path, branch, entry) }
  }

  var next_rows = List<Lanes>(), next = List<Entry>(), earlier = u64(0)
  for i in 0..entries.size {
    entry = entries[i]
    candidates = entry.partners & earlier
    earlier |= entry.bit()
    if entry.count == count {
      leave(edit found, edit off_path, entry)
      found.add(branch.rank(entry), count)
      continue
    }

    column = table.column(entry.slot)
    if may_be_implied(edit space, found, off_path, branch, table, rows, entry)
        and drop_if_implied(edit found, branch, table, rows, entry) {
      continue
    }

    var partners = u64(0)
    if candidates != 0 {
      next.clear()
      for other in entries[..i] {
        if candidates & other.bit() != 0 { next.push(other) }
      }

      enter(edit found, edit off_path, branch, entry)
      if is_worth_a_new_table(table.height, entry.count, next.size) {
        var origins = List<u32>()
        origins.reserve(entry.count)
        _ = all_common(rows, column, row => {
          origins.push(table.origins[row])
          true
        })

        shorter = space.tabulate(origins, edit next, branch.threshold)
        if not next.is_empty() {
          // allow(may-not-terminate): each call has fewer entries than the last.
          grow(
            edit space,
            edit found,
            edit off_path,
            branch,
            shorter,
            shorter.every_row(),
            entry.count,
            edit next,
          )
        }
      } else {
        next_rows.grow_to(table.height, [0; 8])
        intersect(rows, column, edit next_rows)
        var kept = 0
        for j in 0..next.size {
          both = count_common(next_rows, table.column(next[j].slot))
          next[kept] = Entry { ..next[j], count: both }
          kept += Int(both >= branch.threshold)
        }

        next.truncate(kept)
        if not next.is_empty() {
          // allow(may-not-terminate): each call has fewer entries than the last.
          grow(
            edit space,
            edit found,
            edit off_path,
            branch,
            table,
            next_rows,
            entry.count,
            edit next,
          )
        }
      }

      leave(edit found, edit off_path, entry)
      for other in next { partners |= other.bit() }
    }

    entries[i].partners = partners
    found.add(branch.rank(entry), entry.count)
  }
}

// Compares the time to count each candidate down the whole table with the time to copy the rows.
inline fn is_worth_a_new_table(height: Size, row_count: u32, candidate_count: Size) -> Bool {
  height * candidate_count > 5 * Int(row_count) + 150
}

inline fn enter<T: Cell>(
  edit found: Findings,
  edit off_path: Lanes,
  branch: Branch<T>,
  entry: Entry,
) {
  found.path.push(branch.rank(entry))
  off_path[entry.column / 64] ^= entry.bit()
}

inline fn leave(edit found: Findings, edit off_path: Lanes, entry: Entry) {
  found.path.pop()
  off_path[entry.column / 64] ^= entry.bit()
}

// Returns false once the rows with an entry are seen to share no rarer item that's off the path.
// That usually takes just a few of them.
inline fn may_be_implied<T: Cell>(
  edit space: TableSpace,
  found: Findings,
  off_path: Lanes,
  branch: Branch<T>,
  table: Columns,
  rows: [Lanes],
  entry: Entry,
) -> Bool {
  var inside = off_path, outside = ~known
  word = Int(entry.column / 64)
  above = ~u64(1) <<% (entry.column % 64)
  for k in 0..8 {
    inside[k] &= if k < word { 0 } else if k == word { above } else { u64.max_value() }
  }

  all_common(rows, table.column(entry.slot), row => {
    origin = table.origins[row]
    if outside != 0 {
      if space.signatures[origin] == 0 {
        space.signatures[origin] = signature(found, branch, origin)
      }

      outside &= space.signatures[origin]
    }

    bits = space.rows.get(origin)
    var any_inside = u64(0)
    for k in 0..8 { inside[k] &= bits[k] }
    for k in 0..8 {
      any_inside |= if inside[k] != 0 { u64(1) << k } else { 0 }
    }

    any_inside | u64(outside) != 0
  })
}

inline fn signature<T: Cell>(found: Findings, branch: Branch<T>, row: u32) -> u32 {
  var bits = known
  found.each_passed_over(branch.cells, branch.places[row], branch.depth, rank => {
    bits |= u32(1) << (rank % 31)
    true
  })

  bits
}

fn drop_if_implied<T: Cell>(
  edit found: Findings,
  branch: Branch<T>,
  table: Columns,
  rows: [Lanes],
  entry: Entry,
) -> Bool {
  rank = branch.rank(entry)
  var places = List<Place>()
  _ = all_common(rows, table.column(entry.slot), row => {
    var place = branch.places[table.origins[row]]
    while branch.cells[place].number() > rank + 1 { place += 1 }
    places.push(place)
    true
  })

  found.drop_if_implied(branch.cells, rank, places)
}
