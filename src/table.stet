// Mines a branch that has no more than a few hundred extensions, in a table of bits.
//
// Column 0 takes the items that aren't extensions, which saves testing for them. The extensions
// come next, commonest first. As a path gets longer its rows thin out, and once that pays, the ones
// that are left are copied into a shorter table.
import ./cells { Cell, Place }
import ./columns { Columns, Lanes, Rows, Strip, all_common, count_common, intersect, widest_row }
import ./findings { Findings }
import ./implied { each_passed_over }
import ./ranking { Rank }
import ./tails { Extension }

internal const most_extensions = 64 * widest_row - 1

// An extension of the path. Its bits are at `slot` in the current Columns. `partners` has the `bit`
// of each commoner extension that may be popular with it. A longer path only has fewer of those, so
// most pairs needn't be counted.
data Entry { column: u16, slot: u16 = 0, count: u32, partners: u64 = u64.max_value() }

fn Entry.bit(self) -> u64 { u64(1) << (@column % 64) }

// What's fixed about a branch. Its rows are the orders at `places`, whose cells have the item at
// `depth` on the path.
internal data Branch<T: Cell> {
  cells: [T],
  places: [Place],
  extensions: [Extension],
  threshold: u32,
  depth: Size,
}

fn Branch.rank(self, entry: Entry) -> Rank { @extensions[entry.column - 1].rank }

// The `count` rows of a table that have all of the path.
data Selection { table: read Columns, rows: [Lanes], count: u32 }

// Every signature has this bit, so that 0 can stand for one that hasn't been worked out.
const known: u32 = 1 << 31

// `columns` is by a cell's number, and is all zeros between branches. A row's signature has a bit
// for each item that the branch has passed over in that order, and items can share a bit.
// `off_path` has a bit for each column that isn't on the path.
internal type TableMiner {
  columns: List<u16>,
  rows: Rows = Rows.new(),
  strip: Strip = Strip.new(),
  signatures: List<u32> = [],
  off_path: Lanes = [0; 8],
}

// Makes room for the branches of items whose ranks are below `rank_end`.
internal fn TableMiner.new(rank_end: Size) -> TableMiner {
  TableMiner { columns: List.filled(rank_end, u16(0)) }
}

// Adds all that's below the path, whose last item is the branch's and has these tails.
internal fn TableMiner.mine<T: Cell>(
  edit self,
  edit found: Findings,
  branch: Branch<T>,
  tails: [T],
) {
  extensions = branch.extensions
  for i, extension in extensions { @columns[extension.rank + 1] = u16(i + 1) }
  @rows.reset(extensions.size + 1, branch.places.size)
  @rows.fill(tails, @columns)
  for extension in extensions { @columns[extension.rank + 1] = 0 }

  @signatures.clear()
  @signatures.grow_by(branch.places.size, 0)
  for k in 0..8 {
    @off_path[k] = if k < @rows.width { u64.max_value() } else { 0 }
  }

  var entries =
    List.filled_by(extensions.size, i => Entry { column: u16(i + 1), count: extensions[i].count })
  table = @tabulate(Columns.of_all(branch.places.size), edit entries, branch.threshold)
  rows = table.every_row()
  @grow(edit found, branch, Selection { table, rows, count: u32(branch.places.size) }, edit entries)
}

// Fills in a table. Keeps just the entries that are popular in its rows, and gives them their
// counts and slots.
simd fn TableMiner.tabulate(
  edit self,
  take table: Columns,
  edit entries: List<Entry>,
  threshold: u32,
) -> Columns {
  var word = -1, kept = 0
  for i in 0..entries.size {
    entry = entries[i]
    if entry.column / 64 != word {
      word = entry.column / 64
      @strip.fill(@rows, word, table)
    }

    count = @strip.count(entry.column % 64)
    if count >= threshold {
      entries[kept] = Entry { ..entry, slot: u16(table.add(@strip, entry.column % 64)), count }
      kept += 1
    }
  }

  entries.truncate(kept)
  table
}

// Adds a node for each of the entries that may have one, and all that's below those.
simd fn TableMiner.grow<T: Cell>(
  edit self,
  edit found: Findings,
  branch: Branch<T>,
  here: Selection,
  edit entries: [Entry],
) {
  // An item that's in every row has all of the commoner ones below it.
  for entry in reverse entries {
    if entry.count == here.count { @enter(edit found, branch, entry) }
  }

  var next_rows = List<Lanes>(), next = List<Entry>(), earlier = u64(0)
  for i in 0..entries.size {
    entry = entries[i]
    candidates = entry.partners & earlier
    earlier |= entry.bit()
    if entry.count == here.count {
      @leave(edit found, entry)
      found.add(branch.rank(entry), entry.count)
      continue
    }

    if @drop_if_implied(edit found, branch, here, entry) { continue }

    var partners = u64(0)
    if candidates != 0 {
      pick(edit next, entries[..i], candidates)
      column = here.table.column(entry.slot)
      var shorter: Columns? = none
      if is_worth_a_new_table(here.table.height, entry.count, next.size) {
        empty = here.table.of_common(here.rows, column, entry.count)
        table = @tabulate(empty, edit next, branch.threshold)
        next_rows = table.every_row()
        shorter = table
      } else {
        next_rows.grow_to(here.table.height, [0; 8])
        intersect(here.rows, column, edit next_rows)
        keep_popular(edit next, here.table, next_rows, branch.threshold)
      }

      if not next.is_empty() {
        for other in next { partners |= other.bit() }
        below = Selection { table: shorter else here.table, rows: next_rows, count: entry.count }
        @enter(edit found, branch, entry)

        // allow(may-not-terminate): each call has fewer entries than the last.
        @grow(edit found, branch, below, edit next)
        @leave(edit found, entry)
      }
    }

    entries[i].partners = partners
    found.add_set(branch.rank(entry), entry.count)
  }
}

// Lists the entries whose bits are among the candidates.
inline fn pick(edit picked: List<Entry>, entries: [Entry], candidates: u64) {
  picked.clear()
  picked.extend(entries)
  var size = 0
  for entry in entries {
    picked[size] = entry
    size += Int(candidates & entry.bit() != 0)
  }

  picked.truncate(size)
}

// Compares the time to count each candidate down the whole table with the time to copy the rows.
inline fn is_worth_a_new_table(height: Size, row_count: u32, candidate_count: Size) -> Bool {
  height * candidate_count > 5 * Int(row_count) + 150
}

inline fn keep_popular(edit entries: List<Entry>, table: Columns, rows: [Lanes], threshold: u32) {
  var kept = 0
  for i in 0..entries.size {
    count = count_common(rows, table.column(entries[i].slot))
    entries[kept] = Entry { ..entries[i], count }
    kept += Int(count >= threshold)
  }

  entries.truncate(kept)
}

inline fn TableMiner.enter<T: Cell>(
  edit self,
  edit found: Findings,
  branch: Branch<T>,
  entry: Entry,
) {
  found.path.push(branch.rank(entry))
  @off_path[entry.column / 64] ^= entry.bit()
}

inline fn TableMiner.leave(edit self, edit found: Findings, entry: Entry) {
  found.path.pop()
  @off_path[entry.column / 64] ^= entry.bit()
}

// Drops an entry if all of its rows have a rarer item that's off the path. A few of the rows are
// usually enough to rule that out, and if none does, the orders themselves decide.
inline fn TableMiner.drop_if_implied<T: Cell>(
  edit self,
  edit found: Findings,
  branch: Branch<T>,
  here: Selection,
  entry: Entry,
) -> Bool {
  var inside = copy @off_path, outside = ~known
  word = Int(entry.column / 64)
  rarer = ~u64(1) <<% (entry.column % 64)
  for k in 0..8 {
    inside[k] &= if k < word { 0 } else if k == word { rarer } else { u64.max_value() }
  }

  column = here.table.column(entry.slot)
  is_suspect = all_common(here.rows, column, row => {
    origin = here.table.origin(row)
    if outside != 0 {
      edit cached = @signatures[origin]
      if cached == 0 { cached = signature(found, branch, origin) }
      outside &= cached
    }

    bits = @rows.get(origin)
    var suspects = u64(0)
    for k in 0..8 { inside[k] &= bits[k] }
    for k in 0..8 {
      suspects |= if inside[k] != 0 { u64(1) << k } else { 0 }
    }

    suspects | u64(outside) != 0
  })

  is_suspect
    and found.drop_if_implied(branch.cells, branch.rank(entry), places_of(branch, here, entry))
}

inline fn signature<T: Cell>(found: Findings, branch: Branch<T>, row: u32) -> u32 {
  var bits = known
  each_passed_over(branch.cells, branch.places[row], found.path[..branch.depth], rank => {
    bits |= u32(1) << (rank % 31)
    true
  })

  bits
}

// Returns the cell with an entry's item in each of its orders.
fn places_of<T: Cell>(branch: Branch<T>, here: Selection, entry: Entry) -> List<Place> {
  number = branch.rank(entry) + 1
  var places = List<Place>()
  _ = all_common(here.rows, here.table.column(entry.slot), row => {
    var place = branch.places[here.table.origin(row)]
    while branch.cells[place].number() > number { place += 1 }
    places.push(place)
    true
  })

  places
}
