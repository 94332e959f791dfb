// A table as one command sees it: what's been saved, and the rows that the command has added.
import bytes { Bytes }
import ./bounds { Bounds, is_within }
import ./range
import ./value { Kind, Row, Value }

pub data Column { name: Text, kind: Kind }

// A file of rows, which never changes once a catalog names it.
pub data Segment { file: Size, row_count: Size, checksum: u32 }

// What the catalog holds about a table.
pub data Entry {
  name: Text,
  columns: List<Column>,
  bounds: List<Bounds>,
  segments: List<Segment> = [],
  has_loose_bounds: Bool = false,  // They cover the rows, but may be far wider than those need.
} where bounds.size == columns.size

pub Entry is Bytes {
  version = 2

  fn upgrade(take earlier: EntryV1) -> Entry {
    // The bounds cover all that they did, and any text at all in a column that had a word.
    claim every at, had in earlier.bounds {
      every value: Value {
        if had.has(value) or (had.has_words and value is :text(_)) { result.bounds[at].has(value) }
      }
    }

    Entry {
      name: earlier.name,
      columns: earlier.columns,
      bounds: earlier.bounds.map(had => if had.has_words {
        Bounds { ..had, numerals: range.all }
      } else {
        had
      }),
      segments: earlier.segments,
      has_loose_bounds: earlier.bounds.any(had => had.has_words),
    }
  }
}

// These bounds counted a text as a word if it had an exponent, or needed rounding.
data EntryV1 {
  name: Text,
  columns: List<Column>,
  bounds: List<Bounds>,
  segments: List<Segment> = [],
} where bounds.size == columns.size

pub EntryV1 is Bytes

pub type Table { pub readonly entry: Entry, pub readonly unsaved: List<Row> = [] }
  // The entry that's committed with these rows has bounds that cover them.
  claim every row in @unsaved { is_within(row, @entry.bounds) }

// The rows that each numbered file holds.
pub type Files = Map<Size, List<Row>>

pub spec fn rows_in(segments: [Segment], files: Files) -> [Row] {
  last = segments.last() else return []
  rows_in(segments[..segments.size - 1], files) + (files.get(last.file) else [])
}

pub spec fn rows_of(table: Table, files: Files) -> [Row] {
  rows_in(table.entry.segments, files) + table.unsaved
}

pub fn create(name: Str, columns: [Column]) -> Table {
  Table { entry: Entry { name, columns, bounds: List.filled(columns.size, bounds.nothing) } }
}

pub fn from_entry(take entry: Entry) -> Table { Table { entry } }

pub fn Table.add(edit self, take row: Row) {
  require row.size == @entry.columns.size
  claim @unsaved == old @unsaved + [old row] and @entry.segments == old @entry.segments

  // The bounds never shrink, so they still cover the rows that were saved before.
  claim every earlier: Row {
    if is_within(earlier, old @entry.bounds) { is_within(earlier, @entry.bounds) }
  }

  bounds.widen(edit @entry.bounds, row)
  @unsaved.push(row)
}

// Replaces loose bounds with those that the saved rows need.
pub fn Table.tighten(edit self, take needed: List<Bounds>) {
  require needed.size == @entry.columns.size
  claim @unsaved == old @unsaved and @entry.segments == old @entry.segments
  claim every saved: Row {
    if is_within(saved, old needed) { is_within(saved, @entry.bounds) }
  }

  bounds.widen_for_all(edit needed, @unsaved)
  @entry.bounds = needed
  @entry.has_loose_bounds = false
}

pub fn Table.row_count(self) -> Int {
  @entry.segments.sum(segment => segment.row_count) + @unsaved.size
}

pub fn Table.find_column(self, name: Str) -> Size? {
  @entry.columns.find_where(column => column.name == name)
}
