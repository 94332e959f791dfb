// A database's files. Its folder has a catalog, which holds each table's columns, its bounds and
// the names of the segments that have its rows.
//
// A commit writes new segments, and then replaces the catalog. Nothing refers to the new rows until
// that one rename, and the same rename brings their bounds, so a crash can't part the two.
//
// The user may keep files in the folder too, under any name. So apart from the catalog, a commit
// leaves it to own_files.stet to save and remove files.
part own_files

import bytes { Bytes }
import crc
import file_trees
import io
import ./bounds { Bounds, is_within }
import ./tables { Entry, Files, Segment, Table, rows_in, rows_of }
import ./tokens { Mistake, Name, spell }
import ./value { Row }

const magic = "skid catalog\n"
const catalog_name = "catalog"
const full_segment_rows = 65_536

data Catalog { entries: List<Entry> = [], next_file: Size = 1 }
Catalog is Bytes { is_saved = true }

data SavedRows { rows: List<Row> }
SavedRows is Bytes { is_saved = true }

// How every SavedRows begins once it's encoded. No UTF-8 text begins so.
const segment_mark: [u8] = [0x81, 0xaf, 0x99]

pub table Problem | message: Str {
  no_database     | "there's no database here. To make one, use init"
  folder_in_use   | "the folder isn't empty"
  damaged_catalog | "the catalog is damaged"
  damaged_rows    | "a file of rows is damaged or missing"
}

pub type Access = read | write

// An open database, which holds a lock until it's dropped. Changes to `tables` last only if they're
// committed. It keeps its folder open, and so stays with that one whatever becomes of its name.
pub type Store {
  folder: io.Folder,
  lock: io.Lock,
  access: Access,
  next_file: Size,
  listed_files: Set<Int>,  // The segments that the catalog named when it was opened.
  pub tables: List<Table>,
}

pub fn init(path: Path) {
  io.make_folders(path)
  folder = io.Folder.open_to_edit(path)
  _lock = folder.lock()
  if not folder.list_names().all(name => file_trees.is_unfinished(name)) {
    fail Problem.folder_in_use
  }

  save_catalog(folder, Catalog {})
}

pub fn open(path: Path, access: Access) -> Store {
  folder = open_folder(path, access) catch io.Error { reason: :missing | :not_folder, .. } {
    fail Problem.no_database
  }

  if not folder.exists(catalog_name) { fail Problem.no_database }
  lock = folder.lock(shared: access is :read)
  catalog = decode_catalog(folder.read(catalog_name)) else fail Problem.damaged_catalog
  Store {
    folder,
    lock,
    access,
    next_file: catalog.next_file,
    listed_files: catalog.files(),
    tables: catalog.entries.map(entry => tables.from_entry(entry)),
  }
}

fn Catalog.files(self) -> Set<Int> {
  Set.of(@entries.flat_map(entry => entry.segments.map(segment => Int(segment.file))))
}

fn open_folder(path: Path, access: Access) -> io.Folder {
  match access {
    :read => io.Folder.open_to_read(path)
    :write => io.Folder.open_to_edit(path)
  }
}

pub fn Store.find(self, name: Name) -> Size {
  @tables.find_where(table => table.entry.name == name.text)
    else fail Mistake { at: name.at, message: "there's no table {spell(name.text)}" }
}

// Whether each segment that's been read had the rows that `files` has for it.
pub spec fn reads_agree(files: Files) -> Bool {
  every Store.read_segment(_, segment, _) returned rows { files.get(segment.file) == rows }
}

spec fn writes_agree(files: Files) -> Bool {
  every Store.write_segment(_, _, rows) returned segment {
    files.get(segment.file) is some(held) and held == rows
  }
}

// The table's rows, in the order that they were added.
pub fn Store.rows(self, table: Table) -> List<Row> {
  // The planner trusts the bounds, so no row that's outside them gets this far.
  claim if succeeds {
    every row in result { is_within(row, table.entry.bounds) }
  }

  claim every files: Files {
    if succeeds and reads_agree(files) { result == rows_of(table, files) }
  }

  // Nothing is read by a path, which may lead to another database by now.
  claim never uses files except [io.Folder.read]

  var rows = List<Row>()
  for at, segment in table.entry.segments {
    invariant every files: Files {
      if reads_agree(files) { rows == rows_in(table.entry.segments[..at], files) }
    }

    rows.append(@read_segment(segment, table.entry))
  }

  rows.extend(table.unsaved)
  rows
}

// Fits a table's bounds to its rows, if they're loose. Like any change, that's saved by a commit.
pub fn Store.tighten(edit self, index: Size) {
  // No row is changed, and any new bounds cover every one.
  claim every files: Files {
    rows_of(@tables[index], files) == rows_of((old @tables)[index], files)
  }

  claim every files: Files {
    if succeeds and reads_agree(files) and @tables[index] != (old @tables)[index] {
      every row in rows_of(@tables[index], files) { is_within(row, @tables[index].entry.bounds) }
    }
  }

  claim @tables == (old @tables).with_item_at(index, @tables[index])
  claim never uses files except [io.Folder.read]

  if @tables[index].entry.has_loose_bounds {
    needed = @bounds_needed(@tables[index].entry)
    @tables[index].tighten(needed)
  }
}

fn Store.bounds_needed(self, entry: Entry) -> List<Bounds> {
  claim every files: Files {
    if succeeds and reads_agree(files) {
      every row in rows_in(entry.segments, files) { is_within(row, result) }
    }
  }

  var needed = List.filled(entry.columns.size, bounds.nothing)
  for segment in entry.segments {
    bounds.widen_for_all(edit needed, @read_segment(segment, entry))
  }

  needed
}

spec fn is_file_of(contents: [u8], segment: Segment, rows: [Row]) -> Bool {
  contents.size <= Size.max_items()
    and crc.crc32c(0, contents) == segment.checksum
    and bytes.try_decode<SavedRows>(contents) is some(saved)
    and saved.rows == rows
}

fn Store.read_segment(self, segment: Segment, entry: Entry) -> List<Row> {
  claim if succeeds {
    every row in result { is_within(row, entry.bounds) }
  }

  claim if succeeds {
    any io.Folder.read(_, name, _) returned found {
      name == name_of(segment.file) and is_file_of(found, segment, result)
    }
  }

  contents = @folder.read(name_of(segment.file)) catch io.Error { reason: :missing, .. } {
    fail Problem.damaged_rows
  }

  if crc.crc32c(0, contents) != segment.checksum { fail Problem.damaged_rows }
  saved = bytes.try_decode<SavedRows>(contents) else fail Problem.damaged_rows
  if not saved.rows.all(row => bounds.covers(entry.bounds, row)) { fail Problem.damaged_catalog }
  saved.rows
}

// The segment gets the first number that's free, from `first` on.
fn Store.write_segment(self, first: Size, rows: [Row]) -> Segment {
  claim if succeeds { result.file >= first and result.row_count == rows.size }
  claim if succeeds {
    (any io.Folder.save(_, name, written, _, is_durable) returned _ {
      name == name_of(result.file) and is_file_of(written, result, rows) and is_durable
    })
      or any io.Folder.save_new(_, name, written, _, is_durable) returned _ {
        name == name_of(result.file) and is_file_of(written, result, rows) and is_durable
      }
  }

  contents = bytes.encode(SavedRows { rows })
  file = @save_under_free_name(first, contents)
  Segment { file, row_count: rows.size, checksum: crc.crc32c(0, contents) }
}

// Whether the entry has the table's bounds, and names files that have just its rows, in order.
spec fn records(entry: Entry, table: Table, files: Files) -> Bool {
  entry.name == table.entry.name
    and entry.columns == table.entry.columns
    and entry.bounds == table.entry.bounds
    and rows_in(entry.segments, files) == rows_of(table, files)
}

spec fn record_all(entries: [Entry], saved: [Table], files: Files) -> Bool {
  entries.size == saved.size and every at, entry in entries { records(entry, saved[at], files) }
}

fn are_below(saved: [Table], file: Size) -> Bool {
  saved.all(table => table.entry.segments.all(segment => segment.file < file))
}

spec fn writes_are_below(next_file: Int) -> Bool {
  every Store.write_segment(_, _, _) returned segment { segment.file < next_file }
}

spec fn names(catalog: Catalog, name: Str) -> Bool {
  file_named(name) is some(file) and any entry in catalog.entries {
    any segment in entry.segments { segment.file == file }
  }
}

// Saves every change at once.
pub fn Store.commit(take self) {
  require @access is :write

  // Nothing is reached by a path, which may lead to another database by now.
  claim never uses files except [
    io.Folder.read,
    io.Folder.save,
    io.Folder.save_new,
    io.Folder.list_names,
    io.Folder.remove,
    io.Folder.exists,
    io.Folder.stat,
    io.Folder.open,
    io.File.read_exact,
  ]

  // Apart from the catalog, no file is written over or removed until it's been found to be skid's.
  claim before io.Folder.save(_, name, _, _, _) {
    name == catalog_name or Store.is_own(_, name) returned true
  }

  claim before io.Folder.remove(_, name, _) { Store.is_own(_, name) returned true }

  // One catalog brings every table's rows together with its bounds, once they've been written.
  claim if succeeds { save_catalog returned _ }
  claim save_catalog.calls.size <= 1
  claim before save_catalog(_, saved) {
    every files: Files {
      if reads_agree(files) and writes_agree(files) {
        record_all(saved.entries, old @tables, files)
      }
    }
  }

  // A new segment is numbered above those that the tables name now, and those already written. That
  // leaves out the old segments of a table that this command has updated, deleted from or dropped.
  // They're below `next_file` too, but that's only tested.
  claim before Store.write_segment(_, first, _) {
    are_below(old @tables, first) and writes_are_below(first)
  }

  claim before save_catalog(_, saved) {
    every entry in saved.entries {
      every segment in entry.segments { segment.file < saved.next_file }
    }
  }

  // A file is only removed once a catalog that doesn't name it has been saved.
  claim before io.Folder.remove(_, name, _) {
    any save_catalog(_, saved) returned _ { not names(saved, name) }
  }

  if not are_below(@tables, @next_file) { fail Problem.damaged_catalog }
  var catalog = Catalog { next_file: @next_file }
  for at, table in @tables {
    invariant catalog.next_file >= @next_file and writes_are_below(catalog.next_file)
    invariant every entry in catalog.entries {
      every segment in entry.segments { segment.file < catalog.next_file }
    }

    invariant every files: Files {
      if reads_agree(files) and writes_agree(files) {
        record_all(catalog.entries, @tables[..at], files)
      }
    }

    entry = @save_rows(table, edit catalog.next_file)
    catalog.entries.push(entry)
  }

  save_catalog(@folder, catalog)

  // The commit stands whatever happens here, and the next one will try again.
  @remove_unused_files(catalog) catch e { Log.line("skid: couldn't remove an old file: {e}") }
}

// Writes the table's new rows to files, and returns the entry that names them.
fn Store.save_rows(self, table: Table, edit next_file: Size) -> Entry {
  claim if succeeds { result.bounds == table.entry.bounds }
  claim every files: Files {
    if succeeds and reads_agree(files) and writes_agree(files) { records(result, table, files) }
  }

  claim before Store.write_segment(_, first, _) {
    first >= old next_file and writes_are_below(first)
  }

  claim if succeeds { next_file >= old next_file and writes_are_below(next_file) }
  claim if succeeds {
    every segment in result.segments {
      segment.file < next_file or table.entry.segments.has(segment)
    }
  }

  var entry = copy table.entry, rows = copy table.unsaved

  // Each segment is left at least twice as long as the next, or else full. So small inserts make
  // few files, and a row is only rewritten a logarithmic number of times.
  while entry.segments.last() is some(last)
      and last.row_count < min(2 * rows.size, full_segment_rows) {
    invariant every files: Files {
      if reads_agree(files) {
        rows_in(entry.segments, files) + rows == rows_of(table, files)
      }
    }

    rows = @read_segment(last, entry) + rows
    _ = entry.segments.pop()
  }

  for chunk in rows.chunks(full_segment_rows) {
    invariant every files: Files {
      if reads_agree(files) and writes_agree(files) {
        rows_in(entry.segments, files) + _rest.remaining().flat_map(part => part)
          == rows_of(table, files)
      }
    }

    segment = @write_segment(next_file, chunk)
    next_file = segment.file + 1
    entry.segments.push(segment)
  }

  entry
}

fn save_catalog(folder: io.Folder, catalog: Catalog) {
  // What's saved lasts, and is what the next command will read.
  claim if succeeds {
    any io.Folder.save(_, name, written, _, is_durable) returned _ {
      name == catalog_name and decode_catalog(written) == catalog and is_durable
    }
  }

  body = bytes.encode(catalog)
  folder.save(catalog_name, concat([magic, crc.crc32c(0, body).le_bytes(), body]))
}

fn decode_catalog(contents: [u8]) -> Catalog? {
  rest = try contents.strip_prefix(magic)
  checksum = try rest.le32(0)
  if crc.crc32c(0, rest[4..]) != checksum { return none }
  bytes.try_decode<Catalog>(rest[4..])
}
