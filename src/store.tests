import file_details
import system { FakeDisk }
import ./number
import ./tables { Column }

with Fs, Disk, FileInfo, FileControl = FakeDisk.new()

fn row_of(n: Int) -> Row { [:number(i128(n) * number.one)] }

fn make_table() {
  init("db")
  var store = open("db", :write)
  store.tables.push(tables.create("t", [Column { name: "n", kind: :number }]))
  store.commit()
}

fn add(numbers: [Int]) {
  var store = open("db", :write)
  for n in numbers { store.tables[0].add(row_of(n)) }
  store.commit()
}

fn saved_rows(folder: Path = "db") -> List<Row> {
  store = open(folder, :read)
  store.rows(store.tables[0])
}

fn saved_bounds() -> Text { open("db", :read).tables[0].entry.bounds[0].describe() }

test "rows come back in order, however they were batched" (batches: List<List<u8>>) {
  make_table()
  for batch in batches { add(batch.map(n => Int(n))) }
  expect saved_rows() == batches.flat_map(batch => batch.map(n => row_of(n)))
}

test "bounds are saved with the rows, and neither is without a commit" {
  make_table()
  add([3, 5])
  var store = open("db", :write)
  store.tables[0].add(row_of(9))
  _ = take store
  expect saved_bounds() == "3 to 5 in steps of 1" and saved_rows().size == 2
  add([0])
  expect saved_bounds() == "0 to 5 in steps of 1"
}

test "small inserts leave few files" {
  make_table()
  for n in 0..31 { add([n]) }
  expect io.list_names("db").size == 1 + 5
}

test "a commit removes what a crash left behind, and leaves the user's files" {
  make_table()
  io.save("db/9.rows", bytes.encode(SavedRows { rows: [row_of(9)] }))
  for name in [
    ".9.rows.a4e990ff6765083b.saving~",
    ".catalog.f9928605e9a2ddd8.saving~",
    ".catalog.f9928605e9a2ddd8-2.saving~",
    "runs.csv",
  ] {
    Fs.files["db/{name}"] = ['x']
  }

  add([3])
  expect io.list_names("db") == ["1.rows", "catalog", "runs.csv"]
}

test "every file of rows begins with the mark" (rows: List<Row>) {
  expect bytes.encode(SavedRows { rows }).starts_with(segment_mark)
}

test "a change to any byte is reported" {
  make_table()
  add([3, 5])
  (path, problem) =
    each(("db/catalog", Problem.damaged_catalog), ("db/1.rows", Problem.damaged_rows))
  for at in 0..Fs.files[path].size {
    Fs.files[path][at] ^= 1
    expect saved_rows() fails Problem(found) and found == problem
    Fs.files[path][at] ^= 1
  }

  io.remove("db/1.rows")
  expect saved_rows() fails :damaged_rows
}

test "a row outside the catalog's bounds is refused, even if the checksums are right" {
  make_table()
  add([3, 0])
  var catalog = decode_catalog(io.read("db/catalog")) else panic("it was just saved")
  catalog.entries[0].bounds[0] = bounds.just(row_of(3)[0])
  save_catalog(io.Folder.open_to_edit("db"), catalog)
  expect saved_rows() fails :damaged_catalog
}

test "a catalog whose next file is already in use can't lose that file's rows" {
  make_table()
  add([3, 5])
  catalog = decode_catalog(io.read("db/catalog")) else panic("it was just saved")
  save_catalog(io.Folder.open_to_edit("db"), Catalog { ..catalog, next_file: 1 })
  expect add([7]) fails :damaged_catalog
  expect saved_rows() == [row_of(3), row_of(5)]
}

test "a folder is only used if init made it a database" {
  expect open("db", :write) fails :no_database
  make_table()
  expect init("db") fails :folder_in_use
}

test "a commit goes to the database that was opened, even if another has taken its name" {
  make_table()
  add([8])
  io.rename("db", "other")
  make_table()
  var store = open("db", :write)
  store.tables[0].add(row_of(7))
  io.rename("db", "moved")
  io.rename("other", "db")
  store.commit()
  expect saved_rows() == [row_of(8)]
  expect saved_rows("moved") == [row_of(7)]
}

// Most of these are names that skid gives, or look like them.
table Named    | file: Str {
  first        | "1.rows"
  second       | "2.rows"
  third        | "3.rows"
  year         | "2024.rows"
  padded       | "02.rows"
  backup       | "2.rows.bak"
  others_save  | ".runs.csv.f9928605e9a2ddd8.saving~"
  backups_save | ".catalog.bak.f9928605e9a2ddd8.saving~"
  others_tree  | ".partial-tree-of-site"
}

type Belonging = csv | empty | unreadable | folder | link_to_rows | broken_link | pipe

type Event =
  | keep(Named, Belonging)
  | insert(u8)
  | damage_and_replace(Belonging)
  | crash_before_catalog
  | crash_before_removing

fn plant(name: Str, belonging: Belonging) {
  path: Path = "db/{name}"
  match belonging {
    :csv => io.save(path, "n\n7\n")
    :empty => io.save(path, "")
    :unreadable => {
      io.save(path, "n\n7\n")
      file_details.chmod(path, 0)
    }
    :folder => io.make_folders(path)
    :link_to_rows => {
      io.save("copy.rows", bytes.encode(SavedRows { rows: [row_of(7)] }))
      file_details.make_symlink("../copy.rows", path)
    }
    :broken_link => file_details.make_symlink("nowhere", path)
    :pipe => file_details.make_pipe(path, 0o600)
  }
}

fn stat_of(name: Str) -> io.Stat? { io.Folder.open_to_read("db").stat(name) }

fn files_of_rows() -> List<Text> {
  open("db", :read).tables[0].entry.segments.map(segment => name_of(segment.file))
}

fn empty_the_table() {
  var store = open("db", :write)
  store.tables[0] = tables.create("t", store.tables[0].entry.columns)
  store.commit()
}

test "a commit leaves just the user's files, as they were, and those that hold the rows" (
  events: List<Event>,
) {
  make_table()
  var mine = Map<Text, io.Stat?>(), rows = List<Row>()
  for event in events {
    match event {
      :keep(named, belonging) => if stat_of(named.file) is none {
        plant(named.file, belonging)
        mine[named.file] = stat_of(named.file)
      }
      :insert(n) => {
        add([n])
        rows.push(row_of(n))
      }
      :damage_and_replace(belonging) => {
        for name in files_of_rows() {
          io.remove("db/{name}")
          plant(name, belonging)

          // Any other file in that place can't be told from a damaged one.
          if belonging is not :csv | :empty | :unreadable { mine[name] = stat_of(name) }
        }

        empty_the_table()
        rows = []
      }
      :crash_before_catalog | :crash_before_removing => {
        before = (files_of_rows() + ["catalog"]).map(name => (name, io.read("db/{name}")))
        add([1])
        if event is :crash_before_removing { rows.push(row_of(1)) }
        for (name, contents) in before {
          if name != "catalog" or event is :crash_before_catalog { io.save("db/{name}", contents) }
        }

        add([2])
        rows.push(row_of(2))
      }
    }

    for name, stat in mine { expect stat_of(name) == stat }
    expect io.list_names("db") == (mine.keys() + files_of_rows() + ["catalog"]).sorted()
    expect saved_rows() == rows
  }
}
