// Adds the rows of a CSV file to a table.
import csv
import ./number
import ./tables { Column, Table }
import ./tokens { spell }
import ./value { Row, Value }

const byte_order_mark = "\u{feff}"

pub data BadFile { message: Text }

// The header has to name each of the table's columns, in any order. Returns the number of rows.
pub fn add_csv(edit table: Table, text: Str) -> Int {
  add_rows(edit table, text) catch csv.ParseError(error) { fail BadFile { message: "{error}" } }
}

fn add_rows(edit table: Table, text: Str) -> Int {
  var reader = csv.reader_with_blank_lines(text.trim_prefix(byte_order_mark), ',')
  var nulls = List<Bool>(), count = 0
  columns = copy table.entry.columns
  positions = positions_of(columns, read_header(edit reader))
  while reader.next_with_nulls(edit nulls) {
    if nulls.size != columns.size {
      // If there's only one column, a blank line is a row that has NULL in it.
      if is_blank_line(nulls) { continue }
      fail csv.ParseError { line: reader.line, kind: :wrong_cell_count }
    }

    var row = Row()
    for i, at in positions {
      row.push(if nulls[at] { :null } else { value_in(reader.row[at], columns[i], reader.line) })
    }

    table.add(row)
    count += 1
  }

  count
}

fn is_blank_line(nulls: [Bool]) -> Bool { nulls == [true] }

fn read_header(edit reader: csv.Reader) -> List<Text> {
  var nulls = List<Bool>()
  while reader.next_with_nulls(edit nulls) {
    if not is_blank_line(nulls) { return reader.row.map(name => name.trim().lower_ascii()) }
  }

  []
}

fn positions_of(columns: [Column], header: [Text]) -> List<Size> {
  for at, name in header {
    if header[..at].has(name) {
      fail BadFile { message: "the header has {spell(name)} twice" }
    }

    if not columns.any(column => column.name == name) {
      fail BadFile { message: "the table has no column {spell(name)}" }
    }
  }

  columns.map(column => {
    header.find(column.name) else fail BadFile { message: "the header has no {spell(column.name)}" }
  })
}

fn value_in(cell: Str, column: Column, line: Int) -> Value {
  if column.kind is :text { return :text(cell) }
  if cell.is_blank() { return :null }
  :number(number.parse(cell) else fail BadFile {
    message: "line {line}: {spell(column.name)} is a NUMBER column, and can't hold {Value.text(cell).literal()}",
  })
}
