// Lays out a query's rows.
import csv
import unicode { Align }
import ./number
import ./value { Row, Value }

pub fn counted(rows: Int) -> Text { rows.with_noun("row", "rows") }

// The end of a message about a failure, which lets the user find the row.
pub fn on_row(labels: [Text], cells: [Value]) -> Text {
  if cells.is_empty() { "" } else { ", on the row with {named(labels, cells)}" }
}

pub fn in_group(labels: [Text], key: [Value]) -> Text {
  if key.is_empty() { "" } else { ", in the group with {named(labels, key)}" }
}

fn named(labels: [Text], cells: [Value]) -> Text {
  List.filled_by(cells.size, at => "{labels[at]} = {cells[at].literal()}").join(", ")
}

// Rows in columns. One long cell widens every line, so the padding is only added as they're
// written.
pub type Aligned {
  cells: Text = "",  // Each ends in a tab, which no cell has once it's safe to show.
  widths: List<Int>,
  alignments: List<Align>,
}

const gap = 2
const spaces: [u8] = " ".repeat(4096).into_bytes()

pub fn aligned(headings: [Text], rows: [Row]) -> Aligned {
  var lines = Aligned {
    widths: List.filled(headings.size, 0),
    alignments: List.filled_by(headings.size, column => {
      if rows.any(row => row[column] is :text(_)) { Align.left } else { Align.right }
    }),
  }

  for column, heading in headings { lines.add_cell(column, heading) }
  for row in rows {
    for column, value in row { lines.add_cell(column, cell(value)) }
  }

  lines
}

fn Aligned.add_cell(edit self, column: Size, text: Str) {
  start = @cells.size
  if text.chars.all(c => not c.is_unsafe_to_print()) {
    @cells.add(text)
  } else {
    // A table of one cell is that cell, with its control characters replaced.
    @cells.add(unicode.format_table([[copy text]], []).trim_suffix("\n"))
  }

  @widths[column] = max(@widths[column], unicode.display_width(@cells[start..]))
  @cells.push('\t')
}

// No line ends in padding.
pub fn Aligned.write<E>(self, add: fn([u8]) fails E) {
  var column = 0, padding = 0
  for text in @cells.trim_suffix("\t").split('\t') {
    room = @widths[column] - unicode.display_width(text)
    before = if @alignments[column] is :right { room } else { 0 }
    padding += before
    if not text.is_empty() {
      for done in 0..padding by spaces.size { add(spaces.first_items(padding - done)) }
      add(text)
      padding = 0
    }

    padding += room - before + gap
    column += 1
    if column == @widths.size {
      add("\n")
      (column, padding) = (0, 0)
    }
  }
}

// NULL is an empty cell, and an empty text is "".
pub fn as_csv(headings: [Text], rows: [Row]) -> Text {
  var text = ""
  csv.add_row_with_nulls(edit text, headings, headings.map(_ => false), ',')
  for row in rows {
    nulls = row.map(value => value is :null)
    csv.add_row_with_nulls(edit text, row.map(value => cell(value)), nulls, ',')
  }

  text
}

fn cell(value: Value) -> Text {
  match value {
    :null => "NULL"
    :number(a) => number.format(a)
    :text(text) => text
  }
}
