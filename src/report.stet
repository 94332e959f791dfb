// Lays out a query's rows.
import csv
import unicode { Align }
import ./number
import ./value { Row, Value }

pub fn counted(rows: Int) -> Text { rows.with_noun("row", "rows") }

// The end of a message about a failure, which lets the user find the row.
pub fn on_row(labels: [Text], cells: [Value]) -> Text {
  if cells.is_empty() { "" } else { ", on the row with {named(labels, cells)}" }
}

pub fn in_group(labels: [Text], key: [Value]) -> Text {
  if key.is_empty() { "" } else { ", in the group with {named(labels, key)}" }
}

fn named(labels: [Text], cells: [Value]) -> Text {
  List.filled_by(cells.size, at => "{labels[at]} = {cells[at].literal()}").join(", ")
}

pub fn aligned(headings: [Text], rows: [Row]) -> Text {
  var lines: List<List<Text>> = [copy headings]
  for row in rows { lines.push(row.map(value => cell(value))) }
  alignments = List.filled_by(headings.size, column => {
    if rows.any(row => row[column] is :text(_)) { Align.left } else { Align.right }
  })

  "{unicode.format_table(lines, alignments)}({counted(rows.size)})\n"
}

// NULL is an empty cell, and an empty text is "".
pub fn as_csv(headings: [Text], rows: [Row]) -> Text {
  var text = ""
  csv.add_row_with_nulls(edit text, headings, headings.map(_ => false), ',')
  for row in rows {
    nulls = row.map(value => value is :null)
    csv.add_row_with_nulls(edit text, row.map(value => cell(value)), nulls, ',')
  }

  text
}

fn cell(value: Value) -> Text {
  match value {
    :null => "NULL"
    :number(a) => number.format(a)
    :text(text) => text
  }
}
