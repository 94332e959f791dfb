// Lays out a query's rows.
import unicode { Align }
import ./number
import ./value { Row, Value }

pub fn counted(rows: Int) -> Text { rows.with_noun("row", "rows") }

pub fn aligned(headings: [Text], rows: [Row]) -> Text {
  var lines: List<List<Text>> = [copy headings]
  for row in rows { lines.push(row.map(value => cell(value))) }
  alignments = List.filled_by(headings.size, column => {
    if rows.any(row => row[column] is :text(_)) { Align.left } else { Align.right }
  })

  "{unicode.format_table(lines, alignments)}({counted(rows.size)})\n"
}

fn cell(value: Value) -> Text {
  match value {
    :null => "NULL"
    :number(a) => number.format(a)
    :text(text) => text
  }
}
