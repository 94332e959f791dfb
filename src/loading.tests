import ./number { Number }
import ./report
import ./tables
import ./value { Kind }

// A row's values, of which each column takes the one that's of its kind.
data Sample { number: Number?, text: Text? }

fn Sample.value(self, kind: Kind) -> Value {
  match kind {
    :number => @number.map(a => Value.number(a)) else :null
    :text => @text.map(text => Value.text(text)) else :null
  }
}

test "any rows that are printed as CSV load as the same rows" (samples: List<Sample>) {
  kinds = List.filled_by(each(1..=3), _ => each(Kind.all))
  columns = List.filled_by(kinds.size, at => Column { name: "c{at}", kind: kinds[at] })
  rows = samples.map(sample => kinds.map(kind => sample.value(kind)))
  var table = tables.create("t", columns)
  count = add_csv(edit table, report.as_csv(columns.map(column => column.name), rows))
  expect table.unsaved == rows and count == rows.size
}

fn loaded(text: Str) -> Text {
  var table = tables.create("t", [Column { name: "n", kind: :number }])
  _ = add_csv(edit table, text) catch e { return e.message }
  table.unsaved.map(row => row[0].literal()).join(" ")
}

// With one column, each line after the header is a row.
test loaded {
  "n\n1"                           => "1"
  "n\n1\n"                         => "1"
  "n\n1\n\n"                       => "1 NULL"
  "\u{feff}\r\n\"n\"\r\n\r\n2\r\n" => "NULL 2"
  "n\n\n1,2\n"                     => "a row has a different number of cells than the header, on line 3"
  "\n\n"                           => "the header has no n"
}
