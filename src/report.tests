fn written(lines: Aligned) -> Text {
  var printed = List<u8>()
  lines.write(piece => printed.extend(piece))
  printed.into_text() else panic("every piece is text")
}

// The library lays out a whole table at once.
fn expect_library_layout(headings: List<Text>, rows: [Row]) {
  alignments = List.filled_by(headings.size, column => {
    if rows.all(row => row[column] is not :text(_)) { Align.right } else { Align.left }
  })

  lines = [copy headings] + rows.map(row => row.map(value => cell(value)))
  expect written(aligned(headings, rows)) == unicode.format_table(lines, alignments)
}

test "any rows are lined up as the library would" (
  headings: (Text, Text, Text),
  rows: List<(Value, Value, Value)>,
) {
  expect_library_layout([headings.0, headings.1, headings.2], rows.map(((a, b, c)) => [a, b, c]))
}

const odd_texts: List<Text> = [
  "",
  " ",
  "a\tb\n",
  "\u{200e}",
  "\u{301}",
  "速度",
  "\u{202e}\u{7f}",
  "\u{2764}\u{200e}\u{fe0f}",
  "x".repeat(9000),
]

test "so are empty, invisible, wide and long cells, wherever they are in a line" {
  (first, second) = (each(odd_texts), each(odd_texts))
  expect_library_layout([first], [[:text(second)], [:text("")]])
  expect_library_layout([first, "n", second], [[:text(second), :null, :text(first)]])
  expect_library_layout([first, second], [[:null, :null]])
}

test "each character is shown as the library would show it" {
  for code in 0..0x110000 {
    if Char.of(u32(code)) is some(c) { expect_library_layout(["a{c}", "b"], []) }
  }
}
