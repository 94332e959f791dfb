fn tokens_of(script: Str) -> List<Token> { split(script).items.map(item => item.1) }

test "each kind of token is read, and comments are skipped" {
  expect tokens_of("SELECT Run.\"Time (s)\" -- why\n<=.5 'it''s'") == [
    :keyword("select"),
    :name("run"),
    :symbol("."),
    :name("time (s)"),
    :symbol("<="),
    :number(number.one / 2),
    :text("it's"),
    :end,
  ]
}

test "comments hide nothing but the rest of their lines, however those end" (remark: Text) {
  line_end = each("\n", "\r\n", "\r")
  comment = "--{remark.replace("\r", "").replace("\n", "")}"
  lines: List<Text> = ["", "select '--', 1", "", "- 2 from t", "where \"--\" > 0"]
  script = lines.map(line => line + comment).join(line_end)
  expect tokens_of(script) == tokens_of(lines.join(" "))
}

test "a sign belongs to a number only if it's the exponent's" {
  expect tokens_of("1.5E-3-1.e2+.5e+1 e-1") == tokens_of("0.0015 - 100 + 5 e - 1")
}

test "a mistake says where it is" {
  expect split("a 'b") fails Mistake { at: 2, .. }
  expect split("a é") fails Mistake { at: 2, .. }
  for typed in ["1e", "1e+", "1e- 3", "1e--3", "1e-x", "1e1.5", "1e-1.5", "1e3x", "1e14", "4e-13"] {
    expect split(typed) fails Mistake { at: 0, .. }
  }

  expect split(" 0.1234567890123") fails Mistake { at: 1, .. }
}

test "a name in quotes is never a keyword or a symbol" {
  var input = split("\"from\" \"+\"")
  expect not input.eat("from") and input.name().text == "from" and not input.eat("+")
}

test "a name reads back as it's spelled" (name: Text) {
  expect tokens_of(spell(name)) == [:name(name.lower_ascii()), :end]
}

expect spell("And") == "\"And\""
