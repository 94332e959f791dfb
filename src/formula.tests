import ./helpers { read }

fn outline_of(formula: Formula) -> Text {
  match formula.shape {
    :constant(value) => value.literal()
    :column(table, name) => if table is some(alias) { "{alias}.{name}" } else { name }
    :unary(operator, a) => "({operator} {outline_of(a)})"
    :binary(:arithmetic(operator), a, b) => "({outline_of(a)} {operator.name} {outline_of(b)})"
    :binary(:null_if, a, b) => "({outline_of(a)} unless {outline_of(b)})"
    :choice(when, a, b) => "({outline_of(when)} ? {outline_of(a)} : {outline_of(b)})"
    :fallback(a, b) => "({outline_of(a)} else {outline_of(b)})"
    :compare(_, a, b) => "({outline_of(a)} vs {outline_of(b)})"
    :has_form(form, a) => "({outline_of(a)} is {form.name})"
    :both(a, b) => "({outline_of(a)} and {outline_of(b)})"
    :either(a, b) => "({outline_of(a)} or {outline_of(b)})"
    :opposite(a) => "(not {outline_of(a)})"
    :summary(function, a) => "({function.name} of {outline_of(a)})"
  }
}

fn outline(text: Str) -> Text { outline_of(read(text)) }

test outline {
  "a - b - c * -2 / t.d"                 => "((a subtract b) subtract ((c multiply -2) divide t.d))"
  "a or not b > 1 and c is not null"     => "(a or ((not (b vs 1)) and (c is not_null)))"
  "a not between 1 and 2 and b"          => "((not ((a vs 1) and (a vs 2))) and b)"
  "case when a then 1 when b then 2 end" => "(a ? 1 : (b ? 2 : NULL))"
  "coalesce(nullif(a, 0), b, 'c')"       => "(((a unless 0) else b) else 'c')"
  "Sum(sum) / count(*) - count(count)"   => "(((sum of sum) divide (count_rows of NULL)) subtract (count of count))"
}

test "mistakes" {
  expect read("1 +") fails Mistake { at: 3, message: "expected a value, but found the end" }
  expect read("median(a)") fails Mistake { at: 0, message: "there's no function median" }
  expect read("count_rows(a)") fails Mistake { at: 0, message: "there's no function count_rows" }
  expect read("sum(*)") fails Mistake { at: 4, message: "expected a value, but found *" }
  expect read("round(a, 13)") fails Mistake { at: 9, .. }
  expect read("round(a, 1.5)") fails Mistake { at: 9, .. }
}

test "a formula that's too deep is refused, however it's built" {
  expect read("1" + " + 1".repeat(499)) succeeds
  text = each(
    "(".repeat(5000),
    "1" + " + 1".repeat(500),
    "case " + "when a then 1 ".repeat(500) + "end",
    "a" + " between 1 and 2".repeat(20),
  )

  expect read(text) fails Mistake { message: "this formula is nested too deeply", .. }
}
