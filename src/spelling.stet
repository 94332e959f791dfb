// Writes expressions and conditions as a query would spell them. `labels` names the columns.
import ./expr { Arithmetic, Comparison, Condition, Expr, Form }
import ./formula { and_level, or_level, product_level, sum_level }
import ./summary { Summary }

// The text gets parentheses if its operator binds less tightly than `level`.
pub fn of_expr(expr: Expr, labels: [Text], level: Int = or_level) -> Text {
  match expr {
    :constant(value) => value.literal()
    :column(at) => labels[at]
    :unary(:negate, :column(at)) => "-{labels[at]}"
    :unary(:negate, a) => "-({of_expr(a, labels)})"
    :unary(:abs, a) => "ABS({of_expr(a, labels)})"
    :unary(:square_root, a) => "SQRT({of_expr(a, labels)})"
    :unary(:round(places), a) => "ROUND({of_expr(a, labels)}, {places})"
    :unary(:to_number, a) => "CAST({of_expr(a, labels)} AS NUMBER)"
    :binary(:null_if, a, b) => "NULLIF({of_expr(a, labels)}, {of_expr(b, labels)})"
    :binary(:arithmetic(operator), a, b) => {
      (symbol, own) = notation(operator)
      grouped("{of_expr(a, labels, own)} {symbol} {of_expr(b, labels, own + 1)}", own, level)
    }
    :choice(_, _, _) => "CASE {branches(expr, labels)}END"
    :fallback(a, b) => "COALESCE({of_expr(a, labels)}, {of_expr(b, labels)})"
  }
}

pub fn of_summary(summary: Summary, labels: [Text]) -> Text {
  operand = if summary.function is :count_rows { "*" } else { of_expr(summary.operand, labels) }
  "{summary.function.word}({operand})"
}

fn branches(expr: Expr, labels: [Text]) -> Text {
  match expr {
    :choice(when, a, b) => {
      "WHEN {of_condition(when, labels)} THEN {of_expr(a, labels)} {branches(b, labels)}"
    }
    :constant(:null) => ""
    else => "ELSE {of_expr(expr, labels)} "
  }
}

pub fn of_condition(condition: Condition, labels: [Text], level: Int = or_level) -> Text {
  match condition {
    :compare(comparison, a, b) =>
      "{of_expr(a, labels)} {symbol_of(comparison)} {of_expr(b, labels)}"
    :has_form(form, a) => "{of_expr(a, labels)} IS {words_of(form)}"
    :both(a, b) => {
      (left, right) = (of_condition(a, labels, and_level), of_condition(b, labels, and_level + 1))
      grouped("{left} AND {right}", and_level, level)
    }
    :either(a, b) => {
      (left, right) = (of_condition(a, labels), of_condition(b, labels, or_level + 1))
      grouped("{left} OR {right}", or_level, level)
    }
  }
}

fn grouped(take text: Text, own: Int, level: Int) -> Text {
  if own < level { "({text})" } else { text }
}

table notation(operator: Arithmetic) -> (Str, Int) {
  :add      => ("+", sum_level)
  :subtract => ("-", sum_level)
  :multiply => ("*", product_level)
  :divide   => ("/", product_level)
}

table words_of(form: Form) -> Str {
  :null       => "NULL"
  :not_null   => "NOT NULL"
  :number     => "NUMBER"
  :not_number => "NOT NUMBER"
}

fn symbol_of(comparison: Comparison) -> Text {
  var symbol = ""
  if comparison.less { symbol.push('<') }
  if comparison.greater { symbol.push('>') }
  if comparison.equal { symbol.push('=') }
  symbol
}
