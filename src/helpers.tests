// What the modules' tests share: reading formulas and numbers, and making queries on small tables.
import random { Rng }
import ./bounds
import ./formula { Formula }
import ./number { Number }
import ./query { Query }
import ./scope { Scope }
import ./tables { Column }
import ./tokens { Name }
import ./value { Row, Value }

pub fn read(text: Str) -> Formula {
  var input = tokens.split(text)
  formula.parse(edit input)
}

pub fn number_in(text: Str) -> Number { number.parse(text) else panic("{text} isn't a number") }

pub fn shown(answer: Number?) -> Text {
  if answer is some(a) { number.format(a) } else { "none" }
}

// A table has the numbers x and y and the text raw, and is joined on a condition.
pub data Joined { rows: List<Row>, on: Text }

const aliases: List<Text> = ["a", "b", "c"]

pub fn query_on(joins: [Joined], outputs: [Text]) -> (Query, Scope) {
  var query = query.empty(), scope = scope.empty()
  columns = [
    Column { name: "x", kind: :number },
    Column { name: "y", kind: :number },
    Column { name: "raw", kind: :text },
  ]
  for i, join in joins {
    var stored = List.filled(3, bounds.nothing)
    for row in join.rows { bounds.widen(edit stored, row) }
    scope.add_table(Name { at: 0, text: aliases[i] }, columns)
    query.add_source(aliases[i], stored)
    if not join.on.is_empty() { query.add_filter(scope.condition(read(join.on))) }
  }

  for output in outputs { query.add_output(scope.value(read(output)).expr) }
  (query, scope)
}

pub fn cell(text: Str) -> Value {
  if number.parse(text) is some(a) { :number(a) } else { :null }
}

fn pick(edit rng: Rng, choices: [Str]) -> Text { choices[rng.below(choices.size)] }

// There are few names and numbers, so that guards often apply and parts often repeat.
pub fn random_value(edit rng: Rng, tables: Int, depth: Int) -> Text {
  alias = aliases[rng.below(tables)]
  if depth == 0 or rng.below(3) == 0 { return "{alias}.{pick(edit rng, ["x", "y"])}" }
  a = random_value(edit rng, tables, depth - 1)
  b = random_value(edit rng, tables, depth - 1)
  match rng.below(12) {
    0 => pick(edit rng, ["0", "1", "0.001", "null", "9000000000000"])
    1 => "cast({alias}.raw as number)"
    2 => "{pick(edit rng, ["sqrt", "abs", "round", "-"])}({a})"
    3 => "{pick(edit rng, ["nullif", "coalesce"])}({a}, {b})"
    4 => "case when {random_condition(edit rng, tables, depth - 1)} then {a} else {b} end"
    5..=8 => "({a} / {b})"
    else => "({a} {pick(edit rng, ["+", "-", "*"])} {b})"
  }
}

fn random_condition(edit rng: Rng, tables: Int, depth: Int) -> Text {
  a = random_value(edit rng, tables, depth)
  comparison = pick(edit rng, ["<", "<=", "=", "<>", ">", ">="])
  match rng.below(if depth == 0 { 7 } else { 9 }) {
    0 => "{aliases[rng.below(tables)]}.raw is number"
    1 | 2 => "{a} = {random_value(edit rng, tables, depth)}"
    3 => "{a} {comparison} {random_value(edit rng, tables, depth)}"
    4..=6 => "{a} {comparison} 0"
    else => {
      (left, right) = (
        random_condition(edit rng, tables, depth - 1),
        random_condition(edit rng, tables, depth - 1),
      )
      "{pick(edit rng, ["", "not "])}({left} {pick(edit rng, ["and", "or"])} {right})"
    }
  }
}

fn random_join(edit rng: Rng, tables: Int) -> Joined {
  numbers = ["0", "0", "1", "1", "2", "-1", "0.5", "null", "0.000000000001", "80000000000000"]
  var rows = List<Row>(), conditions = List<Text>()
  for _ in 0..rng.below(6) {
    raw = pick(edit rng, ["0", "1", " 2.5", "n/a"])
    rows.push([cell(pick(edit rng, numbers)), cell(pick(edit rng, numbers)), :text(raw)])
  }

  for _ in 0..rng.below(4) {
    conditions.push(random_condition(edit rng, tables, rng.below(3)))
  }

  Joined { rows, on: conditions.join(" and ") }
}

pub fn random_joins(edit rng: Rng) -> List<Joined> {
  var joins = List<Joined>()
  for tables in 1..=1 + rng.below(3) { joins.push(random_join(edit rng, tables)) }
  joins
}
