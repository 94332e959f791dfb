import random
import ./execute
import ./helpers { Joined, cell, query_on, random_joins, random_value }
import ./plan { Step }
import ./spelling
import ./stages

// The steps for a join of two tables, in which x may be zero, y may not, and raw may be a word.
fn steps_for(condition: Str, output: Str = "1") -> Text {
  rows: List<Row> = [[cell("0"), cell("1"), :text("n/a")], [cell("9"), cell("5"), :text("2")]]
  (query, scope) = query_on([Joined { rows, on: "" }, Joined { rows, on: condition }], [output])
  chosen = plan_for(query)
  var labels = List<Text>(), lines = List<Text>()
  for at, step in chosen.steps {
    match step {
      :join(source) => {
        labels.extend(scope.labels()[source.start..source.end])
        lines.push(source.label)
      }
      :keep(kept) => lines.push(spelling.of_condition(kept, labels))
      :compute(expr) => {
        lines.push("#{at} = {spelling.of_expr(expr, labels)}")
        labels.push("#{at}")
      }
    }
  }

  "{lines.join("; ")}; {spelling.of_expr(chosen.outputs[0], labels)}"
}

test "a filter that can't fail moves ahead of joins and of dearer filters" {
  expect steps_for("sqrt(b.y) > 2 and b.x > 0 and 1 / a.y < 1")
    == "a; 1 / a.y < 1; b; b.x > 0; SQRT(b.y) > 2; 1"
}

test "a filter that needs a guard moves along with it" {
  expect steps_for("a.x > 0 and 1 / a.x < 1") == "a; a.x > 0; 1 / a.x < 1; b; 1"
}

test "a guard that comes by way of a join keeps its formula behind that join" {
  expect steps_for("a.x > b.y and 1 / a.x < 1") == "a; b; a.x > b.y; 1 / a.x < 1; 1"
}

test "what an = implies about one table guards a formula ahead of the join" {
  expect steps_for("a.x = b.y and 1 / a.x < 1")
    == "a; a.x <= 5; a.x > 0; 1 / a.x < 1; b; a.x = b.y; 1"
}

test "an implied guard doesn't have a selected value worked out for rows that may match nothing" {
  expect steps_for("a.x = b.y and 1 / a.x < 1", "2 / a.x + 3 / a.y")
    == "a; a.x <= 5; a.x > 0; 1 / a.x < 1; #4 = 3 / a.y; b; a.x = b.y; 2 / a.x + #4"
}

test "no guard is added unless it lets part of a filter go ahead of the pairing" {
  expect steps_for("a.x = b.y") == "a; b; a.x = b.y; 1"
  expect steps_for("a.x = b.y", "1 / a.x") == "a; b; a.x = b.y; 1 / a.x"
  expect steps_for("a.x = b.y and b.x / a.x < 1") == "a; b; a.x = b.y; b.x / a.x < 1; 1"
  expect steps_for("a.x = b.y and 1 / (a.x - 1) < 1")
    == "a; #1 = a.x - 1; b; a.x = b.y; 1 / #1 < 1; 1"
}

test "a filter that may fail stays behind all that's written before it" {
  expect steps_for("sqrt(b.y) > 2 and cast(a.raw as number) > 1")
    == "a; b; SQRT(b.y) > 2; CAST(a.raw AS NUMBER) > 1; 1"
}

test "a repeated formula is shared, after its guard" {
  expect steps_for("a.x > b.x and b.y / a.x > 1", "b.y / a.x * (b.y / a.x)")
    == "a; b; a.x > b.x; #3 = b.y / a.x; #3 > 1; #3 * #3"
}

test "a formula that may fail isn't shared, though its safe parts are" {
  expect steps_for("1 / (a.x + b.x) > 1", "1 / (a.x + b.x)")
    == "a; b; #2 = a.x + b.x; 1 / #2 > 1; 1 / #2"
}

test "a formula leaves its branch only if it's safe without that guard" {
  expect steps_for("", "case when a.x > 0 then 1 / a.x + 1 / a.y + b.x end")
    == "a; #1 = 1 / a.y; b; CASE WHEN a.x > 0 THEN 1 / a.x + #1 + b.x END"
}

test "a formula goes ahead of each join that it doesn't depend on" {
  expect steps_for("a.x > 0", "2 * 9.81 / a.x * b.x")
    == "#0 = 2 * 9.81; a; a.x > 0; #3 = #0 / a.x; b; #3 * b.x"
}

test "a joined table's own work goes first, and then its keys" {
  expect steps_for("a.x < b.x and a.y + 1 = b.y * 2 and b.x > 0 and a.x = b.x")
    == "a; #1 = a.y + 1; b; b.x > 0; #4 = b.y * 2; a.x = b.x; #1 = #4; a.x < b.x; 1"
}

test "NULL keys match nothing, and equal keys keep their rows in order" {
  rows: List<Row> = [
    [cell("1"), cell("1"), :null],
    [:null, cell("2"), :null],
    [cell("1"), cell("3"), :null],
  ]
  (query, _) =
    query_on([Joined { rows, on: "" }, Joined { rows, on: "b.x = a.x" }], ["a.y * 10 + b.y"])
  expect stages.of(plan_for(query)).joins[1].keys.size == 1
  expect execute.run(plan_for(query), [rows, rows]).map(row => row[0].literal())
    == ["11", "13", "31", "33"]
}

test "a joined table's own filter doesn't run unless a row gets that far" {
  rows: List<Row> = [[cell("0"), cell("1"), :null]]
  (query, _) = query_on([Joined { rows, on: "a.y > 1" }, Joined { rows, on: "1 / b.x > 0" }], ["1"])
  expect execute.run(plan_for(query), [rows, rows]).is_empty()
}

// Every row against every row, with each filter where it's written. It's none if anything fails.
fn plain_answer(query: Query, joins: [Joined]) -> List<Row>? {
  var rows: List<Row> = [[]]
  {
    for join in joins {
      rows = rows.flat_map(outer => join.rows.map(inner => outer + inner))
      for filter in query.filters {
        rows = rows.filter(row => filter.width != row.size or filter.condition.passes(row))
      }
    }

    some(rows.map(row => query.outputs.map(output => output.evaluate(row))))
  } catch _ {
    none
  }
}

fn expect_plain_answer(joins: [Joined], outputs: [Text]) {
  (query, _) = query_on(joins, outputs)
  tables = joins.map(join => join.rows)
  if plain_answer(query, joins) is some(answer) {
    expect execute.run(plan.as_written(query), tables) == answer
    expect execute.run(plan_for(query), tables) == answer
  } else {
    expect execute.run(plan.as_written(query), tables) fails _
  }
}

test "a query that succeeds as written gives the same rows when optimized" (seed: u32) {
  var rng = random.new(seed)
  joins = random_joins(edit rng)
  outputs: List<Text> = [
    random_value(edit rng, joins.size, 2),
    random_value(edit rng, joins.size, 1),
  ]
  expect_plain_answer(joins, outputs)
}

// There's one for each place that a step can run: before the join, on the joined table alone, as
// a key, and on pairs. Each keeps the second of `trap_rows` out of a, out of b, or out of both.
const trap_guards: List<Text> = [
  "1 = 0", "a.x = 1", "sqrt(b.x) = 1", "a.y = b.x", "b.y = a.x", "a.y + 1 = b.x * 2",
  "a.x + b.x < 3",
]

// Each fails on the second of `trap_rows`.
const trap_formulas: List<Text> = [
  "1 / 0 > 0",
  "1 / a.y > 0",
  "1 / b.y > 0",
  "1 / (a.y * b.y) > 0",
  "a.x = 1 / b.y",
  "cast(b.raw as number) = a.x",
  "sqrt(b.y - 1) >= 0",
  "b.x * 60000000000000 > 0",
]

fn trap_rows() -> List<Row> {
  [[cell("1"), cell("1"), :text("1")], [cell("2"), cell("0"), :text("n/a")]]
}

// Random queries seldom have a formula that only a guard keeps from failing.
test "no kind of formula gets ahead of any kind of guard" {
  (guard, formula) = (each(trap_guards), each(trap_formulas))
  for conditions in [
    ["", "{guard} and {formula}", ""],
    ["", "a.x = b.x and {guard} and {formula}", ""],
    ["", "{guard} and a.x = b.x and {formula}", ""],
    ["", guard, formula],
    ["", "", "{guard} and {formula}"],
  ] {
    joins = conditions.map(on => Joined { rows: trap_rows(), on })
    expect_plain_answer(joins, ["a.x * 100 + b.x * 10 + c.x"])
  }
}

// Each guard keeps its formula from failing on `rate_rows`. @ stands for a table's alias.
const guarded_formulas: List<(Text, Text)> = [
  ("@.x > 0", "@.y / @.x"),
  ("@.x < 0", "@.y / @.x"),
  ("@.x <> 0", "@.y / @.x"),
  ("not @.x = 0", "coalesce(@.y / @.x, 0)"),
  ("@.x between 3 and 50", "@.y / (@.x - 2)"),
  ("abs(@.x) > 0.5", "@.y / abs(@.x)"),
  ("(@.x < -1 or @.x > 1)", "case when @.y > 1 then 1 / @.x end"),
  ("@.x > @.y", "@.y / @.x"),
  ("@.x >= 0", "sqrt(@.x)"),
  ("@.x < 99", "@.x * 1000000"),
]

fn rate_rows() -> List<Row> {
  ["0", "-2.5", "2", "4", "4", "null", "80000000000000"].map(x => [cell(x), cell("3"), :null])
}

// How many keys each join has, and what it's left to do for each pair of rows.
fn work_in_joins(conditions: [Text]) -> List<(Int, Int)> {
  (query, _) = query_on(conditions.map(on => Joined { rows: rate_rows(), on }), ["1"])
  stages.of(plan_for(query)).joins[1..].map(stage => {
    (Int(stage.keys.size), cost_of_all(stage.on_pairs.flat_map(step => step.operands())))
  })
}

test "a guard that reaches a formula through an = does as well as one on each side" {
  (guard, formula) = each(guarded_formulas)
  (on_a, on_b, on_c) =
    (formula.replace("@", "a"), formula.replace("@", "b"), formula.replace("@", "c"))
  shapes: List<List<Text>> = [
    ["", "GUARD and a.x = b.x and {on_a} = {on_b}"],
    ["", "b.x = a.x and {on_b} = {on_a} and GUARD"],
    ["", "GUARD and a.x = b.x and {on_a} < {on_b}"],
    ["", "a.x = b.x and GUARD and {on_a} > 0.1 and {on_b} < 9"],
    ["", "GUARD and a.x = b.x", "c.x = b.x and {on_a} = {on_c} and {on_b} > 0.1"],
    ["", "", "GUARD and a.x = b.x and a.x = c.x and {on_a} = {on_b} and {on_c} > 0.1"],
  ]

  for shape in shapes {
    everywhere = ["a", "b", "c"][..shape.size].map(alias => guard.replace("@", alias))
    fully_guarded = List.filled_by(shape.size, at => {
      (everywhere[at..at + 1] + [shape[at].replace("GUARD", "1 = 1")])
        .filter(part => part != "")
        .join(" and ")
    })

    for side in everywhere[..2] {
      conditions = shape.map(on => on.replace("GUARD", side))
      expect work_in_joins(conditions) == work_in_joins(fully_guarded)
      expect_plain_answer(conditions.map(on => Joined { rows: rate_rows(), on }), ["a.x", "b.x"])
    }
  }
}

// As written, each fails on a row where b.y is 0, which a later part of it excludes.
test "an implied guard doesn't let a formula get ahead of a guard that's written too late" {
  condition = each(
    "a.x > 0 and a.x = b.x and 1 / a.x = 1 / b.x and 1 / b.y > 0 and b.y * a.y + 1 > 1",
    "1 / a.x > 0 and 1 / b.y > 0 and a.x = b.x and a.y = b.y and b.x > 0 and a.y > 0",
  )

  rows: List<Row> =
    [["0", "1"], ["1", "0"], ["1", "2"]].map(row => [cell(row[0]), cell(row[1]), :null])
  (query, _) = query_on([Joined { rows, on: "" }, Joined { rows, on: condition }], ["b.y"])
  expect implied.with_guards(draft_for(query, []).restated()) is not none
  expect execute.run(plan.as_written(query), [rows, rows]) fails _
  expect execute.run(plan_for(query), [rows, rows]) == [[cell("2")]]
}
