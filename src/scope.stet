// Checks a formula's names and types, and turns it into an expression or a condition.
import ./expr { Condition, Expr, Form, condition_is_in_scope, is_in_scope }
import ./formula { Formula }
import ./spelling
import ./summary { Function, Summary }
import ./tables { Column }
import ./tokens { Mistake, Name, spell }
import ./value { Kind }

pub data Field { table: Text, column: Column }

// The columns that a formula may use, in the order that a joined row has them. Any summaries that
// it may use count as further columns.
pub type Scope { pub readonly fields: List<Field> = [], pub readonly summaries: List<Summary> = [] }

pub spec fn Scope.width(self) -> Int { @fields.size + @summaries.size }

// Only NULL has no kind.
pub data Typed { expr: Expr, kind: Kind? }

pub fn empty() -> Scope { Scope {} }

pub fn Scope.add_table(edit self, alias: Name, columns: [Column]) {
  claim if succeeds { @fields.size == old @fields.size + columns.size }

  if @fields.any(field => field.table == alias.text) {
    fail Mistake { at: alias.at, message: "{spell(alias.text)} is used twice. Give one an alias" }
  }

  for column in columns { @fields.push(Field { table: alias.text, column }) }
}

// The scope for formulas that may have summaries in them.
pub fn Scope.with_summaries_in(self, formulas: [Formula]) -> Scope {
  claim if succeeds { result.fields == @fields }

  var summaries = List<Summary>()
  for (function, operand) in formulas.flat_map(formula => formula.summaries()) {
    summaries.push_unique(@summary(function, operand).0)
  }

  Scope { fields: @fields, summaries }
}

fn Scope.summary(self, function: Function, operand: Formula) -> (Summary, Kind?) {
  if operand.summaries().first() is some((inner, _)) {
    message = "{inner.word} is a summary, so it can't be inside {function.word}"
    fail Mistake { at: operand.at, message }
  }

  typed = @value(operand)
  if function is :sum | :avg | :stddev and typed.kind == :text {
    message =
      "{function.word} takes numbers, but this is text. To convert it, use CAST(… AS NUMBER)"
    fail Mistake { at: operand.at, message }
  }

  (
    Summary { function, operand: typed.expr },
    if function is :min | :max { typed.kind } else { :number },
  )
}

// The shortest name that tells each column from the others.
pub fn Scope.labels(self) -> List<Text> {
  columns = @fields.map(field => {
    is_shared = @fields.count(other => other.column.name == field.column.name) > 1
    if is_shared {
      "{spell(field.table)}.{spell(field.column.name)}"
    } else {
      spell(field.column.name)
    }
  })

  columns + @summaries.map(summary => spelling.of_summary(summary, columns))
}

fn Scope.find(self, at: Size, table: Text?, name: Str) -> Size {
  matches = List
    .filled_by(@fields.size, i => i)
    .filter(i => @fields[i].column.name == name and (table is none or table == @fields[i].table))
  label = if table is some(alias) { "{spell(alias)}.{spell(name)}" } else { spell(name) }
  match matches {
    [only] => only
    [] => fail Mistake { at, message: "there's no column {label}" }
    else => fail Mistake { at, message: "more than one table has a column {label}" }
  }
}

pub fn Scope.value(self, formula: Formula) -> Typed {
  claim if succeeds { is_in_scope(result.expr, @width()) }

  match formula.shape {
    :constant(value) => Typed { expr: :constant(value), kind: value.kind() }
    :column(table, name) => {
      index = @find(formula.at, table, name)
      Typed { expr: :column(index), kind: @fields[index].column.kind }
    }
    :unary(:to_number, a) => Typed { expr: :unary(:to_number, @value(a).expr), kind: :number }
    :unary(operator, a) => Typed {
      expr: :unary(operator, @value_of_kind(a, :number)),
      kind: :number,
    }
    :binary(:null_if, a, b) => {
      (left, right, kind) = @alike(a, b)
      Typed { expr: :binary(:null_if, left, right), kind }
    }
    :binary(operator, a, b) => Typed {
      expr: :binary(operator, @value_of_kind(a, :number), @value_of_kind(b, :number)),
      kind: :number,
    }
    :choice(when, a, b) => {
      condition = @condition(when)
      (then, otherwise, kind) = @alike(a, b)
      Typed { expr: :choice(condition, then, otherwise), kind }
    }
    :fallback(a, b) => {
      (first, second, kind) = @alike(a, b)
      Typed { expr: :fallback(first, second), kind }
    }
    :summary(function, operand) => {
      (summary, kind) = @summary(function, operand)
      index = @summaries.find(summary) else fail misplaced(formula.at, function.word)
      Typed { expr: :column(@fields.size + index), kind }
    }
    :compare(_, _, _) | :has_form(_, _) | :both(_, _) | :either(_, _) | :opposite(_) => {
      fail Mistake { at: formula.at, message: "expected a value, but this is a condition" }
    }
  }
}

pub fn misplaced(at: Size, summary: Str) -> Mistake {
  message = "{summary} is a summary, so it can't be in ON, WHERE or a key, or outside a SELECT"
  Mistake { at, message }
}

pub fn Scope.value_of_kind(self, formula: Formula, kind: Kind) -> Expr {
  claim if succeeds { is_in_scope(result, @width()) }

  typed = @value(formula)
  check_kind(formula.at, typed.kind, kind)
  typed.expr
}

// Two values that have to be of one kind.
fn Scope.alike(self, a: Formula, b: Formula) -> (Expr, Expr, Kind?) {
  claim if succeeds {
    is_in_scope(result.0, @width()) and is_in_scope(result.1, @width())
  }

  (left, right) = (@value(a), @value(b))
  if left.kind is some(kind) { check_kind(b.at, right.kind, kind) }
  (left.expr, right.expr, left.kind else right.kind)
}

fn check_kind(at: Size, found: Kind?, wanted: Kind) {
  if found is none or found == wanted { return }
  message = match wanted {
    :number => "expected a number, but this is text. To convert it, use CAST(… AS NUMBER)"
    :text => "expected text, but this is a number"
  }

  fail Mistake { at, message }
}

pub fn Scope.condition(self, formula: Formula) -> Condition {
  claim if succeeds { condition_is_in_scope(result, @width()) }

  match formula.shape {
    :opposite(a) => @condition(a).negated()
    :compare(comparison, a, b) => {
      (left, right, _) = @alike(a, b)
      :compare(comparison, left, right)
    }
    :has_form(form, a) => :has_form(form, @value(a).expr)
    :both(a, b) => :both(@condition(a), @condition(b))
    :either(a, b) => :either(@condition(a), @condition(b))
    else => fail Mistake { at: formula.at, message: "expected a condition, but this is a value" }
  }
}
