// Rewrites a formula on a query's columns as one on a plan's slots. That's where sharing happens:
// any part that a slot already holds is read from there.
import ./expr { Condition, Expr, condition_is_in_scope, is_in_scope, truth_of, value_of }
import ./value { Row, Value }

// Whether each slot has the value that the expression it's meant to hold has on this row.
pub spec fn are_filled(held: [Expr], slots: [Value], row: [Value]) -> Bool {
  held.size == slots.size and every i in 0..held.size { value_of(held[i], row) == slots[i] }
}

pub spec fn has_column(held: [Expr], at: Size) -> Bool { held.has(:column(at)) }

// Whether the slots hold each of the first few columns, and nothing that needs a later one.
pub spec fn hold_columns(held: [Expr], width: Size) -> Bool {
  (every at in 0..width { has_column(held, at) })
    and every expr in held { is_in_scope(expr, width) }
}

// Slots that hold the first few columns, in order.
pub fn first_columns(width: Size) -> List<Expr> {
  claim hold_columns(result, width)

  List.filled_by(width, at => Expr.column(at))
}

// Returns none if it needs a column that no slot has yet.
pub fn of_expr(expr: Expr, held: [Expr]) -> Expr? {
  claim every slots: Row, row: Row {
    if result is some(rewritten) and are_filled(held, slots, row) {
      value_of(rewritten, slots) == value_of(expr, row)
    }
  }

  claim every width: Size {
    if hold_columns(held, width) { (result is not none) == is_in_scope(expr, width) }
  }

  if held.find(expr) is some(slot) { return :column(slot) }
  prove if expr is :column(at) { not has_column(held, at) }
  match expr {
    :constant(_) => expr
    :column(_) => none
    :unary(operator, a) => :unary(operator, try of_expr(a, held))
    :binary(operator, a, b) => :binary(operator, try of_expr(a, held), try of_expr(b, held))
    :choice(when, a, b) => {
      :choice(try of_condition(when, held), try of_expr(a, held), try of_expr(b, held))
    }
    :fallback(a, b) => :fallback(try of_expr(a, held), try of_expr(b, held))
  }
}

pub fn of_condition(condition: Condition, held: [Expr]) -> Condition? {
  claim every slots: Row, row: Row {
    if result is some(rewritten) and are_filled(held, slots, row) {
      truth_of(rewritten, slots) == truth_of(condition, row)
    }
  }

  claim every width: Size {
    if hold_columns(held, width) {
      (result is not none) == condition_is_in_scope(condition, width)
    }
  }

  match condition {
    :compare(comparison, a, b) => :compare(comparison, try of_expr(a, held), try of_expr(b, held))
    :has_form(form, a) => :has_form(form, try of_expr(a, held))
    :both(a, b) => :both(try of_condition(a, held), try of_condition(b, held))
    :either(a, b) => :either(try of_condition(a, held), try of_condition(b, held))
  }
}

// The first column that keeps these expressions from being rewritten.
pub fn missing_column(exprs: [Expr], held: [Expr]) -> Size {
  stuck = exprs.first_where(expr => of_expr(expr, held) is none) else panic("a column is missing")
  if stuck is :column(at) { at } else { missing_column(stuck.parts(), held) }
}

// Turns a formula on slots back into one on the query's columns.
pub fn expanded_expr(expr: Expr, held: [Expr]) -> Expr {
  claim every slots: Row, row: Row {
    if are_filled(held, slots, row) { value_of(result, row) == value_of(expr, slots) }
  }

  match expr {
    :constant(_) => expr
    :column(slot) => held[slot]
    :unary(operator, a) => :unary(operator, expanded_expr(a, held))
    :binary(operator, a, b) => :binary(operator, expanded_expr(a, held), expanded_expr(b, held))
    :choice(when, a, b) => {
      :choice(expanded_condition(when, held), expanded_expr(a, held), expanded_expr(b, held))
    }
    :fallback(a, b) => :fallback(expanded_expr(a, held), expanded_expr(b, held))
  }
}

pub fn expanded_condition(condition: Condition, held: [Expr]) -> Condition {
  claim every slots: Row, row: Row {
    if are_filled(held, slots, row) { truth_of(result, row) == truth_of(condition, slots) }
  }

  match condition {
    :compare(comparison, a, b) =>
      :compare(comparison, expanded_expr(a, held), expanded_expr(b, held))
    :has_form(form, a) => :has_form(form, expanded_expr(a, held))
    :both(a, b) => :both(expanded_condition(a, held), expanded_condition(b, held))
    :either(a, b) => :either(expanded_condition(a, held), expanded_condition(b, held))
  }
}
