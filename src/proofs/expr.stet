part of expr

pub spec fn differ_only(a: [Value], b: [Value], from: Int, to: Int) -> Bool {
  every i in 0..max(a.size, b.size) { from <= i < to or (i < min(a.size, b.size) and a[i] == b[i]) }
}

// An expression gives the same on two rows that only differ in columns that it doesn't use.
pub proof fn same_value(expr: Expr, a: [Value], b: [Value], from: Int, to: Int) {
  require avoids(expr, from, to), differ_only(a, b, from, to)
  claim value_of(expr, a) == value_of(expr, b)

  match expr {
    :constant(_) | :column(_) => {}
    :unary(_, x) => same_value(x, a, b, from, to)
    :binary(_, x, y) | :fallback(x, y) => {
      same_value(x, a, b, from, to)
      same_value(y, a, b, from, to)
    }
    :choice(when, x, y) => {
      same_truth(when, a, b, from, to)
      same_value(x, a, b, from, to)
      same_value(y, a, b, from, to)
    }
  }
}

pub proof fn same_truth(condition: Condition, a: [Value], b: [Value], from: Int, to: Int) {
  require condition_avoids(condition, from, to), differ_only(a, b, from, to)
  claim truth_of(condition, a) == truth_of(condition, b)

  match condition {
    :compare(_, x, y) => {
      // Each side gives the same on both rows.
      same_value(x, a, b, from, to)
      same_value(y, a, b, from, to)
    }
    :has_form(_, x) => same_value(x, a, b, from, to)
    :both(x, y) | :either(x, y) => {
      same_truth(x, a, b, from, to)
      same_truth(y, a, b, from, to)
    }
  }
}

pub proof fn stays_in_scope(expr: Expr, width: Int, wider: Int) {
  require is_in_scope(expr, width), width <= wider
  claim is_in_scope(expr, wider)

  match expr {
    :constant(_) | :column(_) => {}
    :unary(_, a) => stays_in_scope(a, width, wider)
    :binary(_, a, b) | :fallback(a, b) => {
      stays_in_scope(a, width, wider)
      stays_in_scope(b, width, wider)
    }
    :choice(when, a, b) => {
      condition_stays_in_scope(when, width, wider)
      stays_in_scope(a, width, wider)
      stays_in_scope(b, width, wider)
    }
  }
}

pub proof fn condition_stays_in_scope(condition: Condition, width: Int, wider: Int) {
  require condition_is_in_scope(condition, width), width <= wider
  claim condition_is_in_scope(condition, wider)

  match condition {
    :compare(_, a, b) => {
      stays_in_scope(a, width, wider)
      stays_in_scope(b, width, wider)
    }
    :has_form(_, a) => stays_in_scope(a, width, wider)
    :both(a, b) | :either(a, b) => {
      condition_stays_in_scope(a, width, wider)
      condition_stays_in_scope(b, width, wider)
    }
  }
}
