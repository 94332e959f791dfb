part of group

// A group's slots as an ordinary row. What a summary that would fail has there doesn't matter,
// since no formula gets past it.
pub spec fn as_row(key: [Value], summaries: [Summary], rows: [Row]) -> [Value] {
  key + summaries.map(summary => exact_answer(summary.function, operands(summary, rows)) else :null)
}

spec fn agree(slots: [Value?], cells: [Value]) -> Bool {
  slots.size == cells.size and every at, slot in slots { slot is none or slot == cells[at] }
}

// A formula that succeeds on a group gives the same on that row.
pub proof fn same_value(expr: Expr, slots: [Value?], cells: [Value]) {
  require agree(slots, cells)
  claim if value_in(expr, slots) is some(value) { value_of(expr, cells) == value }

  match expr {
    :constant(_) | :column(_) => {}
    :unary(_, a) => same_value(a, slots, cells)
    :binary(_, a, b) | :fallback(a, b) => {
      same_value(a, slots, cells)
      same_value(b, slots, cells)
    }
    :choice(when, a, b) => {
      same_truth(when, slots, cells)
      same_value(a, slots, cells)
      same_value(b, slots, cells)
    }
  }
}

pub proof fn same_truth(condition: Condition, slots: [Value?], cells: [Value]) {
  require agree(slots, cells)
  claim if truth_in(condition, slots) is some(truth) { truth_of(condition, cells) == truth }

  match condition {
    :compare(_, a, b) => {
      // Each side gives the same on the group and on the row.
      same_value(a, slots, cells)
      same_value(b, slots, cells)
    }
    :has_form(_, a) => same_value(a, slots, cells)
    :both(a, b) | :either(a, b) => {
      same_truth(a, slots, cells)
      same_truth(b, slots, cells)
    }
  }
}
