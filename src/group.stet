// Formulas on one group. A column in them means one of the group's slots, which are its keys and
// then its summaries. A summary may fail, so it's only worked out when a formula reaches it.
part proofs/group

import ./expr { Condition, Expr, Fault, truth_of, value_of }
import ./summary { Summary, exact_answer, operands, outcome }
import ./value { Row, Value }

// What each slot would give if it were reached, or none if it would fail.
pub spec fn outcomes(key: [Value], summaries: [Summary], rows: [Row]) -> [Value?] {
  key.map(value => some(value)) + summaries.map(summary => outcome(summary, rows))
}

// What an expression gives on a group, from left to right and stopping early, or none if it fails.
pub spec fn value_in(expr: Expr, slots: [Value?]) -> Value? {
  match expr {
    :constant(value) => value
    :column(at) => if at < slots.size { slots[at] } else { :null }
    :unary(operator, a) => {
      operand = try value_in(a, slots)
      operator.apply(operand) catch _ { return none }
    }
    :binary(operator, a, b) => {
      left = try value_in(a, slots)
      right = try value_in(b, slots)
      operator.apply(left, right) catch _ { return none }
    }
    :choice(when, a, b) => if try truth_in(when, slots) {
      value_in(a, slots)
    } else {
      value_in(b, slots)
    }
    :fallback(a, b) => {
      first = try value_in(a, slots)
      if first is :null { value_in(b, slots) } else { first }
    }
  }
}

pub spec fn truth_in(condition: Condition, slots: [Value?]) -> Bool? {
  match condition {
    :compare(comparison, a, b) => comparison.passes(try value_in(a, slots), try value_in(b, slots))
    :has_form(form, a) => form.passes(try value_in(a, slots))
    :both(a, b) => if try truth_in(a, slots) { truth_in(b, slots) } else { false }
    :either(a, b) => if try truth_in(a, slots) { true } else { truth_in(b, slots) }
  }
}

pub type Group {
  pub readonly key: [Value],
  summaries: [Summary],
  rows: [Row],
  worked_out: List<Value?>,  // Each summary's value, once it has been reached.
}
  claim @worked_out.size == @summaries.size
  claim every at, known in @worked_out { known is none or known == outcome(@summaries[at], @rows) }

pub spec fn Group.slots(self) -> [Value?] { outcomes(@key, @summaries, @rows) }

pub fn of(key: [Value], summaries: [Summary], rows: [Row]) -> Group {
  claim result.slots() == outcomes(key, summaries, rows)

  Group { key, summaries, rows, worked_out: List.filled(summaries.size, none) }
}

pub data FailedSummary { slot: Size, failure: summary.Failure }

fn Group.slot(edit self, slot: Size) -> Value {
  claim @slots() == (old self).slots() and slot < @slots().size
  claim if succeeds { @slots()[slot] == result } else { @slots()[slot] is none }

  if slot < @key.size { return @key[slot] }
  at = slot - @key.size
  if @worked_out[at] is some(value) { return value }
  value = @summaries[at].evaluate(@rows) catch failure { fail FailedSummary { slot, failure } }
  @worked_out[at] = value
  value
}

pub fn Group.evaluate(edit self, expr: Expr) -> Value {
  claim @slots() == (old self).slots()
  claim if succeeds { value_in(expr, @slots()) == result } else { value_in(expr, @slots()) is none }

  match expr {
    :constant(value) => value
    :column(at) => @slot(at)
    :unary(operator, a) => operator.apply(@evaluate(a))
    :binary(operator, a, b) => operator.apply(@evaluate(a), @evaluate(b))
    :choice(when, a, b) => if @passes(when) { @evaluate(a) } else { @evaluate(b) }
    :fallback(a, b) => {
      first = @evaluate(a)
      if first is :null { @evaluate(b) } else { first }
    }
  }
}

pub fn Group.passes(edit self, condition: Condition) -> Bool {
  claim @slots() == (old self).slots()
  claim if succeeds {
    truth_in(condition, @slots()) == result
  } else {
    truth_in(condition, @slots()) is none
  }

  match condition {
    :compare(comparison, a, b) => comparison.passes(@evaluate(a), @evaluate(b))
    :has_form(form, a) => form.passes(@evaluate(a))
    :both(a, b) => @passes(a) and @passes(b)
    :either(a, b) => @passes(a) or @passes(b)
  }
}
