// Finds which guards a risky step depends on.
import ./expr { Condition, Expr, Fault, raises, truth_of }
import ./facts { Facts, hold }
import ./value { Row, Value }

// A condition that a row has passed, or in an ELSE or after an OR, one that it hasn't.
pub data Guard { condition: Condition, has_passed: Bool }

pub spec fn let_through(guards: [Guard], row: [Value]) -> Bool {
  every guard in guards { truth_of(guard.condition, row) == guard.has_passed }
}

// What's known behind some guards.
pub fn facts_behind(guards: [Guard], stored: Facts) -> Facts {
  claim every row: Row {
    if hold(stored, row) and let_through(guards, row) { hold(result, row) }
  }

  var known = copy stored
  for guard in guards {
    test = known.test(guard.condition)
    known.add_all(if guard.has_passed { test.if_passed } else { test.if_not })
  }

  known
}

spec fn suffice(guards: [Guard], stored: Facts, expr: Expr, fault: Fault) -> Bool {
  every row: Row {
    if hold(stored, row) and let_through(guards, row) { not raises(expr, fault, row) }
  }
}

pub fn rule_out(guards: [Guard], stored: Facts, expr: Expr, fault: Fault) -> Bool {
  claim if result { suffice(guards, stored, expr, fault) }

  not facts_behind(guards, stored).outlook(expr).risks.has(fault)
}

// Returns the guards that keep this expression's own operator from a fault, without any that it
// could do without. Returns none if even all of them may not.
pub fn needed(guards: [Guard], stored: Facts, expr: Expr, fault: Fault) -> List<Guard>? {
  // No row that's within the stored bounds and gets through just these guards has that fault.
  claim if result is some(enough) { suffice(enough, stored, expr, fault) }
  claim if result is some(enough) {
    every guard in enough { guards.has(guard) }
  }

  fewest(guards, tried => rule_out(tried, stored, expr, fault))
}

// Returns guards that are enough, without any that could be left out, or none if all of them
// aren't.
pub fn fewest(guards: [Guard], are_enough: fn([Guard]) -> Bool) -> List<Guard>? {
  claim if result is some(enough) {
    are_enough(enough) and every guard in enough { guards.has(guard) }
  }

  if are_enough([]) { return some([]) }
  if not are_enough(guards) { return none }

  // Most guards don't matter, so it tries dropping long runs of them before single ones.
  var enough = copy guards, run = guards.size
  while run > 1 {
    run = run.ceil_div(2)
    var start = 0
    while start < enough.size {
      fewer = enough[..start] + enough[min(start + run, enough.size)..]
      if are_enough(fewer) { enough = fewer } else { start += run }
    }
  }

  enough
}
