// Finds the guards that a join's equalities imply. With `a.hz > 0 AND a.hz = b.hz`, a division by
// b.hz is only known to be safe once two rows have been paired, which is too late for it to be a
// key. But `b.hz > 0` can run on b alone, and drops no row of the answer.
import ./bounds { Bounds }
import ./expr { Comparison, Condition, Expr, columns_in, condition_is_in_scope, truth_of }
import ./facts { Facts, hold }
import ./guards { Guard }
import ./number { Number }
import ./query { Query, is_selected, is_stored, stands_for }
import ./value { Row, Value }

// Returns the query with the implied guards that its filters need, or none if they need none. Each
// filter is taken to run where it's written.
pub fn with_guards(query: Query) -> Query? {
  claim if result is some(guarded) { stands_for(guarded, query) }

  found = guards_for(query)
  if found.is_empty() { return none }
  var guarded = copy query
  for guard in found { guarded.add_filter(guard.condition) }

  guarded
}

// What's known at a point between two filters.
data Knowledge {
  known: Facts,
  alone: Facts,                // What's known of each table's rows without pairing them.
  equated: Set<Size> = Set(),  // The columns that have been found equal to another table's.
}

spec fn are_in_scope(found: [Guard], width: Int) -> Bool {
  every guard in found { condition_is_in_scope(guard.condition, width) }
}

spec fn all_pass(found: [Guard], row: [Value]) -> Bool {
  every guard in found { truth_of(guard.condition, row) == true }
}

fn guards_for(query: Query) -> List<Guard> {
  claim are_in_scope(result, query.columns.size)

  // They drop no row that the query selects, and fail on none.
  claim every row: Row {
    if is_stored(query, row) and is_selected(query, row) { all_pass(result, row) }
  }

  if not query.filters.any(filter => joins_columns(query, filter.condition)) { return [] }
  stored = facts.of_columns(query, 0, query.columns.size)
  var knowledge = Knowledge { known: stored, alone: stored }, found = List<Guard>()
  for filter in query.filters {
    invariant every row: Row {
      if is_stored(query, row) and is_selected(query, row) {
        hold(knowledge.known, row) and all_pass(found, row)
      }
    }

    condition = filter.condition
    start = query.sources.first_where(source => source.end == filter.width)?.start else 0

    // This fails just where the condition does, and has its operands as parts.
    whole = Expr.choice(condition, :constant(:null), :constant(:null))
    found.append(knowledge.guard(whole, start, query.columns.size))

    knowledge.known.add_all(knowledge.known.test(condition).if_passed)
    if joins_columns(query, condition) {
      knowledge.equated.add_all(columns_in(condition.operands()))
    } else if uses_one_table(query, condition) {
      knowledge.alone.add_all(knowledge.alone.test(condition).if_passed)
    }
  }

  found
}

fn uses_one_table(query: Query, condition: Condition) -> Bool {
  used = columns_in(condition.operands())
  query.sources.any(source => used.all(at => source.start <= at < source.end))
}

fn joins_columns(query: Query, condition: Condition) -> Bool {
  condition is :compare(comparison, :column(_), :column(_))
    and comparison == (Comparison { equal: true })
    and not uses_one_table(query, condition)
}

// Guards each part of an expression that's safe here, and that could run before the rows are paired
// if it were safe there too. The table that was joined last has the columns from `start` on.
fn Knowledge.guard(edit self, expr: Expr, start: Size, width: Size) -> List<Guard> {
  claim identical(@known, old @known) and are_in_scope(result, width)
  claim every row: Row {
    if hold(@known, row) and row.size == width { all_pass(result, row) }
  }

  if not @alone.outlook(expr).may_fail { return [] }
  used = columns_in([expr])
  is_on_one_side = used.all(at => at < start) or used.all(at => at >= start)
  columns = used.keys().filter(at => at < width and @equated.has(at))
  if is_on_one_side
      and not @known.outlook(expr).may_fail
      and @enough_for(expr, columns) is some(enough) {
    @alone = guards.facts_behind(enough, @alone)
    return enough
  }

  var found = List<Guard>()
  for part in expr.parts() { found.append(@guard(part, start, width)) }
  found
}

// Guards on these columns that make an expression safe. They keep each column within the range that
// it's known to have, and so drop as many rows as the user's own guard would.
fn Knowledge.enough_for(self, expr: Expr, columns: [Size]) -> List<Guard>? {
  claim every width: Int {
    if result is some(enough) and (every at in columns { at < width }) {
      are_in_scope(enough, width)
    }
  }

  claim every row: Row {
    if result is some(enough) and hold(@known, row) { all_pass(enough, row) }
  }

  candidates = columns.flat_map(at => guards_on(at, @known.outlook(:column(at)).bounds))
  guards.fewest(candidates, tried => {
    behind = guards.facts_behind(tried, @alone)
    not behind.outlook(expr).may_fail and columns.all(at => ends(behind, at) == ends(@known, at))
  })
}

fn ends(known: Facts, column: Size) -> (Number, Number) {
  numbers = known.outlook(:column(column)).bounds.numbers
  (numbers.low, numbers.high)
}

// Guards that every value within the bounds passes. Where two say the same, the plainer comes
// later.
fn guards_on(at: Size, limits: Bounds) -> List<Guard> {
  claim every width: Int {
    if at < width { are_in_scope(result, width) }
  }

  claim every row: Row {
    if facts.is_bounded(:column(at), limits, row) { all_pass(result, row) }
  }

  // With no numbers at all, no rows are paired, so the join is quick as it is.
  numbers = limits.numbers
  if limits.has_null or limits.has_text() or numbers.is_empty() { return [] }
  column = Expr.column(at)
  var found: List<Condition> = [
    :compare(Comparison { equal: true }, :unary(:round(numbers.places), column), column),
    :compare(Comparison { equal: true, greater: true }, column, :constant(:number(numbers.low))),
    :compare(Comparison { less: true, equal: true }, column, :constant(:number(numbers.high))),
  ]

  if not numbers.has(0) {
    sides = Comparison { less: numbers.low < 0, greater: numbers.high > 0 }
    found.push(:compare(sides, column, :constant(:number(0))))
  }

  found.map(condition => Guard { condition, has_passed: true })
}
