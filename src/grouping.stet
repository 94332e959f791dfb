// GROUP BY and HAVING. These follow a query that gives a line for each row that passes WHERE. Only
// this module knows what's in such a line. They always run as they're written.
import ./expr { Condition, Expr, Fault, columns_in, is_in_scope, value_of }
import ./group { FailedSummary, Group, outcomes, truth_in, value_in }
import ./plan { Step }
import ./slots { are_filled, first_columns, of_expr }
import ./summary { Summary }
import ./value { Row, Value }

pub data Grouping {
  width: Size,       // How many columns a joined row has.
  keys: List<Expr>,  // These and the summaries use those columns.
  summaries: List<Summary>,
  having: List<Condition> = [],  // These and the outputs use a group's slots.
  outputs: List<Expr> = [],
}

// What each of a group's slots holds. The summaries count as columns after the query's own.
pub fn Grouping.held(self) -> List<Expr> {
  @keys + List.filled_by(@summaries.size, at => Expr.column(@width + at))
}

// What the query has to give in each line: the cells that are summarized, and then the keys.
pub fn Grouping.inputs(self) -> List<Expr> {
  claim every input in result { is_in_scope(input, @width) or @keys.has(input) }

  @summarized() + @keys
}

// Takes the inputs as a plan has rewritten them, and gives the keys among them.
pub fn Grouping.keys_among(self, inputs: [Expr]) -> [Expr] { inputs.last_items(@keys.size) }

// The columns that the summaries use. A group has no need of the others.
fn Grouping.summarized(self) -> List<Expr> {
  claim every column in result { is_in_scope(column, @width) }

  used = columns_in(@summaries.map(summary => copy summary.operand))
  first_columns(@width).filter(column => column is :column(at) and used.has(at))
}

// The summaries, rewritten to read a line's cells in place of its joined row.
fn Grouping.summaries_of_cells(self) -> List<Summary> {
  claim result.size == @summaries.size and every at, summary in @summaries {
    result[at].function == summary.function and every cells: Row, row: Row {
      if are_filled(@summarized(), cells, row) {
        value_of(result[at].operand, cells) == value_of(summary.operand, row)
      }
    }
  }

  columns = @summarized()
  @summaries.map(summary => Summary {
    ..summary,
    operand: of_expr(summary.operand, columns) else panic("a column was left out"),
  })
}

// The parts that AND joins are kept apart, so that a plan can name just those that guard a step.
pub fn Grouping.add_having(edit self, condition: Condition) {
  claim identical(self, Grouping { ..old self, having: @having })

  // Splitting it changes neither the groups that pass nor those that it fails on.
  claim every slots: List<Value?> {
    earlier = passes_all(old @having, slots)
    passes_all(@having, slots) == if earlier == true { truth_in(condition, slots) } else { earlier }
  }

  if condition is :both(a, b) {
    @add_having(a)
    @add_having(b)
  } else {
    @having.push(condition)
  }
}

spec fn key_of(grouping: Grouping, line: [Value]) -> [Value] {
  start = line.size - grouping.keys.size
  if start >= 0 { line[start..] } else { [] }
}

spec fn cells_of(grouping: Grouping, line: [Value]) -> [Value] {
  end = line.size - grouping.keys.size
  if end >= 0 { line[..end] } else { line }
}

// The cells of the lines that have this key, in order.
spec fn cells_with(grouping: Grouping, key: [Value], lines: [Row]) -> [List<Value>] {
  lines.filter(line => key_of(grouping, line) == key).map(line => cells_of(grouping, line))
}

// The groups' keys, in the order of their first rows.
spec fn keys_in(grouping: Grouping, lines: [Row]) -> [List<Value>] {
  last = lines.last() else return if grouping.keys.size == 0 { [[]] } else { [] }
  earlier = keys_in(grouping, lines[..lines.size - 1])
  key = key_of(grouping, last)
  if earlier.has(key) { earlier } else { earlier + [key] }
}

// Each row is in exactly one group, and there's no group without a row unless there are no keys.
pub proof fn no_row_is_lost(grouping: Grouping, lines: [Row]) {
  claim every line in lines {
    keys_in(grouping, lines).count_of(key_of(grouping, line)) == 1
  }

  claim every key in keys_in(grouping, lines) {
    grouping.keys.size == 0 or any line in lines { key_of(grouping, line) == key }
  }
}

fn Grouping.split(self, take lines: List<Row>) -> Map<Row, List<Row>> {
  claim result.keys() == keys_in(self, old lines)
  claim every key: Row {
    (result.get(key) else []) == cells_with(self, key, old lines)
  }

  var groups = Map<Row, List<Row>>()
  if @keys.is_empty() { groups[[]] = [] }
  for at, line in take lines {
    invariant groups.keys() == keys_in(self, (old lines)[..at])
    invariant every key: Row {
      (groups.get(key) else []) == cells_with(self, key, (old lines)[..at])
    }

    var cells = line
    key_start = cells.size - @keys.size
    edit members = groups.get_or_insert(cells[key_start..], [])
    cells.truncate(key_start)
    members.push(cells)
  }

  groups
}

// Whether a group passes each part of HAVING in turn, or none if one that it reaches fails.
pub spec fn passes_all(having: [Condition], slots: [Value?]) -> Bool? {
  first = having.find_where(condition => truth_in(condition, slots) != true) else return true
  truth_in(having[first], slots)
}

pub spec fn fails_on(grouping: Grouping, slots: [Value?]) -> Bool {
  passed = passes_all(grouping.having, slots) else return true
  passed and any output in grouping.outputs { value_in(output, slots) is none }
}

// Once HAVING has excluded a group, nothing that's written after that guard can fail on it.
pub proof fn guards_hold(grouping: Grouping, slots: [Value?], guard: Size) {
  require guard < grouping.having.size, truth_in(grouping.having[guard], slots) == false
  require every i in 0..guard { truth_in(grouping.having[i], slots) == true }
  claim not fails_on(grouping, slots) and lines_for(grouping, slots).size == 0
}

spec fn lines_for(grouping: Grouping, slots: [Value?]) -> [List<Value>] {
  if passes_all(grouping.having, slots) != true { return [] }
  [grouping.outputs.map(output => value_in(output, slots) else :null)]
}

spec fn slots_of(grouping: Grouping, key: [Value], lines: [Row]) -> [Value?] {
  outcomes(key, grouping.summaries_of_cells(), cells_with(grouping, key, lines))
}

// What failed, on the group's slots. If that was the formula inside a summary, `line` is the first
// of the group's lines that it failed on.
pub data FailedGroup { fault: Fault, step: Step, key: Row, line: Row? = none }

// Takes the query's lines, and gives the outputs of each group that passes HAVING.
pub fn Grouping.answer(self, take lines: List<Row>) -> List<Row> {
  claim fails
    == any key in keys_in(self, old lines) { fails_on(self, slots_of(self, key, old lines)) }

  claim if succeeds {
    result
      == keys_in(self, old lines).flat_map(key => lines_for(self, slots_of(self, key, old lines)))
  }

  summaries = @summaries_of_cells()
  var results = List<Row>()
  for key, members in @split(lines) {
    var one = group.of(key, summaries, members)
    outputs = @line_for(edit one) catch FailedSummary { slot, failure } {
      line = failure.row.map(cells => cells + key)
      fail FailedGroup { fault: failure.fault, step: :compute(:column(slot)), key, line }
    }

    if outputs is some(values) { results.push(values) }
  }

  results
}

fn Grouping.line_for(self, edit one: Group) -> Row? {
  claim fails == fails_on(self, (old one).slots())
  claim if succeeds {
    lines_for(self, (old one).slots()) == if result is some(line) { [line] } else { [] }
  }

  spec slots = one.slots()
  for at, condition in @having {
    invariant one.slots() == slots and every i in 0..at { truth_in(@having[i], slots) == true }

    has_passed = one.passes(condition) catch Fault(fault) {
      fail FailedGroup { fault, step: :keep(condition), key: copy one.key }
    }

    if not has_passed { return none }
  }

  var line = Row()
  for at, output in @outputs {
    invariant one.slots() == slots and line.size == at
    invariant every i in 0..at { value_in(@outputs[i], slots) == line[i] }

    line.push(one.evaluate(output) catch Fault(fault) {
      fail FailedGroup { fault, step: :compute(output), key: copy one.key }
    })
  }

  line
}
