// SELECT: turns the statement into a query, and the query's rows into an answer.
import ./execute { Stopped }
import ./expr { Expr, is_in_scope }
import ./formula { Formula }
import ./grouping { FailedGroup, Grouping }
import ./number
import ./origin
import ./plan { Plan, Step, is_faithful }
import ./query { Query, are_stored }
import ./report
import ./scope { Scope }
import ./slots
import ./spelling
import ./statement { Item, Select }
import ./store { Store }
import ./summary_effect { Count }
import ./tables { Table }
import ./tokens { Mistake, spell }
import ./value { Row }

pub data Selection {
  at: Size,
  query: Query = query.empty(),
  tables: List<Size> = [],  // Where the store has each source.
  labels: List<Text> = [],  // The name of each column of a joined row, and then of each summary.
  outputs: List<Output> = [],
  headings: List<Text> = [],   // Any outputs after these are only for sorting.
  grouping: Grouping? = none,  // With one, it's what gives the outputs, from the query's lines.
  most_rows: Count = 0,        // The most that a group could have.
  order: List<SortKey> = [],
  limit: Size?,
}

pub data Output { at: Size, expr: Expr }

pub data SortKey { output: Size, is_descending: Bool }

// Whether each source has the stored bounds of the table that its rows will come from.
pub spec fn reads_from(query: Query, indexes: [Size], stored: [Table]) -> Bool {
  indexes.size == query.sources.size and every at, source in query.sources {
    stored.get(indexes[at]) is some(table)
      and table.entry.bounds == query.columns[source.start..source.end]
  }
}

spec fn are_in_scope(outputs: [Output], scope: Scope) -> Bool {
  every output in outputs { is_in_scope(output.expr, scope.width()) }
}

pub fn check(db: Store, select: Select) -> Selection {
  claim if succeeds { reads_from(result.query, result.tables, db.tables) }

  var selection = Selection { at: select.at, limit: select.limit }, scope = scope.empty()
  for join in select.joins {
    invariant scope.fields.size == selection.query.columns.size and scope.summaries.is_empty()

    index = db.find(join.table)
    entry = db.tables[index].entry
    scope.add_table(join.alias, entry.columns)
    alias = if join.alias.text == entry.name { "" } else { " AS {spell(join.alias.text)}" }
    selection.query.add_source("{spell(entry.name)}{alias}", entry.bounds)
    selection.tables.push(index)
    if join.on is some(on) { selection.query.add_filter(scope.condition(on)) }
  }

  if select.filter is some(filter) { selection.query.add_filter(scope.condition(filter)) }
  final = scope.with_summaries_in(select.final_formulas())
  selection.labels = final.labels()
  for item in select.items {
    invariant are_in_scope(selection.outputs, final)

    selection.add_item(final, item)
  }

  keys = select.keys.map(key => selection.group_key(scope, key))
  for ordering in select.order {
    invariant are_in_scope(selection.outputs, final)

    output = selection.output_to_sort_by(final, ordering.by)
    selection.order.push(SortKey { output, is_descending: ordering.is_descending })
  }

  if keys.is_empty() and select.having is none and final.summaries.is_empty() {
    for output in selection.outputs { selection.query.add_output(output.expr) }
  } else {
    selection.add_grouping(final, keys, select.having)
    row_counts = selection.tables.map(index => db.tables[index].row_count())
    selection.most_rows = summary_effect.most_joined(row_counts)
  }

  selection
}

// A key that's a heading or a position stands for that output.
fn Selection.output_named(self, key: Formula) -> Size? {
  // Whichever value with that heading the user had in mind, the key stands for it.
  claim every at, heading in @headings {
    if succeeds and key.shape is :column(none, name) and heading == name {
      result is some(output) and @outputs.get(output)?.expr == @outputs.get(at)?.expr
    }
  }

  if key.shape is :column(none, name) and @headings.find(name) is some(output) {
    for at, heading in @headings {
      if heading == name and @outputs[at].expr != @outputs[output].expr {
        fail Mistake { at: key.at, message: "more than one selected value is called {spell(name)}" }
      }
    }

    return output
  }

  if key.shape is :constant(:number(position)) {
    if position % number.one != 0 or not 1 <= position / number.one <= @headings.size {
      fail Mistake { at: key.at, message: "no selected value has this position" }
    }

    return Size(position / number.one - 1)
  }

  none
}

// A formula that names no output becomes one more.
fn Selection.output_to_sort_by(edit self, scope: Scope, key: Formula) -> Size {
  // Whichever value with that heading the user had in mind, the rows are sorted by it.
  claim every at, heading in @headings {
    if succeeds and key.shape is :column(none, name) and heading == name {
      @outputs.get(result)?.expr == @outputs.get(at)?.expr
    }
  }

  if @output_named(key) is some(output) { return output }
  @outputs.push(Output { at: key.at, expr: scope.value(key).expr })
  @outputs.size - 1
}

fn Selection.group_key(self, of_rows: Scope, key: Formula) -> Expr {
  proved require of_rows.summaries.is_empty()
  claim if succeeds { is_in_scope(result, of_rows.fields.size) }

  output = @output_named(key) else return of_rows.value(key).expr
  expr = @outputs[output].expr
  columns = slots.first_columns(of_rows.fields.size)
  if slots.of_expr(expr, columns) is none {
    fail scope.misplaced(key.at, @labels[slots.missing_column([expr], columns)])
  }

  expr
}

fn Selection.add_item(edit self, scope: Scope, item: Item) {
  match item {
    :all => {
      if scope.fields.is_empty() { fail Mistake { at: @at, message: "SELECT * needs a FROM" } }
      for at in 0..scope.fields.size {
        @add_output(scope, Output { at: @at, expr: :column(at) }, none)
      }
    }
    :formula(formula, heading) => {
      @add_output(scope, Output { at: formula.at, expr: scope.value(formula).expr }, heading)
    }
  }
}

// A column's heading has no quotes, so that CSV output can be loaded again.
fn Selection.add_output(edit self, scope: Scope, output: Output, heading: Text?) {
  spelled = spelling.of_expr(output.expr, @labels)
  if output.expr is :column(at)
      and scope.fields.get(at) is some(field)
      and spelled == spell(field.column.name) {
    @headings.push(heading else field.column.name)
  } else {
    @headings.push(heading else spelled)
  }

  @outputs.push(output)
}

fn Selection.add_grouping(edit self, scope: Scope, keys: [Expr], having: Formula?) {
  proved require every key in keys { is_in_scope(key, @query.columns.size) }

  var grouping = Grouping {
    width: @query.columns.size,
    keys: copy keys,
    summaries: scope.summaries,
  }

  for input in grouping.inputs() { @query.add_output(input) }

  held = grouping.held()
  for Output { at, expr } in @outputs {
    grouping.outputs.push(slots.of_expr(expr, held) else fail @ungrouped(at, [expr], held))
  }

  if having is some(formula) {
    condition = scope.condition(formula)
    grouping.add_having(
      slots.of_condition(condition, held)
        else fail @ungrouped(formula.at, condition.operands(), held)
    )
  }

  @grouping = grouping
}

fn Selection.ungrouped(self, at: Size, exprs: [Expr], held: [Expr]) -> Mistake {
  column = @labels[slots.missing_column(exprs, held)]
  Mistake { at, message: "{column} has to be inside a summary, or inside a whole key of GROUP BY" }
}

// How many rows the query can stop after. Sorting and groups need every row.
pub fn Selection.stops_after(self) -> Size? {
  if @order.is_empty() and @grouping is none { @limit } else { none }
}

pub fn Selection.answer(self, db: Store, plan: Plan) -> List<Row> {
  proved require reads_from(@query, @tables, db.tables) and is_faithful(plan, @query)

  var rows = @run_query(db, plan)
  if @grouping is some(grouping) {
    rows = grouping.answer(rows) catch failed {
      fail Mistake { at: @at, message: @describe_group_failure(db, plan, grouping, failed) }
    }
  }

  if not @order.is_empty() { rows.sort_with((a, b) => @sorts_before(a, b)) }
  if @limit is some(limit) { rows.truncate(limit) }
  for edit row in rows { row.truncate(@headings.size) }
  rows
}

fn Selection.run_query(self, db: Store, plan: Plan) -> List<Row> {
  proved require reads_from(@query, @tables, db.tables) and is_faithful(plan, @query)

  tables = @read(db)
  execute.run_query(@query, plan, tables, @stops_after()) catch stopped {
    fail Mistake { at: @at, message: @describe_failure(plan, stopped) }
  }
}

fn Selection.read(self, db: Store) -> List<List<Row>> {
  proved require reads_from(@query, @tables, db.tables)
  claim if succeeds { are_stored(@query, result) }

  @tables.map(index => db.rows(db.tables[index]))
}

// NULL comes last, in either direction.
fn Selection.sorts_before(self, a: Row, b: Row) -> Bool {
  for key in @order {
    match a[key.output].order(b[key.output]) {
      some(:less) => return not key.is_descending
      some(:greater) => return key.is_descending
      some(:equal) => {}
      none => if a[key.output] != b[key.output] { return b[key.output] is :null }
    }
  }

  false
}

// Says what failed in the query's own terms, and on which row.
fn Selection.describe_failure(self, plan: Plan, stopped: Stopped) -> Text {
  place = report.on_row(@labels, origin.of_failure(stopped, plan))
  "{stopped.fault.message} in {@spell_step(stopped.step, origin.held_by(plan))}{place}"
}

fn Selection.describe_group_failure(
  self,
  db: Store,
  plan: Plan,
  grouping: Grouping,
  failed: FailedGroup,
) -> Text {
  proved require reads_from(@query, @tables, db.tables) and is_faithful(plan, @query)

  place = match failed.line {
    // Any row that gives the same line would fail too, so this was the first of them.
    some(line) => report.on_row(@labels, origin.of_line(line, @query, plan, @read(db)))
    none => report.in_group(grouping.keys.map(key => spelling.of_expr(key, @labels)), failed.key)
  }

  "{failed.fault.message} in {@spell_step(failed.step, grouping.held())}{place}"
}

fn Selection.spell_step(self, step: Step, held: [Expr]) -> Text {
  match step {
    :join(_) => panic("a join can't fail")
    :keep(condition) => spelling.of_condition(slots.expanded_condition(condition, held), @labels)
    :compute(expr) => spelling.of_expr(slots.expanded_expr(expr, held), @labels)
  }
}
