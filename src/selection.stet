// SELECT: turns the statement into a query, and the query's rows into an answer.
import ./execute { Stopped }
import ./expr { Expr, is_in_scope }
import ./formula { Formula }
import ./number
import ./plan { Plan, is_faithful }
import ./query { Query }
import ./report
import ./scope { Scope }
import ./slots
import ./spelling
import ./statement { Item, Select }
import ./store { Store }
import ./tables { Table }
import ./tokens { Mistake, spell }
import ./value { Row }

pub data Selection {
  at: Size,
  query: Query = query.empty(),
  tables: List<Size> = [],    // Where the store has each source.
  labels: List<Text> = [],    // The name of each column of a joined row.
  headings: List<Text> = [],  // Any outputs after these are only for sorting.
  order: List<SortKey> = [],
  limit: Size?,
}

pub data SortKey { output: Size, is_descending: Bool }

// Whether each source has the stored bounds of the table that its rows will come from.
pub spec fn reads_from(query: Query, indexes: [Size], stored: [Table]) -> Bool {
  indexes.size == query.sources.size and every at, source in query.sources {
    stored.get(indexes[at]) is some(table)
      and table.entry.bounds == query.columns[source.start..source.end]
  }
}

pub fn check(db: Store, select: Select) -> Selection {
  claim if succeeds { reads_from(result.query, result.tables, db.tables) }

  var selection = Selection { at: select.at, limit: select.limit }, scope = scope.empty()
  for join in select.joins {
    invariant scope.fields.size == selection.query.columns.size

    index = db.find(join.table)
    entry = db.tables[index].entry
    scope.add_table(join.alias, entry.columns)
    alias = if join.alias.text == entry.name { "" } else { " AS {spell(join.alias.text)}" }
    selection.query.add_source("{spell(entry.name)}{alias}", entry.bounds)
    selection.tables.push(index)
    if join.on is some(on) { selection.query.add_filter(scope.condition(on)) }
  }

  if select.filter is some(filter) { selection.query.add_filter(scope.condition(filter)) }
  selection.labels = scope.labels()
  for item in select.items { selection.add_item(scope, item) }
  for ordering in select.order {
    output = selection.output_to_sort_by(scope, ordering.by)
    selection.order.push(SortKey { output, is_descending: ordering.is_descending })
  }

  selection
}

// A heading or a position stands for that output. Any other formula becomes one more.
fn Selection.output_to_sort_by(edit self, scope: Scope, key: Formula) -> Size {
  proved require scope.fields.size == @query.columns.size

  // Whichever value with that heading the user had in mind, the rows are sorted by it.
  claim every at, heading in @headings {
    if succeeds and key.shape is :column(none, name) and heading == name {
      @query.outputs.get(result) == @query.outputs.get(at)
    }
  }

  if key.shape is :column(none, name) and @headings.find(name) is some(output) {
    for at, heading in @headings {
      if heading == name and @query.outputs[at] != @query.outputs[output] {
        fail Mistake { at: key.at, message: "more than one selected value is called {spell(name)}" }
      }
    }

    return output
  }

  if key.shape is :constant(:number(position)) {
    if position % number.one != 0 or not 1 <= position / number.one <= @headings.size {
      fail Mistake { at: key.at, message: "no selected value has this position" }
    }

    return Size(position / number.one - 1)
  }

  @query.add_output(scope.value(key).expr)
  @query.outputs.size - 1
}

fn Selection.add_item(edit self, scope: Scope, item: Item) {
  proved require scope.fields.size == @query.columns.size

  match item {
    :all => {
      if @labels.is_empty() { fail Mistake { at: @at, message: "SELECT * needs a FROM" } }
      for at in 0..scope.fields.size { @add_output(scope, :column(at), none) }
    }
    :formula(formula, heading) => @add_output(scope, scope.value(formula).expr, heading)
  }
}

// A column's heading has no quotes, so that CSV output can be loaded again.
fn Selection.add_output(edit self, scope: Scope, expr: Expr, heading: Text?) {
  proved require is_in_scope(expr, @query.columns.size)

  spelled = spelling.of_expr(expr, @labels)
  if expr is :column(at) and spelled == spell(scope.fields[at].column.name) {
    @headings.push(heading else scope.fields[at].column.name)
  } else {
    @headings.push(heading else spelled)
  }

  @query.add_output(expr)
}

pub fn Selection.answer(self, db: Store, plan: Plan) -> List<Row> {
  proved require reads_from(@query, @tables, db.tables) and is_faithful(plan, @query)

  tables = @tables.map(index => db.rows(db.tables[index]))
  var rows = execute.run_query(@query, plan, tables) catch stopped {
    fail Mistake { at: @at, message: @describe_failure(plan, stopped) }
  }

  if not @order.is_empty() { rows.sort_with((a, b) => @sorts_before(a, b)) }
  if @limit is some(limit) { rows.truncate(limit) }
  for edit row in rows { row.truncate(@headings.size) }
  rows
}

// NULL comes last, in either direction.
fn Selection.sorts_before(self, a: Row, b: Row) -> Bool {
  for key in @order {
    match a[key.output].order(b[key.output]) {
      some(:less) => return not key.is_descending
      some(:greater) => return key.is_descending
      some(:equal) => {}
      none => if a[key.output] != b[key.output] { return b[key.output] is :null }
    }
  }

  false
}

// Says what failed in the query's own terms, and on which row.
fn Selection.describe_failure(self, plan: Plan, stopped: Stopped) -> Text {
  var held = List<Expr>(), cells = Row()
  for step in plan.steps {
    if held.size == stopped.slots.size { break }
    match step {
      :join(source) => for at in source.start..source.end {
        cells.push(stopped.slots[held.size])
        held.push(:column(at))
      }
      :compute(expr) => held.push(slots.expanded_expr(expr, held))
      :keep(_) => {}
    }
  }

  formula = match stopped.step {
    :join(_) => panic("a join can't fail")
    :keep(condition) => spelling.of_condition(slots.expanded_condition(condition, held), @labels)
    :compute(expr) => spelling.of_expr(slots.expanded_expr(expr, held), @labels)
  }

  "{stopped.fault.message} in {formula}{report.on_row(@labels, cells)}"
}
