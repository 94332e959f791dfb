// Checks a SELECT's names and types, and turns it into a query with its groups and sort keys.
import ./expr { Expr, is_in_scope }
import ./formula { Formula }
import ./grouping { Grouping }
import ./number
import ./query { Query }
import ./scope { Scope }
import ./slots
import ./sorting { SortKey }
import ./spelling
import ./statement { Item, Select }
import ./store { Store }
import ./summary_effect { Count }
import ./tables { Table }
import ./tokens { Mistake, spell }

pub data Selection {
  at: Size,
  query: Query = query.empty(),
  tables: List<Size> = [],  // Where the store has each source.
  labels: List<Text> = [],  // The name of each column of a joined row, and then of each summary.
  outputs: List<Output> = [],
  headings: List<Text> = [],   // Any outputs after these are only for sorting.
  grouping: Grouping? = none,  // With one, it's what gives the outputs, from the query's lines.
  most_rows: Count = 0,        // The most that a group could have.
  order: List<SortKey> = [],
  limit: Size?,
}

pub data Output { at: Size, expr: Expr }

// Whether each source has the stored bounds of the table that its rows will come from.
pub spec fn reads_from(query: Query, indexes: [Size], stored: [Table]) -> Bool {
  indexes.size == query.sources.size and every at, source in query.sources {
    stored.get(indexes[at]) is some(table)
      and table.entry.bounds == query.columns[source.start..source.end]
  }
}

spec fn are_in_scope(outputs: [Output], scope: Scope) -> Bool {
  every output in outputs { is_in_scope(output.expr, scope.width()) }
}

pub fn check(db: Store, select: Select) -> Selection {
  claim if succeeds { reads_from(result.query, result.tables, db.tables) }

  var selection = Selection { at: select.at, limit: select.limit }, scope = scope.empty()
  for join in select.joins {
    invariant scope.fields.size == selection.query.columns.size and scope.summaries.is_empty()

    index = db.find(join.table)
    entry = db.tables[index].entry
    scope.add_table(join.alias, entry.columns)
    alias = if join.alias.text == entry.name { "" } else { " AS {spell(join.alias.text)}" }
    selection.query.add_source("{spell(entry.name)}{alias}", entry.bounds)
    selection.tables.push(index)
    if join.on is some(on) { selection.query.add_filter(scope.condition(on)) }
  }

  if select.filter is some(filter) { selection.query.add_filter(scope.condition(filter)) }
  final = scope.with_summaries_in(select.final_formulas())
  selection.labels = final.labels()
  for item in select.items {
    invariant are_in_scope(selection.outputs, final)

    selection.add_item(final, item)
  }

  keys = select.keys.map(key => selection.group_key(scope, key))
  for ordering in select.order {
    invariant are_in_scope(selection.outputs, final)

    output = selection.output_to_sort_by(final, ordering.by)
    selection.order.push(SortKey { output, is_descending: ordering.is_descending })
  }

  if keys.is_empty() and select.having is none and final.summaries.is_empty() {
    for output in selection.outputs { selection.query.add_output(output.expr) }
  } else {
    selection.add_grouping(final, keys, select.having)
    row_counts = selection.tables.map(index => db.tables[index].row_count())
    selection.most_rows = summary_effect.most_joined(row_counts)
  }

  selection
}

// A key that's a heading or a position stands for that output.
fn Selection.output_named(self, key: Formula) -> Size? {
  // Whichever value with that heading the user had in mind, the key stands for it.
  claim every at, heading in @headings {
    if succeeds and key.shape is :column(none, name) and heading == name {
      result is some(output) and @outputs.get(output)?.expr == @outputs.get(at)?.expr
    }
  }

  if key.shape is :column(none, name) and @headings.find(name) is some(output) {
    for at, heading in @headings {
      if heading == name and @outputs[at].expr != @outputs[output].expr {
        fail Mistake { at: key.at, message: "more than one selected value is called {spell(name)}" }
      }
    }

    return output
  }

  if key.shape is :constant(:number(position)) {
    if position % number.one != 0 or not 1 <= position / number.one <= @headings.size {
      fail Mistake { at: key.at, message: "no selected value has this position" }
    }

    return Size(position / number.one - 1)
  }

  none
}

// A formula that names no output becomes one more.
fn Selection.output_to_sort_by(edit self, scope: Scope, key: Formula) -> Size {
  // Whichever value with that heading the user had in mind, the rows are sorted by it.
  claim every at, heading in @headings {
    if succeeds and key.shape is :column(none, name) and heading == name {
      @outputs.get(result)?.expr == @outputs.get(at)?.expr
    }
  }

  if @output_named(key) is some(output) { return output }
  @outputs.push(Output { at: key.at, expr: scope.value(key).expr })
  @outputs.size - 1
}

fn Selection.group_key(self, of_rows: Scope, key: Formula) -> Expr {
  proved require of_rows.summaries.is_empty()
  claim if succeeds { is_in_scope(result, of_rows.fields.size) }

  output = @output_named(key) else return of_rows.value(key).expr
  expr = @outputs[output].expr
  columns = slots.first_columns(of_rows.fields.size)
  if slots.of_expr(expr, columns) is none {
    fail scope.misplaced(key.at, @labels[slots.missing_column([expr], columns)])
  }

  expr
}

fn Selection.add_item(edit self, scope: Scope, item: Item) {
  match item {
    :all => {
      if scope.fields.is_empty() { fail Mistake { at: @at, message: "SELECT * needs a FROM" } }
      for at in 0..scope.fields.size {
        @add_output(scope, Output { at: @at, expr: :column(at) }, none)
      }
    }
    :formula(formula, heading) => {
      @add_output(scope, Output { at: formula.at, expr: scope.value(formula).expr }, heading)
    }
  }
}

// A column's heading has no quotes, so that CSV output can be loaded again.
fn Selection.add_output(edit self, scope: Scope, output: Output, heading: Text?) {
  spelled = spelling.of_expr(output.expr, @labels)
  if output.expr is :column(at)
      and scope.fields.get(at) is some(field)
      and spelled == spell(field.column.name) {
    @headings.push(heading else field.column.name)
  } else {
    @headings.push(heading else spelled)
  }

  @outputs.push(output)
}

fn Selection.add_grouping(edit self, scope: Scope, keys: [Expr], having: Formula?) {
  proved require every key in keys { is_in_scope(key, @query.columns.size) }

  var grouping = Grouping {
    width: @query.columns.size,
    keys: copy keys,
    summaries: scope.summaries,
  }

  for input in grouping.inputs() { @query.add_output(input) }

  held = grouping.held()
  for Output { at, expr } in @outputs {
    grouping.outputs.push(slots.of_expr(expr, held) else fail @ungrouped(at, [expr], held))
  }

  if having is some(formula) {
    condition = scope.condition(formula)
    grouping.add_having(
      slots.of_condition(condition, held)
        else fail @ungrouped(formula.at, condition.operands(), held)
    )
  }

  @grouping = grouping
}

fn Selection.ungrouped(self, at: Size, exprs: [Expr], held: [Expr]) -> Mistake {
  column = @labels[slots.missing_column(exprs, held)]
  Mistake { at, message: "{column} has to be inside a summary, or inside a whole key of GROUP BY" }
}

// How many rows the query can stop after. Sorting and groups need every row.
pub fn Selection.stops_after(self) -> Size? {
  if @order.is_empty() and @grouping is none { @limit } else { none }
}
