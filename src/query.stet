// A query as it was written, which is what any plan has to agree with.
//
// A "row" here is a joined row: one row from each of the first few tables, end to end. It may stop
// short of the last table, since an ON runs before the later tables are joined, and those may be
// empty.
import ./bounds { Bounds, is_within }
import ./expr {
  Condition, Expr, any_fails, condition_is_in_scope, is_in_scope, stays_in_scope, truth_of,
  values_of,
}
import ./outcome { Outcome, failure, giving, in_turn }
import ./value { Row, Value }

// A table in the FROM clause, which has the columns from `start` to `end` of a joined row.
pub data Source { label: Text, start: Size, end: Size } where start < end

// What the slots that it fills hold, once it's joined.
pub fn Source.columns(self) -> List<Expr> {
  List.filled_by(@end - @start, at => Expr.column(@start + at))
}

// One of the parts that AND joins in an ON or a WHERE. `width` is the number of columns that have
// been joined where it's written.
pub data Filter { condition: Condition, width: Size }

pub type Query {
  pub readonly sources: List<Source> = [],
  pub readonly columns: List<Bounds> = [],
  pub readonly filters: List<Filter> = [],
  pub readonly outputs: List<Expr> = [],
}
  claim are_end_to_end(@sources) and @columns.size == width_of(@sources, @sources.size)
  claim every source in @sources { source.end <= @columns.size }
  // The filters are in the order that they're written, and each stands between two joins.
  claim every j, later in @filters {
    every i in 0..j { @filters[i].width <= later.width }
  }
  claim every filter in @filters {
    filter.width <= @columns.size
      and every source in @sources { not source.start < filter.width < source.end }
  }
  // A formula only uses columns that have been joined.
  claim every filter in @filters { condition_is_in_scope(filter.condition, filter.width) }
  claim every output in @outputs { is_in_scope(output, @columns.size) }

pub fn empty() -> Query { Query {} }

// How many columns the first few tables have.
pub spec fn width_of(sources: [Source], count: Int) -> Int {
  if sources.get(count - 1) is some(last) { last.end } else { 0 }
}

pub spec fn are_end_to_end(sources: [Source]) -> Bool {
  every at, source in sources { width_of(sources, at) == source.start }
}

// Whether there's a table for each source, with rows of its width.
pub spec fn fit(tables: [List<Row>], sources: [Source]) -> Bool {
  are_end_to_end(sources) and tables.size == sources.size and every at, source in sources {
    every cells in tables[at] { cells.size == source.end - source.start }
  }
}

// Whether each table's rows are within the bounds that the query has for it.
pub spec fn are_stored(query: Query, tables: [List<Row>]) -> Bool {
  tables.size == query.sources.size and every at, source in query.sources {
    every cells in tables[at] { is_within(cells, query.columns[source.start..source.end]) }
  }
}

pub spec fn is_stored(query: Query, row: [Value]) -> Bool {
  row.size <= query.columns.size and every i in 0..row.size { query.columns[i].has(row[i]) }
}

pub spec fn passes_first(query: Query, count: Int, row: [Value]) -> Bool {
  every i, filter in query.filters {
    if i < count { truth_of(filter.condition, row) == true }
  }
}

pub spec fn passes_all(query: Query, row: [Value]) -> Bool {
  passes_first(query, query.filters.size, row)
}

// Whether the answer has a line for this row.
pub spec fn is_selected(query: Query, row: [Value]) -> Bool {
  row.size == query.columns.size and passes_all(query, row)
}

pub spec fn has_failing_filter(query: Query, row: [Value]) -> Bool {
  any i, filter in query.filters {
    filter.width <= row.size
      and passes_first(query, i, row)
      and truth_of(filter.condition, row) is none
  }
}

// Whether running the query as it's written fails on this row. A formula only runs if its tables
// have been joined, and every filter that's written before it has passed.
pub spec fn fails_as_written(query: Query, row: [Value]) -> Bool {
  has_failing_filter(query, row) or (is_selected(query, row) and any_fails(query.outputs, row))
}

// Whether one query has the same answer as another, and fails only where the other does.
pub spec fn stands_for(query: Query, other: Query) -> Bool {
  query.sources == other.sources
    and query.columns == other.columns
    and query.outputs == other.outputs
    and every row: Row {
      if is_stored(other, row) {
        is_selected(query, row) == is_selected(other, row)
          and if fails_as_written(query, row) { fails_as_written(other, row) }
      }
    }
}

// Whether the query fails on `row`, or on any that comes of joining these tables to it in turn.
pub spec fn fails_somewhere_as_written(query: Query, tables: [List<Row>], row: [Value]) -> Bool {
  if fails_as_written(query, row) { return true }
  next = tables.first() else return false
  any cells in next { fails_somewhere_as_written(query, tables[1..], row + cells) }
}

// A line for each way of joining these tables to `row` that passes every filter, in order.
pub spec fn answer_as_written(query: Query, tables: [List<Row>], row: [Value]) -> [List<Value>] {
  if tables.first() is some(next) {
    return next.flat_map(cells => answer_as_written(query, tables[1..], row + cells))
  }

  if is_selected(query, row) { [values_of(query.outputs, row)] } else { [] }
}

// What comes of trying those rows in order, until one fails.
pub spec fn outcome_as_written(query: Query, tables: [List<Row>], row: [Value]) -> Outcome {
  claim result.has_failed == fails_somewhere_as_written(query, tables, row)

  if fails_as_written(query, row) { return failure() }
  next = tables.first() else return giving(answer_as_written(query, tables, row))
  in_turn(next.map(cells => outcome_as_written(query, tables[1..], row + cells)))
}

// Adds a condition on the tables that have been joined so far.
pub fn Query.add_filter(edit self, condition: Condition) {
  proved require condition_is_in_scope(condition, @columns.size)
  claim @sources == old @sources and @columns == old @columns and @outputs == old @outputs

  // Splitting it at its ANDs changes neither the rows that pass nor those that it fails on.
  claim every row: Row {
    passes_all(self, row) == (passes_all(old self, row) and truth_of(condition, row) == true)
  }

  claim every row: Row {
    is_reached = @columns.size <= row.size and passes_all(old self, row)
    has_failing_filter(self, row)
      == (has_failing_filter(old self, row) or (is_reached and truth_of(condition, row) is none))
  }

  if condition is :both(a, b) {
    @add_filter(a)
    @add_filter(b)
  } else {
    @filters.push(Filter { condition, width: @columns.size })
  }
}

pub fn Query.add_source(edit self, label: Str, columns: [Bounds]) {
  start = @columns.size
  prove every output in @outputs { is_in_scope(output, start + columns.size) } by {
    stays_in_scope(output, start, start + columns.size)
  }

  @columns.extend(columns)
  @sources.push(Source { label, start, end: @columns.size })
}

pub fn Query.add_output(edit self, output: Expr) {
  proved require is_in_scope(output, @columns.size)

  @outputs.push(output)
}
