// A query as it was written, which is what any plan has to agree with.
//
// A "row" here is a joined row: one row from each of the first few tables, end to end. It may stop
// short of the last table, since an ON runs before the later tables are joined, and those may be
// empty.
import ./bounds { Bounds }
import ./expr { Condition, Expr, truth_of, value_of }
import ./value { Row, Value }

// A table in the FROM clause, which has the columns from `start` to `end` of a joined row.
pub data Source { label: Text, start: Size, end: Size } where start < end

// One of the parts that AND joins in an ON or a WHERE. `width` is the number of columns that have
// been joined where it's written.
pub data Filter { condition: Condition, width: Size }

pub type Query {
  pub readonly sources: List<Source> = [],
  pub readonly columns: List<Bounds> = [],
  pub readonly filters: List<Filter> = [],
  pub outputs: List<Expr> = [],
}
  claim are_end_to_end(@sources) and @columns.size == width_of(@sources, @sources.size)
  claim every source in @sources { source.end <= @columns.size }

pub fn empty() -> Query { Query {} }

// How many columns the first few tables have.
pub spec fn width_of(sources: [Source], count: Int) -> Int {
  if sources.get(count - 1) is some(last) { last.end } else { 0 }
}

pub spec fn are_end_to_end(sources: [Source]) -> Bool {
  every at, source in sources { width_of(sources, at) == source.start }
}

// Whether there's a table for each source, with rows of its width.
pub spec fn fit(tables: [List<Row>], sources: [Source]) -> Bool {
  are_end_to_end(sources) and tables.size == sources.size and every at, source in sources {
    every cells in tables[at] { cells.size == source.end - source.start }
  }
}

pub spec fn is_stored(query: Query, row: [Value]) -> Bool {
  row.size <= query.columns.size and every i in 0..row.size { query.columns[i].has(row[i]) }
}

pub spec fn passes_first(query: Query, count: Int, row: [Value]) -> Bool {
  every i, filter in query.filters {
    if i < count { truth_of(filter.condition, row) == true }
  }
}

// Whether the answer has a line for this row.
pub spec fn is_selected(query: Query, row: [Value]) -> Bool {
  row.size == query.columns.size and passes_first(query, query.filters.size, row)
}

// Whether running the query as it's written fails on this row. A formula only runs if its tables
// have been joined, and every filter that's written before it has passed.
pub spec fn fails_as_written(query: Query, row: [Value]) -> Bool {
  filter_fails = any i, filter in query.filters {
    filter.width <= row.size
      and passes_first(query, i, row)
      and truth_of(filter.condition, row) is none
  }

  filter_fails
    or (is_selected(query, row) and any output in query.outputs { value_of(output, row) is none })
}

// Adds a condition on the tables that have been joined so far.
pub fn Query.add_filter(edit self, condition: Condition) {
  claim @sources == old @sources and @columns == old @columns and @outputs == old @outputs

  if condition is :both(a, b) {
    @add_filter(a)
    @add_filter(b)
  } else {
    @filters.push(Filter { condition, width: @columns.size })
  }
}

pub fn Query.add_source(edit self, label: Str, columns: [Bounds]) {
  start = @columns.size
  @columns.extend(columns)
  @sources.push(Source { label, start, end: @columns.size })
}
