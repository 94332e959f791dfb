// A query as it was written, which is what any plan has to agree with.
//
// A "row" here is a joined row: one row from each of the first few tables, end to end. It may stop
// short of the last table, since an ON runs before the later tables are joined, and those may be
// empty.
import ./bounds { Bounds }
import ./expr { Condition, Expr }

// A table in the FROM clause, which has the columns from `start` to `end` of a joined row.
pub data Source { label: Text, start: Size, end: Size } where start <= end

// One of the parts that AND joins in an ON or a WHERE. `width` is the number of columns that have
// been joined where it's written.
pub data Filter { condition: Condition, width: Size }

pub data Query {
  sources: List<Source> = [],
  columns: List<Bounds> = [],
  filters: List<Filter> = [],
  outputs: List<Expr> = [],
}

// Adds a condition on the tables that have been joined so far.
pub fn Query.add_filter(edit self, condition: Condition) {
  if condition is :both(a, b) {
    @add_filter(a)
    @add_filter(b)
  } else {
    @filters.push(Filter { condition, width: @columns.size })
  }
}

pub fn Query.add_source(edit self, label: Str, columns: [Bounds]) {
  start = @columns.size
  @columns.extend(columns)
  @sources.push(Source { label, start, end: @columns.size })
}
