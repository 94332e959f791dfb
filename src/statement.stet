// Parses a script, which is a list of statements with semicolons between them.
import ./formula { Formula }
import ./tokens { Name, Tokens }
import ./value { Kind }

pub type Statement =
  | create(table: Name, columns: List<(Name, Kind)>)
  | drop(table: Name)
  | describe(table: Name?)
  | insert(table: Name, rows: List<List<Formula>>)
  | update(table: Name, assignments: List<(Name, Formula)>, filter: Formula?)
  | delete(table: Name, filter: Formula?)
  | select(Select)
  | explain(Select)

pub data Select {
  at: Size,
  items: List<Item>,
  joins: List<Join>,
  filter: Formula?,
  keys: List<Formula>,
  having: Formula?,
  order: List<Ordering>,
  limit: Size?,
}

pub data Ordering { by: Formula, is_descending: Bool }

pub type Item = all | formula(Formula, heading: Text?)

// A table in the FROM clause. Its alias is its own name unless it's given another.
pub data Join { table: Name, alias: Name, on: Formula? = none }

// The formulas that may have summaries in them.
pub fn Select.final_formulas(self) -> List<Formula> {
  selected =
    @items.filter_map(item => if item is :formula(formula, _) { copy formula } else { none })
  having: List<Formula> = if @having is some(condition) { [condition] } else { [] }
  selected + having + @order.map(ordering => ordering.by)
}

pub fn Statement.writes(self) -> Bool {
  match self {
    :create(_, _) | :drop(_) | :insert(_, _) | :update(_, _, _) | :delete(_, _) => true
    :describe(_) | :select(_) | :explain(_) => false
  }
}

// Whether it reads or changes the rows or the bounds of a table that's already there.
pub fn Statement.uses_table(self, table: Str) -> Bool {
  match self {
    :create(_, _) | :drop(_) => false
    :describe(name) => name is none or name?.text == table
    :insert(name, _) | :update(name, _, _) | :delete(name, _) => name.text == table
    :select(select) | :explain(select) => select.joins.any(join => join.table.text == table)
  }
}

pub fn parse_script(script: Str) -> List<Statement> {
  var input = tokens.split(script), statements = List<Statement>()
  while input.peek() is not :end {
    if input.eat(";") { continue }
    statements.push(parse_statement(edit input))
    if input.peek() is not :end { input.need(";") }
  }

  statements
}

fn parse_statement(edit input: Tokens) -> Statement {
  if input.eat("create") {
    input.need("table")
    table = input.name()
    input.need("(")
    columns = parse_list(edit input, (edit rest) => (rest.name(), parse_kind(edit rest)))
    input.need(")")
    :create(table, columns)
  } else if input.eat("drop") {
    input.need("table")
    :drop(input.name())
  } else if input.eat("describe") {
    :describe(if input.peek() is :name(_) { input.name() } else { none })
  } else if input.eat("insert") {
    input.need("into")
    table = input.name()
    input.need("values")
    :insert(table, parse_list(edit input, (edit rest) => parse_row(edit rest)))
  } else if input.eat("update") {
    table = input.name()
    input.need("set")
    assignments = parse_list(edit input, (edit rest) => parse_assignment(edit rest))
    :update(table, assignments, parse_where(edit input))
  } else if input.eat("delete") {
    input.need("from")
    table = input.name()
    :delete(table, parse_where(edit input))
  } else if input.eat("explain") {
    :explain(parse_select(edit input))
  } else if input.peek() is :keyword("select") {
    :select(parse_select(edit input))
  } else {
    fail input.expected("a statement")
  }
}

// One or more items, with commas between them.
fn parse_list<T: Owned>(
  edit input: Tokens,
  parse_one: fn(edit Tokens) -> T fails tokens.Mistake,
) -> List<T> {
  var items: List<T> = [parse_one(edit input)]
  while input.eat(",") { items.push(parse_one(edit input)) }
  items
}

fn parse_kind(edit input: Tokens) -> Kind {
  if input.eat("number") { return :number }
  if input.eat("text") { return :text }
  fail input.expected("NUMBER or TEXT")
}

fn parse_row(edit input: Tokens) -> List<Formula> {
  input.need("(")
  cells = parse_list(edit input, (edit rest) => formula.parse(edit rest))
  input.need(")")
  cells
}

fn parse_assignment(edit input: Tokens) -> (Name, Formula) {
  column = input.name()
  input.need("=")
  (column, formula.parse(edit input))
}

fn parse_select(edit input: Tokens) -> Select {
  at = input.at()
  input.need("select")
  items = parse_list(edit input, (edit rest) => parse_item(edit rest))
  joins: List<Join> = if input.eat("from") { parse_joins(edit input) } else { [] }
  filter = parse_where(edit input)
  var keys = List<Formula>(), order = List<Ordering>()
  if input.eat("group") {
    input.need("by")
    keys = parse_list(edit input, (edit rest) => parse_key(edit rest, "groups"))
  }

  having: Formula? = if input.eat("having") { formula.parse(edit input) } else { none }
  if input.eat("order") {
    input.need("by")
    order = parse_list(edit input, (edit rest) => parse_ordering(edit rest))
  }

  limit: Size? = if input.eat("limit") { input.whole_number() } else { none }
  Select { at, items, joins, filter, keys, having, order, limit }
}

fn parse_key(edit input: Tokens, verb: Str) -> Formula {
  // The shape alone can't tell 'a' from COALESCE('a').
  starts_with_text = input.peek_inside() is :text(_)
  key = formula.parse(edit input)
  if starts_with_text and key.shape is :constant(_) {
    message = "a text in single quotes {verb} nothing. A name takes double quotes or none"
    fail tokens.Mistake { at: key.at, message }
  }

  key
}

fn parse_ordering(edit input: Tokens) -> Ordering {
  key = parse_key(edit input, "sorts")
  is_descending = not input.eat("asc") and input.eat("desc")
  Ordering { by: key, is_descending }
}

fn parse_item(edit input: Tokens) -> Item {
  if input.eat("*") { return :all }
  selected = formula.parse(edit input)
  :formula(selected, if input.eat("as") { input.name().text } else { none })
}

fn parse_joins(edit input: Tokens) -> List<Join> {
  var joins: List<Join> = [parse_table(edit input)]
  loop {
    if input.eat(",") {
      joins.push(parse_table(edit input))
    } else if input.eat("cross") {
      input.need("join")
      joins.push(parse_table(edit input))
    } else if input.eat("inner") or input.peek() is :keyword("join") {
      input.need("join")
      join = parse_table(edit input)
      input.need("on")
      joins.push(Join { ..join, on: formula.parse(edit input) })
    } else {
      return joins
    }
  }
}

fn parse_table(edit input: Tokens) -> Join {
  table = input.name()
  Join {
    table,
    alias: if input.eat("as") or input.peek() is :name(_) { input.name() } else { table },
  }
}

fn parse_where(edit input: Tokens) -> Formula? {
  if input.eat("where") { formula.parse(edit input) } else { none }
}
