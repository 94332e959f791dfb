// Parses a script, which is a list of statements with semicolons between them.
import ./formula { Formula }
import ./tokens { Name, Tokens }
import ./value { Kind }

pub type Statement =
  | create(table: Name, columns: List<(Name, Kind)>)
  | drop(table: Name)
  | describe(table: Name?)
  | insert(table: Name, rows: List<List<Formula>>)

pub fn Statement.writes(self) -> Bool {
  match self {
    :create(_, _) | :drop(_) | :insert(_, _) => true
    :describe(_) => false
  }
}

pub fn parse_script(script: Str) -> List<Statement> {
  var input = tokens.split(script), statements = List<Statement>()
  while input.peek() is not :end {
    if input.eat(";") { continue }
    statements.push(parse_statement(edit input))
    if input.peek() is not :end { input.need(";") }
  }

  statements
}

fn parse_statement(edit input: Tokens) -> Statement {
  if input.eat("create") {
    input.need("table")
    table = input.name()
    input.need("(")
    columns = parse_list(edit input, (edit rest) => (rest.name(), parse_kind(edit rest)))
    input.need(")")
    :create(table, columns)
  } else if input.eat("drop") {
    input.need("table")
    :drop(input.name())
  } else if input.eat("describe") {
    :describe(if input.peek() is :name(_) { input.name() } else { none })
  } else if input.eat("insert") {
    input.need("into")
    table = input.name()
    input.need("values")
    :insert(table, parse_list(edit input, (edit rest) => parse_row(edit rest)))
  } else {
    fail input.expected("a statement")
  }
}

// One or more items, with commas between them.
fn parse_list<T: Owned>(
  edit input: Tokens,
  parse_item: fn(edit Tokens) -> T fails tokens.Mistake,
) -> List<T> {
  var items: List<T> = [parse_item(edit input)]
  while input.eat(",") { items.push(parse_item(edit input)) }
  items
}

fn parse_kind(edit input: Tokens) -> Kind {
  if input.eat("number") { return :number }
  if input.eat("text") { return :text }
  fail input.expected("NUMBER or TEXT")
}

fn parse_row(edit input: Tokens) -> List<Formula> {
  input.need("(")
  cells = parse_list(edit input, (edit rest) => formula.parse(edit rest))
  input.need(")")
  cells
}
