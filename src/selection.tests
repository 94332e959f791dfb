import random
import system { FakeDisk }
import ./helpers { query_on, random_joins, random_value, read }
import ./optimize
import ./session { Output, Settings }

// The ways that one formula can stand in another, at X.
const surroundings: List<Text> = ["-(X)", "abs(X)", "2 - (X)", "2 / (X)", "(X) * 2"]

test "a failure's formula reads back as one of the query's, whatever was shared" (seed: u32) {
  var rng = random.new(seed)
  joins = random_joins(edit rng)
  value = random_value(edit rng, joins.size, 2)
  shared = each(surroundings).replace("X", value)
  failing = "1 / 0 + {each(surroundings).replace("X", shared)}"
  (query, scope) = query_on(joins, [shared, failing])
  selection = Selection { at: 0, query, labels: scope.labels(), limit: none }
  plan = optimize.plan_for(query)
  _ = execute.run(plan, joins.map(join => join.rows)) catch stopped {
    (message, _) = selection.describe_failure(plan, stopped).cut_text(", on the row with ")
    named = read(message.trim_prefix("{stopped.fault.message} in "))
    if stopped.step is :keep(_) {
      expect query.filters.any(filter => filter.condition == scope.condition(named))
    } else {
      expect query.outputs.has(scope.value(named).expr)
    }
  }
}

// The rows that a script prints, as lines of CSV, or none if it's refused.
fn lines_from(script: Str) -> List<Text>? {
  store.init("db")
  var db = store.open("db", :write), output = Output {}
  {
    for each_statement in statement.parse_script(script) {
      session.run(edit db, each_statement, Settings { csv: true, as_written: false }, edit output)
    }
  } catch Mistake(_) {
    return none
  }

  [:text(printed)] = output.stdout else panic("a script has one query")
  printed.lines()[1..].map(line => "{line}")
}

test "however a column's name is quoted, ORDER BY sorts by that column or is refused" (name: Text)
    with Fs, Disk, FileInfo, FileControl = FakeDisk.new() {
  quote = each("\"", "'")
  quoted = quote + name.replace(quote, quote + quote) + quote
  keys = each("X", "(X)", "((X)) asc", "0 + 0, X", "X, 1").replace("X", quoted)
  column = spell(name)
  answer = lines_from("""
    create table t ({column} number); insert into t values (14), (20.1), (9);
    select {column} as "{"_".repeat(name.size + 1)}" from t order by {keys}
    """)
  if answer is some(lines) { expect lines == ["9", "14", "20.1"] } else { expect quote == "'" }
}
