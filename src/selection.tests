import system { FakeDisk }
import ./session { Printout, Settings }

// The rows that a script prints, as lines of CSV, or none if it's refused.
fn lines_from(script: Str) -> List<Text>? {
  store.init("db")
  var db = store.open("db", :write), printout = Printout {}
  {
    for each_statement in statement.parse_script(script) {
      session.run(edit db, each_statement, Settings { csv: true, as_written: false }, edit printout)
    }
  } catch Mistake(_) {
    return none
  }

  [:text(printed)] = printout.stdout else panic("a script has one query")
  printed.lines()[1..].map(line => "{line}")
}

test "however a column's name is quoted, ORDER BY sorts by that column or is refused" (name: Text)
    with Fs, Disk, FileInfo, FileControl = FakeDisk.new() {
  quote = each("\"", "'")
  quoted = quote + name.replace(quote, quote + quote) + quote
  keys = each("X", "(X)", "((X)) asc", "0 + 0, X", "X, 1").replace("X", quoted)
  column = spell(name)
  answer = lines_from("""
    create table t ({column} number); insert into t values (14), (20.1), (9);
    select {column} as "{"_".repeat(name.size + 1)}" from t order by {keys}
    """)
  if answer is some(lines) { expect lines == ["9", "14", "20.1"] } else { expect quote == "'" }
}
