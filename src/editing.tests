import system { FakeDisk }
import ./session { Printout, Settings }
import ./statement

with Fs, Disk, FileInfo, FileControl = FakeDisk.new()

type Small = Int where 0 <= it <= 5
type Action = insert(Small) | raise(from: Small) | delete(Small) | commit | abandon
type Actions = List<Action> where it.size <= 24

fn run(edit db: Store, script: Str) {
  var printout = Printout {}
  session.run(
    edit db,
    statement.parse_script(script)[0],
    Settings { csv: false, as_written: false },
    edit printout,
  )
}

// Reading the rows also checks them against the stored bounds.
test "a table agrees with a plain list, however its changes are grouped into commits" (
  actions: Actions,
) {
  store.init("db")
  var db = store.open("db", :write), model = List<Int>(), saved = List<Int>()
  run(edit db, "create table t (n number)")
  for action in [Action.commit] + actions + [:commit] {
    match action {
      :insert(n) => {
        run(edit db, "insert into t values ({n})")
        model.push(n)
      }
      :raise(from) => {
        run(edit db, "update t set n = n + 1 where n >= {from}")
        model = model.map(n => if n >= from { n + 1 } else { n })
      }
      :delete(gone) => {
        run(edit db, "delete from t where n = {gone}")
        model.retain(n => n != gone)
      }
      :commit => {
        db.commit()
        db = store.open("db", :write)
        saved = model
      }
      :abandon => {
        _ = take db
        db = store.open("db", :write)
        model = saved
      }
    }

    expect db.rows(db.tables[0]).map(row => row[0].literal()) == model.map(n => "{n}")
  }

  expect Fs.files.size == 1 + db.tables[0].entry.segments.size
}
