import ./helpers { cell, read }
import ./scope
import ./tables { Column }
import ./tokens { Name }

// The group's key k is 7, and its column 0 is 0 and 2. low is its MIN, and bad is its MAX(1 / x).
// Returns the formula's value, and how many summaries were worked out.
fn on_group(text: Str) -> (Text, Int) {
  var slots = scope.empty()
  columns = ["k", "low", "bad"].map(name => Column { name, kind: :number })
  slots.add_table(Name { at: 0, text: "g" }, columns)
  summaries = [
    Summary { function: :min, operand: :column(0) },
    Summary {
      function: :max,
      operand: :binary(:arithmetic(:divide), :constant(cell("1")), :column(0)),
    },
  ]
  rows: List<Row> = [[cell("0")], [cell("2")]]
  key = [cell("7")]
  var group = of(key, summaries, rows)
  expr = slots.value(read(text)).expr
  shown = group.evaluate(expr).literal() catch e {
    match e {
      FailedSummary(failed) => "slot {failed.slot} failed"
      Fault(fault) => "{fault.message}"
    }
  }

  (shown, group.worked_out.count(known => known is not none))
}

test on_group {
  "k + 1"                                  => ("8", 0)
  "k + low + low"                          => ("7", 1)
  "k / low"                                => ("division by zero", 1)
  "bad + low"                              => ("slot 2 failed", 0)
  "coalesce(k, low, bad)"                  => ("7", 0)
  "case when low > 0 then bad else k end"  => ("7", 1)
  "case when low = 0 then bad end"         => ("slot 2 failed", 1)
  "case when k < 0 and bad > 0 then 1 end" => ("NULL", 0)
  "case when k > 0 or bad > 0 then 1 end"  => ("1", 0)
}
