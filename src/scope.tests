import ./helpers { read }
import ./spelling

fn runs_and_cars() -> Scope {
  var scope = empty()
  id = Column { name: "id", kind: :number }
  scope.add_table(Name { at: 0, text: "r" }, [id, Column { name: "dt", kind: :number }])
  scope.add_table(Name { at: 0, text: "c" }, [id, Column { name: "raw speed", kind: :text }])
  scope
}

fn respelled(text: Str) -> Text {
  scope = runs_and_cars()
  condition = scope.condition(read(text))
  spelled = spelling.of_condition(condition, scope.labels())
  if scope.condition(read(spelled)) != condition { panic("{spelled} reads as something else") }
  spelled
}

test respelled {
  "((r.dt - 1)) - (c.id - -2) != -(-dt)"        => "dt - 1 - (c.id - -2) <> -(-dt)"
  "(dt + 1) * dt / (2 * dt) <= round(sqrt(dt))" => "(dt + 1) * dt / (2 * dt) <= ROUND(SQRT(dt), 0)"
  "cast(\"Raw Speed\" as number) is null"       => "CAST(\"raw speed\" AS NUMBER) IS NULL"
  "not (dt > 0 or not dt is number)"            => "dt <= 0 AND dt IS NUMBER"
  "not (dt is null or dt is not number)"        => "dt IS NOT NULL AND dt IS NUMBER"
  "abs(nullif(dt, 0)) < coalesce(dt, 1)"        => "ABS(NULLIF(dt, 0)) < COALESCE(dt, 1)"
  "dt not between 1 and 2 and dt = 3"           => "(dt < 1 OR dt > 2) AND dt = 3"
  "case when dt = 1 then 'a' else case when dt = 2 then 'b' end end = 'it''s'" =>
    "CASE WHEN dt = 1 THEN 'a' WHEN dt = 2 THEN 'b' END = 'it''s'"
}

fn mistake_in(text: Str) -> Text {
  _ = runs_and_cars().condition(read(text)) catch e { return "{e.at}: {e.message}" }
  "none"
}

test mistake_in {
  "id = 1"                         => "0: more than one table has a column id"
  "1 = c.dt"                       => "4: there's no column c.dt"
  "dt + 1"                         => "0: expected a condition, but this is a value"
  "(dt > 1) + 1 > 0"               => "1: expected a value, but this is a condition"
  "'a' = dt"                       => "6: expected text, but this is a number"
  "dt / '2' > 0"                   => "5: expected a number, but this is text. To convert it, use CAST(… AS NUMBER)"
  "sqrt('4') > 0"                  => "5: expected a number, but this is text. To convert it, use CAST(… AS NUMBER)"
  "coalesce(null, 'a', 1) is null" => "20: expected text, but this is a number"
  "coalesce(null, dt) > null"      => "none"
}
