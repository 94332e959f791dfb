// The claims say that the facts are never wrong. These tests show that they find the guards that
// people write.
import ./helpers { read }
import ./scope { Scope }
import ./tables { Column }
import ./tokens { Name }

// The columns d, t and u run from -50 to 50 in hundredths, or are NULL. raw is 0 to 99, or a word.
fn outlook_of(text: Str, guard: Str) -> Outlook {
  var scope = scope.empty(), stored = none_yet()
  columns = ["d", "t", "u"].map(name => Column { name, kind: :number })
  scope.add_table(Name { at: 0, text: "m" }, columns + [Column { name: "raw", kind: :text }])
  numbers = Range { low: -50 * number.one, high: 50 * number.one, places: 2, has_zero: true }
  for at in 0..3 { stored.add(:column(at), Bounds { has_null: true, numbers }) }
  numerals = Range { low: 0, high: 99 * number.one, places: 0, has_zero: true }
  stored.add(:column(3), Bounds { numerals, has_words: true })

  passed = stored.test(scope.condition(read(guard))).if_passed
  stored.along_with(passed).outlook(scope.value(read(text)).expr)
}

fn is_safe(text: Str, guard: Str) -> Bool { not outlook_of(text, guard).may_fail }

test is_safe {
  "d / t", "t > 0"                                       => true
  "d / t", "0 <> t"                                      => true
  "d / t", "t >= 0"                                      => false
  "d / t", "u > 0"                                       => false
  "d / t", "t > u and u >= 0"                            => false
  "d / t", "u >= 0 and t > u"                            => true
  "d / t", "t < 0 or t > 1"                              => true
  "d / t", "t > 0 or u > 0"                              => false
  "d / t", "not t between -1 and 1"                      => true
  "d / t", "abs(t) > 0.5"                                => true
  "d / (t * t)", "t <> 0"                                => true
  "d / (t - u)", "u < t"                                 => true
  "d / (t - u)", "t >= u"                                => false
  "d / (t + u)", "t + u <> 0"                            => true
  "d / nullif(t, 0)", "1 = 1"                            => true
  "d / coalesce(nullif(t, 0), 0)", "1 = 1"               => false
  "case when t = 0 then null else d / t end", "1 = 1"    => true
  "case when t = 0 or u = 0 then 0 else d / t / u end", "1 = 1" => true
  "case when t = 0 and u = 0 then 0 else d / t end", "1 = 1" => false
  "case when t <= abs(u) then 0 else d / t end", "1 = 1" => false
  "case when t <= abs(u) then 0 else d / t end", "u is not null" => true
  "sqrt(d)", "d >= 0"                                    => true
  "sqrt(d * t)", "d >= 0"                                => false
  "sqrt(d * d + (t - u) * (t - u))", "1 = 1"             => true
  "cast(raw as number)", "raw is number"                 => true
  "cast(raw as number)", "raw <> 'n/a'"                  => false
  "1 / cast(raw as number)", "raw is number"             => false
  "1 / cast(raw as number)", "raw is number and cast(raw as number) > 0" => true
  "d * 10000000000000", "1 = 1"                          => false
  "d * 10000000000000", "d between 0 and 9"              => true
}

test "bounds pass through guards, arithmetic and branches" {
  expect outlook_of("t", "t > 1").bounds.describe() == "1.01 to 50 in steps of 0.01"
  expect outlook_of("d / t", "t > 0 and d >= 0").bounds.describe() == "0 to 5000"
  expect outlook_of("case when t > 0 then t end", "t <= 2").bounds.describe()
    == "0.01 to 2 in steps of 0.01, or NULL"
}
