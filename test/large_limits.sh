#!/bin/sh
# Takes the first rows of joins of a million rows. Trying every pair would take hours.
set -eu

expect() {
  for flag in "" --as-written; do
    "$PROGRAM" sql db --csv $flag "$1" 2> plan > all
    tail -n +2 all | tr '\n' ' ' > out
    printf '%s ' "$2" | diff - out
  done
}

# The last reading is bad.
awk 'BEGIN {
  print "id,t,radar"
  for (i = 1; i <= 1000000; i++) printf "%d,%d.%02d,%s\n", i, i / 100, i % 100, i < 1000000 ? i % 90 : "n/a"
}' > samples.csv

"$PROGRAM" init db
"$PROGRAM" sql db "create table samples (id number, t number, radar text)" > /dev/null
"$PROGRAM" load db samples samples.csv | grep -qx 'inserted 1,000,000 rows'

pairs="select a.id, b.id from samples a join samples b"
expect "$pairs on abs(a.t - b.t) < 0.02 limit 5" "1,1 1,2 2,1 2,2 2,3"
expect "$pairs on cast(b.radar as number) = 89 limit 2" "1,89 1,179"

# It doesn't look for one more row than it needs.
expect "$pairs on a.id + b.id = 3 limit 2" "1,2 2,1"

# A join by key stays quick, whether its rows come late or never reach the limit.
expect "$pairs on b.id = a.id where a.id + b.id > 1999990 limit 2" "999996,999996 999997,999997"
expect "$pairs on b.id = a.id where a.id + b.id > 1999998 limit 5" "1000000,1000000"

# So does one that keeps few of the joined table's rows.
expect "$pairs on b.id < 3 where a.id + b.id > 1000000 limit 2" "999999,2 1000000,1"
