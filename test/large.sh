#!/bin/sh
# Runs each command on a million rows, plans the deepest formulas, and reads vast exponents.
set -eu

expect() {
  "$PROGRAM" sql db --csv "$1" 2> plan | tail -n +2 > out
  printf '%s\n' "$2" | diff - out
}

awk 'BEGIN {
  print "id,dist,dt,radar"
  for (i = 1; i <= 1000000; i++) printf "%d,%d.5,0.%02d,%s\n", i, i, i % 100, i % 7 ? i % 90 : "n/a"
}' > samples.csv

"$PROGRAM" init db
"$PROGRAM" sql db "create table samples (id number, dist number, dt number, radar text)" > /dev/null
"$PROGRAM" load db samples samples.csv | grep -qx 'inserted 1,000,000 rows'

expect "select id, dist / dt from samples where dt > 0 and dist / dt > 1 order by 2 desc limit 1" \
  999901,99990150
grep -q 'Guard: dt > 0' plan

# Trying every pair would take hours.
expect "select b.id, (b.dist - a.dist) / (b.dt - a.dt) from samples a join samples b on b.id = a.id + 1
  where b.dt <> a.dt and b.radar is number and cast(b.radar as number) = 10 order by 1 desc limit 1" \
  1000000,-1.010101010101

"$PROGRAM" sql db --csv "select * from samples" 2> /dev/null | wc -l | grep -qx ' *1000001'
"$PROGRAM" sql db "update samples set dt = null where dt = 0; delete from samples where radar = 'n/a'" > out
printf 'updated 10,000 rows\ndeleted 142,857 rows\n' | diff - out
expect "select 1 / dt from samples where id = 2" 50
if grep -q MAY plan; then exit 1; fi

branches=$(seq 1 490 | sed 's|.*|when id = & then dist / (id - & + 2)|')
expect "select case $branches end from samples where id = 489" 244.75
terms=$(seq 1 490 | sed 's|.*|+ dist / dt|')
expect "select 0 $terms from samples where id = 1" 73500

# Working out any of these powers of ten would take forever.
awk 'BEGIN {
  print "v"
  for (i = 1; i <= 1000000; i++) printf "%de%s999999999999999%d\n", i % 2, i % 3 ? "-" : "", i
  printf "1e-"
  for (i = 1; i <= 1000000; i++) printf "9"
  print "\n13.916666666666666"
}' > log.csv

"$PROGRAM" sql db "create table log (v text)" > /dev/null
"$PROGRAM" load db log log.csv | grep -qx 'inserted 1,000,002 rows'
expect "select cast(v as number) from log where v is number and cast(v as number) <> 0" \
  13.916666666667
"$PROGRAM" sql db "delete from log where v is not number" | grep -qx 'deleted 166,667 rows'
