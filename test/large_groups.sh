#!/bin/sh
# Summarizes two million rows into ten groups and into a million, and plans the deepest formulas.
set -eu

expect() {
  "$PROGRAM" sql db --csv "$1" 2> plan > all
  tail -n +2 all > out
  printf '%s\n' "$2" | diff - out
}

awk 'BEGIN {
  print "id,run,pair,dist,dt"
  for (i = 0; i < 2000000; i++) printf "%d,%d,%d,%d.5,0.%02d\n", i, i % 10, i % 1000000, i % 977, i % 97
}' > samples.csv

"$PROGRAM" init db
"$PROGRAM" sql db "create table samples (id number, run number, pair number, dist number, dt number)" > /dev/null
"$PROGRAM" load db samples samples.csv | grep -qx 'inserted 2,000,000 rows'

summaries="count(*), sum(dist), avg(dist / dt), stddev(dist), min(dt), max(dt)"
expect "select run, $summaries from samples where dt > 0 group by run order by 1 desc limit 1" \
  9,197938,96698729,2619.649263343855,282.049662633238,0.01,0.96
if grep -q MAY plan; then exit 1; fi

expect "select pair, $summaries from samples where dt > 0 group by pair order by 1 desc limit 1" \
  999999,2,609,1092.289550072569,316.783837971573,0.26,0.53

expect "select pair, sum(dist) / sum(dt), stddev(dt) / sqrt(count(dt)) from samples group by pair
  having sum(dt) > 0 and count(dt) > 1 order by 1 desc limit 1" \
  999999,770.886075949367,0.135
if grep -q MAY plan; then exit 1; fi

branches=$(seq 1 490 | sed 's|.*|when min(id) = & then sum(dist + &) / count(*)|')
expect "select case $branches end from samples where id = 489 group by run" 978.5
terms=$(seq 1 245 | sed 's|.*|+ dist / dt|')
totals=$(seq 1 245 | sed 's|.*|+ count(*)|')
expect "select sum(0 $terms) $totals from samples where id = 1" 36995
