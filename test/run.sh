#!/bin/sh
# Runs the built program, $PROGRAM, on real files.
set -eu

"$PROGRAM" init db
"$PROGRAM" sql db "create table t (n number)" > /dev/null

# Twenty writers at once lose none of each other's rows or bounds.
writers=
for n in $(seq 1 20); do
  "$PROGRAM" sql db "insert into t values ($n)" > /dev/null &
  writers="$writers $!"
done
for writer in $writers; do wait "$writer"; done

"$PROGRAM" sql db "describe t" > out
diff - out <<'END'
t:  20 rows
  n  NUMBER  1 to 20 in steps of 1
END
