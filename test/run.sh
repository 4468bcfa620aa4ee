#!/bin/sh
# Tries the built program, $PROGRAM, against the real kernel: its ids, its locks and SIGKILL.
set -eu
export KETTLE_JOURNAL=books

"$PROGRAM" init
"$PROGRAM" add-kettle K1
"$PROGRAM" start A K1
"$PROGRAM" scan A wine > out
grep -q STOP out
"$PROGRAM" confirm 2
"$PROGRAM" history > out
grep -q "user $(id -u)  confirmed step 2" out
grep -q "$(cat /proc/sys/kernel/random/boot_id)" books/journal

# Four stations share the journal, and are killed as they work. Every pour that a cook was told of
# has to be in the trace, and no lock may be left behind.
stations=
for cook in 1 2 3 4; do
  seq 5000 | sed "s/.*/L$cook-&\nOK/" > "scans$cook"
  : > "told$cook"
  "$PROGRAM" station A < "scans$cook" > "told$cook" &
  stations="$stations $!"
done
for _ in $(seq 300); do
  [ "$(cat told? | wc -l)" -lt 400 ] || break
  sleep 0.1
done
kill -KILL $stations
wait

sed -n 's/^step [0-9]*: pour lot \(.*\) into batch A$/\1/p' told? | sort > told
"$PROGRAM" trace batch A | sed -n 's/^  lot \(.*\): NOT APPROVED$/\1/p' | sort > traced
test -s told
test -z "$(comm -23 told traced)"
"$PROGRAM" add-kettle K2

# Supervisors are known by the kernel's user id.
"$PROGRAM" appoint "$(($(id -u) + 1))"
"$PROGRAM" dismiss "$(id -u)"
code=0
"$PROGRAM" approve wine --certificate none 2> err || code=$?
test "$code" = 1
grep -q "isn't a supervisor" err
