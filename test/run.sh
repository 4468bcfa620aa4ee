#!/bin/sh
# Runs the built program, $PROGRAM, in an empty folder.
set -eu
export KETTLE_JOURNAL=books

"$PROGRAM" init
"$PROGRAM" add-kettle K1
"$PROGRAM" start A K1
"$PROGRAM" scan A wine | grep -q STOP
"$PROGRAM" confirm 2
"$PROGRAM" history | grep -q "user $(id -u)  confirmed step 2"
grep -q "$(cat /proc/sys/kernel/random/boot_id)" books/journal
