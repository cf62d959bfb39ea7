#!/bin/sh
# Tests the output and exit codes of the built program, $PROGRAM. It runs in an empty folder.
set -eu

cat > outage <<END
broadcast length 20s
channel news deadline 3s
quality 360p cost 500ms
worker oslo
crash oslo from 5.9s until 11s
END

"$PROGRAM" outage > out
grep -F '360p (basic): 8 of 10 published' out
grep -F '0:04-0:06  GAP: sent to oslo; oslo went silent' out
"$PROGRAM" - < outage | diff out -

code=0
"$PROGRAM" missing 2> err || code=$?
test "$code" = 2
grep -F 'no such file or folder' err

code=0
"$PROGRAM" outage --speed 2 2> err || code=$?
test "$code" = 2

if [ -w /dev/full ]; then
  code=0
  "$PROGRAM" outage > /dev/full 2> err || code=$?
  test "$code" = 3
  grep -F 'the output is incomplete' err
fi
