#!/bin/sh
# Tests the output and exit codes of the built program, $PROGRAM. It runs in an empty folder.
set -eu

# Runs the program, saves what it prints in the files out and err, and checks its exit code.
expect_exit() {
  expected_code=$1
  shift
  code=0
  "$PROGRAM" "$@" > out 2> err || code=$?
  if [ "$code" != "$expected_code" ]; then
    echo "$*: expected exit code $expected_code, but got $code: $(cat err)"
    exit 1
  fi
}

expect_text() {
  grep -qF -- "$2" "$1" || { echo "expected '$2' in $1, but got: $(cat "$1")"; exit 1; }
}

cat > log.csv <<'END'
time,branch,check,event,course,table,item,dish,station
2027-01-06 19:00:00,Kadıköy,41,order,mains,12,a,Çöp şiş,grill
2027-01-06 19:00:00,Kadıköy,41,order,mains,12,b,Lahmacun,oven
2027-01-06 19:06:00,Kadıköy,41,done,,,b,,
2027-01-06 19:15:00,Kadıköy,41,done,,,a,,
2027-01-06 19:16:00,Kadıköy,41,pickup,mains,,,,
END
expect_exit 0 --branch Kadıköy < log.csv
expect_text out 'Held up by Çöp şiş: the grill cost the table 9m.'
expect_text out 'Lahmacun sat 10m: 9m for other dishes, 1m for pickup.'

expect_exit 1 log.csv log.csv
expect_text err 'log.csv:2: skipped: this check already has that item'

expect_exit 2 missing
expect_text err 'no such file or folder'

# A report that can't be written mustn't look like a clean one.
if [ -w /dev/full ]; then
  code=0
  "$PROGRAM" log.csv > /dev/full 2> err || code=$?
  test "$code" = 3
  expect_text err 'the report is incomplete'
fi

expect_exit 0 --help
expect_text out usage
