#!/bin/sh
# Tests the output and exit codes of the built program, $PROGRAM. It runs in an empty folder.
set -eu

# Runs a command, saves what it prints in the files out and err, and checks its exit code.
expect_exit() {
  expected_code=$1
  shift
  code=0
  "$@" > out 2> err || code=$?
  if [ "$code" != "$expected_code" ]; then
    echo "$*: expected exit code $expected_code, but got $code: $(cat err)"
    exit 1
  fi
}

expect_text() {
  grep -qF -- "$2" "$1" || { echo "expected '$2' in $1, but got: $(cat "$1")"; exit 1; }
}

printf 'site,max_length,hookups\nA1,30,water\n' > sites.csv
cat > bookings.csv <<END
id,site,arrive,depart,vehicle_length,hookups,guaranteed
R1,A1,2027-06-11,2027-06-13,20,water,no
R2,A1,2027-06-14,2027-06-16,20,water,no
END

expect_exit 0 "$PROGRAM" sites.csv bookings.csv --today 2027-06-10
expect_text out '2027-06-13  A1'
expect_text err 'no column named guest'

# A warning that can't be written costs neither the report nor its exit code.
expect_exit 0 sh -c '"$PROGRAM" sites.csv bookings.csv --today 2027-06-10 2>&-'
expect_text out '2027-06-13  A1'

expect_exit 1 "$PROGRAM" bookings.csv sites.csv --today 2027-06-10
expect_text err 'no column named max_length'

expect_exit 2 "$PROGRAM" sites.csv missing --today 2027-06-10
expect_text err 'no such file or folder'

# Output can be lost to a full disk, or because there's nowhere to write it.
if [ -e /dev/full ]; then
  expect_exit 3 sh -c '"$PROGRAM" sites.csv bookings.csv --today 2027-06-10 > /dev/full'
  expect_text err 'the output is incomplete'
fi

expect_exit 3 sh -c '"$PROGRAM" sites.csv bookings.csv --today 2027-06-10 >&-'
expect_text err 'the output is incomplete'

expect_exit 0 "$PROGRAM" --help
expect_text out usage
