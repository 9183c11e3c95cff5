#!/bin/sh
# Tests the output and exit codes of the built program, $PROGRAM.
set -e
set -u

scratch=$(mktemp -d)
trap 'rm -rf "$scratch"' EXIT
cd "$scratch"

# Runs a command, saves what it prints in the files out and err, and checks its exit code.
expect_exit() {
  expected_code=$1
  shift
  code=0
  "$@" > out 2> err || code=$?
  if [ "$code" != "$expected_code" ]; then
    echo "$*: expected exit code $expected_code, but got $code: $(cat err)"
    exit 1
  fi
}

expect_text() {
  grep -qF -- "$2" "$1" || { echo "expected '$2' in $1, but got: $(cat "$1")"; exit 1; }
}

cat > plan.json <<'END'
{
  "extensions_per_year": 15,
  "zones": { "residential": { "day": 55, "night": 45 } },
  "sites": { "Park": "residential" },
  "extensions": [
    { "name": "Visarjan", "zones": ["residential"],
      "from": "2026-09-25 22:00", "until": "2026-09-26 01:00" }
  ]
}
END
printf 'site,start,seconds,level\nPark,2026-09-25 22:00,28800,50\n' > readings.csv
expect_exit 0 "$PROGRAM" plan.json readings.csv
expect_text out '2026-09-26 01:00      100%   50.0   55.0           0.00  within'
expect_text out '2026-09-26 06:00      100%   50.0   45.0         300.00  OVER'
expect_text out 'Extensions in 2026: 1 of 15 used'

expect_exit 1 "$PROGRAM" plan.json readings.csv readings.csv
expect_text err 'two readings at "Park" both cover 2026-09-25 22:00'
expect_exit 0 "$PROGRAM" --handover plan.json readings.csv readings.csv
expect_text err 'noise: seconds measured more than once at "Park": 28800'

# The longest span that's allowed, and the longest that can be written.
printf 'site,start,seconds,level\nPark,2026-09-25 22:00,316224000,50\n' > decade.csv
expect_exit 0 "$PROGRAM" plan.json decade.csv
expect_text out '50.0 dB in 5270400.00 measured minutes'
expect_exit 0 "$PROGRAM" --episodes plan.json decade.csv
expect_text out 'night   2036-10-01 22:00  2036-10-02 06:00   50.0     50.0  2036-10-01 22:00'
[ "$(grep -c OVER out)" = 3660 ] || { echo "expected an episode in each night"; exit 1; }
expect_exit 0 "$PROGRAM" --handover plan.json decade.csv readings.csv decade.csv
expect_text out '50.0 dB in 5270400.00 measured minutes'
expect_text err 'more than once at "Park": 316224000'
expect_text err 'the longest stretch from 2026-09-25 22:00 until 2036-10-02 22:00'
printf 'site,start,seconds,level\nPark,0001-01-01 00:00,1,\nPark,9998-12-31 23:59,60,50\n' > ages.csv
expect_exit 1 "$PROGRAM" plan.json ages.csv
expect_text err 'more than 3,660 days, from 0001-01-01 00:00 to 9999-01-01 00:00'

expect_exit 2 "$PROGRAM" plan.json missing
expect_text err 'no such file or folder'

# A report that couldn't be written mustn't pass for a finished one.
if [ -w /dev/full ]; then
  expect_exit 3 sh -c '"$PROGRAM" plan.json readings.csv > /dev/full'
  expect_text err 'the output is incomplete'
  expect_exit 3 sh -c '"$PROGRAM" --handover plan.json readings.csv readings.csv > /dev/full'
  if grep -q 'more than once' err; then echo "a run that failed told of an overlap"; exit 1; fi
fi

expect_exit 0 "$PROGRAM" --help
expect_text out usage
