#!/bin/sh
# Tests the output and exit codes of the built program, $PROGRAM. It runs in an empty folder.
set -eu

# Runs a command, saves what it prints in the files out and err, and checks its exit code.
expect_exit() {
  expected_code=$1
  shift
  code=0
  "$@" > out 2> err || code=$?
  if [ "$code" != "$expected_code" ]; then
    echo "$*: expected exit code $expected_code, but got $code: $(cat err)"
    exit 1
  fi
}

expect_text() {
  grep -qF -- "$2" "$1" || { echo "expected '$2' in $1, but got: $(cat "$1")"; exit 1; }
}

cat > chart.csv <<'CHART'
size,cuff,upper_arm,length
S,20,30,43
CHART
gauge='--stitches 20 --rows 28 --over 10'

expect_exit 0 "$PROGRAM" $gauge chart.csv
expect_text out 'Rows 1-120: [Inc row, 11 rows straight] 10 times. (60 sts)'

echo 'Short,22,34,8' >> chart.csv
expect_exit 1 "$PROGRAM" $gauge chart.csv
expect_text out 'You have 60 sts at the underarm'
expect_text err 'size Short: No instructions: too few rows'

expect_exit 2 "$PROGRAM" $gauge missing
expect_text err 'no such file or folder'

expect_exit 0 "$PROGRAM" --help
expect_text out usage

# Nothing limits a chart's size, so try one far beyond any garment: 1,000 sizes and a 1 km sleeve.
{
  echo 'size,cuff,upper_arm,length'
  seq 1000 | sed 's/$/,22,34,43/'
  echo 'Long,20,30001,100000'
} > large.csv
expect_exit 0 "$PROGRAM" $gauge --compare large.csv
expect_text out 'You have 60002 sts at the underarm, 280000 rows above the cuff.'
expect_text out '280000  WS    60002  60002'
test "$(grep -c '^Old and new' out)" = 1001
