#!/bin/sh
# Tests the output and exit codes of the built program, $PROGRAM. It runs in an empty folder.
set -eu

# Runs a command, saves what it prints in the files out and err, and checks its exit code.
expect_exit() {
  expected_code=$1
  shift
  code=0
  "$@" > out 2> err || code=$?
  if [ "$code" != "$expected_code" ]; then
    echo "$*: expected exit code $expected_code, but got $code: $(cat err)"
    exit 1
  fi
}

expect_text() {
  grep -qF -- "$2" "$1" || { echo "expected '$2' in $1, but got: $(cat "$1")"; exit 1; }
}

cat > chart.csv <<'CHART'
size,cuff,upper_arm,length
S,20,30,43
CHART
gauge='--stitches 20 --rows 28 --over 10'

expect_exit 0 "$PROGRAM" $gauge chart.csv
expect_text out 'Rows 1-120: [Inc row, 11 rows straight] 10 times. (60 sts)'

echo 'Short,22,34,8' >> chart.csv
expect_exit 1 "$PROGRAM" $gauge chart.csv
expect_text out 'You have 60 sts at the underarm'
expect_text err 'size Short: No instructions: too few rows'

# Lost output matters more than the withheld size, so the code is 3 and not 1.
if [ -e /dev/full ]; then
  expect_exit 3 sh -c '"$@" > /dev/full' sh "$PROGRAM" $gauge chart.csv
  expect_text err 'sleeves: the output is incomplete: "standard output": the disk is full'
fi
expect_exit 3 sh -c '"$@" >&-' sh "$PROGRAM" $gauge chart.csv
expect_text err 'sleeves: the output is incomplete'
expect_exit 3 sh -c '"$@" >&-' sh "$PROGRAM" $gauge --publish cm chart.csv
expect_text err 'sleeves: the output is incomplete'

# Only a broken copy of the Python module shows what a real exception or crash does.
mkdir broken
cp -R "$PROGRAM" "$PROGRAM.foreign" broken
broken_program=broken/$(basename "$PROGRAM")
rm -rf "$broken_program".foreign/*/project/__pycache__
cat >> "$(ls "$broken_program".foreign/*/project/sleeve_calculator.py)" <<'PYTHON'

import os
working_size_sleeve = size_sleeve

def size_sleeve(*arguments):
    cuff = arguments[3]
    if cuff == 21:
        raise ValueError("out of yarn")
    if cuff == 23:
        os._exit(0)
    if cuff == 24:
        return Sizing(48.5, 68, 120)
    return working_size_sleeve(*arguments)
PYTHON

printf 'size,cuff,upper_arm,length\nBad,21,32,43\nS,20,30,43\n' > failing.csv
expect_exit 1 "$broken_program" $gauge failing.csv
expect_text err 'size Bad: No instructions: the old calculator failed: ValueError: out of yarn.'
expect_text out 'You have 60 sts at the underarm'
test "$(grep -c '^Cast on' out)" = 1

# If Python's process dies, no part of a pattern is left to be mistaken for the whole.
echo 'Fatal,23,34,43' >> failing.csv
expect_exit 101 "$broken_program" $gauge failing.csv
test ! -s out

# The same goes for a count that isn't whole, which mustn't be rounded to one that fits.
printf 'size,cuff,upper_arm,length\nS,20,30,43\nHalf,24,34,43\n' > fraction.csv
expect_exit 101 "$broken_program" $gauge fraction.csv
test ! -s out

# Without its folder, the old calculator can't start.
rm -r "$broken_program.foreign"
expect_exit 2 "$broken_program" $gauge chart.csv
expect_text err '.foreign'
test ! -s out

expect_exit 2 "$PROGRAM" $gauge missing
expect_text err 'no such file or folder'

expect_exit 0 "$PROGRAM" --help
expect_text out usage

# However large a size is, the others are printed promptly. The last three are as large as a chart
# can hold.
most=922337203685477.5807
cat > mistyped.csv <<CHART
size,cuff,upper_arm,length
Long,22,34,5012345678900
Steep,22,5012345678900,5012345678900
S,20,30,43
Longest,22,34,$most
Steepest,22,$most,$most
Widest,$most,$most,43
CHART
for compare in '' --compare; do
  expect_exit 1 timeout 10 "$PROGRAM" $gauge $compare mistyped.csv
  expect_text out 'You have 60 sts at the underarm'
  expect_text out 'You have 1844674407370955 sts at the underarm'
  test "$(grep -c '^No instructions: the sleeve is too long' out)" = 4

  expect_exit 1 timeout 10 "$PROGRAM" $gauge $compare --publish in mistyped.csv
  expect_text out 'You have - (-, 60, -, -, 1844674407370955) sts at the underarm'
  expect_text out 'Cuff: - (-, 20, -, -, 922337203685477.5) in / - (-, 51, -, -, 2342736497361113) cm'
  test "$(grep -c ': No instructions: the sleeve is too long' out)" = 4
done

# Anything larger is a mistake in the chart, even with ten million digits.
{ printf 'size,cuff,upper_arm,length\nS,20,30,'; head -c 10000000 /dev/zero | tr '\0' 9; } > huge.csv
expect_exit 2 timeout 10 "$PROGRAM" $gauge huge.csv
expect_text err 'sleeves: length: is too large, on line 2'
test ! -s out

# Nothing limits the number of sizes, so try 1,000, and the longest sleeve with the most increases.
{
  echo 'size,cuff,upper_arm,length'
  seq 1000 | sed 's/$/,22,34,43/'
  echo 'Long,20,5020,3571.5'
} > large.csv
expect_exit 0 "$PROGRAM" $gauge --compare large.csv
expect_text out 'You have 10040 sts at the underarm, 10000 rows above the cuff.'
expect_text out '10000  WS    10040  10040'
test "$(grep -c '^Old and new' out)" = 1001

expect_exit 0 "$PROGRAM" $gauge --compare --publish cm large.csv
expect_text out 'Size Long: row 1, then every 2 rows, the last on row 9999 [10040 sts].'
expect_text out ', 68, 10040) sts at the underarm.'
test "$(grep -c '^Old and new' out)" = 1001

# The longest sleeve again, with as many increases as fit above a band, and with one too many.
echo 'Banded,20,5010,3571.5' >> large.csv
expect_exit 1 "$PROGRAM" $gauge --straight 19 --compare large.csv
expect_text out 'Rows 21-10000: [Inc row, 1 row straight] 4990 times. (10020 sts)'
expect_text out '10000  WS    10020  10020'
expect_text err 'takes 10000 rows, and this size has 9981 after its straight rows.'
test "$(grep -c '^Rows 1-20: 20 rows straight' out)" = 1001
test "$(grep -c '^Old and new' out)" = 1001

# That's far more than a pipe holds, so a reader that stops early ends the program, quietly.
{ "$PROGRAM" $gauge --compare large.csv 2> err || echo $? > code; } | head -n 1 > out
test "$(cat code)" = 141
test ! -s err
