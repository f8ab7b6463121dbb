#!/bin/sh
# Tests the output and exit codes of the built program, $PROGRAM. It runs in an empty folder.
set -eu

# Runs a command, saves what it prints in the files out and err, and checks its exit code.
expect_exit() {
  expected_code=$1
  shift
  code=0
  "$@" > out 2> err || code=$?
  if [ "$code" != "$expected_code" ]; then
    echo "$*: expected exit code $expected_code, but got $code: $(cat err)"
    exit 1
  fi
}

expect_text() {
  grep -qF -- "$2" "$1" || { echo "expected '$2' in $1, but got: $(cat "$1")"; exit 1; }
}

cat > car.txt <<END
[present]
torque: Nm
  1000 200
  7000 200
rev limit: 6000
gears: 3 1
final drive: 4
tire: 205/55R16
weight: 1000 kg
drag coefficient: 0.3
frontal area: 2 m2
END

expect_exit 0 "$PROGRAM" car.txt -o chart.svg
expect_text chart.svg '</svg>'
expect_exit 0 "$PROGRAM" < car.txt
cmp out chart.svg
expect_exit 0 "$PROGRAM" --text car.txt -o quote.txt
expect_text quote.txt '  Present: 6,000 rpm'

# However the sheet comes in, and whatever name the chart is to have, the sheet isn't lost.
named() { "$PROGRAM" "$1" -o "$2"; }
redirected() { "$PROGRAM" -o "$2" < "$1"; }
piped() { cat "$1" | "$PROGRAM" -o "$2"; }
cp car.txt original.txt
ln -s car.txt soft.txt
ln car.txt hard.txt
for way in named redirected piped; do
  for sheet in car.txt soft.txt hard.txt; do
    for chart in car.txt ./car.txt soft.txt hard.txt; do
      expect_exit 2 "$way" "$sheet" "$chart"
      expect_text err 'is a job sheet'
      cmp original.txt "$chart"
    done
  done

  # Nor is any other sheet.
  tr 3 4 < car.txt > second.txt
  expect_exit 2 "$way" car.txt second.txt
  tr 3 4 < car.txt | cmp - second.txt

  # A file that's no sheet is replaced, even if it's as long as one, and a pipe is written to.
  tr '[' '(' < car.txt > other.txt
  expect_exit 0 "$way" car.txt other.txt
  cmp chart.svg other.txt
  "$way" car.txt /dev/stdout | cmp chart.svg -
  expect_exit 0 "$way" car.txt /dev/stdout
  cmp chart.svg out
done

expect_exit 2 "$PROGRAM" missing
expect_text err 'no such file or folder'

expect_exit 0 "$PROGRAM" --help
expect_text out usage
