#!/bin/sh
# Tests the output and exit codes of the built program, $PROGRAM. It runs in an empty folder.
set -eu

# Runs a command, saves what it prints in the files out and err, and checks its exit code.
expect_exit() {
  expected_code=$1
  shift
  code=0
  "$@" > out 2> err || code=$?
  if [ "$code" != "$expected_code" ]; then
    echo "$*: expected exit code $expected_code, but got $code: $(cat err)"
    exit 1
  fi
}

expect_text() {
  grep -qF -- "$2" "$1" || { echo "expected '$2' in $1, but got: $(cat "$1")"; exit 1; }
}

examples=$(dirname "$0")/../examples

expect_exit 0 "$PROGRAM" build "$examples/mill-road.txt" -o mill-road.sig
expect_exit 0 "$PROGRAM" chart mill-road.sig day
expect_text out 'Plan day, cycle 60 s'
expect_exit 0 "$PROGRAM" week mill-road.sig
expect_text out 'night  peak   mon-fri 07:00'

expect_exit 1 "$PROGRAM" build "$examples/unsafe-change.txt" -o station.sig
expect_text out 'line 21: plan day, step 1 (buses): the clearance is 4 s too short'
test ! -e station.sig

# A build to standard output gives just the file's bytes, or nothing if the junction is unsafe.
for name in /dev/stdout /dev/fd/1; do
  expect_exit 0 "$PROGRAM" build "$examples/mill-road.txt" -o "$name"
  cmp out mill-road.sig
  "$PROGRAM" build "$examples/mill-road.txt" -o "$name" | cmp - mill-road.sig

  expect_exit 1 "$PROGRAM" build "$examples/unsafe-change.txt" -o "$name"
  expect_text err 'this junction has 1 violation'
  test ! -s out
done

# It only counts cautions, on standard error.
expect_exit 0 "$PROGRAM" build "$examples/linking-plan.txt" -o link.sig
expect_exit 0 "$PROGRAM" build "$examples/linking-plan.txt" -o /dev/stdout
cmp out link.sig
expect_text err 'sigplan: this junction has 1 caution; see sigplan audit'

# The file is written even if there are more cautions than a pipe holds, and its reader gives up.
cp "$examples/linking-plan.txt" many.txt
for n in $(seq 50); do
  for stage in road walk; do
    printf 'plan %s cycle 30\nstep %s clearance 0 green 30\n' "$stage$n" "$stage" >> many.txt
  done
done
"$PROGRAM" build many.txt -o many.sig | head -n 1 > out
expect_text out caution
expect_exit 0 "$PROGRAM" audit many.sig

expect_exit 0 "$PROGRAM" build "$examples/old-bridge-rev1.sig" -o old-bridge.sig
expect_exit 0 "$PROGRAM" show old-bridge.sig
expect_text out 'period 06:30-22:00 day'
expect_exit 0 "$PROGRAM" build "$examples/old-bridge-rev1.sig" -o /dev/stdout
cmp out old-bridge.sig
expect_text err 'old-bridge-rev1.sig is revision 1, which has no checksum'

head -c 100 mill-road.sig > cut.sig
expect_exit 2 "$PROGRAM" audit cut.sig
expect_text err 'the checksum is wrong'

expect_exit 2 "$PROGRAM" chart missing
expect_text err 'no such file or folder'

expect_exit 0 "$PROGRAM" --help
expect_text out usage
