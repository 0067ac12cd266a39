#!/bin/sh
# Tests the output and exit codes of the built program, $PROGRAM. It runs in an empty folder.
set -eu

# Runs a command, saves what it prints in the files out and err, and checks its exit code.
expect_exit() {
  expected_code=$1
  shift
  code=0
  "$@" > out 2> err || code=$?
  if [ "$code" != "$expected_code" ]; then
    echo "$*: expected exit code $expected_code, but got $code: $(cat err)"
    exit 1
  fi
}

expect_text() {
  grep -qF -- "$2" "$1" || { echo "expected '$2' in $1, but got: $(cat "$1")"; exit 1; }
}

sample=$(dirname "$0")/../sample

expect_exit 0 "$PROGRAM" "$sample/cells.csv" "$sample/survey.csv" --channels 5
diff "$sample/expected.txt" out

expect_exit 0 "$PROGRAM" "$sample/cells.csv" "$sample/survey.csv" --channels 5 --back-out
cat "$sample/expected.txt" - <<'END' | diff - out

To back out:
1. Switch off new cell assembly

Not as it was, to avoid a clash or a barred channel: welding stays on channel 3 instead of 2.
END

expect_exit 2 "$PROGRAM" missing "$sample/survey.csv" --channels 5
expect_text err 'no such file or folder'

if [ -w /dev/full ]; then
  expect_exit 3 sh -c '"$@" > /dev/full' sh "$PROGRAM" "$sample/cells.csv" "$sample/survey.csv" --channels 5
  expect_text err 'the output is incomplete'
fi

# 2,000 cells that are heard at one spot can't share 1,999 channels.
{ echo cell,channel,locked; seq 1999 | sed 's/.*/c&,&,/'; echo c2000,,; } > cells.csv
{ echo spot,cell,dbm; seq 2000 | sed 's/.*/hall,c&,-75/'; } > survey.csv
expect_exit 1 "$PROGRAM" cells.csv survey.csv --channels 1999
expect_text err "there's no plan: making room for c2000"

# Nor can 21 share 20 if each pair has a spot of its own, but there are too many ways to try.
{ echo cell,channel,locked; seq 20 | sed 's/.*/c&,&,/'; echo c21,,; } > cells.csv
echo spot,cell,dbm > survey.csv
for a in $(seq 21); do
  for b in $(seq $((a - 1))); do printf '%s\n' "$a-$b,c$a,-75" "$a-$b,c$b,-75"; done
done >> survey.csv
expect_exit 4 "$PROGRAM" cells.csv survey.csv --channels 20
expect_text err 'no plan was found'
test ! -s out

expect_exit 0 "$PROGRAM" --help
expect_text out usage
