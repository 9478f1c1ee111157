#!/bin/sh
# Tests the output and exit codes of the built program, $PROGRAM. It runs in an empty folder.
set -eu

# Runs a command, saves what it prints in the files out and err, and checks its exit code.
expect_exit() {
  expected_code=$1
  shift
  code=0
  "$@" > out 2> err || code=$?
  if [ "$code" != "$expected_code" ]; then
    echo "$*: expected exit code $expected_code, but got $code: $(cat err)"
    exit 1
  fi
}

expect_text() {
  grep -qF -- "$2" "$1" || { echo "expected '$2' in $1, but got: $(cat "$1")"; exit 1; }
}

printf 'p AACG CAGA\n' > primers
printf '>t\nccAACGccccTCTGcc\n' > t.fa
printf 'template\tstart\tend\tlength\tkind\tpair\tleft\tright\n' > expected
printf 't\t2\t14\t12\tpair\tp\tp.F\tp.R\n' >> expected
expect_exit 0 "$PROGRAM" primers t.fa
diff expected out
printf 'pair  products  self  cross  flags\np            1     0      0  ok\n' | diff - err

cat t.fa | expect_exit 0 "$PROGRAM" primers -
diff expected out

expect_exit 2 "$PROGRAM" primers missing
expect_text err 'no such file or folder'

# Standard input opens, and then fails when it's read.
expect_exit 2 "$PROGRAM" primers - < .
expect_text err "it's a folder"

if [ -w /dev/full ]; then
  expect_exit 3 sh -c '"$PROGRAM" primers t.fa > /dev/full'
  expect_text err 'the output is incomplete'

  # These rows don't fit in a buffer, so they're lost partway through a template.
  { echo '>t'; yes AACGTCTG | head -n 400; } > repeat.fa
  expect_exit 3 sh -c '"$PROGRAM" primers repeat.fa > /dev/full'
  expect_text err 'the output is incomplete'

  expect_exit 3 sh -c '"$PROGRAM" primers t.fa 2> /dev/full'
  diff expected out
fi

expect_exit 0 "$PROGRAM" --help
expect_text out usage
