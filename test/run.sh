#!/bin/sh
# Tests the output and exit codes of the built program, $PROGRAM. It runs in an empty folder.
set -eu

# Runs a command, saves what it prints in the files out and err, and checks its exit code.
expect_exit() {
  expected_code=$1
  shift
  code=0
  "$@" > out 2> err || code=$?
  if [ "$code" != "$expected_code" ]; then
    echo "$*: expected exit code $expected_code, but got $code: $(cat err)"
    exit 1
  fi
}

expect_text() {
  grep -qF -- "$2" "$1" || { echo "expected '$2' in $1, but got: $(cat "$1")"; exit 1; }
}

printf 'household,date,event,detail\nA,2026-01-05,screened,\nB,soon,screened,\n' > in
expect_exit 0 "$PROGRAM" in -o figure.svg --impossible list.csv
expect_text figure.svg '>Set aside<'
expect_text list.csv '"B","3",'

expect_exit 0 "$PROGRAM" - < in
diff figure.svg out
expect_text err 'B, line 3:'

expect_exit 2 "$PROGRAM" in -o in
expect_text err 'would overwrite'

expect_exit 2 "$PROGRAM" - -o in < in
expect_text err 'would overwrite standard input'

expect_exit 2 "$PROGRAM" - -o in <> in
expect_text err 'would overwrite standard input'

ln -s in link
expect_exit 2 "$PROGRAM" in --impossible link
expect_text err 'would overwrite'

# There's no figure if the list can't be saved.
mkdir folder
expect_exit 3 "$PROGRAM" in --impossible folder
test ! -s out

# Nor if it can't be reported.
if [ -w /dev/full ]; then
  expect_exit 3 sh -c '"$PROGRAM" in 2> /dev/full'
  test ! -s out
fi

echo 'C,2026-01-05,left,Moved' >> in
expect_exit 1 "$PROGRAM" in
expect_text err Moved

expect_exit 2 "$PROGRAM" missing
expect_text err 'no such file or folder'

expect_exit 0 "$PROGRAM" --help
expect_text out usage
