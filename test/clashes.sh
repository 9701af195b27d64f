#!/bin/sh
# Whatever else a run uses a file for, and by whatever name, nothing is saved over it.
set -eu

printf 'household,date,event,detail\nA,2026-01-05,screened,\nB,soon,screened,\n' > in
echo Moved > reasons
echo screened > order
echo earlier > earlier

# Runs the program with the arguments $2, which use `file`, a copy of $1. Each option after those
# then tries to save to it. `before` is a command to run first.
expect_kept() {
  original=$1
  arguments=$2
  shift 2
  for option in "$@"; do
    for name in file ./file soft hard; do
      rm -f file soft hard
      cp "$original" file
      ln -s file soft
      ln file hard
      code=0
      sh -c "$before \"\$PROGRAM\" $option $name $arguments" > out 2> err || code=$?
      if [ "$code" != 2 ] || ! grep -v 'would overwrite' file | cmp -s - "$original"; then
        echo "$before $option $name $arguments: exit code $code, and the file has: $(head -c 40 file)"
        failed=yes
      fi
    done
  done
}

failed=no
before=
expect_kept in 'file' --out --impossible
expect_kept in 'file --table' --out --impossible
expect_kept in '- < file' --out --impossible
expect_kept in '- <> file' --out --impossible
expect_kept in '- 3<> file <&3' --out --impossible
expect_kept in '/dev/stdin <> file' --out --impossible
expect_kept reasons 'in --reasons file' --out --impossible
expect_kept order 'in --stages file' --out --impossible
expect_kept earlier 'in --impossible file' --out
expect_kept earlier 'in 2>> file' --out
expect_kept earlier 'in --out file' --impossible
expect_kept earlier 'in >> file' --impossible

# A script may take a preamble off standard input first.
(echo preamble; cat in) > long
for before in 'exec < file; read -r _;' 'exec <> file; read -r _;'; do
  expect_kept long - --out --impossible
done
test $failed = no

# A stream that isn't a file has nothing to lose, and nor has one that the run doesn't use.
"$PROGRAM" in --out /dev/null --impossible /dev/null 2> err
"$PROGRAM" in --out /dev/stdout --impossible /dev/stderr 2>&1 | grep -q '</svg>'
"$PROGRAM" in --out /dev/stdout > figure 2> err
"$PROGRAM" in --out figure < figure 2> err
"$PROGRAM" in --out figure <> figure 2> err
"$PROGRAM" - --out figure <> in 2> err
cat in | "$PROGRAM" - --out figure 2> err
"$PROGRAM" - --out figure 2> err << END
$(cat in)
END
grep -q '</svg>' figure
