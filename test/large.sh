#!/bin/sh
# A national survey: 240,000 households in three groups, with every pattern of four rounds.
set -eu

awk 'BEGIN {
  print "household,date,event,detail"
  for (id = 0; id < 240000; id++) {
    print id ",2026-01-01,screened,"
    print id ",2026-01-02,assigned,Group " (id % 3)
    for (round = 1; round <= 4; round++)
      if (int(id / 2 ^ (round - 1)) % 2) print id ",2026-0" (round + 1) "-01,interviewed," round
    if (id % 16 == 0) print id ",2026-09-01,left,Moved"
  }
}' > in
echo Moved > reasons

"$PROGRAM" in -r reasons > figure.svg
test "$(grep -c '>240,000<' figure.svg)" = 3  # Two boxes and the route between them.
test "$(grep -c '>80,000<' figure.svg)" = 6   # Each group's box and the route into it.
test "$(grep -c 'class="bypass"' figure.svg)" = 18

# Half of them miss Round 4, and say why. The table's rows count up to the figure's numbers.
awk 'NR == 1 { print $0 ",reason"; next } { print $0 "," }
  /screened/ && $0 % 16 < 8 { print $0 + 0 ",2026-05-01,missed,4,Moved" }' in > missed
"$PROGRAM" missed -r reasons > figure.svg
"$PROGRAM" missed -r reasons --table > table.csv
test "$(wc -l < table.csv)" -eq 240001
test "$(grep -c ',Group 0,.*,missed: Moved$' table.csv)" = 40000
test "$(grep -c 'class="missed"' figure.svg)" = 12
test "$(grep -c 'bold.*>40,000<' figure.svg)" = 12

# Without Rounds 2 and 4, half of them finish at Round 3, and no missed row is left to show.
"$PROGRAM" missed -r reasons --omit 4 --omit 2 > figure.svg
"$PROGRAM" missed -r reasons --omit 4 --omit 2 --table > table.csv
test "$(head -n 1 table.csv)" = 'household,group,last stage,ending,reason,Screening,Round 1,Round 3'
test "$(grep -c ',Round 3,finished here,' table.csv)" = 120000
test "$(grep -c '>Round [0-9]<' figure.svg)" = 6
test "$(grep -c 'class="bypass"' figure.svg)" = 3
test "$(grep -c 'class="missed"' figure.svg)" = 0

# Two stray quotes that swallow nearly all of them are noticed.
sed -e '2s/,$/,"/' -e '$s/$/"/' missed > quoted
code=0
"$PROGRAM" quoted -r reasons > figure.svg 2> err || code=$?
test $code = 1
test ! -s figure.svg
grep -q 'line 2 .* stray quote' err

# One exit interview among them is still noticed.
printf 'X,2026-01-01,screened,\nX,2026-01-01,interviewed,Exit\n' >> in
code=0
"$PROGRAM" in -r reasons > figure.svg 2> err || code=$?
test $code = 1
test ! -s figure.svg
grep -qx 'interviewed,Exit' err

# Writes $1 households, each in a group of its own.
own_groups() {
  awk -v count="$1" 'BEGIN {
    print "household,date,event,detail"
    for (id = 0; id < count; id++) print id ",2026-01-02,assigned,Group " id
  }' > in
}

# A figure is drawn even at the smallest scale that there is.
own_groups 3000
"$PROGRAM" in > figure.svg 2> err
grep -qF 'scale(0.001)' figure.svg
grep -q 'the text is only' err

# This one would shrink to nothing.
own_groups 6000
code=0
"$PROGRAM" in > figure.svg 2> err || code=$?
test $code = 1
test ! -s figure.svg
grep -q 'too large for a page.*6,000 groups' err

# No study is too large for a table.
"$PROGRAM" in --table > table.csv
test "$(wc -l < table.csv)" -eq 6001
test "$(tail -n 1 table.csv)" = '5999,Group 5999,Assignment,finished here,'
