#!/bin/sh
# The example in README.md makes the figure and the list that are kept in example/.
set -eu
example=$(dirname "$0")/../example

"$PROGRAM" "$example/histories.csv" --reasons "$example/reasons.txt" \
  --title "Healthy Homes Survey: flow of households" \
  --out figure.svg --impossible impossible.csv
diff "$example/figure.svg" figure.svg
diff "$example/impossible.csv" impossible.csv
