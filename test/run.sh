#!/bin/sh
# Runs the built program, $PROGRAM, on the demo plan, from a file and from standard input.
set -e

demo=$(dirname "$0")/../demo
cp "$demo/plan.json" .

for operand in plan.json ""; do
  code=0
  "$PROGRAM" $operand < plan.json > report.txt || code=$?
  diff "$demo/report.txt" report.txt
  [ "$code" = 1 ] || { echo "expected exit code 1, but got $code"; exit 1; }
done

"$PROGRAM" plan.json --reload alone > sheet.txt
diff "$demo/sheet.txt" sheet.txt
