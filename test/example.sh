#!/bin/sh
# Runs the built program, $PROGRAM, on the example in README.md.
set -e
example=$(dirname "$0")/../example
"$PROGRAM" "$example/wells.csv" "$example/parents.csv" > report.txt
diff "$example/report.txt" report.txt
