#!/bin/sh
# Runs the built program, $PROGRAM, on the example.
set -eu
example=$(dirname "$0")/../example
"$PROGRAM" "$example/orders.csv" "$example/fills.csv" > report
diff "$example/report.txt" report
