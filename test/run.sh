#!/bin/sh
# Runs the built program, $PROGRAM, on real files and pipes. It starts in an empty folder.
set -eu

examples=$(dirname "$0")/../examples

"$PROGRAM" "$examples/rules.txt" "$examples/sale.txt" > out
diff "$examples/receipt.txt" out

cat "$examples/sale.txt" | "$PROGRAM" "$examples/rules.txt" > out
diff "$examples/receipt.txt" out

code=0
"$PROGRAM" "$examples/rules.txt" "$examples/sale.txt" > /dev/full 2> err || code=$?
[ "$code" = 3 ]
grep -q 'the receipt is incomplete' err
