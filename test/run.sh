#!/bin/sh
# Runs the built program, $PROGRAM, on real files. It starts in an empty folder.
set -eu

printf 'number,text\n1,t\n2,e\n3,a\n4,green\n' > clips.csv
printf 'barcode,brand,name,quantity,warning\n7,,Green tea,,\n' > products.csv
"$PROGRAM" write products.csv clips.csv --out out
test "$("$PROGRAM" read out/products.tsp clips.csv)" = '0000000000007 green, t e a'
