#!/bin/sh
# Writes cells that each have 20,000 amounts, starred denials, codes or ranges.
set -eu

awk 'BEGIN {
  print "number,text"
  for (n = 1; n <= 26; n++) printf "%d,%c\n", n, 96 + n
  count = split("acme billion ham nuts pound star to twenty zero", words)
  for (n = 1; n <= count; n++) print n + 100 "," words[n]
}' > clips.csv
awk 'function row(before, part, after,  n) {
  printf "%s\"", before
  for (n = 0; n < 20000; n++) printf "%s", part
  print after
}
BEGIN {
  print "barcode,brand,name,quantity,warning"
  row("1,Acme,", "1 lb. ", "4 oz, Ham\",,")
  row("2,Acme,", "1 lb. ", "8 oz, Ham\",,")
  row("3,A,", "Zero* Nuts ", "\",,")
  row("4,B,", "Billion ", "\",,")
  row("5,C,Pie,,", "220,", "\"")
  row("6,D,Pie,,", "E1-E2, ", "\"")
  row("7,E,Pie,", "1 gram-2 grams; ", "\",")
}' > products.csv

"$PROGRAM" write products.csv clips.csv --out scanner > summary
"$PROGRAM" read scanner/products.tsp clips.csv > heard
count() { grep -o "$1" heard | wc -l; }
test "$(count 'acme\. ham$')" -eq 2
test "$(count 'zero star nuts')" -eq 20000
test "$(count 'billion')" -eq 20000
test "$(count 'twenty, t w o')" -eq 19999
test "$(count ' to\>')" -eq 40000
