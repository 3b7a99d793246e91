#!/bin/sh
# Writes 100,000 products whose names repeat their brands, a quarter of them under one brand. Some
# names are only their brand, and some have a "free" that keeps it.
set -eu

words='function word(n,  text) {
  for (n += 26; n > 0; n = int(n / 26)) text = text sprintf("%c", 97 + n % 26)
  return "q" text
}'
awk "$words"'BEGIN {
  print "number,text"
  for (n = 1; n <= 26; n++) printf "%d,%c\n", n, 96 + n
  print "27,farm"
  print "28,free"
  for (n = 0; n < 4000; n++) print n + 100 "," word(n)
}' > clips.csv
awk "$words"'BEGIN {
  print "barcode,brand,name,quantity,warning"
  for (n = 1; n <= 100000; n++) {
    brand = word(n % 4 ? n % 1999 : 0) " Farm"
    rest = word(n % 211) (n % 5 ? " " : " free ") word(300 + n % 997) " " word(2000 + n % 1009)
    print n "," brand "," brand (n > 1000 ? " " rest : "") "," n "g,Contains " word(n % 50)
  }
}' > products.csv

"$PROGRAM" write products.csv clips.csv --out scanner > summary
"$PROGRAM" read scanner/products.tsp clips.csv > heard
test "$(grep -c ' farm' heard)" -eq 100000
test "$(grep -c ' farm.* farm' heard)" -eq 0
test "$(grep -c ' farm [a-z]* free' heard)" -eq 19800
