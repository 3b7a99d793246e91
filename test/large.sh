#!/bin/sh
# Writes a large store's list: 100,000 products, a quarter of them under one brand, and one with a
# warning of more than 65,535 clips. The inventory has every clip number.
set -eu

words='function word(n,  text) {
  for (n += 26; n > 0; n = int(n / 26)) text = text sprintf("%c", 97 + n % 26)
  return "q" text
}'
awk "$words"'BEGIN {
  print "number,text"
  for (n = 1; n <= 65535; n++) print n "," (n <= 26 ? sprintf("%c", 96 + n) : word(n))
}' > clips.csv
awk "$words"'BEGIN {
  print "barcode,brand,name,quantity,warning"
  for (n = 1; n < 100000; n++) {
    name = word(n % 211) " " word(300 + n % 997) " " word(2000 + n % 1009)
    print n "," word(n % 4 ? n % 1999 : 0) "," name "," n % 900 + 1 "g,Contains " word(n % 50)
  }
  printf "100000,,Long,,"
  for (n = 0; n < 20000; n++) printf "nuts "
  print "egg"
}' > products.csv

"$PROGRAM" write products.csv clips.csv --out scanner > summary
"$PROGRAM" read scanner/products.tsp clips.csv > heard
test "$(wc -l < heard)" -eq 100000
test "$(tail -n 1 heard | grep -o 'n u t s' | wc -l)" -eq 20000
test "$(tail -c 6 heard)" = 'e g g'
