#!/bin/sh
# Writes 100,000 products with a glossary of 5,000 entries, which has a match in every cell. The
# last product's warning has 20,000 matches.
set -eu

words='function word(n,  text) {
  for (n += 26; n > 0; n = int(n / 26)) text = text sprintf("%c", 97 + n % 26)
  return text "q"
}'
awk "$words"'BEGIN {
  print "number,text"
  for (n = 1; n <= 26; n++) printf "%d,%c\n", n, 96 + n
  print "27,means"
  for (n = 0; n < 10000; n++) print n + 100 "," word(n)
}' > clips.csv
awk "$words"'BEGIN {
  print "column,written,spoken,keep"
  print "quantity,doz,dozen,"
  for (n = 0; n < 1949; n++) print "brand," word(n) "," word(5000 + n) ","
  for (n = 0; n < 3000; n++) print "name," word(n) "," word(5000 + n) "," (n % 9 ? "" : "next")
  for (n = 0; n < 50; n++) print "warning," word(n) "," word(5000 + n) ","
}' > glossary.csv
awk "$words"'BEGIN {
  print "barcode,brand,name,quantity,warning"
  for (n = 1; n < 100000; n++) {
    name = word(n % 211) " " word(300 + n % 997) " " word(1900 + n % 1009)
    print n "," word(n % 4 ? n % 1949 : 0) "," name "," n % 900 + 1 "doz,Contains " word(n % 50)
  }
  printf "100000,,Long,,"
  for (n = 0; n < 20000; n++) printf "%s ", word(n % 50)
  print "egg"
}' > products.csv

"$PROGRAM" write products.csv clips.csv --out scanner --glossary glossary.csv > summary
test "$(tail -n 1 summary)" = 'Glossary entries used: 4217 of 5000'
test "$(grep -c '^  Glossary lines: ' scanner/comparison.txt)" -eq 100000
"$PROGRAM" read scanner/products.tsp clips.csv > heard
test "$(grep -c 'd o z e n' heard)" -eq 99999
test "$(tail -n 1 heard | grep -o ' means ' | wc -l)" -eq 50
