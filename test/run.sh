#!/bin/sh
# Runs the built program, $PROGRAM, on the demo. It starts in an empty folder.
set -eu
demo=$(dirname "$0")/../demo

"$PROGRAM" write "$demo/products.csv" "$demo/clips.csv" --out scanner > summary
diff - summary <<END
Products: 10, of which 10 changed
Warnings not said word for word: old 3, new 0
Products that sound like a different one: old 2, new 0
Words worth recording: 3
END

"$PROGRAM" read scanner/products.tsp "$demo/clips.csv" > heard
grep -qxF '5000000000066 one point five liters. brook. sparkling water' heard
grep -qF 'allergy warning, contains egg. may contain, l u p i n' heard
grep -qxF 'lupin,2,2,10' scanner/to-record.csv
test ! -s scanner/same-sound.txt
