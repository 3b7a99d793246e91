# Notes

## Rules that must always hold
These are in a shopper's words, and hold whatever else is on the list. Comments in src/ cite them by
number.

1. I hear the whole of a product's allergy warning, unbroken and in the order that it was written,
   whatever the glossary says.
2. The quantity that I hear is exactly the one on the list, and is never negative. No glossary changes
   a number in it, and a multipack's two numbers are never multiplied out.
3. No word is skipped, or lost when words are moved. If it has no recording, I hear it spelled out.
4. If two products with different descriptions sound the same, whoever made the file is told.
5. I never hear a denial parted from the words that README.md says it's tied to, whether it's written
   in full or in short, with stars or without.
6. My scanner is never given a file that its old reader can't read, or half of a file.
7. In a quantity, brand or name, I never hear a dash as "to" unless the second number is larger than
   the first, or has a larger unit.
8. I never hear part of a name's amount, or of a glossary's match, moved away from the rest, nor a
   match parted from the neighbor that it keeps.
9. I hear every product's whole brand, with its words together and in order.

## Other rules
**Input**
- An unknown column, or a row with too many cells, is refused, since it might hold a warning.
- A barcode has 1 to 14 digits, and leading zeros don't count. Its check digit isn't tested. A
  repeated one is refused.
- A name needs a word, and so does a warning that isn't empty.
- A quantity that could be read in two ways, such as `1,5 l`, `1 500 g`, `1-5/16 oz` or
  `10-12/100g`, is refused. In a name or a warning it's read out as written: "one comma five", "one
  to five slash sixteen".
- A dash after a short unit is a range if a larger number in the same unit follows, or any number in
  a larger unit of its kind, as in `500g-1kg`. Any other such quantity is refused, as `1 lb-4 oz` and
  `12 pk-12 oz` are.
- After a unit in full, the dash of such a range is "to" in any column, and any other is silent, as in
  `1 pound-4 ounces`. In a warning the number needn't be larger. `metres` is a unit, as `litres` is.
- A unit between two numbers keeps them from being joined directly, so `6-8 ct/12 oz` is a range.
- A pair's unit may be short or in full, singular or plural, as in `oz`, `ozs`, `ounce` and `litres`.
  The weights are mcg, mg, g, kg, oz and lb, and the volumes are ml, cc, cl, dl, l, fl oz, pt, qt and
  gal. It may be in brackets, or come after US, UK, imp, dry, liquid, net or wt. Cups and spoons don't
  count as units.
- A clip's text can't have digits. If two clips have the same words, the first is used.
- A character that can't be spelled stops the run, and is named. An accented Latin letter falls back
  on its plain one. Quotes, apostrophes and trademark signs are silent.

**Speech**
- Speech is American English. So `1,500` is fifteen hundred, and a list with decimal commas has to be
  converted first.
- The usual order is brand, name, quantity, and then "allergy warning" and the warning.
- Nothing is shortened, rounded or converted. Decimal places are said as written, zeros included.
- A number with a leading zero, or more than twelve digits, is said digit by digit.
- A unit of one letter (g, l, m) is said in full only in the quantity column.
- In the quantity column, `5'` is feet and `12''` is inches, but `80's` is "eighty s". A quantity is
  refused if a quotation opens or closes just after a number, as in `6 "Jumbo"` and `"Pack of 6"`.
- Before a number, a point is a decimal one and a dash is "minus" if they start the cell or follow a
  space, an opening bracket, a comma, a semicolon or a sign, with or without a quote between. So they
  are in `milk,.5%` and `≤-18°C`, but not in `No.5` and `B-12`. After a colon or a line break the
  point is, as in `Alcohol:.5%`, but the dash is a bullet unless degrees follow, as in `Keep:-18°C`.
- In a brand or a name, each dash in a chain such as `2-4-6 oz` is "dash", even if it ends in a pair.
  So is one beside a number whose value isn't known, as in `1,5-2 l`.
- A hyphen after a fraction below one makes no mixed number. So `5/16-1/2` has "dash" in a name and
  "to" in a warning, while `6/1-1/2 lb` is "six slash one and one half pounds".
- In a warning, a hyphen or an en dash is a bullet too if it starts the cell or follows a space, and
  is directly before a number with `%`, as in `Contains: -2% milk` or `-2 % milk`. It's a pause.
- An E number may have a space or a hyphen after its E, and one letter after its figures. If two have
  the same figures, the later letter is the larger, so a warning's `E150a-E150d` is a range.
- `w/o`, `w/out` and `w/ ` are written out in a clip's text too. A tab or a no-break space after `w/`
  counts as a space, but a line break doesn't, and nor do spaces at the end of a cell.
- A line break in a cell ends a sentence, whether it's an LF, a CR or one of Unicode's others.
- An opening quote isn't an apostrophe, so `w/o‘nuts’` is "without nuts".
- Phrases are chosen to spell the fewest letters, and then to play the fewest clips. None reaches
  across punctuation.

**Glossary**
- An entry's `column` and `keep` may be in either case. A `spoken` with only spaces is empty.
- An apostrophe's style is ignored, but not the apostrophe, so `Bens` doesn't match `Ben's`. Nor does
  `without` match `w/o`. A tab or a no-break space matches a space, and a line break doesn't.
- A number, which no match may split, is what's heard as one: `1,500`, `.5`, `1 1/2` or `-18`, but
  not `6-12`, `5/16` or a warning's `220,223`. Its unit isn't part of it. `w/` and `80's` are each one
  word, and `Choc-Chip` is two. With a pause between them, "free" and "from" may be matched apart.
- Spoken words never merge with what's beside them, so with "o j" for `OJ`, `w/OJ` isn't "without j".
- In a quantity's `written`, a known unit is any that a pair or a range may have, short or in full,
  and also `fl` and `fluid`. The words used for numbers are those that the program says numbers with,
  apart from "and".
- An explanation is one sentence, so a period inside `written` isn't heard there: "veg oil means soy".

**A name that repeats its brand**
- A name repeats its brand if, as spoken, it starts with all of the brand's words. Just one copy is
  heard, and the repeat doesn't count when names are compared. A name that's only its brand is similar
  to every other name of that brand.
- The brand column's copy is the one that's heard, with its pauses, unless a denial, an amount or a
  glossary ties words of the name's copy, or they differ as `21` and `Twenty, One` do. Then the name's
  is heard.
- If that copy is tied to the next word, it stays at the start of the name, and moves with that word.
  So it does if it ends in "non", or in a number that a unit, or "to", "dash", "times" or "slash" and
  another number, goes on from: `100% Juice` by `100` is "one hundred percent juice".
- A whole number counts as one in words too, so `Twenty-One Grain` doesn't repeat `20`. Nor does `80's`
  or `80s` repeat `80`, or `-18` repeat `Minus`. `7Up` does repeat `7`.
- `Hillside Ketchup` and that brand's `Ketchup` are reported as sounding the same, unless a quantity or
  a warning tells them apart.

**Similar products**
- Two products are similar if they have the same brand, and share at least half of the words of the
  shorter name. Words such as "and" don't count.
- The pieces of the name that rule out the most similar products are moved ahead of the brand, until
  no piece rules out any more. The quantity follows them if another product has the same name, and
  the whole warning if another has the same quantity too and a different warning.
- A recorded phrase moves whole. "No", "not", "without", "may" and "free from" keep the rest of the
  name with them (apart from "no added sugar" and "no added salt"). So do "never", "free of",
  "freefrom", "cannot", "can't", "don't", "doesn't", "isn't", "aren't", "won't", "sans", "excludes",
  "excluding", `w.o.`, `with-out`, and the word "free" directly before a colon.
- A colon is before a "no" if only spaces and punctuation come between them, so `Jam: No Added Sugar`
  stays whole too. `No. 5` is "no", a period and a digit, with at most a space before the digit.
- The written word "zero" keeps the next word. Like "no added sugar", it keeps the rest only if a list
  goes on from there, with a pause or a word such as "and". So `zero soy, nuts` stays whole, while
  "cherry" can lead `Cola Zero Sugar Cherry`.
- A denial keeps both what it would without its stars and what it would if each were a word, so
  `No* Added Sugar` keeps the rest of the name. "Non" keeps its word across a star too. A star still
  ends a word, and one that's heard as "times" isn't passed over.
- Words aren't moved if that would give two products the same words in the same order.
- Products sound the same if their transcripts match once pauses are left out. Any difference in the
  four columns, even of case, counts as a different description.
- Words that are spelled differently count as different sounds, since the inventory doesn't say how
  a clip is pronounced.
- Products that sound the same are reported with exit code 1, and the file is still written.

**Amounts in a name**
- `10 Billion` has no pause in a brand or a name, and keeps its next word as any number does. It's one
  number, so it doesn't repeat the brand `10`, though a glossary may match either part.
- An amount's unit is any that a pair or a range may have, written in any of their ways, or after sq,
  square, cu or cubic. The `Pack` of `Pack of 6` isn't one. Days, weeks, months and years only link an
  amount to a later one of their kind, as in `6 Months - 2 Years`.
- A footnote's star parts no amount, so `10 Billion* CFU` moves whole.
- A number in words is only an amount if it has a unit. So are figures that end a word, so "five
  milligrams" can lead `B12 5 mg`.

**Saving**
- The product file has the format in legacy/phrasefile.h.
- The reports are saved first, so after a crash they may be newer than the product file.
