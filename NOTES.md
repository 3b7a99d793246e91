# Notes

## Rules that must always hold
These are in a shopper's words, and hold whatever else is on the list. Comments in src/ cite them by
number.

1. I hear the whole of a product's allergy warning, unbroken and in the order that it was written,
   whatever the glossary says.
2. The quantity that I hear is exactly the one on the list, and is never negative. No glossary changes
   a number in it, and a multipack's two numbers are never multiplied out.
3. No word is skipped, or lost when words are moved. If it has no recording, I hear it spelled out.
4. If two products with different descriptions sound the same, whoever made the file is told.
5. I never hear a denial parted from the words that README.md says it's tied to, whether it's written
   in full or in short, with stars or without.
6. My scanner is never given a file that its old reader can't read, or half of a file.
7. In a quantity, brand or name, I never hear a dash as "to" unless the second number is larger than
   the first, or has a larger unit.
8. I never hear part of a name's amount, or of a glossary's match, moved away from the rest, nor a
   match parted from the neighbor that it keeps.
9. I hear every product's whole brand, with its words together and in order.

## Other rules
README.md has the main rules, and says what a denial, a tie, a pair and leading are.

**Input**
- An unknown column, or a row with too many cells, is refused, since it might hold a warning.
- A barcode has 1 to 14 digits, and leading zeros don't count. Its check digit isn't tested. A
  repeated one is refused.
- A name needs a word, and so does a warning that isn't empty.
- A clip's text can't have digits. If two clips have the same words, the first is used.
- A character that can't be spelled stops the run, and is named. An accented Latin letter falls back
  on its plain one. Quotes, apostrophes and trademark signs are silent.

**Words and pauses**
- An LF, a CR and each of Unicode's other line breaks are heard alike.
- Phrases are chosen to spell the fewest letters, and then to play the fewest clips. None reaches
  across a pause, even the one in `Dr. Oetker` or the one after a brand.
- In any column or a clip's text, and in either case, `w/o` and `w/out` are "without", and `w/` before
  a space is "with". A tab or a no-break space counts as that space, but a line break doesn't, and nor
  do spaces at the end of a cell.
- Those are said with "slash" if a letter, a digit or a slash is directly before the `w`, or directly
  after `w/o` or `w/out`, as in `5% w/w` and `w/oats`. So they are before an apostrophe, straight or
  curly, and a letter, as in `w/O'Brien`. An opening quote isn't one, so `w/o‘nuts’` is "without nuts".

**Numbers**
- Decimal places are said as written, zeros included.
- Before a number, a point is a decimal one and a dash is "minus" if they start the cell or follow a
  space, an opening bracket, a comma, a semicolon or a sign, with or without a quote between. So they
  are in `milk,.5%` and `≤-18°C`, but not in `No.5` and `B-12`. After a colon or a line break the
  point is, as in `Alcohol:.5%`, but the dash is a bullet unless degrees follow, as in `Keep:-18°C`.
- A hyphen after a fraction below one makes no mixed number. So `5/16-1/2` has "dash" in a name and
  "to" in a warning, while `6/1-1/2 lb` is "six slash one and one half pounds".
- In a brand or a name, figures directly after a letter never start a mixed number, so `A2 1/2 Gal` is
  half a gallon. The exception is an `x` that's heard as "times", as in `2x1 1/2 Gal`.

**Units**
- A unit may be short or in full, singular or plural, as in `oz`, `ozs`, `ounce` and `metres`.
  src/units.stet lists the known ones. The weights are mcg, mg, g, kg, oz and lb, and the volumes are
  ml, cc, cl, dl, l, fl oz (or `oz fl`), pt, qt and gal.
- The unit of a pair or a name's amount may be in brackets, or come after US, UK, imp, dry, liquid, net
  or wt. An amount's may also come after sq, square, cu or cubic, but isn't the `Pack` of `Pack of 6`.
- When a range's two units are compared, a deciliter counts as no unit, and `oz fl` as ounces.
- A unit of one letter (g, l, m) is said in full only in the quantity column. There, `5'` is feet and
  `12''` is inches, but `80's` is "eighty s".

**Ranges**
- Apart from a pair's, a dash that joins two amounts makes a range if they share a unit, or the first
  has none, and the second number is larger. So it does if the second has a larger unit of the same
  kind, as in `500g-1kg`. The end of a decimal or a fraction doesn't start a pair.
- It makes none if a dash or a slash joins either number directly to a third, as in `4/6-12 oz`,
  `4-6-4 oz` and `5/16-1/2 in`. What's heard as a fraction or a mixed number is one number, and a unit
  keeps two numbers apart, so `1/2-3/4 lb` and `6-8 ct/12 oz` are ranges.
- After a unit in full, a range's dash is "to" in any column, as in `8 ounces-1 pound`. Any other is
  silent and isn't refused, as in `1 pound-4 ounces`. In a warning the number needn't be larger.
- Otherwise, a dash that joins two amounts in a brand or a name is "to" just where a quantity's would be
  a range, as in `Formula 6-12 months`. Any other is the word "dash", as in `Cola 6-12 fl oz`,
  `Beef 80-20`, `1,5-2 l` and both of those in `2-4-6 oz`. The amounts on both sides move together.

**A quantity is refused**
- if its figures could be read in two ways, as in `1,5 l`, `1 500 g`, `1-5/16 oz` and `10-12/100g`. In a
  name or a warning they're read out as written, so `1,5` is "one comma five", and a warning's
  `1-5/16` is "one to five slash sixteen".
- if a dash that would be "to" makes no range, as in `12-8 ct`, `24-1 1/2 oz`, `500g-250g`, `1 lb-4 oz`
  and `12 pk-12 oz`.
- if a dash would be "to" without its spaces, as in `1/2 - 1 lb`. `6 pk - 330ml` is two amounts.
- if a dash or a minus sign would be "minus", as in `24 -2 l`, except in `+/-`.
- if a `#` isn't directly before a digit, as in `5#` but not `#10 can`.
- if a quotation opens or closes just after a number, as in `6 "Jumbo"` and `"Pack of 6"`.

**Warnings**
- A hyphen or an en dash is a bullet, and is heard as a pause, if it starts the cell or follows a space,
  and is directly before a number with `%`, as in `Contains: -2% milk` or `-2 % milk`.
- Figures joined by commas are heard as a list if every group has three or four digits and none starts
  with 0. That covers `220,223` and `E102,110`, but not `1,500` or `100,000`.
- A hyphen or an en dash with no spaces around it is "to" if it goes from one E number to a larger one,
  as in `E220-E228`. An E number may have a space or a hyphen after its E, and one letter after its
  figures. If two have the same figures, the later letter is the larger, as in `E150a-E150d`.

**Ties**
- A colon is before a "no" if only spaces and punctuation come between them, so `Jam: No Added Sugar`
  stays whole. `No. 5` is "no", a period and a digit, with at most a space before the digit, whether or
  not a unit follows.
- A denial with stars also has the ties that it would if each were a word, so `No* Added Sugar` is tied
  to the rest of the name. A star parts no amount, as in `10 Billion* CFU`, nor "non" from its word. It
  still ends a word, and one that's heard as "times" isn't passed over.
- A name's amount is a number, any following hundred, thousand, million or billion, and all of its unit.
  A number in words is only an amount if it has a unit. So are figures that end a word, so "five
  milligrams" can lead `B12 5 mg`.
- Two amounts are tied if only spaces, a dash or a short unit's period come between them, as in
  `6 - 12 Months`. So are pounds and ounces with a comma. Days, weeks, months and years only link an
  amount to a later one of their kind, as in `6 Months - 2 Years`.
- `10 Billion` has no pause in a brand or a name, and stays with its next word as any number does. It's
  one number, so it doesn't repeat the brand `10`, though a glossary may match either part.

**A glossary's matches**
- `written` matches the same text in the entry's column, ignoring case, repeated spaces and the style of
  an apostrophe. `Bens` doesn't match `Ben's`, nor `without` `w/o`. A tab or a no-break space matches a
  space, and a line break doesn't.
- From left to right, the longest match wins. Spoken words aren't looked up again, and never merge with
  what's beside them, so with "o j" for `OJ`, `w/OJ` isn't "without j".
- A match never takes just part of a word or a number, so `doz` matches in `1doz`, but not `1st` in
  `21st`. A number is what's heard as one: `1,500`, `.5`, `1 1/2` or `-18`, but not `6-12`, `5/16` or a
  warning's `220,223`. Its unit isn't part of it. `w/` and `80's` are each one word, and `Choc-Chip` is
  two.
- Nor does it take part of `w.o.`, `with-out`, `free:`, "free from", "free of", "no added sugar" or "no
  added salt", in any column, with or without stars. So `Nut Free` doesn't match in `Nut Free: Cookies`.
  With a pause between them, "free" and "from" may be matched apart.
- A `keep` ties across punctuation, and all that's tied in a name as written stays tied. A quantity is
  refused if it would be either as written or as reworded.
- Each entry explains a warning once, in one sentence, so a period inside `written` isn't heard there:
  "veg oil means soy".

**A glossary entry stops the run,** even if it matches nothing,
- if its `column` or `keep`, which may be in either case, is unknown, or its column already has that
  `written`.
- if `written` doesn't start with a letter or a digit, or doesn't end with one or a period.
- if `spoken` has anything but letters, spaces and apostrophes inside words.
- if it isn't for a name, and has a `keep`, or a `spoken` that's empty or only spaces.
- if `written` has a denial, unless `spoken` is empty or has one too.
- if it's for a quantity, and `written` has a known unit, `fl` or `fluid`, or either side has a figure
  or a word that numbers are said with. "Two", "half", "point" and "minus" are such words, but "and"
  and "dozen" aren't.

**A name that repeats its brand**
- A name repeats its brand if it starts with all of the brand's words, as they're spoken after any
  glossary, ignoring pauses. Just one copy is left out, so `Bon Bon Mix` by `Bon` is "bon. bon mix".
- Part of a word or a number doesn't count, so `Oatmeal` doesn't repeat `Oat`, nor `21 Grain` or
  `Twenty-One Grain` `20`. Nor does `80's` or `80s` repeat `80`, or `-18` `Minus`. `7Up` does repeat `7`.
- The brand column's copy is the one that's heard, with its pauses, unless words of the name's copy are
  tied, or they differ as `21` and `Twenty, One` do. Then the name's is heard.
- If that copy is tied to the next word, it stays at the start of the name and moves with that word, so
  `Nut Free Bar` by `Nut` is "nut free bar". So it does if it ends in "non", or in a number that a unit,
  or "to", "dash", "times" or "slash" and another number, goes on from: `100% Juice` by `100` is "one
  hundred percent juice".
- The repeat doesn't count when names are compared. A name that's only its brand is similar to every
  other name of that brand, so "cherry" leads `Fizz Up Cherry` beside `Fizz Up`.

**Similar products**
- Two products are similar if they have the same brand, and share at least half of the words of the
  shorter name. Words such as "and" don't count.
- The pieces of the name that rule out the most similar products lead, until no piece rules out any
  more. The quantity follows them if another product has the same name, and the whole warning if another
  has the same quantity too and a different warning.
- A recorded phrase moves whole.
- Words aren't moved if that would give two products the same words in the same order.

**Reports**
- Any difference in the four columns, even of case, makes a different description. So `Hillside Ketchup`
  and that brand's `Ketchup` are reported as sounding the same, unless a quantity or a warning tells
  them apart.
- Reports show descriptions as written, and the old writer is judged on those.
- comparison.txt gives each product's glossary lines, and the summary counts the entries that won a
  match, in either copy of a repeated brand.
- to-record.csv only counts what's spelled in the new announcements. An explanation's words count as a
  warning's.
- The reports are saved first, so after a crash they may be newer than the product file.
