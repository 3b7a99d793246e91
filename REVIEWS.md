# Reviews

## 2027-01-07, at 0ef8569

**Tried,** with the built program:
- The 40 given cases, which pass, and about 200 written by hand: repeated brands, denials, odd
  quantities and warnings, and glossaries.
- 600,000 random products and 3,000 random quantities, half of them with a glossary. None panicked.
- 30,000 products with and without a repeat that nothing ties. Each sounded the same both ways.
- CSV that's cut short, doubled or badly quoted, a cut product file, links, a pipe, and six runs into
  one folder at once. Nothing was lost, and no bad file was taken.
- 100,000 products with ordinary names: 4 seconds in 2,000 brands, and 28 with no brand.

### Bugs, worst first
Each run exits with 0 and warns of nothing. Every word had a clip.

1. **A denied allergen leads if a size follows the "No".** List Acme's `Cookies (Nuts: No) 12 pk` and
   `Cookies (Milk: No) 12 pk`.
   - The first should keep "cookies, nuts, no" together, as it does without the `12 pk`. README.md
     promises that for a "no" before a pause, except in `No. 5`, and so do rules 5 and 13 in NOTES.md.
   - It says "nuts. acme. cookies, no, twelve pack". `Cookies, Nuts: No, 200g` goes wrong in the same
     way. The claim about denials allows this answer too.
2. **A digit that ends a word is added to the amount after it.** List `A2 1/2 Gal Whole Milk` by `A2`.
   - It should say "a two. one half gallon whole milk", as that brand's `1/2 Gal Whole Milk` does. The
     carton holds half a gallon, and the name repeats its brand.
   - It says "a two. a two and one half gallons whole milk": five times the amount, and the brand
     twice. So does `V8 ½ gal` by `V8`, with "eight and one half gallons". It needs no repeat:
     `Milk Vitamin D3 1/2 Gal` is "milk vitamin d three and one half gallons".
3. **"Doesn't" denies nothing if its apostrophe was typed as `´` or a backtick.** List Acme's
   `Cookies doesn´t contain Nuts` and `Cookies doesn´t contain Milk`.
   - The first should say "doesnt contain nuts. acme. cookies", as it does with `'`, or else be
     refused. It's a listed denial (rule 13).
   - It says "nuts. acme. cookies doesn t contain". Likewise `Kellogg´s Flakes` by `Kellogg's` is
     "kelloggs. kellogg s flakes", with the brand twice.
4. **Part of a word or a number is taken for a repeat.** List `21st Amendment Ale` by `21`, or
   `Two Point Five Percent Milk` by `2`.
   - Each should say its brand and then its whole name, as `1.5% Milk` by `1` does. README.md says
     that part of a word or a number doesn't count.
   - They say "twenty one. st amendment ale" and "two. point five percent milk".

### For the owner to decide
These follow the written rules, or no rule covers them, but each could mislead a shopper. Where a word
leads, the product was listed beside a similar one.

**Not yet in README.md as limits**
- Should more wordings keep what they deny? "Nuts" leads `Cookies, Nuts Not Included`,
  `Cookies Nuts: Zero`, `Cookies, Nuts: None`, `Cookies with out Nuts`, `Cookies w.o Nuts`,
  `Cookies 0g Nuts` and `Cookies Non-Tree Nuts`. The first two have a listed denial, but it only keeps
  what follows it.
- Should a repeat stay in the name if it qualifies the next word, as "non" does? `Low Sodium Soup` by
  `Low` is "sodium. low. soup", though Acme's is "low sodium. acme. soup".
- Should a denial inside a repeated brand count? `No Name Condensed Soup Tomato` by `No Name` is said
  in that order, while "tomato" leads without the repeat. `Fannie May` is held in the same way, and
  NOTES.md asks about a later "free".
- Should a warning's list of additive codes be read as one number? `Contains preservatives (220,223)`,
  which are sulfites, ends in "two hundred twenty thousand two hundred twenty three".
- Should a dash that means "none" be silent? The warning `Nuts: -; Milk: +` is "nuts. milk, plus".
  And the bullet in `Contains: -5g nuts` is "minus".
- Should a digit that ends a word start a range? The name `Vitamin B12-500mcg` is "vitamin b twelve to
  five hundred micrograms", and `V8-12 pk` is "v eight to twelve pack".
- Should a larger unit be enough for a range? `24oz-1lb` is "twenty four ounces to one pound".
- Should a clip reach across a brand's own period? A clip of `Dr. Oetker` isn't played for that brand,
  which is spelled out, even if the name repeats it as `Dr Oetker`.

**Already given as limits, and still so**
- "Nuts" leads `Cookies omits Nuts` and `Cookies zero tree Nuts`. With an entry for `tree nuts`, "soy"
  leads `Cookies zero tree nuts, soy`.
- The multipacks `4-6 oz tubs`, `2-12 pk`, `3/4 oz` and `12-1/2 pt` are heard as ranges or fractions.
- The warning `-2-3% milk` starts with "minus", and a glossary can turn `1 doz` into "one grams".
- `Flour` and `Flower` aren't reported as sounding the same.

## 2027-01-07, a second review, at 39d6eea

The code hasn't changed since the review above, so its findings stand and aren't repeated here.

**Tried,** with the built program:
- About 200 cases written by hand: symbols beside denials, amounts inside names, ranges written in
  other ways, and warnings pasted from labels.
- 400 random lists with recorded phrases and missing clips, half of them with a glossary. The order of
  the rows changed no announcement. same-sound.txt, the exit code and the product counts in
  to-record.csv agreed with a separate count. No name repeated its brand, and the three reports
  matched those of the program before the ticket (256253f).
- 238,000 names and warnings, and 11,000 quantities, made from the short combinations of 22 figures,
  marks and units. None panicked.
- Odd or blocked `--out` folders, a BOM, UTF-16, Latin-1, bare CRs and barcodes such as `5.00E+12`.
  Each worked, or was refused with a reason.
- 500,000 products with 65,535 clips take 19 seconds, and 100,000 with warnings of 60 spelled words
  take 24. A warning of 120,000 words takes 5, and 100,000 products of one name take 2.

### Bugs, worst first
Each run exits with 0 and warns of nothing. Every word had a clip, and the names are Acme's.

1. **A "No" that a slash follows is heard with the wrong allergen.** List
   `Cookies Nuts: No / Milk: Yes` and `Cookies Soy: No / Milk: Yes`.
   - The first should keep "nuts, no" together, as it does with a comma for the slash. Rule 5 in
     NOTES.md says that "no" is never parted from what it's about.
   - It says "nuts. acme. cookies, no slash milk, yes". With just a space for the slash, it's "nuts.
     acme. cookies, no milk, yes", for cookies that have milk and no nuts.
2. **A footnote's star parts a denial from what it denies.** List `Cookies Zero* Nuts` and
   `Cookies Zero* Milk`.
   - The first should keep "zero" with "nuts", as `Cookies Zero® Nuts` does. It's a listed denial
     (rule 13).
   - It says "nuts. acme. cookies zero star". Beside the same name with `Milk`, "nuts" also leads
     `Cookies Nuts: No*`, `Cookies Zero Soy*, Nuts` and `Cookies No Added Sugar*, Nuts`, and "from
     nuts" leads `Cookies Free* From Nuts`. The claim about denials allows these, and bug 1 too.
3. **Part of an amount in a name is moved, so a false amount leads.** List `Ham 1 lb. 4 oz` and
   `Ham 1 lb. 8 oz`.
   - The first should start with "one pound" and "four ounces", as it does without the period. It
     weighs 20 ounces, and SPEC.md says that quantities keep their exact value.
   - It says "four ounces. acme. ham one pound".
   - A single number is cut too. Beside `Probiotic, 50 Billion CFU`, `Probiotic, 10 Billion CFU` is
     "ten. acme. probiotic, billion cfu".
   - So is a range. Beside `Formula 0 - 6 Months`, `Formula 6 - 12 Months` is "twelve months. acme.
     formula six".
   - So is a unit. Beside `Cola 20 Fluid Ounces`, `Cola 12 Fluid Ounces` is "cola twelve fluid. acme.
     ounces".
4. **Some ranges lose their "to".** Give the quantity `8 ounces-1 pound`, or `1/2 - 1 lb`.
   - Each should have "to", as `8 oz-1 lb` and `1/2-1 lb` do, or else be refused, as `3 - 4 lb` is.
     Rule 2 says that the quantity that's heard is exactly the one on the list.
   - They say "eight ounces one pound" and "one half, one pound". Likewise `500g – 750g` is "five
     hundred grams, seven hundred fifty grams".
   - A warning loses it too. `Contains sulphites (E220-E228)` ends in "e two hundred twenty e two
     hundred twenty eight", which names just two additives. `(E220-228)` has its "to".
5. **Nothing leads if similar names have the same words in another order.** List
   `Oat Cookies with Milk, No Nuts` and `Oat Cookies with Nuts, No Milk`.
   - What tells them apart should come first, as SPEC.md asks, and "no nuts" or "with milk" would.
   - Both are said as listed, starting "acme. oat cookies with". The same goes for
     `Sandwich Cookies Vanilla with Chocolate Creme` beside the one with its flavors swapped.

### For the owner to decide
These follow the written rules, or no rule covers them, but each could hurt a shopper.

- Should a line break inside a sentence end it? A warning that was wrapped as `Does not contain` and
  `nuts` is "does not contain. nuts". One wrapped as `gluten-` and `free oats` is "gluten. free oats".
- Should a size or a grade be taken for a unit? The quantity `6 L eggs` is "six liters eggs", and
  `12 M eggs` is "twelve meters eggs". The name `Eggs 12 Gr A` is "eggs twelve grams a", and
  `Aspirin 5 gr`, which means grains, is "aspirin five grams".
- Should a count before a fraction make a mixed number even with a space? The quantity
  `4 1/4 lb patties` is "four and one quarter pounds patties". README.md only warns of the dash.
- Should a warning with tick boxes be refused? `[x] milk [ ] nuts` is "x, milk, nuts".
- Should a list with only its header be refused? It replaces a full products.tsp with one that has no
  products, and exits with 0. Only the summary's "Products: 0" shows it.
- Should a clip of a repeated brand and the next word be played? With clips of `hillside` and
  `hillside mustard`, `Hillside Mustard` by `Hillside` is "hillside. m u s t a r d".
