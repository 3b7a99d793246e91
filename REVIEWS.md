# Reviews

## 2027-01-07, at 0ef8569

**Tried,** with the built program:
- The 40 given cases, which pass, and about 200 written by hand: repeated brands, denials, odd
  quantities and warnings, and glossaries.
- 600,000 random products and 3,000 random quantities, half of them with a glossary. None panicked.
- 30,000 products with and without a repeat that nothing ties. Each sounded the same both ways.
- CSV that's cut short, doubled or badly quoted, a cut product file, links, a pipe, and six runs into
  one folder at once. Nothing was lost, and no bad file was taken.
- 100,000 products with ordinary names: 4 seconds in 2,000 brands, and 28 with no brand.

### Bugs, worst first
Each run exits with 0 and warns of nothing. Every word had a clip.

1. **A denied allergen leads if a size follows the "No".** List Acme's `Cookies (Nuts: No) 12 pk` and
   `Cookies (Milk: No) 12 pk`.
   - The first should keep "cookies, nuts, no" together, as it does without the `12 pk`. README.md
     promises that for a "no" before a pause, except in `No. 5`, and so do rules 5 and 13 in NOTES.md.
   - It says "nuts. acme. cookies, no, twelve pack". `Cookies, Nuts: No, 200g` goes wrong in the same
     way. The claim about denials allows this answer too.
2. **A digit that ends a word is added to the amount after it.** List `A2 1/2 Gal Whole Milk` by `A2`.
   - It should say "a two. one half gallon whole milk", as that brand's `1/2 Gal Whole Milk` does. The
     carton holds half a gallon, and the name repeats its brand.
   - It says "a two. a two and one half gallons whole milk": five times the amount, and the brand
     twice. So does `V8 ½ gal` by `V8`, with "eight and one half gallons". It needs no repeat:
     `Milk Vitamin D3 1/2 Gal` is "milk vitamin d three and one half gallons".
3. **"Doesn't" denies nothing if its apostrophe was typed as `´` or a backtick.** List Acme's
   `Cookies doesn´t contain Nuts` and `Cookies doesn´t contain Milk`.
   - The first should say "doesnt contain nuts. acme. cookies", as it does with `'`, or else be
     refused. It's a listed denial (rule 13).
   - It says "nuts. acme. cookies doesn t contain". Likewise `Kellogg´s Flakes` by `Kellogg's` is
     "kelloggs. kellogg s flakes", with the brand twice.
4. **Part of a word or a number is taken for a repeat.** List `21st Amendment Ale` by `21`, or
   `Two Point Five Percent Milk` by `2`.
   - Each should say its brand and then its whole name, as `1.5% Milk` by `1` does. README.md says
     that part of a word or a number doesn't count.
   - They say "twenty one. st amendment ale" and "two. point five percent milk".

### For the owner to decide
These follow the written rules, or no rule covers them, but each could mislead a shopper. Where a word
leads, the product was listed beside a similar one.

**Not yet in README.md as limits**
- Should more wordings keep what they deny? "Nuts" leads `Cookies, Nuts Not Included`,
  `Cookies Nuts: Zero`, `Cookies, Nuts: None`, `Cookies with out Nuts`, `Cookies w.o Nuts`,
  `Cookies 0g Nuts` and `Cookies Non-Tree Nuts`. The first two have a listed denial, but it only keeps
  what follows it.
- Should a repeat stay in the name if it qualifies the next word, as "non" does? `Low Sodium Soup` by
  `Low` is "sodium. low. soup", though Acme's is "low sodium. acme. soup".
- Should a denial inside a repeated brand count? `No Name Condensed Soup Tomato` by `No Name` is said
  in that order, while "tomato" leads without the repeat. `Fannie May` is held in the same way, and
  NOTES.md asks about a later "free".
- Should a warning's list of additive codes be read as one number? `Contains preservatives (220,223)`,
  which are sulfites, ends in "two hundred twenty thousand two hundred twenty three".
- Should a dash that means "none" be silent? The warning `Nuts: -; Milk: +` is "nuts. milk, plus".
  And the bullet in `Contains: -5g nuts` is "minus".
- Should a digit that ends a word start a range? The name `Vitamin B12-500mcg` is "vitamin b twelve to
  five hundred micrograms", and `V8-12 pk` is "v eight to twelve pack".
- Should a larger unit be enough for a range? `24oz-1lb` is "twenty four ounces to one pound".
- Should a clip reach across a brand's own period? A clip of `Dr. Oetker` isn't played for that brand,
  which is spelled out, even if the name repeats it as `Dr Oetker`.

**Already given as limits, and still so**
- "Nuts" leads `Cookies omits Nuts` and `Cookies zero tree Nuts`. With an entry for `tree nuts`, "soy"
  leads `Cookies zero tree nuts, soy`.
- The multipacks `4-6 oz tubs`, `2-12 pk`, `3/4 oz` and `12-1/2 pt` are heard as ranges or fractions.
- The warning `-2-3% milk` starts with "minus", and a glossary can turn `1 doz` into "one grams".
- `Flour` and `Flower` aren't reported as sounding the same.
