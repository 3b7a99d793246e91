# phrasefile

Writes the product file of a talking shopping scanner, which announces a product by playing numbered
recordings. It replaces the older C writer in legacy/. It chooses recorded phrases, spells words that
have no recording, speaks quantities, and says first whatever tells similar products apart.

    stet build    # needs a C compiler. Keep tmp/main.foreign beside tmp/main
    tmp/main write demo/products.csv demo/clips.csv --out tmp/scanner
    tmp/main read tmp/scanner/products.tsp demo/clips.csv

From tmp/scanner/comparison.txt, where a comma is a short pause and a period a long one:

    5000000000080 Miller's | Gluten free white bread | 1 1/2 lb | Contains egg. May contain lupin
      old: millers gluten free white bread one one two contains egg may contain
      new: white. millers. gluten free, bread. one and one half pounds. allergy warning, contains egg. may contain, l u p i n
      The old one doesn't say the warning word for word.

## Files

The inputs are CSV in UTF-8, with a header.

- **Products** has the columns `barcode`, `brand`, `name`, `quantity` and `warning`. The brand, the
  quantity and the warning may be empty.
- **Clips** has `number`, from 1 to 65535, and `text`, which is the words that the clip says. A clip
  of one letter says that letter's name, and is used for spelling.
- **A glossary** is optional, and is described below.

| `write` saves | which holds |
|-|-|
| products.tsp | the scanner's file. legacy/phrasefile.h has its format |
| to-record.csv | the words that were spelled: those in warnings first, then by the letters that a recording would save |
| same-sound.txt | the products that differ but sound the same. It's empty if there are none |
| comparison.txt | each product's old and new transcript, both from the old C reader |

The exit code is 0 if all is well, 1 if the files were saved but some products sound the same, 2 for
bad input (nothing is saved), and 3 if saving failed. **A list with only its header empties the
product file,** and the exit code is 0.

100,000 products, a quarter of them of one brand, take about 5 seconds. The time grows with the
square of the number of similar names in a brand: 20,000 that are all similar take about 15.
Products with no brand all count as one brand.

## A shop's own wordings

`write` takes `--glossary FILE`:

    column,written,spoken,keep
    name,Whl Grn,whole grain,
    name,Vegan,,next
    quantity,doz,dozen,
    warning,whey,milk,

- **Matching.** `written` matches the same text in the entry's column (brand, name, quantity or
  warning), ignoring case, repeated spaces and whether an apostrophe is straight or curly. It never
  takes just part of a word, a number or a listed denial: `doz` matches in `1doz`, but not `1st` in
  `21st`, `w` in `w.o.` or `free` in `free from`. From left to right, the longest match wins, and
  spoken words aren't looked up again.
- **A brand, a name or a quantity** is heard as if `spoken` had been written there, as separate words.
  A quantity is refused if it would be in either form.
- **In a name,** a match's words move together, and so does whatever a denial or an amount keeps
  together as written. An empty `spoken` leaves the words as they are. A `keep` of `next` or
  `previous` also ties them to that neighboring word, even across punctuation.
- **A warning** is explained, never reworded: "allergy warning, contains whey. whey means milk". Each
  entry adds its sentence once, and its words count as a warning's in to-record.csv.
- **Reports** show descriptions as written, and the old writer is judged on those. comparison.txt
  gives each product's glossary lines, and the summary counts the entries that won a match.

A bad entry stops the run, even if it matches nothing. It's one with:

- an unknown `column` or `keep`, or a `written` that its column already has;
- a `written` that doesn't start with a letter or a digit, or doesn't end with one or a period;
- a `spoken` with anything but letters, spaces and apostrophes inside words;
- an empty `spoken`, or a `keep`, outside the name;
- a listed denial in `written`, unless `spoken` is empty or has one too; or
- for the quantity, a known unit in `written`, or on either side a figure or a word used for numbers,
  such as "two", "half", "point" or "minus", but not "dozen".

Otherwise the glossary is taken at its word, so nothing notices `doz` spoken as "grams". With 5,000
entries and a match in every cell, 100,000 products take about half as long again.

## A name that repeats its brand

A name *repeats its brand* if it starts with all of the brand's words, as they're spoken after any
glossary, ignoring pauses. Part of a word or a number doesn't count, so `Oatmeal` doesn't repeat `Oat`,
nor `21 Grain Bread` `20`.

- **The brand is heard once.** `Hillside Mustard` by `Hillside` is "hillside. mustard", and
  `Bon Bon Mix` by `Bon` is "bon. bon mix".
- **It stays in the name** if a denial, an amount or a glossary ties it to the next word. `Nut Free Bar`
  by `Nut` is "nut free bar". Any later "free" ties it, as in "oat. hillside nut free, bar".
- **The repeat doesn't count** in whether names are similar or the same, or in what tells them apart.
  A name that's only its brand is similar to every other name of that brand, so "cherry" leads
  `Fizz Up Cherry` beside `Fizz Up`.
- **Reports** show descriptions as written, and a glossary entry counts as used in either copy.
  to-record.csv only counts what's spelled in the new announcements.

## Wording and its limits

- Everything from the start of a name through its last "free" stays together, in the written order,
  whatever punctuation is in it, since a name doesn't show where a list such as `Nut, Dairy, Soy
  Free` starts. So less can be moved: `Oat Bar (Nut Free)` moves whole or not at all. The same goes
  for a word that ends in "free", such as `Dairyfree`, for `FreeFrom`, and for a "no" that comes
  last, after a colon, or before a slash or a pause. Only `No. 5` with no colon before it is exempt.
- Any other "no" keeps just what follows it. So **`Nuts - No Milk - Yes` can still be parted,** and so
  can `Nuts - No. 12 pk`.
- "Without" stays with all the words that follow it in the name. Only the denials that are listed
  under "Proved" are known, so "nuts" may be moved away from "omits" or "lacks".
- "Zero" keeps just one word, unless a list goes on from that word, so "nuts" can lead `Cookies zero
  tree nuts`. A glossary entry for `tree nuts` keeps both words, but not a list that follows them,
  so "soy" can still lead `Cookies zero tree nuts, soy`.
- A footnote's star is said, but a denial keeps all that it would without it, as in `Zero* Nuts` and
  `Free* From Nuts`.
- A glossary can't match part of `free:`, "free from", "free of", "no added sugar" or "no added salt",
  with or without stars. So `Nut Free` doesn't match in `Nut Free: Cookies`, nor `sugar` in `no added
  sugar`, even in a warning.
- In a name, a number stays with a following hundred, thousand, million or billion, and with all of
  its unit, short or in full. Two amounts stay together if only spaces, a dash or a short unit's period
  come between them, as in `1 lb. 4 oz` and `6 - 12 Months`. So do pounds and ounces with a comma.
  Cups and spoons aren't known as units, so `1 Cup - 2 Cups` can be parted.
- In any column and either case, `w/o` and `w/out` are the word "without", and `w/` before a space
  is "with". That doesn't apply if a letter, a digit or a slash comes directly before the `w`, or
  directly after `w/o` or `w/out`, so `w/oats` and `5% w/w` are said with "slash". Nor does it if an
  apostrophe, straight or curly, and then a letter directly follow `w/o` or `w/out`, so `w/O'Brien`
  is "w slash obrien". The reports show each description as it was written.
- In a warning, the dash in `Contains: -2% milk` is a bullet, and is heard as a pause. The one in
  `Keep at -18°C` is "minus", and so is the first in `-2-3% milk`.
- In a warning, figures joined by commas are heard as if a space followed each comma, if every group
  has three or four digits and none starts with 0. That covers `220,223` and `E102,110`, but not
  `1,500` or `100,000`. So **a warning's `250,500 mg` is two numbers.**
- In a warning, a hyphen or an en dash with no spaces around it is "to" if it leads from one E number
  to a larger one, as in `E220-E228`. So **`E322-E471` is a range,** even if just two were meant.
- In a brand or a name, figures directly after a letter never start a mixed number, so `A2 1/2 Gal` is
  half a gallon. The exception is an `x` that's heard as "times", as in `2x1 1/2 Gal`.
- Speech is American English.
- Words that are spelled differently count as different sounds, so products that differ only by
  "flour" and "flower" aren't reported as sounding the same.

### Multipacks and ranges

In the quantity column, a *pair* is a whole number, a hyphen or an en dash with no spaces around it,
and a whole or decimal number with a unit of weight or volume. The end of a decimal or a fraction
doesn't start a pair. The first rule that fits applies:

1. If the first number is from 1 to 99, and is at least as large as the second, the pair is heard as
   if its dash were ` x `. `24-16.9 FL OZ` is "twenty four times sixteen point nine fluid ounces".
2. The pair is refused if its unit is a volume (`6-12 FL OZ`), if its first number is at least as
   large as its second (`900-1.1 kg`), or if a later word in the cell is cans, bottles, jars, cups,
   bags, bars, boxes, packs, packets or pouches, in either case (`4-6 oz Cups`). Write it with `x` or
   `to` instead.
3. Otherwise it's a range, as `3-4 lb` and `200-250g` are.

So a bare `4-6 oz` is taken for a range, and **such a multipack has to be written with `x`**, as
`4 x 6 oz`.

Any other quantity with a dash that would be heard as "to" is refused if:

- the second number isn't larger than the first, compared exactly, as in `12-8 ct`, `24-1 1/2 oz` and
  `500g-250g`, unless it has a larger unit, as in `500g-1kg`; or
- a dash or a slash joins either number directly to a third, as in `4/6-12 oz`, `4-6-4 oz` and
  `5/16-1/2 in`. What's heard as a fraction or a mixed number is one number, so `1/2-3/4 lb` is a range.

A unit in full gives "to" as its short form does, in any column, so `8 ounces-1 pound` is a range. Where
it isn't one, as in `1 pound-4 ounces`, the dash is silent and nothing is refused.

A quantity is refused if a dash in it would be "to" without its spaces, as in `1/2 - 1 lb` and
`500g – 750g`. `6 pk - 330ml` is two amounts.

A quantity is also refused if a dash or a minus sign would be heard as "minus", as in `24 -2 l`,
except in `+/-`. So is one with a `#` that isn't directly before a digit: `5#`, but not `#10 can`.

The program makes no sharper guesses. A rising `2-12 pk` is a range, `3/8 oz` is a fraction, and
`12-1/2 pt` is twelve and one half, so **such multipacks need an `x`** too. **Pounds need `lb`.**

In a brand or a name, a dash is heard as "to" only if these rules would take that dash for a range, as
in `Formula 6-12 months`. Otherwise it's the word "dash", as in `Cola 6-12 fl oz` and `Beef 80-20`,
and nothing is refused. The amounts on both sides move together.

### What else could mislead a shopper

Nothing warns of these, so check a list for them.

- **Denials.** "Nuts" can lead `Nuts Not Included`, `Nuts: Zero`, `Nuts: None`, `with out Nuts`,
  `w.o Nuts`, `0g Nuts` and `Non-Tree Nuts`. So it can after `doesn´t`, typed with an accent or a
  backtick.
- **Warnings.** A line break ends a sentence, so a wrapped one may be "does not contain. nuts". An
  empty tick box and a dash for "none" are silent, so `[x] milk [ ] nuts` is "x, milk, nuts". The
  bullet in `Contains: -5g nuts` is "minus".
- **Units.** `6 L eggs` is "six liters eggs", and `12 M eggs` is meters. A grade or a grain written as
  `Gr` is grams.
- **Numbers.** `4 1/4 lb patties` is four and one quarter pounds. `24oz-1lb`, `B12-500mcg` and
  `V8-12 pk` are ranges. Outside the quantity, a dash after a unit of one letter isn't "to", as in
  `500g-750g`. `2 Thousand Island` is "two thousand island".
- **Repeated brands.** `Low Sodium Soup` by `Low` can be "sodium. low. soup". `Two Point Five Percent`
  by `2` is "two. point five percent", and `21st` by `21` is "twenty one. st". A denial in the brand,
  as in `No Name`, keeps any word from leading.
- **Similar names.** Nothing leads if they have the same words in another order, as
  `with Milk, No Nuts` and `with Nuts, No Milk` do.

## What's proved, checked and tested

**Proved**
- **Numbers.** Digits with no leading zero, below a trillion, become that number's English words in
  their proper order, so 25 is never "five twenty". Other digits are each named in turn. The table of
  what each number word is worth is only tested. Finding the numbers in a text is checked as below.
- **Pairs.** A pair that has been found is classed by the three rules above, with its numbers compared
  exactly at any length, so it's only taken for a range if the second is larger. Putting the `x` in a
  multipack changes no digit, point or comma. Finding the pairs, their units and words such as "cans"
  is only tested, and so is that each is then said or refused as it was classed.
- **Other ranges.** Two numbers that have been read, with any decimals or fraction, are compared
  exactly at any length. Units aren't converted, so `24oz-1lb` passes for a range. Reading the numbers
  and their units is only tested, and so is that a dash is then "to", "dash" or refused.
- **The order of an announcement.** Whatever else is on the list, the sentences composed for a
  product have each of its words as often as it's listed, less one copy of a repeated brand, and add
  only "allergy warning" and a glossary's explanations. The brand, the quantity and the warning are
  each whole and in order, and the explanations come directly after the warning.
- **A repeated brand.** A copy is only left out if the name starts with all of the brand's words. The
  ties and denials below hold for the whole name, repeat included. It's only tested that every repeat is
  found, and that part of a word or a number isn't taken for one. The `21` in `21st` wrongly counts as
  a repeat of the brand `21`.
- **Ties.** Words of a name that have been tied stay together and in order in those sentences.
  Choosing the words to tie, for an amount, a glossary's match or a denial with stars, is only tested.
- **Denials.** In those sentences, each of these parts of a name stays together and in order.
  src/denials.stet has the exact rule.
  - From the start through any "free", "freefrom" or word such as "dairyfree".
  - From the start through a "no" that comes last, after a colon, or before a slash or a pause, apart
    from `No. 5` with no colon. Finding the colon, and the form `No. 5`, is only tested.
  - To the end from any "no", "not", "never", "without", "sans", "excludes", "excluding", "may", "free
    from", "freefrom", "free of", "cannot", "can't", "don't", "doesn't", "isn't", "aren't" or "won't".
    The same goes for `w.o.`, `with-out` and `free:`, but finding those three is only tested. Earlier
    words aren't kept, so "nuts" can lead `Cookies, Nuts Not Included`.
  - "No added sugar", "no added salt", or the written word "zero" and its next word. These needn't
    keep the rest of the name, unless a list goes on with a pause, "and", "or", "nor" or a slash.

  Here a star counts as a word. That a denial also keeps all it would without stars is only tested.
- **Phrases.** The phrases chosen for some words have each word once, in order, and each phrase gets
  its clip if it has one. That a word with a recording is never spelled is only tested.
- **Products that sound the same.** If two descriptions differ, and the old reader's transcripts of
  the new file match apart from pauses, same-sound.txt gives the line and the barcode of each, and
  `write` doesn't exit with 0. If no two do, the report is empty and a run that doesn't fail exits
  with 0. The proof takes the old reader's word for what the file says.
- **Saving.** The product file is only saved after same-sound.txt has been, and it's the very file
  that passed the check below.

The proofs of order and denials start from a product's words and pauses, and end at its sentences. The
check below covers the words on either side: from the written text, and into the file. Finding the
pauses, and where each word ends, is only tested, though denials depend on both. For instance,
`doesn´t` typed with an accent for its apostrophe is read as two words, and denies nothing.

**Checked on every run,** before anything is saved. If either part fails, the program stops with a
panic.
- A proofreader with its own tables (src/proofreading.stet) follows the words through each written
  brand, name, quantity and warning. Every written word, digit and symbol has to be said, in order,
  with nothing added, and numbers and units have to read back as they were written. Only punctuation
  may go unsaid. It can't always tell punctuation from meaning, so these are only tested:
  - whether a dash before a number is said, after a word, a colon, a quote, a closing mark or a line
    break, or where it could be a warning's bullet before a percentage;
  - whether a dash between E numbers is said;
  - whether a dash that's said is "to", "minus" or a name's "dash", so it wouldn't notice a multipack
    said as a range;
  - outside the quantity, whether a point is a decimal one, after anything but a space, a digit, an
    opening bracket, a separator or a sign;
  - whether a fraction belongs to the figure before it;
  - whether a quote mark is inches or feet, and whether `m` or `x` is "meters" or "times".

  With a glossary, it follows the warning as it was written, and the other three as they were
  reworded. A reworded quantity has to have the same figures as the written one. It follows both
  copies of a repeated brand, before one is left out.
- The old C reader reads the new file, and each transcript has to match the sentences letter for
  letter, and have the whole brand. Accents, spaces and pauses aren't compared.

**Only tested:** the C code, which runs in a sandbox; reading the command line and the CSV files;
which glossary entries are refused, where they match, and what words they put in or add;
which quantities are refused as ambiguous or negative; which words are moved forward; the pauses that
are played; that the phrases are the fewest; the layout of same-sound.txt, and the other reports; that
the check above raises no false alarm; and that a crash or a second run at the same time never leaves
half a product file.
