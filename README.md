# phrasefile

A blind shopper's scanner announces a product by playing numbered recordings, called *clips*. This
command writes the file that tells the scanner which clips to play, and replaces the older C writer in
legacy/. It chooses recorded phrases, spells words that have no recording, speaks quantities, and says
first whatever tells similar products apart.

## Try it

Building needs a C compiler, and tmp/main.foreign has to stay beside tmp/main.

    stet build
    tmp/main write demo/products.csv demo/clips.csv --out tmp/scanner
    tmp/main read tmp/scanner/products.tsp demo/clips.csv

`write` saves the scanner's file and prints a summary. `read` prints what the scanner will say, with a
comma for a short pause and a period for a long one. Two of its lines are:

    5000000000066 one point five liters. brook. sparkling water
    5000000000080 white. millers. gluten free, bread. one and one half pounds. allergy warning, contains egg. may contain, l u p i n

| `write` saves | which holds |
|-|-|
| products.tsp | the scanner's file, in the format that legacy/phrasefile.h gives |
| to-record.csv | the words that were spelled: those in warnings first, then by the letters that a recording would save |
| same-sound.txt | the products that differ but sound the same, or nothing if there are none |
| comparison.txt | each product's old and new transcript, both from the old C reader |

The exit code is 0 if all is well, 1 if the files were saved but some products sound the same, 2 for
bad input (nothing is saved), and 3 if saving failed.

100,000 products, a quarter of them of one brand, take about 5 seconds, and half as long again with a
glossary of 5,000 entries. The time grows with the square of the number of similar names in a brand, so
20,000 that are all similar take about 15 seconds. Products with no brand all count as one brand.

## The inputs

Each is a CSV file in UTF-8, with a header. In the **product list**, the brand, the quantity and the
warning may be empty.

    barcode,brand,name,quantity,warning
    5000000000066,Brook,Sparkling water,1.5 l,
    5000000000073,Brook,Sparkling water,15 l,
    5000000000080,Miller's,Gluten free white bread,1 1/2 lb,Contains egg. May contain lupin

The **clip inventory** gives each clip's number, from 1 to 65535, and the words that it says. A clip of
one letter says that letter's name, and is used for spelling.

    number,text
    1,a
    80,soup
    98,gluten free

A **glossary** holds a shop's own wordings. It's optional, and `write` takes it as `--glossary FILE`.

    column,written,spoken,keep
    name,Whl Grn,whole grain,
    name,Vegan,,next
    quantity,doz,dozen,
    warning,whey,milk,

A brand, a name or a quantity is heard as if `spoken` had been written in place of `written`. In a name,
an empty `spoken` leaves the words as they are, and a `keep` of `next` or `previous` keeps them with
that neighboring word. A warning is explained and never reworded: "contains whey. whey means milk".

## What a shopper hears

This section has the main rules, and NOTES.md has the finer ones.

The usual order is the brand, the name, the quantity, and then "allergy warning" and the warning. If a
name starts with its brand, the brand is only heard once. Words that tell a product from similar ones
of its brand *lead*, which means that they're moved ahead of the brand, as "white" is above.

Some words would mislead if they were moved alone. A *tie* keeps neighboring words of a name together
and in order, so that they all lead or none does. The words of an amount such as `1 lb. 4 oz` are tied,
and so are those that a glossary entry matches or keeps.

### Denials

A *denial* is a word such as "no" or "free", which changes the meaning of the words around it. It's
tied to all that it may be about, across any punctuation, so "nuts" can't lead `Cookies without nuts`
alone. These are the only denials that the program knows:

| The denial | is tied to |
|-|-|
| "free", "freefrom", or a word that ends in "free", such as `Dairyfree` | all of the name before it |
| a "no" that comes last, after a colon, or before a slash or a pause, except in the form `No. 5` with no colon before it | all of the name before it |
| "no", "not", "never", "without", "sans", "excludes", "excluding", "may", "free from", "freefrom", "free of", "cannot", "can't", "don't", "doesn't", "isn't", "aren't", "won't", `w/o`, `w/out`, `w.o.`, `with-out` or `free:` | all of the name after it |
| "no added sugar", "no added salt", or the written word "zero" with its next word | just its own words, or all that follows if a list goes on with a pause, a slash or a word such as "and" |

A footnote's star is said, but a denial is tied to all that it would be without it, as in `Zero* Nuts`.

### Quantities

Nothing is shortened, rounded or converted, and a quantity that could be read in two ways is refused.
The safe way is to write a multipack with `x`, a range with `to` and pounds with `lb`.

A dash may mean either a multipack or a range. A *pair* is a whole number, a hyphen or an en dash with
no spaces around it, and a whole or decimal number with a unit of weight or volume. The first rule that
fits it applies:

1. It's a multipack if the first number is from 1 to 99, and is at least as large as the second. So
   `24-16.9 FL OZ` is "twenty four times sixteen point nine fluid ounces".
2. It's refused if its unit is a volume (`6-12 FL OZ`), if its first number is at least as large as its
   second (`900-1.1 kg`), or if a later word in the cell is cans, bottles, jars, cups, bags, bars, boxes,
   packs, packets or pouches, in either case (`4-6 oz Cups`).
3. Otherwise it's a range, so `3-4 lb` is "three to four pounds".

## What could mislead a shopper

Nothing warns of these, so check a list for them.

**A denied allergen can lead alone,** as "nuts" can in each of these names.
- The wording isn't a known denial: `omits Nuts`, `lacks Nuts`, `Nuts: None`, `with out Nuts`,
  `w.o Nuts`, `0g Nuts`, `Non-Tree Nuts`, or a `doesn´t` that's typed with an accent or a backtick.
- The denial isn't tied to earlier words: `Nuts Not Included`, `Nuts: Zero`, `Nuts - No Milk - Yes` and
  `Nuts - No. 12 pk`.
- "Zero" is tied to just one word: `Cookies zero tree nuts`. A glossary entry for `tree nuts` ties both,
  but "soy" can then still lead `Cookies zero tree nuts, soy`.

**A warning can change its meaning.**
- A line break ends a sentence, so a wrapped one may be "does not contain. nuts".
- An empty tick box and a dash for "none" are silent. So `[x] milk [ ] nuts` is "x, milk, nuts", and
  `Nuts: -; Milk: +` is "nuts. milk, plus".
- The bullets in `Contains: -5g nuts` and `-2-3% milk` are heard as "minus".
- Figures may be taken for additive codes, so `250,500 mg` is two numbers. `E322-E471` is a range, even
  if just two additives were meant.

**An amount can be misheard.**
- The multipacks `4-6 oz` and `2-12 pk` are heard as ranges, `3/8 oz` as a fraction, `12-1/2 pt` as
  twelve and one half pints, and `4 1/4 lb patties` as four and one quarter pounds.
- `24oz-1lb`, `B12-500mcg` and `V8-12 pk` are heard as ranges.
- `2 dl-3 dl` and `4 oz fl-6 oz fl` have no "to". Outside the quantity, nor does a range whose first
  unit has one letter, such as `500g-750g`.
- `6 L eggs` is "six liters eggs", and `12 M eggs` is meters. A grade or a grain written as `Gr` is grams.
- Speech is American English, so `1,500` is fifteen hundred. Convert any decimal commas first.
- `2 Thousand Island` is "two thousand island".
- Cups and spoons aren't known as units, so a name's `1 Cup - 2 Cups` can be parted.

**A name can be wrongly taken to repeat its brand.**
- `Low Sodium Soup` by `Low` can be "sodium. low. soup".
- `Two Point Five Percent` by `2` is "two. point five percent", and `21st` by `21` is "twenty one. st".

**Similar products can be hard to tell apart.**
- Words that are spelled differently count as different sounds, so products that differ only by "flour"
  and "flower" aren't reported.
- Nothing leads if two names have the same words in another order, as `with Milk, No Nuts` and
  `with Nuts, No Milk` do. Nor does it if a name repeats a brand such as `No Name`, whose denial is tied
  to all the rest.

**The inputs are taken at their word.**
- A list with only its header empties the product file, and the exit code is 0.
- Nothing notices a glossary that has `doz` spoken as "grams".

## What's proved, checked and tested

### Proved

- **Order.** Whatever else is on the list, a product's sentences have each of its words as often as it's
  listed, less one copy of a repeated brand. They add only "allergy warning" and a glossary's
  explanations, which directly follow the warning. The brand, the quantity and the warning are each
  whole and in order.
- **Ties.** Tied words stay together and in order in those sentences, and each denial has the ties in
  the table above. src/denials.stet has the exact rule, in which a star counts as a word, and a list
  goes on with a pause, a slash, "and", "or" or "nor". Finding a colon, `No. 5`, `w.o.`, `with-out` and
  `free:` is only tested, and so is choosing the ties for amounts, stars and a glossary.
- **A repeated brand.** A copy is only left out if the name starts with all of the brand's words, and
  leaving it out breaks no tie. Finding every repeat is only tested, and so is not taking part of a word
  or a number for one.
- **Numbers.** Digits with no leading zero, below a trillion, become that number's English words in
  their proper order, so 25 is never "five twenty". Other digits are each named in turn. The table of
  what each number word is worth is only tested.
- **Pairs and ranges.** A pair that has been found is classed by the three rules above, and writing out
  a multipack changes no digit, point or comma. Two numbers that have been read are compared exactly, at
  any length. Finding the numbers, their units and words such as "cans" is only tested, and so is how
  the dash is then said or refused.
- **Phrases.** The phrases chosen for some words have each word once, in order, and each phrase gets its
  clip if it has one. That a word with a recording is never spelled is only tested.
- **Products that sound the same.** If two descriptions differ, and the old reader's transcripts of the
  new file match apart from pauses, same-sound.txt gives the line and the barcode of each, and `write`
  doesn't exit with 0. If no two do, the report is empty and a run that doesn't fail exits with 0.
- **Saving.** The product file is only saved after same-sound.txt has been, and it's the very file that
  passed the checks below.

The proofs of order and ties start from a product's words and pauses, and end at its sentences. Finding
the pauses, and where each word ends, is only tested, though denials depend on both.

### Checked on every run

If either check fails, the program stops with a panic before it saves anything.

- **From the text to the words.** A proofreader with its own tables checks that every written word,
  digit and symbol is said, in order, with nothing added, and that numbers and units read back as they
  were written. Only punctuation may go unsaid. It follows the warning as it was written, and the other
  columns as a glossary reworded them, with both copies of a repeated brand. A reworded quantity has to
  have the same figures as the written one.
- **From the words to the file.** The old C reader reads the new file, and each transcript has to match
  the sentences letter for letter, and have the whole brand. Accents, spaces and pauses aren't compared.

### Only tested

The proofreader can't always tell punctuation from meaning, so it doesn't check:

- whether a dash that's said is "to", "minus" or "dash", so it would pass a multipack said as a range;
- whether a dash is said between E numbers, where it could be a warning's bullet before a percentage, or
  between a number and an earlier word, colon, quote, closing mark or line break;
- outside the quantity, whether a point is a decimal one, after anything but a space, a digit, an
  opening bracket, a separator or a sign;
- whether a fraction belongs to the figure before it; or
- whether a quote mark is inches or feet, and whether `m` or `x` is "meters" or "times".

These are only tested too:

- the C code, which runs in a sandbox, and the reading of the command line and the CSV files;
- which quantities and glossary entries are refused, where entries match, and what words they put in;
- which words lead, which pauses are played, and that the phrases are the fewest;
- the layout of same-sound.txt, and the other reports;
- that the checks above raise no false alarm; and
- that a crash, or a second run at the same time, never leaves half a product file.

## Changing the code

A change has to pass `stet prove --thorough` and `stet test --thorough --scripts`. A product goes
through the modules in src/ in this order:

1. products.stet reads the list. wording.stet turns each cell's tokens into *terms*, each of which is a
   spoken word or a number with its unit. units.stet knows the units, dashes.stet decides how a dash is
   heard, and refusals.stet which quantities are refused.
2. tying.stet marks a name's ties, and pieces.stet adds those of denials and cuts the name into pieces.
   ordering.stet chooses the pieces that lead.
3. voice.stet chooses the clips, and outputs.stet makes and checks the files that main.stet saves.

A module's tests are beside it, and samples.tests has the helpers that they share. The tests in
src/command/ run the whole command, and the scripts in test/ run the built program. denials.stet and
proofreading.stet repeat some rules on purpose, so keep them apart from the code that they check.
