# phrasefile

Writes the product file of a talking shopping scanner, which announces a product by playing numbered
recordings. It replaces the older C writer in legacy/. It chooses recorded phrases, spells words that
have no recording, speaks quantities, and says first whatever tells similar products apart.

    stet build    # needs a C compiler. Keep tmp/main.foreign beside tmp/main
    tmp/main write demo/products.csv demo/clips.csv --out tmp/scanner
    tmp/main read tmp/scanner/products.tsp demo/clips.csv

From tmp/scanner/comparison.txt, where a comma is a short pause and a period a long one:

    5000000000080 Miller's | Gluten free white bread | 1 1/2 lb | Contains egg. May contain lupin
      old: millers gluten free white bread one one two contains egg may contain
      new: white. millers. gluten free, bread. one and one half pounds. allergy warning, contains egg. may contain, l u p i n
      The old one doesn't say the warning word for word.

## Files

Both inputs are CSV in UTF-8, with a header.

- **Products** has the columns `barcode`, `brand`, `name`, `quantity` and `warning`. The brand, the
  quantity and the warning may be empty.
- **Clips** has `number`, from 1 to 65535, and `text`, which is the words that the clip says. A clip
  of one letter says that letter's name, and is used for spelling.

| `write` saves | which holds |
|-|-|
| products.tsp | the scanner's file. legacy/phrasefile.h has its format |
| to-record.csv | the words that were spelled: those in warnings first, then by the letters that a recording would save |
| same-sound.txt | the products that differ but sound the same. It's empty if there are none |
| comparison.txt | each product's old and new transcript, both from the old C reader |

The exit code is 0 if all is well, 1 if the files were saved but some products sound the same, 2 for
bad input (nothing is saved), and 3 if saving failed.

100,000 products, a quarter of them of one brand, take about 5 seconds. The time grows with the
square of the number of similar names in a brand: 20,000 that are all similar take about 15.

## Wording and its limits

- Everything from the start of a name through its last "free" stays together, in the written order,
  whatever punctuation is in it, since a name doesn't show where a list such as `Nut, Dairy, Soy
  Free` starts. So less can be moved: `Oat Bar (Nut Free)` moves whole or not at all.
- "Without" stays with all the words that follow it in the name.
- In any column and either case, `w/o` and `w/out` are the word "without", and `w/` before a space
  is "with". That doesn't apply if a letter, a digit or a slash comes directly before the `w`, or
  directly after `w/o` or `w/out`, so `w/oats` and `5% w/w` are said with "slash". The reports show
  each description as it was written.
- Speech is American English.
- Words that are spelled differently count as different sounds, so products that differ only by
  "flour" and "flower" aren't reported as sounding the same.

## What's proved, checked and tested

**Proved**
- The words for a whole number below a trillion add up to that number, and digits that are said one
  by one each keep their value. Finding numbers, fractions and units in the text is only tested.
- The phrases chosen for a run of words cover each word once, in order, and a phrase is left to be
  spelled only if looking it up finds no clip. The spelling itself is checked as below.
- Both orders of an announcement, listed and rearranged, hold the whole quantity and every word of
  the warning. Turning the written warning into words is only tested.
- The pieces that a name is cut into for moving make up the whole name, in order, and there's no cut
  anywhere before a "free" or after a "without". Turning the written name into words, `w/o`
  included, and keeping each piece whole from there to the announcement, are only tested.
- Given each product's sound and description, the search for clashes lists every two that sound the
  same and differ. Taking the sounds from the transcripts, and printing the report, are only tested.
- The product file is only saved after the step that saves the reports has succeeded.

**Checked on every run,** before anything is saved: the old C reader reads the new file, and each
transcript has to match what was composed letter for letter (accents aside), with nothing lost by
reordering, and with the warning and the quantity unbroken. If not, the program stops with a panic.

**Only tested:** the C code, which runs in a sandbox; reading the CSV files; which words are moved
forward, and that "no", "free from" and the like keep the words after them; that the phrases are the
fewest; the other reports; and that a crash or a second run at the same time never leaves half a
product file.
