# Notes

## Open questions
- SPEC.md gives no file format, and there was no older program to copy. The format, and the old
  writer's faults, are made up here (legacy/phrasefile.h). A real scanner's format would have to
  replace them.
- SPEC.md doesn't name a language. Numbers and units are spoken in American English.

## Rules that must always hold
1. I hear every word of a product's allergy warning, in the order that it was written.
2. The quantity that I hear is exactly the one on the list.
3. No word is skipped. If it has no recording, I hear it spelled out.
4. If two products with different descriptions sound the same, whoever made the file is told.
5. Moving words forward never loses a word, and never parts "no" or "free" from what it's about.
6. My scanner is never given a file that its old reader can't read, or half of a file.
