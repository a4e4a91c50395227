# Notes

## Open questions
- SPEC.md doesn't say whether a chapter's heading counts toward its length. It doesn't here, so
  renaming a chapter changes no count, and the total is a little below a word processor's.

## Rules that must always hold
1. My counts are the ones that I'd get by reading one byte at a time, wherever a word, a paragraph
   break or a heading happens to fall in the file.
2. My chapters add up to the whole book: no word is lost at a heading, and none is counted twice.
3. An accented letter never splits a word.
4. Revising one chapter never changes another chapter's counts.
5. I'm never shown counts for a manuscript that couldn't be read to its end.
6. The report tells me that abbreviations can fool the sentence count.
