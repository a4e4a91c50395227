# Notes

## Open questions
None.

## Rules that must always hold
1. The same manuscripts always get the counts that I'd get by reading one byte at a time, or the same
   refusal and line. That holds for files, pipes and `--plain`, wherever a word, a paragraph break or
   a heading happens to fall, and however fast the bytes arrive.
2. My rows add up to the whole book: no word is lost at a heading, and none is counted twice. With
   the same `--skip`s, my total words, sentences and paragraphs are the same with and without
   `--level` and `--book`.
3. A part's figures are exactly those of the rows in it.
4. An accented letter never splits a word.
5. Revising one chapter never changes another chapter's counts. Nor does leaving something out change
   a remaining row's own counts, except to take off that row's skipped scenes.
6. I'm never shown counts for a manuscript that couldn't be read to its end, isn't UTF-8, or has a
   lone CR or a zero byte, and none of those rules ever refuses a sound one.
7. No file is counted twice, by whatever names I give it.
8. The report tells me that abbreviations can fool the sentence count.

## Other rules
Counting:
- Characters from U+0080 to U+00BF and from U+2000 to U+2FFF are punctuation. Every other character
  outside ASCII is a letter, so an emoji that stands alone is a word, and so is a run of Chinese.
- Rarer dashes such as `―` don't separate words, and nor do U+0085, U+1680, U+205F and U+3000.
- A CR that isn't refused is only a space, as U+2028 and U+2029 always are.
- A byte-order mark is never a word.
- Markup that isn't refused, such as HTML, is counted as if it were prose.

Parts, books and `--skip`:
- With `--book`, a file whose only `#` lines are scene breaks has no heading, so it's one chapter.
- A `(no heading in 03.md)` row is in the parts that are open above it, even if that file's first
  heading begins a new part. Without `--book`, a part ends with its file.
- With `--book`, a `(no heading)` row of scenes names no file. Each row that's skipped gives its own to
  the later files' scenes that it would have had, so two such rows can stand together.
- `--skip` compares a title's bytes as they were written, not as they're shown. Only ASCII spaces,
  tabs, form feeds and CRs around it are dropped, so a no-break space or a closing `#` is part of it.

The report:
- The median of an even number of chapters is the mean of the middle two, rounded down.
- A row's bar shows its own words against the most that any row of the same table has.
- Control characters are shown as U+FFFD in a title, and in a file's name as escapes, such as `\x1b`.

Refusals:
- Whether a file is plain text is judged by its first 8 KB.
- A refusal waits until the files and pipes that were named earlier have been read.
- A name that leads to no file isn't a repeat, so `x.md x.md` is refused for being missing.
