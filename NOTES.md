# Notes

## Open questions
None.

## Rules that must always hold
1. My counts are the ones that I'd get by reading one byte at a time, wherever a word, a paragraph
   break or a heading happens to fall in the file.
2. My chapters add up to the whole book: no word is lost at a heading, and none is counted twice.
3. An accented letter never splits a word.
4. Revising one chapter never changes another chapter's counts.
5. I'm never shown counts for a manuscript that couldn't be read to its end.
6. The report tells me that abbreviations can fool the sentence count.
7. I'm never shown counts for a manuscript that isn't UTF-8, or has a lone CR or a zero byte, and none
   of those rules ever refuses a sound one.
8. The same manuscripts always get the same counts, or the same refusal and line, from files, pipes
   and `--plain`, wherever the bytes fall and however fast they arrive.
9. With the same `--skip`s, my total words, sentences and paragraphs are the same with and without
   `--level` and `--book`, and the rows add up to them.
10. A part's figures are exactly those of the rows in it.
11. Leaving something out never changes a remaining row's own counts, except to take off that row's
    skipped scenes.
12. Without `--skip`, nothing is left out, and no report is changed by there being such an option.
13. No file is counted twice, by whatever names I give it.

## Other rules
- A heading's words don't count, so the total is a little below a word processor's.
- A file that changes while it's read is refused for that, even if what was read has a fault.
- Only a to z carry a sentence on, so `« Pourquoi ? » écrivit-elle.` is two sentences.
- Rarer dashes such as `―` don't separate words, and nor do U+0085, U+1680, U+205F and U+3000.
- A bare `Chapter 1` or an underlined title begins no chapter, and an indent no paragraph.
- A refusal waits until the files and pipes that were named earlier have been read.
- A name that leads to no file isn't a repeat, so `x.md x.md` is refused for being missing.
- A line ends at LF. A CR that isn't refused is only a space, as U+2028 and U+2029 always are.
- Characters from U+0080 to U+00BF and from U+2000 to U+2FFF are punctuation. Every other character
  outside ASCII is a letter, so an emoji that stands alone is a word, and so is a run of Chinese.
- Whether a file is plain text is judged by its first 8 KB, where a zero byte means that it isn't.
  That comes before any fault. Markup that isn't refused, such as HTML, is counted as if it were
  prose.
- Control characters are shown as U+FFFD in a title, and in a file's name as escapes, such as `\x1b`.
- A byte-order mark is never a word, and doesn't hide a heading that follows it at a line's start.
- Without `--level`, headings of every level begin chapters, so a book's or a part's title is listed
  as an empty one.
- With `--book`, scenes with no row above them make a plain `(no heading)` row, which names no file.
- With `--book`, a file whose only `#` lines are scene breaks has no heading, so it's one chapter.
- A `(no heading in 03.md)` row is in the parts that are open above it, even if that file's first
  heading begins a new part. Without `--book`, a part ends with its file.
- Each row that's skipped gives its own `(no heading)` row to the later files' scenes that it would
  have had, so two such rows can stand together.
- `--skip` compares a title's bytes as they were written, not as they're shown. Only ASCII spaces,
  tabs, form feeds and CRs around it are dropped, so a no-break space or a closing `#` is part of it.
- A scene break has no title, so `--skip ""`, `--skip "# #"` and `--skip "* * *"` are always refused.
- The median of an even number of chapters is the mean of the middle two, rounded down.
- A row's bar shows its own words against the most that any row of the same table has.
