# Notes

## Open questions
- SPEC.md doesn't say whether a chapter's heading counts toward its length. It doesn't here, so
  renaming a chapter changes no count, and the total is a little below a word processor's.
- SPEC.md doesn't say what to do with a file that changes while it's read. It's refused here, by
  rule 5, since an editor may be halfway through saving it. Running the command again counts it.
- Should U+0085, U+1680, U+205F or the ideographic space U+3000 separate words? They're Unicode's
  only spaces that don't here, since each would slow the count of every manuscript.
- Should a small letter outside a to z carry a sentence on? It doesn't here, since a letter is judged
  by its first byte. So `« Pourquoi ? » écrivit-elle.` is two sentences, and dialogue in Russian or
  Greek counts high. Changing that means giving up the claim that such a letter counts as an `X`.
- Should a bare `Chapter 1` or an underlined title begin a chapter, and an indented line a paragraph?
  They don't here. So a plain export with no `#`s or blank lines is one paragraph, with no heading.
- Should a rarer dash such as `―` separate words? It doesn't here.

## Rules that must always hold
1. My counts are the ones that I'd get by reading one byte at a time, wherever a word, a paragraph
   break or a heading happens to fall in the file.
2. My chapters add up to the whole book: no word is lost at a heading, and none is counted twice.
3. An accented letter never splits a word.
4. Revising one chapter never changes another chapter's counts.
5. I'm never shown counts for a manuscript that couldn't be read to its end.
6. The report tells me that abbreviations can fool the sentence count.

## Other rules
- A line ends at LF. A CR that isn't refused is only a space, as U+2028 and U+2029 always are.
- Characters from U+0080 to U+00BF and from U+2000 to U+2FFF are punctuation. Every other character
  outside ASCII is a letter, so an emoji that stands alone is a word, and so is a run of Chinese.
- Whether a file is plain text is judged by its first 8 KB, where a zero byte means that it isn't.
  Markup that isn't refused, such as HTML, is counted as if it were prose.
- Control characters are shown as U+FFFD in a title, and in a file's name as escapes, such as `\x1b`.
- A byte-order mark is never a word, and doesn't hide a heading that follows it at a line's start.
- Headings of every level begin chapters, so a book's or a part's title is listed as an empty one.
- The median of an even number of chapters is the mean of the middle two, rounded down.
- A chapter's bar shows its words against the longest chapter's in the same manuscript.
