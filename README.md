# Chapter counts for novelists

`chapters` shows the word, sentence and paragraph counts of each chapter in a manuscript, and marks
the ones that have swollen or gone thin. Build it with `stet release -o out/chapters`, and give it a
plain text or Markdown file in UTF-8.

    $ out/chapters samples/harbor.md
    Words  Sentences  Paragraphs  Length                     Chapter
       22          3           2  ████████                   The Letter
       49          7           3  ████████████████  swollen  The Crossing
        2          1           1  █                 thin     Morning
       73         11           6                             Total (median chapter: 22)

    Sentence counts are estimates. A sentence ends at . ! ? or … unless a small
    letter comes next, so abbreviations such as "Mr. Darcy" can fool the count.

Name several files to get a table for each and a grand total, or none to read standard input. If a
file can't be read, or is a word processor's file, a PDF or UTF-16, it prints no counts and exits
with 2. It exits with 3 if the report can't be written.

## How it counts
- **A chapter** begins at a line that starts with one or more `#` and a space, such as
  `# The Storm`. Headings aren't counted, and prose before the first is listed as `(no heading)`.
  A line of only `#`s, such as `# # #`, is a scene break and doesn't begin a chapter.
- **A word** has at least one letter or digit. Spaces, line ends and dashes (`—`, `–` and `--`)
  separate words, so `don’t`, `mother-in-law` and `naïve` are one each.
- **A sentence** ends with its paragraph, or at a `.`, `!`, `?` or `…` between two words, unless the
  second begins with a small letter from a to z. So `“Why?” she asked.` is one sentence.
  **Abbreviations can fool this rule:** `Mr. Darcy bowed.` counts as two, as does `“Why?” Ann asked.`
- **A paragraph** ends at a line with no words, such as a blank line or `* * *`. A line break alone
  doesn't end one.
- **Swollen** means at least one and a half times the median chapter's words, and **thin** at most
  half. The median leaves out `(no heading)`, and chapters that are **empty**.

## How it works
Each block of 32 bytes is classified through two 16-byte tables, one for each half of a byte
(src/classify.stet). That gives a mask for each class, and adding two masks finds where one class
gives way to another (src/latch.stet). The lookups, the additions and the counting are all vector
instructions, except that a kilobyte that may hold part of a heading is added up a block at a time.
`--plain` gives the same report from a version that reads one byte at a time (src/plain.stet).

`python3 test/make_shelf.py tmp/shelf` makes up 227 novels, of 200 MB in all. On a four-core Xeon,
`out/chapters tmp/shelf/*` takes about 0.05 s. As one file, on one core, they take 0.1 s and under
20 MB of memory, against 1.4 s with `--plain`.

## What's proved, and what's tested
Proved for every input:
- A book's total is the sum of its chapters, and gathering what the counter found into chapters
  loses nothing and counts nothing twice.
- The fast version's tests for a letter, a gap between words and a sentence's stop agree with the
  plain version's.
- A letter from U+00C0 to U+1FFF, which covers accented Latin, Greek and Cyrillic and the combining
  accents, is classified as a letter, and none of its bytes as a gap or a stop.
- Within one block, the addition carries a flag such as "in a word" just as a loop would.

Only tested:
- That the fast counts as a whole match the plain ones, and so that an accented letter stays inside
  its word. The tests use generated text that arrives in pieces of any size, and put the edge of a
  block and of a batch at each byte of a sample.
- That the plain version follows the rules above, and that no chapter's counts depend on another's.
- Reading files, the report's layout and its grand total.
- The built program on the 200 MB shelf, where each chapter has to match both `--plain` and the
  counts that its generator knows.
