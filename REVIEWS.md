# Reviews

## 2027-01-07, at 3147680 (after `--skip`)
**No bug found.**

### What I tried
- 32,000 random runs against a model that I wrote in Python, mixing `--skip`, `--level`, `--book`,
  `--plain`, files and pipes. Half had a mistyped title. Every count, mark, bar, median, part's
  figure and refusal matched, and so did the 23 given cases.
- Titles that look like options, a file's name or `(no heading)`, and titles and file names with
  control characters, invisible marks or bad bytes.
- Headings, accents, CRs and faults at each offset across the cuts between a long file's parts.
- The 200 MB shelf, 2 GB as one file, a 40 MB title, 40 MB runs of `#`s, spaces and line ends, two
  million parts, 50,000 `--skip`s and 30,000 files. Each took under a second.
- A file that's cut short, added to, edited, replaced or deleted while it's read. Each was refused, or
  got the old draft's exact counts. Also links, folders, named pipes, a pipe that stalls for 70 s, a
  terminal, half-read standard input, a full disk and the report piped back in.

### For the owner to decide
Each of these follows README.md or NOTES.md, but gives a total that could mislead, with exit code 0
and no warning. The likeliest come first.

1. **`--skip` can leave nothing out.** With `--level 2 --skip Dedication --skip Notes`,
   `# Dedication\nFor Ann.\n## One\nIt rained.\n### Notes\nFix this.\n` totals 6 words, and the story
   has 2. The first title is a part's and the second a scene's, so both stay, and the scene has no row
   to show it. Should they go, or be refused? This is the open question in NOTES.md.
2. **Notes with subheadings stay in the total.** With `--skip Notes` and no `--level`,
   `# One\nIt rained.\n# Notes\n## Ideas\nAdd a whale.\n` totals 5 words, and marks `Ideas` as
   swollen. `--level 1` takes it out.
3. **`--skip` can take some of the story.** With `--skip Dedication`,
   `# Dedication\nFor Ann.\n\n#One\nIt rained all day.\n# Two\nWe left.\n` totals 2 words, since `#One`
   isn't a heading. The same goes for a bare `Chapter 1`, an indented `#`, or a no-break space after
   the `#`. Also, if 01.md ends with `## Notes` and 02.md begins with `### Dawn`, then
   `--book --level 2 --skip Notes` leaves out that scene. Nothing says how much was left out.
4. **A title that looks the same can stay.** `--skip Notes` takes out `# Notes`, but keeps one that
   ends with a no-break space, or is written `# Notes #`. It's refused only if none matches.
5. **Comments are counted.** `# One\nIt rained.\n<!-- Cut this scene. -->\n` has 5 words. A `#` line
   in a comment, a code block or front matter begins a chapter.
6. **A damaged manuscript can get counts.** A 40 KB file whose second half was zero bytes, as after a
   crash, showed 3,132 of its 6,187 words, since only the first 8 KB are searched for those. A pipe
   whose writer fails halfway gets counts too, as does a file whose change keeps its size and time.
7. **Chinese isn't counted usefully.** `他走了。她留下。` is one word and one sentence.

Two blemishes: a file that's cut short while it's read is refused with `it's busy`, which doesn't say
that it changed, and a tab in a title is shown as `�`.

## 2027-01-07, at f183ef5 (a second look, where the first didn't)
**No bug found.**

### What I tried
- The 16 cases of the two earlier tickets, and 4,000 random runs without `--skip`, in which the release
  matched `--plain`, a build with only AVX2, and a build from before `--skip` (ee7d0b7). The first
  three also agreed on 4,865 real files of documentation and source code.
- Every Unicode character but NUL, CR and LF: inside a word, alone, before a capital, after a full
  stop, in a title and in `--skip`. Each did what README.md and NOTES.md say.
- One to four cores, and low limits on open files, stack, memory and the report's size. Closed,
  non-blocking and socket streams, stopping and resuming, Ctrl-C, and a reader that stalls for 130 s.
  Each gave the whole report, or didn't exit with 0.
- About 35 odd command lines. Of two `--level`s, the last counts.
- Fifteen 200 MB files of one thing repeated, for time and memory. Prose took under 0.2 s and 4 MB,
  even as one line. The worst was 33 million chapters, at 11 s and 584 MB.

### For the owner to decide
The first five follow README.md or NOTES.md, but give counts that could mislead, with exit code 0 and
no warning. The likeliest come first.

1. **The same text can be counted twice.** `--book 01.md 0*.md` counts 01.md twice. So does
   `--book *.md` if the folder also holds the chapters joined as book.md. Only the repeated rows show
   it. Should a file that's named twice be refused?
2. **Joining files can lose a chapter.** If 01.md is `# One\nIt rained.` with no line end, and 02.md is
   `# Two\nWe left.\n`, then `cat 01.md 02.md | chapters` shows one chapter of 5 words. `--book` gives
   the right two, of 2 each. A form feed (a page break) or a zero-width space before a `#` hides a
   heading too. And U+2028 or U+2029 doesn't end one, so `# One<U+2028>It rained.` has no words.
3. **A scene break such as `# * * *` begins a chapter,** though `* * *` and `# # #` don't. It splits
   its chapter and shifts the median. With `--skip Notes`,
   `# One\nIt rained.\n# Notes\nFix this.\n\n# * * *\n\nAdd a whale.\n` totals 5 words, and the story has 2.
4. **Markdown's own marks are counted.** A line of `&nbsp;` adds a word, a sentence and a paragraph,
   and `![A map of the bay](map.png)` adds 5 words. A scene break of `❄️`, with U+FE0F, counts as
   `&nbsp;` does, though a plain `❄` adds nothing. `rained&mdash;hard` is one word.
5. **Some scripts get wrong counts.** Hindi's `।` and Arabic's `؟` end no sentence, so
   `वह गया। वह रुकी।` is one. Tifinagh's letters count as punctuation, so `ⴰⵣⵓⵍ ⴼⵍⵍⴰⵡⵏ` is `empty`.
6. **Of two files that can't be read or aren't plain text, timing decides which is named.** With seven
   novels, a PDF and then a missing file, 9 of 4,000 runs named the missing file, and the rest the
   PDF. If the PDF comes through a slow pipe, it's the missing file each time. Either refusal is true,
   with no counts and exit code 2. I took rule 8 in NOTES.md to be about one manuscript. If it covers
   several, this breaks it.

One blemish: a pipe that's named twice, as in `cat book.md | chapters /dev/stdin /dev/stdin`, is split
between the two tables at random. That can cut a word, or cut a character and so be refused.
