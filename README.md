# Chapter counts for novelists

`chapters` is a command for a novelist who's revising a draft. It shows the word, sentence and
paragraph counts of each chapter in a manuscript, and marks the chapters that have swollen or gone
thin.

## Running it
Build it from this folder with `stet release -o out/chapters`, which takes a few minutes, since it
also checks the proofs. Then give it a plain text or Markdown file in UTF-8, in which each chapter
begins with a line such as `# The Letter`.

    $ out/chapters samples/harbor.md
    Words  Sentences  Paragraphs  Length                     Chapter
       22          3           2  ████████                   The Letter
       49          7           3  ████████████████  swollen  The Crossing
        2          1           1  █                 thin     Morning
       73         11           6                             Total (median chapter: 22)

    Sentence counts are estimates. A sentence ends at . ! ? or … unless a small
    letter from a to z comes next, so abbreviations such as "Mr. Darcy" can fool
    the count.

Name several files to get a table for each and a grand total, or name none to have it read standard
input. `out/chapters --help` lists the options.

## How it counts
- **A chapter** begins at a line that starts with one or more `#` and a space, such as
  `# The Storm`. Headings aren't counted, and prose before the first is listed as `(no heading)`.
- **A scene break** is a heading of only `#`s, `*`s and spaces, such as `# # #` or `### * * *`, at any
  level. It begins nothing, has no title to skip, and doesn't end what's skipped. **Any other
  character makes a title,** so `# *Storm*`, `# ?` and `### ---` aren't scene breaks.
- **A word** has at least one letter or digit. Spaces, line ends, dashes (`—`, `–` and `--`) and
  ellipses (`…`, or two or more dots) separate words. So `I…I` is two, and `don’t`, `mother-in-law`,
  `naïve`, `3.14` and `a.m.` are one each.
- **A sentence** ends with its paragraph, or at a `.`, `!`, `?` or `…` between two words, unless the
  second begins with a small letter from a to z. So `“Why?” she asked.` is one sentence.
  **Abbreviations can fool this rule:** `Mr. Darcy bowed.` counts as two, as does `“Why?” Ann asked.`
- **A paragraph** ends at a line with no words, such as a blank line or `* * *`. A line break alone
  doesn't end one.
- **Swollen** means at least one and a half times the median chapter's words, and **thin** at most
  half. The median leaves out parts, `(no heading)` rows and chapters that are **empty**.

## Parts, scenes and a book in several files
`--level N` says how many `#`s a chapter's heading has, from 1 to 6, and `--book` says that the files
are one book. They work alone, together and with `--plain`. In this example, 01.md has
`# Part One`, an epigraph and `## The Letter` with two `###` scenes, 02.md has no heading, and 03.md
begins with `# Part Two`.

    $ out/chapters --book --level 2 samples/island/*.md
    Words  Sentences  Paragraphs  Length                     Chapter
        4          1           1  ███               part     Part One (2 chapters, 42 words)
       13          2           2  █████████                  The Letter
       25          3           2  ████████████████  swollen  samples/island/02.md
        0          0           0                    part     Part Two (1 chapter, 2 words)
        2          1           1  ██                thin     Morning
       44          7           6                             Total (median chapter: 13)

With `--level`:
- A heading with more `#`s begins a **scene**, whose counts are added to the row above. Scenes with no
  row above them make one `(no heading)` row, if they have any words.
- A heading with fewer begins a **part**, which runs to the next heading with as many `#`s or fewer. Its
  row has only its own prose. After its title come its chapters, even empty ones, and all its words.

With `--book`:
- The files get one table, in the order that you name them. A file's end ends its last word, sentence
  and paragraph, but parts and scenes run on. With standard input, it changes nothing.
- A file with no heading is one chapter, titled with its name. In any other, words before the first
  heading get a row such as `(no heading in 03.md)`, which isn't a chapter.

## Leaving out what isn't the story
`--skip TITLE` leaves out every heading with that title, in every file and whatever its level. It
also takes all that's below it, up to the next heading with as many `#`s or fewer, or the end of its
file. None of that gets a row, or has a share in a total, the median, the bars or a part's figures.
Give the option once for each title. The total is the same with or without `--level` and `--book`.

    $ out/chapters --skip Dedication --skip "My Notes" samples/draft.md
    Words  Sentences  Paragraphs  Length                     Chapter
       22          3           2  ████████                   The Letter
       49          7           3  ████████████████  swollen  The Crossing
        2          1           1  █                 thin     Morning
       73         11           6                             Total (median chapter: 22)

- TITLE is all that follows a heading's `#`s, without the spaces around it, and capitals matter. So
  `--skip Notes` leaves `# notes` and `# Notes from Home` alone. A file's name or `(no heading)` isn't
  a title.
- A TITLE that no heading has is refused, since it's probably mistyped.
- **Skipping a book's or a part's title takes the chapters under it.** If your chapters begin with
  `##`, a `# Dedication` takes all of them up to the next `#`.
- A skipped scene comes off the row that it was in, and parts are worked out from the rows that are
  left.
- With `--book` and `--level`, a later file's scenes stay. If the row that they'd have joined is gone,
  they make one `(no heading)` row, if they have any words.
- A file whose chapters are all left out still gets its table. With `--book`, it doesn't become a
  chapter titled with its name.

## What it refuses
When it refuses something, it prints no counts, says why on standard error and exits with 2. There are
four kinds of refusal. If several apply, it takes the first kind in this list, and names the first
file or title of that kind that you gave.

1. **A file or a pipe is named twice,** even by another path or a link. The message has the first
   repeat, and then its earliest name. Separate files with the same text both count.

       chapters: "./01.md" is the same file as "01.md".

2. **A file can't be read, changes while it's read or isn't plain text.** A word processor's file, a
   PDF, XML and UTF-16 aren't plain text, and a zero byte in the first 8 KB is taken for UTF-16 or a
   binary file. A file that's cut short while it's read may be refused with `it's busy`.

       chapters: "draft.pdf" is a PDF. Save it as plain text, in UTF-8.

3. **A file has a fault.** A fault is anything that isn't valid UTF-8, as in Windows-1252. So is a CR
   that's followed by anything but another CR, an LF or the file's end, as on old Macs, and so is a
   zero byte past the first 8 KB, as after a crash. The fault that begins first is reported, even if
   it's in what `--skip` leaves out. Lines are numbered from 1, and end at LF.

       chapters: "book.txt" isn't UTF-8 in line 2. Save it as plain text, in UTF-8.
       chapters: "book.md" has a CR alone in line 2. Save it with LF or CR LF.
       chapters: "book.md" has a zero byte in line 2. It may be damaged.

4. **No heading has a title that you asked to skip.**

       chapters: no heading is titled "Notez".

It exits with 3 if the report can't be written, or quietly with 141 if its reader has gone, as after
`| head`.

## How it works
Each block of 64 bytes is classified through two 16-byte tables, one for each half of a byte, and a
few comparisons (src/classify.stet). That gives a mask for each class, and adding two masks finds
where one class gives way to another (src/latch.stet, src/starts.stet). The lookups, the additions
and the counting are all vector instructions, with AVX-512 or AVX2. Scalar code follows each line
that begins with `#` or a byte-order mark, and carries the flags past a block that has no letter.
Just before a piece is counted, three more tables check it for faults, again a block at a time, and
its lines are counted (src/checker.stet).
`--plain` gives the same report from a version that reads one byte at a time (src/plain.stet). Both
are proved to follow one model of the counts (src/model.stet) and one of the faults (src/faults.stet).

The cores take a file each, and share a file of over 8 MB in parts (src/reading/). A pipe is
counted on one core, and so is a part that comes after lines of several kilobytes. Without `--plain`,
memory grows only with the number of files and headings. A heading takes its title and about seven
bytes (src/packed.stet). `--level` and `--book` regroup the headings once they've all been counted
(src/plan.stet), which adds no noticeable time on the shelf below, and 4 MB on 4 GB of it.
`--skip` judges each heading just before it's grouped (src/skipping.stet), and adds none either.

`python3 test/make_shelf.py tmp/shelf` makes up 229 novels, of 200 MB in all. These are its times on
a shared four-core Xeon with AVX-512, with the files in the system's cache. They were taken while it
was busy, and the best runs take about half as long. Checking for faults is about a sixth of each.
It's slower with only AVX2, and `--plain` takes 3 s on the 200 MB file.

| The shelf        | As a file for each novel | As one file    |
|-|-|-|
| Once (200 MB)    | 0.046 s, 4 MB            | 0.042 s, 4 MB  |
| 20 times (4 GB)  | 0.79 s, 14 MB            | 0.74 s, 9 MB   |

## What's proved, and what's tested
The proofs cover the way from a manuscript's bytes to the numbers in each row, for every input.
Reading the command line, which comes before, and turning those numbers into text, which comes after,
are only tested. The proofs suppose that a file stays the same while it's read, and that the size it
reports is true. They trust Stet's compiler and library, including what it calls valid UTF-8, and
that the cores' results come back in order.

### Proved about reading and refusing
- **All of a manuscript is counted, once,** whether it comes from a pipe, a short file or a long one
  that the cores share.
- **A manuscript with a fault gets no counts, and a sound one is never said to have a fault.** The
  fault that's found is the first, with its kind and line. Nothing with a zero byte is counted.
- **No counts are printed too soon.** Every file has first been looked up, with no repeat found, and
  every manuscript has been read, with no read failing. Every title to skip is some heading's.
- **The searches pick the first repeat and the first unknown title.**

### Proved about counting
- **The fast counts are the ones that `--plain` gives,** wherever a word, a paragraph break or a
  heading falls. No text can crash or hang the fast counter.
- **The chapters add up to the book,** in words, sentences and paragraphs. No word is lost at a
  heading: a blank line in its place gives the same total.
- **Revising one chapter changes no other's title or counts,** as long as it keeps a heading with a
  title, and the next heading still begins a line. With `--level`, neither heading may be a scene's.
  With `--skip`, a new title or level can change which chapters are left out.
- **An accented letter never splits a word.** It counts just as a capital `X` would. That covers every
  character from U+00C0 up, except U+2000 to U+2FFF and the byte-order mark.
- **An ellipsis counts just as it would with a space after it,** whether it's `…` or a run of dots.
- **A byte-order mark at the start of a line changes no count and hides no heading,** as where files
  have been joined.

### Proved about `--level`, `--book` and `--skip`
- **`--level` and `--book` never change the total,** with or without `--skip`, and the rows add up to
  it. A scene is added to the row above, unless that's skipped. Every other heading that isn't
  skipped gets a row, as does a file with no heading under `--book`.
- **A part's figures are those of the rows in it.** Apart from what's skipped, they cover all that was
  written from its heading up to the next remaining one with as many `#`s or fewer.
- **`--skip` leaves out just the headings with those titles, and what's below them in their files.**
  A row that stays loses only its skipped scenes, and gains nothing. With no title to skip, nothing is
  left out.

### Proved about the report
- **Each table and each row is laid out once, in order.** The grand total is the sum of the tables',
  and the warning about abbreviations is always sent to be printed.
- **Exit code 0 means that printing the report ran to its end,** apart from `--help`.

### Checked as it runs
- A file has to have the same size and modification time after it's read as before. A change that
  keeps both goes unnoticed, and so does a pipe whose writer dies.
- A count or a line's number has to fit in 64 bits, and a long file's pieces have to be joined at the
  end of a whole batch. The other arithmetic of reading files and laying out the report is checked
  too, and so is that each title in the report is UTF-8.

### Only tested
- The counts follow the rules under "How it counts", apart from those proved above.
- The files, the level and each `--skip` title are taken from the command line as you typed them.
- Every path and link to a file is known for that file, and a title that some heading has is never
  refused.
- A manuscript is refused if it's a word processor's file, is in UTF-16 or UTF-32, or changes while
  it's read, and those rules refuse no other.
- A refusal has the right words, and names the right manuscript if several could be refused. That's
  tried in many orders of the cores, and with real links and slow pipes.
- The report's names, titles, marks, digits, bars, median and printed warning match a plain version's,
  and none of its text is lost on the way out. Every part shows its figures, and the median, marks and
  bars ignore skipped chapters.
- The other exit codes are right, including those for a wrong level, a mistyped title, a full disk and
  a closed pipe.
- The built program counts the 200 MB shelf as many files, one file, a pipe and one book with parts
  and scenes. Each row has to match both `--plain` and the counts that the shelf's generator knows,
  and with chapters or scenes left out, the generator's. It also has to refuse files of 9 to 200 MB
  for one fault, such as a bad last byte.
