# Reviews

## 2027-01-07, at 3147680 (after `--skip`)
**No bug found.**

### What I tried
- 32,000 random runs against a model that I wrote in Python, mixing `--skip`, `--level`, `--book`,
  `--plain`, files and pipes. Half had a mistyped title. Every count, mark, bar, median, part's
  figure and refusal matched, and so did the 23 given cases.
- Titles that look like options, a file's name or `(no heading)`, and titles and file names with
  control characters, invisible marks or bad bytes.
- Headings, accents, CRs and faults at each offset across the cuts between a long file's parts.
- The 200 MB shelf, 2 GB as one file, a 40 MB title, 40 MB runs of `#`s, spaces and line ends, two
  million parts, 50,000 `--skip`s and 30,000 files. Each took under a second.
- A file that's cut short, added to, edited, replaced or deleted while it's read. Each was refused, or
  got the old draft's exact counts. Also links, folders, named pipes, a pipe that stalls for 70 s, a
  terminal, half-read standard input, a full disk and the report piped back in.

### For the owner to decide
Each of these follows README.md or NOTES.md, but gives a total that could mislead, with exit code 0
and no warning. The likeliest come first.

1. **`--skip` can leave nothing out.** With `--level 2 --skip Dedication --skip Notes`,
   `# Dedication\nFor Ann.\n## One\nIt rained.\n### Notes\nFix this.\n` totals 6 words, and the story
   has 2. The first title is a part's and the second a scene's, so both stay, and the scene has no row
   to show it. Should they go, or be refused? This is the open question in NOTES.md.
2. **Notes with subheadings stay in the total.** With `--skip Notes` and no `--level`,
   `# One\nIt rained.\n# Notes\n## Ideas\nAdd a whale.\n` totals 5 words, and marks `Ideas` as
   swollen. `--level 1` takes it out.
3. **`--skip` can take some of the story.** With `--skip Dedication`,
   `# Dedication\nFor Ann.\n\n#One\nIt rained all day.\n# Two\nWe left.\n` totals 2 words, since `#One`
   isn't a heading. The same goes for a bare `Chapter 1`, an indented `#`, or a no-break space after
   the `#`. Also, if 01.md ends with `## Notes` and 02.md begins with `### Dawn`, then
   `--book --level 2 --skip Notes` leaves out that scene. Nothing says how much was left out.
4. **A title that looks the same can stay.** `--skip Notes` takes out `# Notes`, but keeps one that
   ends with a no-break space, or is written `# Notes #`. It's refused only if none matches.
5. **Comments are counted.** `# One\nIt rained.\n<!-- Cut this scene. -->\n` has 5 words. A `#` line
   in a comment, a code block or front matter begins a chapter.
6. **A damaged manuscript can get counts.** A 40 KB file whose second half was zero bytes, as after a
   crash, showed 3,132 of its 6,187 words, since only the first 8 KB are searched for those. A pipe
   whose writer fails halfway gets counts too, as does a file whose change keeps its size and time.
7. **Chinese isn't counted usefully.** `他走了。她留下。` is one word and one sentence.

Two blemishes: a file that's cut short while it's read is refused with `it's busy`, which doesn't say
that it changed, and a tab in a title is shown as `�`.
