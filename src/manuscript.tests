import ./counts { Level }
import ./plain
import ./plain_manuscript

// Each heading's title and number of words.
fn titles_and_words(text: [u8]) -> List<(Text, Int)> {
  Manuscript(plain.count(text))
    .headings()
    .map(heading => (heading.title.utf8_lossy(), heading.counts.words))
}

expect titles_and_words("") == []

expect titles_and_words("#  One \r\na b\r\n## Sonata in F#\r\nc")
  == [("One", 2), ("Sonata in F#", 1)]

test "the opening is listed only if it has words" {
  expect titles_and_words("For Ann\n# One\na") == [("", 2), ("One", 1)]
  expect titles_and_words("\n***\n# One\na") == [("One", 1)]
}

test "an empty chapter is listed" {
  expect titles_and_words("# One\n# Two\na") == [("One", 0), ("Two", 1)]
}

test "a scene break stays inside its chapter" {
  mark = each("#", "# ", "# # #", "#\r", "* * *")
  expect Manuscript(plain.count("# One\nShe left\n{mark}\nand so on")).headings().list()
    == [Row { level: 1, title: "One", counts: Counts { words: 5, sentences: 2, paragraphs: 2 } }]
}

table Ornament | text: Str {
  hash         | "#"
  star         | "*"
  space        | " "
  tab          | "\t"
  no_break     | "\u{a0}"
}

test "any heading of ornaments is no more than a blank line" (
  depth: u8,
  ornaments: List<Ornament>,
  is_in_chapter: Bool,
) {
  line = "#{"#".repeat(depth % 9)} {ornaments.map(ornament => ornament.text).join("")}"
  above = if is_in_chapter { "# One\nShe left" } else { "" }
  expect Manuscript(plain.count("{above}\n{line}\nand so on")).headings().list()
    == Manuscript(plain.count("{above}\n\nand so on")).headings().list()
}

test "a stray no-break space doesn't make a chapter of a scene break" {
  expect titles_and_words("# One\nShe left\n# # #\u{a0}\nand so on") == [("One", 5)]
}

test "a heading begins a chapter just if it has something besides #s, *s and Unicode's spaces" {
  for code in 0..=0x3000 {
    char = Char.of(u32(code)) else panic("the surrogates come later")
    found = titles_and_words("# One\na\n# {char}#{char}\nb").map(((_, words)) => words)
    expected: List<Int> = if char is '#' | '*' or char.is_space() { [2] } else { [1, 1] }
    expect (code, found) == (code, expected)
  }
}

test "a title that isn't UTF-8 is gathered like any other, until its manuscript is refused" {
  expect titles_and_words(concat(["# Caf", [u8(0xe9)]])) == [("Caf\u{fffd}", 0)]
  expect titles_and_words(concat(["# ", [u8(0xe9)]])) == [("\u{fffd}", 0)]
}

const long_title: Text = "A title of over 127 bytes needs a second byte for its size. ".repeat(3)

table Title   | bytes: [u8] {
  absent      | ""
  scene_break | " # #"
  short       | " One\r"
  long        | long_title
  not_utf8    | ['#', 0xe9]
}

type Bits = Int where 0 <= it <= 48

test "matches the plain manuscript, however the sections arrive" (
  drafts: List<(Level, Title, Bits, Bits, Bits)>,
  cut: u8,
) {
  sections = drafts.map(((level, title, a, b, c)) => {
    (words, sentences, paragraphs) = ((1 << a) - 1, (1 << b) - 1, (1 << c) - 1)
    Section { level, title: copy title.bytes, counts: Counts { words, sentences, paragraphs } }
  })

  first = sections.first_items(cut % 8)
  var manuscript = Manuscript(first)
  manuscript.add(sections[first.size..])

  headings = manuscript.headings().map(heading => {
    plain_manuscript.Heading {
      level: heading.level,
      title: heading.title.utf8_lossy(),
      counts: heading.counts,
    }
  })

  expect plain_manuscript.Manuscript { headings, total: manuscript.total }
    == plain_manuscript.Manuscript(sections)

  var sum = Counts {}
  for heading in headings { sum.add(heading.counts) }
  expect sum == manuscript.total
}
