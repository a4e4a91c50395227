// The plain outline, which keeps a list of rows. The packed one is tested against it, through the
// report.
import printf
import ./counts { Counts, Level }
import ./plain_manuscript { Heading, Manuscript }

pub type Kind = chapter | part | other
pub data Row { kind: Kind, title: Text, counts: Counts }
pub data Outline { rows: List<Row>, total: Counts }

// `is_gone` says that the writer has left it out.
data Entry { heading: Heading, is_gone: Bool = false }

pub fn Outline.new(manuscript: Manuscript, chapter_level: Int?, skipped: [Text] = []) -> Outline {
  grouped(marked(manuscript, skipped), chapter_level)
}

// It does what the writer would by hand, and crosses out each named heading and all that's below.
fn marked(file: Manuscript, skipped: [Text]) -> List<Entry> {
  var entries = file.headings.map(heading => Entry { heading })
  for top, named in file.headings {
    if named.level == 0 or not skipped.has(named.title) { continue }
    for at in top..entries.size {
      if at > top and file.headings[at].level <= named.level { break }
      entries[at].is_gone = true
    }
  }

  entries
}

fn grouped(entries: [Entry], chapter_level: Int?) -> Outline {
  var rows = List<Row>(), total = Counts {}, has_row = false
  for at, entry in entries {
    Heading { level, title, counts } = entry.heading
    is_scene = chapter_level is some(chapters) and level > chapters
    if not is_scene { has_row = not entry.is_gone }
    if entry.is_gone { continue }

    total.add(counts)
    if level == 0 {
      rows.push(Row {
        kind: :other,
        title: if title.is_empty() { "(no heading)" } else { title },
        counts,
      })
    } else if chapter_level is some(chapters) and level < chapters {
      left = entries[at..].filter(later => not later.is_gone).map(later => later.heading)
      rows.push(Row { kind: :part, title: part_title(left, chapters), counts })
    } else if not is_scene {
      rows.push(Row { kind: :chapter, title, counts })
    } else if has_row {
      rows[rows.size - 1].counts.add(counts)
    } else if counts != Counts {} {
      rows.push(Row { kind: :other, title: "(no heading)", counts })
      has_row = true
    }
  }

  Outline { rows, total }
}

pub fn Outline.joined(
  files: [(Text, Manuscript)],
  chapter_level: Int?,
  skipped: [Text] = [],
) -> Outline {
  var book = List<Entry>()
  for (typed, file) in files {
    name = printf.replace_control_chars(typed)
    var entries = marked(file, skipped)
    if file.headings.all(heading => heading.title.is_empty()) {
      heading = Heading { level: Level(chapter_level else 1), title: name, counts: file.total }
      entries = [Entry { heading }]
    } else if file.headings[0].title.is_empty() {
      entries[0].heading.title = "(no heading in {name})"
    }

    book.append(entries)
  }

  grouped(book, chapter_level)
}

// It goes by the headings from the part's own on, and not by the rows that they make.
fn part_title(headings: [Heading], chapter_level: Int) -> Text {
  var chapters = 0, words = 0
  for at, heading in headings {
    if at > 0 and heading.level != 0 and heading.level <= headings[0].level { break }
    if heading.level == chapter_level { chapters += 1 }
    words += heading.counts.words
  }

  "{headings[0].title} ({counted(chapters, "chapter")}, {counted(words, "word")})"
}

fn counted(count: Int, noun: Str) -> Text {
  if count == 1 { "1 {noun}" } else { "{count.with_commas()} {noun}s" }
}
