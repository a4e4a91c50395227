// The plain outline, which keeps a list of rows. The packed one is tested against it, through the
// report.
import printf
import ./counts { Counts, Level }
import ./plain_book { Book, Chapter }

pub type Kind = chapter | part | other
pub data Row { kind: Kind, title: Text, counts: Counts }
pub data Outline { rows: List<Row>, total: Counts }

// `is_gone` says that the writer has left it out.
data Heading { chapter: Chapter, is_gone: Bool = false }

pub fn Outline.new(book: Book, chapter_level: Int?, skipped: [Text] = []) -> Outline {
  grouped(marked(book, skipped), chapter_level)
}

// It does what the writer would by hand, and crosses out each named heading and all that's below.
fn marked(file: Book, skipped: [Text]) -> List<Heading> {
  var headings = file.chapters.map(chapter => Heading { chapter })
  for top, named in file.chapters {
    if named.level == 0 or not skipped.has(named.title) { continue }
    for at in top..headings.size {
      if at > top and file.chapters[at].level <= named.level { break }
      headings[at].is_gone = true
    }
  }

  headings
}

fn grouped(headings: [Heading], chapter_level: Int?) -> Outline {
  var rows = List<Row>(), total = Counts {}, has_row = false
  for at, heading in headings {
    Chapter { level, title, counts } = heading.chapter
    is_scene = chapter_level is some(chapters) and level > chapters
    if not is_scene { has_row = not heading.is_gone }
    if heading.is_gone { continue }

    total.add(counts)
    if level == 0 {
      rows.push(Row {
        kind: :other,
        title: if title.is_empty() { "(no heading)" } else { title },
        counts,
      })
    } else if chapter_level is some(chapters) and level < chapters {
      left = headings[at..].filter(later => not later.is_gone).map(later => later.chapter)
      rows.push(Row { kind: :part, title: part_title(left, chapters), counts })
    } else if not is_scene {
      rows.push(Row { kind: :chapter, title, counts })
    } else if has_row {
      rows[rows.size - 1].counts.add(counts)
    } else if counts != Counts {} {
      rows.push(Row { kind: :other, title: "(no heading)", counts })
      has_row = true
    }
  }

  Outline { rows, total }
}

pub fn Outline.joined(files: [(Text, Book)], chapter_level: Int?, skipped: [Text] = []) -> Outline {
  var whole = List<Heading>()
  for (typed, file) in files {
    name = printf.replace_control_chars(typed)
    var headings = marked(file, skipped)
    if file.chapters.all(heading => heading.title.is_empty()) {
      chapter = Chapter { level: Level(chapter_level else 1), title: name, counts: file.total }
      headings = [Heading { chapter }]
    } else if file.chapters[0].title.is_empty() {
      headings[0].chapter.title = "(no heading in {name})"
    }

    whole.append(headings)
  }

  grouped(whole, chapter_level)
}

// It goes by the headings from the part's own on, and not by the rows that they make.
fn part_title(headings: [Chapter], chapter_level: Int) -> Text {
  var chapters = 0, words = 0
  for at, heading in headings {
    if at > 0 and heading.level != 0 and heading.level <= headings[0].level { break }
    if heading.level == chapter_level { chapters += 1 }
    words += heading.counts.words
  }

  "{headings[0].title} ({counted(chapters, "chapter")}, {counted(words, "word")})"
}

fn counted(count: Int, noun: Str) -> Text {
  if count == 1 { "1 {noun}" } else { "{count.with_commas()} {noun}s" }
}
