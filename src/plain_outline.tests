// The plain outline, which keeps a list of rows. The packed one is tested against it, through the
// report.
import printf
import ./counts { Counts, Level }
import ./plain_book { Book, Chapter }

pub type Kind = chapter | part | other
pub data Row { kind: Kind, title: Text, counts: Counts }
pub data Outline { rows: List<Row>, total: Counts }

pub fn Outline.new(book: Book, chapter_level: Int?) -> Outline {
  var rows = List<Row>()
  for at, heading in book.chapters {
    (title, counts) = (heading.title, heading.counts)
    if heading.level == 0 {
      rows.push(Row {
        kind: :other,
        title: if title.is_empty() { "(no heading)" } else { title },
        counts,
      })
    } else if chapter_level is some(level) and heading.level < level {
      rows.push(Row { kind: :part, title: part_title(book.chapters[at..], level), counts })
    } else if chapter_level is some(level) and heading.level > level {
      add_scene(edit rows, counts)
    } else {
      rows.push(Row { kind: :chapter, title, counts })
    }
  }

  Outline { rows, total: book.total }
}

pub fn Outline.joined(files: [(Text, Book)], chapter_level: Int?) -> Outline {
  var whole = Book { chapters: [], total: Counts {} }
  for (typed, file) in files {
    name = printf.replace_control_chars(typed)
    var headings = copy file.chapters
    if headings.all(heading => heading.title.is_empty()) {
      headings = [Chapter { level: Level(chapter_level else 1), title: name, counts: file.total }]
    } else if headings[0].title.is_empty() {
      headings[0].title = "(no heading in {name})"
    }

    whole.chapters.append(headings)
    whole.total.add(file.total)
  }

  Outline(whole, chapter_level)
}

// It goes by the headings from the part's own on, and not by the rows that they make.
fn part_title(headings: [Chapter], chapter_level: Int) -> Text {
  var chapters = 0, words = 0
  for at, heading in headings {
    if at > 0 and heading.level != 0 and heading.level <= headings[0].level { break }
    if heading.level == chapter_level { chapters += 1 }
    words += heading.counts.words
  }

  "{headings[0].title} ({counted(chapters, "chapter")}, {counted(words, "word")})"
}

fn counted(count: Int, noun: Str) -> Text {
  if count == 1 { "1 {noun}" } else { "{count.with_commas()} {noun}s" }
}

fn add_scene(edit rows: List<Row>, counts: Counts) {
  if not rows.is_empty() {
    rows[rows.size - 1].counts.add(counts)
  } else if counts != Counts {} {
    rows.push(Row { kind: :other, title: "(no heading)", counts })
  }
}
