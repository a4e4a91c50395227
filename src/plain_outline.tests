// The plain outline, which keeps a list of rows. The packed one is tested against it, through the
// report.
import printf
import ./counts { Counts, Level }
import ./plain_book { Book, Chapter }

pub type Kind = chapter | part | other
pub data Row { kind: Kind, title: Text, counts: Counts }
pub data Outline { rows: List<Row>, total: Counts }

pub fn Outline.new(book: Book, chapter_level: Int?, skipped: [Text] = []) -> Outline {
  is_named = book.chapters.map(heading => skipped.has(heading.title))
  grouped(cut_out(book.chapters, is_named, chapter_level), chapter_level)
}

// It does what the writer would by hand: it deletes each named chapter, from its heading up to the
// next that isn't a scene's, before anything is grouped.
fn cut_out(headings: [Chapter], is_named: [Bool], chapter_level: Int?) -> Book {
  var rest = Book { chapters: [], total: Counts {} }, is_cutting = false
  for at, heading in headings {
    level = chapter_level else max(Int(heading.level), 1)
    if heading.level <= level { is_cutting = heading.level == level and is_named[at] }
    if is_cutting { continue }
    rest.chapters.push(heading)
    rest.total.add(heading.counts)
  }

  rest
}

fn grouped(book: Book, chapter_level: Int?) -> Outline {
  var rows = List<Row>()
  for at, heading in book.chapters {
    (title, counts) = (heading.title, heading.counts)
    if heading.level == 0 {
      rows.push(Row {
        kind: :other,
        title: if title.is_empty() { "(no heading)" } else { title },
        counts,
      })
    } else if chapter_level is some(level) and heading.level < level {
      rows.push(Row { kind: :part, title: part_title(book.chapters[at..], level), counts })
    } else if chapter_level is some(level) and heading.level > level {
      add_scene(edit rows, counts)
    } else {
      rows.push(Row { kind: :chapter, title, counts })
    }
  }

  Outline { rows, total: book.total }
}

pub fn Outline.joined(files: [(Text, Book)], chapter_level: Int?, skipped: [Text] = []) -> Outline {
  var whole = List<Chapter>(), is_named = List<Bool>()
  for (typed, file) in files {
    name = printf.replace_control_chars(typed)
    var headings = copy file.chapters
    has_heading = headings.any(heading => not heading.title.is_empty())
    if not has_heading {
      headings = [Chapter { level: Level(chapter_level else 1), title: name, counts: file.total }]
    } else if headings[0].title.is_empty() {
      headings[0].title = "(no heading in {name})"
    }

    is_named.append(headings.map(heading => has_heading and skipped.has(heading.title)))
    whole.append(headings)
  }

  grouped(cut_out(whole, is_named, chapter_level), chapter_level)
}

// It goes by the headings from the part's own on, and not by the rows that they make.
fn part_title(headings: [Chapter], chapter_level: Int) -> Text {
  var chapters = 0, words = 0
  for at, heading in headings {
    if at > 0 and heading.level != 0 and heading.level <= headings[0].level { break }
    if heading.level == chapter_level { chapters += 1 }
    words += heading.counts.words
  }

  "{headings[0].title} ({counted(chapters, "chapter")}, {counted(words, "word")})"
}

fn counted(count: Int, noun: Str) -> Text {
  if count == 1 { "1 {noun}" } else { "{count.with_commas()} {noun}s" }
}

fn add_scene(edit rows: List<Row>, counts: Counts) {
  if not rows.is_empty() {
    rows[rows.size - 1].counts.add(counts)
  } else if counts != Counts {} {
    rows.push(Row { kind: :other, title: "(no heading)", counts })
  }
}
