// The plain outline, which keeps a list of rows. The packed one is tested against it, through the
// report.
import ./counts { Counts }
import ./plain_book { Book }

pub type Kind = chapter | part | other
pub data Row { kind: Kind, title: Text, counts: Counts }
pub data Outline { rows: List<Row>, total: Counts }

pub fn Outline.new(book: Book, chapter_level: Int?) -> Outline {
  var rows = List<Row>()
  for heading in book.chapters {
    (title, counts) = (heading.title, heading.counts)
    if title.is_empty() {
      rows.push(Row { kind: :other, title: "(no heading)", counts })
    } else if chapter_level is some(level) and heading.level < level {
      rows.push(Row { kind: :part, title, counts })
    } else if chapter_level is some(level) and heading.level > level {
      add_scene(edit rows, counts)
    } else {
      rows.push(Row { kind: :chapter, title, counts })
    }
  }

  Outline { rows, total: book.total }
}

fn add_scene(edit rows: List<Row>, counts: Counts) {
  if not rows.is_empty() {
    rows[rows.size - 1].counts.add(counts)
  } else if counts != Counts {} {
    rows.push(Row { kind: :other, title: "(no heading)", counts })
  }
}
