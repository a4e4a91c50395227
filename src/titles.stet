// Catches a title that the writer has mistyped.
import system
import ./book { Book }

pub data UnknownTitle { title: List<u8> }

pub UnknownTitle is Shown {
  fn text(self) -> LogLine {
    "no heading is titled {quoted_line(system.decode_file_name(@title))}."
  }
}

// It goes by the books and not their outlines, in which a scene has lost its title.
pub fn refuse_unknown(titles: [List<u8>], books: [Book]) {
  var unseen = Set.of(titles)
  for book in books { cross_off(edit unseen, book) }
  for title in titles {
    if unseen.has(title) { fail UnknownTitle { title } }
  }
}

fn cross_off(edit unseen: Set<List<u8>>, book: Book) {
  for heading in book.chapters() {
    if unseen.is_empty() { return }
    if heading.level > 0 { unseen.swap_remove(heading.title) }
  }
}
