// Catches a title that the writer has mistyped.
import ./book { Book, chapters_of }
import ./refusals { UnknownTitle }

spec fn has_title(book: Book, title: [u8]) -> Bool {
  any heading in chapters_of(book.sections) { heading.level > 0 and heading.title == title }
}

pub spec fn is_known(title: [u8], books: [Book]) -> Bool {
  any book in books { has_title(book, title) }
}

// It goes by the books and not their outlines, in which a scene has lost its title.
pub fn refuse_unknown(titles: [List<u8>], books: [Book]) {
  claim succeeds == every title in titles { is_known(title, books) }
  claim if fails UnknownTitle { title: named } {
    titles.first_where(title => not is_known(title, books)) == named
  }

  var unseen = Set.of(titles)
  for at, book in books {
    invariant every title in titles { unseen.has(title) == not is_known(title, books[..at]) }

    cross_off(edit unseen, book)
  }

  for title in titles {
    if unseen.has(title) { fail UnknownTitle { title } }
  }
}

fn cross_off(edit unseen: Set<List<u8>>, book: Book) {
  claim every title: List<u8> {
    unseen.has(title) == ((old unseen).has(title) and not has_title(book, title))
  }

  spec headings = chapters_of(book.sections)
  for heading in book.chapters() {
    spec read = headings[..headings.size - _rest.unread.size]

    invariant _rest.unread.size <= headings.size, headings == read + _rest.unread
    invariant every title: List<u8> {
      unseen.has(title)
        == ((old unseen).has(title)
          and not any other in read { other.level > 0 and other.title == title })
    }

    if unseen.is_empty() { return }
    if heading.level > 0 { unseen.swap_remove(heading.title) }
  }
}
