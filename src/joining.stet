// Says what --book makes of a file. One with no heading is a chapter, and any other's opening says
// which file it's in.
import ./counts { Tally, tally_of }
import ./manuscript { Manuscript, headings_of }
import ./outline { ChapterLevel }
import ./packed { Row }
import ./skipping { Marked, all_kept }

// What a file adds to the book, given its own headings.
pub spec fn in_book(
  file: Manuscript,
  headings: [Marked],
  name: Str,
  chapter_level: ChapterLevel?,
) -> List<Marked> {
  if has_heading(file) { return headings.map(marked => in_file(marked, name)) }
  all_kept([Tally { ..tally_of(name, file.total), level: chapter_level else 1 }])
}

pub spec fn has_heading(file: Manuscript) -> Bool {
  any heading in headings_of(file.sections) { heading.level > 0 }
}

// Without a name, as outside a book, the opening stays as it is.
pub spec fn in_file(marked: Marked, name: Str?) -> Marked {
  if marked.heading.level == 0 and name is some(shown) {
    Marked { ..marked, heading: Tally { ..marked.heading, title: opening_title(shown).bytes } }
  } else {
    marked
  }
}

pub fn opening_title(name: Str) -> Text { "(no heading in {name})" }

// Returns the chapter that a whole file is, or none if it has a heading.
pub fn as_chapter(file: Manuscript, name: Str, chapter_level: ChapterLevel?) -> Row? {
  claim (result is none) == has_heading(file)
  claim if result is some(row) {
    row.tally() == Tally { ..tally_of(name, file.total), level: chapter_level else 1 }
  }

  for heading in file.headings() {
    invariant _rest.unread.count(other => other.level > 0)
      == headings_of(file.sections).count(other => other.level > 0)

    if heading.level > 0 { return none }
  }

  Row { level: chapter_level else 1, title: name, counts: file.total }
}
