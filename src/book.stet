// Gathers a manuscript's sections into chapters, and totals them.
import ./counts { Counts, Section, Tally, tallies }
import ./packed { Packed, Row, Rows, added_to_last }

// A title is empty only for the opening, which is the prose before the first chapter's heading.
pub type Book {
  packed: Packed = Packed(),
  pub readonly total: Counts = Counts {},
  pub readonly sections: ProofOnly<List<Tally>> = proof_only([]),  // All that it has been given.
}
  // It holds those sections' chapters, which `chapters` reads back.
  claim @packed.tallies == chapters_of(@sections)
  // The chapters add up to the whole book.
  claim @total.is_sum_of(chapters_of(@sections))
  // Nothing that was counted is lost, or counted twice.
  claim @total.is_sum_of(@sections)

// Read as the report reads them, the chapters add up to the total, however the book was built.
pub fn Book.adds_up(self) -> Bool {
  claim result

  var sum = Counts {}
  for chapter in @chapters() {
    invariant sum.words + _rest.unread.sum(part => part.words) == @total.words
    invariant sum.sentences + _rest.unread.sum(part => part.sentences) == @total.sentences
    invariant sum.paragraphs + _rest.unread.sum(part => part.paragraphs) == @total.paragraphs

    sum.add(chapter.counts)
  }

  sum == @total
}

pub spec fn is_title(text: [u8]) -> Bool {
  // A proof's list has no limit on its size, and `decode_char` needs the one that real lists have.
  if text.size > Size.max_items() or not is_utf8(text) { return true }
  any at in 0..text.size {
    text.decode_char(at) is some((char, _)) and char is not '#' | '*' and not char.is_space()
  }
}

// A section with a title begins a chapter, and any other belongs to the chapter before it.
pub spec fn with_section(chapters: [Tally], section: Tally) -> List<Tally> {
  if is_title(section.title) {
    chapters + [Tally { ..section, title: section.title.trim() }]
  } else {
    added_to_last(chapters, section)
  }
}

pub spec fn chapters_of(sections: [Tally]) -> List<Tally> {
  last = sections.last() else return []
  with_section(chapters_of(sections[..sections.size - 1]), last)
}

pub fn Book.new(sections: [Section] = []) -> Book {
  claim result.sections == tallies(sections)

  var book = Book {}
  book.add(sections)
  book.shrink_to_fit()
  book
}

// For a book that's complete, and has to be kept until the rest of the shelf is.
pub fn Book.shrink_to_fit(edit self) {
  claim @sections == old @sections

  @packed.shrink_to_fit()
}

// Writers use a heading such as "# # #" or "### * * *" to mark a scene break.
fn is_untitled(text: [u8]) -> Bool {
  claim result == not is_title(text)

  for at in 0..text.size {
    (char, _) = text.decode_char(at) else continue
    if char is not '#' | '*' and not char.is_space() { return false }
  }

  text.utf8() is not none
}

// Adds the sections that come next in the manuscript.
pub fn Book.add(edit self, sections: [Section]) {
  claim @sections == old @sections + tallies(sections)

  for section in sections { @add_section(section) }
}

inline fn Book.add_section(edit self, section: Section) {
  claim @sections == old @sections + [section.tally()]

  proof one_more_section(@sections, section.tally())
  if is_untitled(section.title) {
    @packed.add_to_last(section.counts)
  } else {
    @packed.push(Row { level: section.level, title: section.title.trim(), counts: section.counts })
  }

  @total.add(section.counts)
  @sections = proof_only(@sections + [section.tally()])
}

proof fn one_more_section(sections: [Tally], section: Tally) {
  spec before = chapters_of(sections)
  spec after = chapters_of(sections + [section])
  claim after == with_section(before, section)
  claim after.sum(part => part.words) == before.sum(part => part.words) + section.words
  claim after.sum(part => part.sentences) == before.sum(part => part.sentences) + section.sentences
  claim after.sum(part => part.paragraphs)
    == before.sum(part => part.paragraphs) + section.paragraphs
}

pub fn Book.chapters(self) -> Rows {
  claim result.unread == chapters_of(@sections)

  @packed.rows()
}

pub fn Book.into_chapters(take self) -> Packed {
  claim result.tallies == chapters_of(@sections)

  @packed
}
