// Gathers the sections of one file, or of standard input, under their headings, and totals them.
// Whether a heading begins a part, a chapter or a scene is for outline.stet to say.
import ./counts { Counts, Section, Tally, tallies }
import ./packed { Packed, Row, Rows, added_to_last }

// A title is empty only for the opening, which is the prose before the first heading.
pub type Manuscript {
  packed: Packed = Packed(),
  pub readonly total: Counts = Counts {},
  pub readonly sections: ProofOnly<List<Tally>> = proof_only([]),  // All that it has been given.
}
  // It holds those sections' headings, each with its own prose, which `headings` reads back.
  claim @packed.tallies == headings_of(@sections)
  // The headings' counts add up to the whole manuscript.
  claim @total.is_sum_of(headings_of(@sections))
  // Nothing that was counted is lost, or counted twice.
  claim @total.is_sum_of(@sections)

pub spec fn is_title(text: [u8]) -> Bool {
  // A proof's list has no limit on its size, and `decode_char` needs the one that real lists have.
  if text.size > Size.max_items() or not is_utf8(text) { return true }
  any at in 0..text.size {
    text.decode_char(at) is some((char, _)) and char is not '#' | '*' and not char.is_space()
  }
}

// A section with a title has a heading of its own, and any other belongs to the one before it.
pub spec fn with_section(headings: [Tally], section: Tally) -> List<Tally> {
  if is_title(section.title) {
    headings + [Tally { ..section, title: section.title.trim() }]
  } else {
    added_to_last(headings, section)
  }
}

pub spec fn headings_of(sections: [Tally]) -> List<Tally> {
  last = sections.last() else return []
  with_section(headings_of(sections[..sections.size - 1]), last)
}

pub fn Manuscript.new(sections: [Section] = []) -> Manuscript {
  claim result.sections == tallies(sections)

  var manuscript = Manuscript {}
  manuscript.add(sections)
  manuscript.shrink_to_fit()
  manuscript
}

// For a manuscript that's complete, and has to be kept until the rest of the shelf is.
pub fn Manuscript.shrink_to_fit(edit self) {
  claim @sections == old @sections

  @packed.shrink_to_fit()
}

// Writers use a heading such as "# # #" or "### * * *" to mark a scene break. A piece is added
// before its manuscript can be refused, so the text may not be UTF-8, and is then taken for a
// title.
fn is_untitled(text: [u8]) -> Bool {
  claim result == not is_title(text)

  for at in 0..text.size {
    (char, _) = text.decode_char(at) else continue
    if char is not '#' | '*' and not char.is_space() { return false }
  }

  text.utf8() is not none
}

// Adds the sections that come next in the manuscript.
pub fn Manuscript.add(edit self, sections: [Section]) {
  claim @sections == old @sections + tallies(sections)

  for section in sections { @add_section(section) }
}

inline fn Manuscript.add_section(edit self, section: Section) {
  claim @sections == old @sections + [section.tally()]

  proof one_more_section(@sections, section.tally())
  if is_untitled(section.title) {
    @packed.add_to_last(section.counts)
  } else {
    @packed.push(Row { level: section.level, title: section.title.trim(), counts: section.counts })
  }

  @total.add(section.counts)
  @sections = proof_only(@sections + [section.tally()])
}

proof fn one_more_section(sections: [Tally], section: Tally) {
  spec before = headings_of(sections)
  spec after = headings_of(sections + [section])
  claim after == with_section(before, section)
  claim after.sum(part => part.words) == before.sum(part => part.words) + section.words
  claim after.sum(part => part.sentences) == before.sum(part => part.sentences) + section.sentences
  claim after.sum(part => part.paragraphs)
    == before.sum(part => part.paragraphs) + section.paragraphs
}

pub fn Manuscript.headings(self) -> Rows {
  claim result.unread == headings_of(@sections)

  @packed.rows()
}

pub fn Manuscript.into_headings(take self) -> Packed {
  claim result.tallies == headings_of(@sections)

  @packed
}
