// What a counter finds in a manuscript.

pub data Counts { words: Int = 0, sentences: Int = 0, paragraphs: Int = 0 }

pub fn Counts.add(edit self, other: Counts) {
  @words += other.words
  @sentences += other.sentences
  @paragraphs += other.paragraphs
}

// A heading's number of #s, or 0 for no heading. No manuscript is long enough to reach the limit.
pub type Level = Int where 0 <= it <= deepest_level
pub const deepest_level = 1 << 56

// A heading, and the prose from there to the next one. A manuscript's first section is whatever
// comes before any heading.
pub data Section {
  level: Level = 0,
  title: List<u8> = [],  // The rest of the line, after the #s and the space that follows them.
  counts: Counts = Counts {},
}

// A section, a heading or a row as claims see it, with no limit on its numbers.
pub spec data Tally {
  level: Level = 0,
  title: List<u8> = [],
  words: Int = 0,
  sentences: Int = 0,
  paragraphs: Int = 0,
}

pub spec fn tally_of(title: [u8], counts: Counts) -> Tally {
  Tally { title, words: counts.words, sentences: counts.sentences, paragraphs: counts.paragraphs }
}

pub spec fn Section.tally(self) -> Tally { Tally { ..tally_of(@title, @counts), level: @level } }

pub spec fn tallies(sections: [Section]) -> List<Tally> { sections.map(section => section.tally()) }

// Adds the other's counts, and keeps this level and title.
pub spec fn Tally.plus(self, other: Tally) -> Tally {
  Tally {
    level: @level,
    title: @title,
    words: @words + other.words,
    sentences: @sentences + other.sentences,
    paragraphs: @paragraphs + other.paragraphs,
  }
}

pub spec fn Tally.has_prose(self) -> Bool { Tally {}.plus(self) != Tally {} }

pub spec fn Tally.extended(self, rest: Tally) -> Tally {
  Tally { ..@plus(rest), title: @title + rest.title }
}

pub spec fn total_of(sections: [Tally]) -> Tally {
  Tally {
    words: sections.sum(section => section.words),
    sentences: sections.sum(section => section.sentences),
    paragraphs: sections.sum(section => section.paragraphs),
  }
}

pub spec fn Counts.is_sum_of(self, parts: [Tally]) -> Bool {
  @words == parts.sum(part => part.words)
    and @sentences == parts.sum(part => part.sentences)
    and @paragraphs == parts.sum(part => part.paragraphs)
}

pub proof fn same_tallies_are_same_sections(a: [Section], b: [Section]) {
  require tallies(a) == tallies(b)
  claim a == b
}
