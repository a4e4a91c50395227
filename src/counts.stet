// What a counter finds in a manuscript.

pub data Counts { words: Int = 0, sentences: Int = 0, paragraphs: Int = 0 }

pub fn Counts.add(edit self, other: Counts) {
  @words += other.words
  @sentences += other.sentences
  @paragraphs += other.paragraphs
}

// A heading, and the prose from there to the next one. A manuscript's first section is whatever
// comes before any heading.
pub data Section {
  heading: List<u8> = [],  // The rest of the line, after the #s and the space that follows them.
  counts: Counts = Counts {},
}
