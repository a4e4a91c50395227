// How chapters are packed, and why they read back.
part of book

spec fn fits_number(number: Int) -> Bool { 0 <= number <= Int.max_value() }

spec fn fits(chapter: Tally) -> Bool {
  fits_number(chapter.heading.size)
    and fits_number(chapter.words)
    and fits_number(chapter.sentences)
    and fits_number(chapter.paragraphs)
}

spec fn packed_number(number: Int) -> List<u8> {
  opaque

  claim result.size > 0

  leb128.encoding(max(number, 0))
}

spec fn packed_title(title: [u8]) -> List<u8> { packed_number(title.size) + title }

spec fn packed_counts(chapter: Tally) -> List<u8> {
  packed_number(chapter.words)
    + packed_number(chapter.sentences)
    + packed_number(chapter.paragraphs)
}

spec fn packed_chapters(chapters: [Tally]) -> List<u8> {
  claim result.is_empty() == chapters.is_empty()

  first = chapters.first() else return []
  packed_title(first.heading) + packed_counts(first) + packed_chapters(chapters[1..])
}

spec fn Packed.holds(self, chapters: [Tally]) -> Bool {
  @bytes == packed_chapters(chapters)
    and (every chapter in chapters { fits(chapter) })
    and if chapters.last() is some(last) {
      last == tally_of(last.heading, @last_counts)
        and @last_counts_at + packed_counts(last).size == @bytes.size
    }
}

proof fn last_chapter_is_packed_last(chapters: [Tally]) {
  claim if chapters.last() is some(last) {
    packed_chapters(chapters)
      == packed_chapters(chapters[..chapters.size - 1])
        + packed_title(last.heading)
        + packed_counts(last)
  }

  if chapters.size > 1 { last_chapter_is_packed_last(chapters[1..]) }
}

proof fn one_more_section(sections: [Tally], section: Tally) {
  spec before = chapters_of(sections)
  spec after = chapters_of(sections + [section])
  claim after == with_section(before, section)
  claim after.sum(part => part.words) == before.sum(part => part.words) + section.words
  claim after.sum(part => part.sentences) == before.sum(part => part.sentences) + section.sentences
  claim after.sum(part => part.paragraphs)
    == before.sum(part => part.paragraphs) + section.paragraphs
}

spec fn number_at(bytes: [u8], at: Int) -> Int {
  opaque
  if 0 <= at <= bytes.size { Int(leb128.first(bytes[at..])) } else { 0 }
}

spec fn number_end(bytes: [u8], at: Int) -> Int {
  opaque
  if 0 <= at <= bytes.size { at + leb128.end(bytes[at..], 0) } else { at }
}

proof fn number_reads_back(bytes: [u8], at: Int, number: Int, rest: [u8]) {
  require fits_number(number), 0 <= at <= bytes.size, bytes[at..] == packed_number(number) + rest
  claim number_at(bytes, at) == number
  claim at <= number_end(bytes, at) <= bytes.size and bytes[number_end(bytes, at)..] == rest

  // std proves this of its own format.
  leb128.reads_back(bytes[at..], u64(number))
}

proof fn first_chapter_reads_back(bytes: [u8], at: Int, chapters: [Tally]) {
  spec title_at = number_end(bytes, at)
  spec words_at = title_at + number_at(bytes, at)
  spec sentences_at = number_end(bytes, words_at)
  spec paragraphs_at = number_end(bytes, sentences_at)
  spec end = number_end(bytes, paragraphs_at)

  require 0 <= at < bytes.size, bytes[at..] == packed_chapters(chapters)
  require chapters.size > 0, fits(chapters[0])

  claim at <= title_at <= words_at <= sentences_at <= paragraphs_at <= end <= bytes.size
  claim chapters[0] == Tally {
    heading: bytes[title_at..words_at],
    words: number_at(bytes, words_at),
    sentences: number_at(bytes, sentences_at),
    paragraphs: number_at(bytes, paragraphs_at),
  }

  claim bytes[end..] == packed_chapters(chapters[1..])

  first = chapters[0]
  rest = packed_chapters(chapters[1..])
  after_sentences = packed_number(first.paragraphs) + rest
  after_words = packed_number(first.sentences) + after_sentences
  after_title = packed_number(first.words) + after_words

  // Each of the four numbers reads back, and leaves the rest.
  number_reads_back(bytes, at, first.heading.size, first.heading + after_title)
  number_reads_back(bytes, words_at, first.words, after_words)
  number_reads_back(bytes, sentences_at, first.sentences, after_sentences)
  number_reads_back(bytes, paragraphs_at, first.paragraphs, rest)
}
