// Gathers a manuscript's sections into chapters, and totals them.
part proofs/book

import leb128
import ./counts { Counts, Section, Tally, tallies, tally_of }

// The title is empty only for the opening, which is the prose before the first chapter's heading.
// It may not be valid UTF-8.
pub data Chapter { title: [u8], counts: Counts }

pub type Book {
  packed: Packed = Packed {},
  pub readonly total: Counts = Counts {},
  pub readonly sections: ProofOnly<List<Tally>> = proof_only([]),  // All that it has been given.
}
  // It holds those sections' chapters, which `chapters` reads back.
  claim @packed.holds(chapters_of(@sections))
  // The chapters add up to the whole book.
  claim @total.is_sum_of(chapters_of(@sections))
  // Nothing that was counted is lost, or counted twice.
  claim @total.is_sum_of(@sections)

// Read as the report reads them, the chapters add up to the total, however the book was built.
pub fn Book.adds_up(self) -> Bool {
  claim result

  var sum = Counts {}
  for chapter in @chapters() {
    invariant sum.words + _rest.unread.sum(part => part.words) == @total.words
    invariant sum.sentences + _rest.unread.sum(part => part.sentences) == @total.sentences
    invariant sum.paragraphs + _rest.unread.sum(part => part.paragraphs) == @total.paragraphs

    sum.add(chapter.counts)
  }

  sum == @total
}

pub spec fn has_title(heading: [u8]) -> Bool {
  // A proof's list has no limit on its size, and `decode_char` needs the one that real lists have.
  if heading.size > Size.max_items() or not is_utf8(heading) { return true }
  any at in 0..heading.size {
    heading.decode_char(at) is some((char, _)) and char != '#' and not char.is_space()
  }
}

// A section with a title begins a chapter, and any other belongs to the chapter before it.
pub spec fn with_section(chapters: [Tally], section: Tally) -> List<Tally> {
  if has_title(section.heading) {
    chapters + [Tally { ..section, heading: section.heading.trim() }]
  } else if chapters.size > 0 {
    chapters[..chapters.size - 1] + [chapters[chapters.size - 1].plus(section)]
  } else if Tally {}.plus(section) == Tally {} {
    []
  } else {
    [Tally {}.plus(section)]
  }
}

pub spec fn chapters_of(sections: [Tally]) -> List<Tally> {
  last = sections.last() else return []
  with_section(chapters_of(sections[..sections.size - 1]), last)
}

pub fn Book.new(sections: [Section] = []) -> Book {
  claim result.sections == tallies(sections)

  var book = Book {}
  book.add(sections)
  book.shrink_to_fit()
  book
}

// For a book that's complete, and has to be kept until the rest of the shelf is.
pub fn Book.shrink_to_fit(edit self) {
  claim @sections == old @sections

  @packed.bytes.shrink_to_fit()
}

// Writers use a heading such as "# # #" to mark a scene break.
fn is_untitled(heading: [u8]) -> Bool {
  claim result == not has_title(heading)

  for at in 0..heading.size {
    (char, _) = heading.decode_char(at) else continue
    if char != '#' and not char.is_space() { return false }
  }

  heading.utf8() is not none
}

// Adds the sections that come next in the manuscript.
pub fn Book.add(edit self, sections: [Section]) {
  claim @sections == old @sections + tallies(sections)

  for section in sections { @add_section(section) }
}

inline fn Book.add_section(edit self, section: Section) {
  claim @sections == old @sections + [section.tally()]

  proof one_more_section(@sections, section.tally())
  @packed.add(section, proof_only(chapters_of(@sections)))
  @total.add(section.counts)
  @sections = proof_only(@sections + [section.tally()])
}

// Chapters are nearly all of the program's memory, so they're packed. Each is its title's size, its
// title and its three counts, and a number takes only the bytes that it needs.
type Packed { bytes: List<u8> = [], last_counts: Counts = Counts {}, last_counts_at: Size = 0 }

inline fn Packed.add(edit self, section: Section, chapters: ProofOnly<List<Tally>>) {
  proved require @holds(chapters)
  claim @holds(with_section(chapters, section.tally()))

  if not is_untitled(section.heading) {
    @begin_chapter(section.heading.trim())
  } else if @bytes.is_empty() {
    if section.counts == Counts {} { return }
    @begin_chapter("")
  }

  @add_to_last_chapter(section.counts)
  proof last_chapter_is_packed_last(with_section(chapters, section.tally()))
}

fn Packed.begin_chapter(edit self, title: [u8]) {
  claim @bytes == old @bytes + packed_title(title)
  claim @last_counts == Counts {} and @last_counts_at == @bytes.size

  put_number(edit @bytes, title.size)
  @bytes.extend(title)
  @last_counts = Counts {}
  @last_counts_at = @bytes.size
}

fn Packed.add_to_last_chapter(edit self, counts: Counts) {
  proved require @last_counts_at <= @bytes.size
  claim tally_of([], @last_counts) == tally_of([], old @last_counts).plus(tally_of([], counts))
  claim fits(tally_of([], @last_counts)) and @last_counts_at == old @last_counts_at
  claim @bytes == (old @bytes)[..@last_counts_at] + packed_counts(tally_of([], @last_counts))

  @last_counts.add(counts)
  @bytes.truncate(@last_counts_at)
  put_number(edit @bytes, @last_counts.words)
  put_number(edit @bytes, @last_counts.sentences)
  put_number(edit @bytes, @last_counts.paragraphs)
}

inline fn put_number(edit bytes: List<u8>, number: Int) {
  claim number >= 0 and bytes == old bytes + packed_number(number)

  leb128.put(edit bytes, u64(number))
}

pub type Chapters { packed: [u8], at: Int = 0, pub readonly unread: ProofOnly<List<Tally>> }
  claim 0 <= @at <= @packed.size and @packed[@at..] == packed_chapters(@unread)
  claim every chapter in @unread { fits(chapter) }

pub fn Book.chapters(self) -> Chapters {
  claim result.unread == chapters_of(@sections)

  Chapters { packed: @packed.bytes, unread: proof_only(chapters_of(@sections)) }
}

inline fn read_number(packed: [u8], edit at: Int) -> Int {
  proved require 0 <= at <= packed.size
  claim result == number_at(packed, old at) and at == number_end(packed, old at)

  Int(leb128.read(packed, edit at) else panic("a chapter is cut short"))
}

pub Chapters is Iterator {
  inline fn next(edit self) -> Chapter? {
    // Each chapter is read back as it was packed, and none is left out.
    claim if result is some(chapter) {
      old @unread == [tally_of(chapter.title, chapter.counts)] + @unread
    } else {
      (old @unread).is_empty() and @unread.is_empty()
    }

    claim never panics

    if @at == @packed.size { return none }
    proof first_chapter_reads_back(@packed, @at, @unread)
    size = read_number(@packed, edit @at)
    title = @packed[@at..@at + size]
    @at += size
    words = read_number(@packed, edit @at)
    sentences = read_number(@packed, edit @at)
    paragraphs = read_number(@packed, edit @at)
    @unread = proof_only(@unread[1..])
    Chapter { title, counts: Counts { words, sentences, paragraphs } }
  }
}
