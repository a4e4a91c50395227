// Gathers a manuscript's sections into chapters, and totals them.
import leb128
import ./counts { Counts, Section }

// The title is empty only for the opening, which is the prose before the first chapter's heading.
// It may not be valid UTF-8.
pub data Chapter { title: [u8], counts: Counts }

// Chapters are nearly all of the program's memory, so they're packed. Each is its title's size, its
// title and its three counts, and a number takes only the bytes that it needs.
pub type Book {
  packed: List<u8> = [],
  last_counts: Counts = Counts {},
  last_counts_at: Size = 0,
  pub readonly total: Counts = Counts {},
}

pub fn Book.new(sections: [Section] = []) -> Book {
  // The chapters add up to the whole book.
  tested claim result.total.words == result.chapters().list().sum(chapter => chapter.counts.words)
  tested claim result.total.sentences
    == result.chapters().list().sum(chapter => chapter.counts.sentences)
  tested claim result.total.paragraphs
    == result.chapters().list().sum(chapter => chapter.counts.paragraphs)

  // Nothing that was counted is lost, or counted twice.
  claim result.total.words == sections.sum(section => section.counts.words)
  claim result.total.sentences == sections.sum(section => section.counts.sentences)
  claim result.total.paragraphs == sections.sum(section => section.counts.paragraphs)

  var book = Book {}
  book.add(sections)
  book.packed.shrink_to_fit()
  book
}

// Writers use a heading such as "# # #" to mark a scene break.
fn is_untitled(heading: [u8]) -> Bool { heading.all(byte => byte == '#' or byte.is_space()) }

// Adds the sections that come next in the manuscript.
pub fn Book.add(edit self, sections: [Section]) {
  claim @total.words == old @total.words + sections.sum(section => section.counts.words)
  claim @total.sentences == old @total.sentences + sections.sum(section => section.counts.sentences)
  claim @total.paragraphs
    == old @total.paragraphs + sections.sum(section => section.counts.paragraphs)

  for section in sections {
    @total.add(section.counts)
    if not is_untitled(section.heading) {
      @begin_chapter(section.heading.trim())
    } else if @packed.is_empty() {
      if section.counts == Counts {} { continue }
      @begin_chapter("")
    }

    @add_to_last_chapter(section.counts)
  }
}

fn Book.begin_chapter(edit self, title: [u8]) {
  put_number(edit @packed, title.size)
  @packed.extend(title)
  @last_counts = Counts {}
  @last_counts_at = @packed.size
}

fn Book.add_to_last_chapter(edit self, counts: Counts) {
  @last_counts.add(counts)
  @packed.truncate(@last_counts_at)
  put_number(edit @packed, @last_counts.words)
  put_number(edit @packed, @last_counts.sentences)
  put_number(edit @packed, @last_counts.paragraphs)
}

inline fn put_number(edit packed: List<u8>, number: Int) { leb128.put(edit packed, u64(number)) }

pub type Chapters { packed: [u8], at: Int = 0 }

pub fn Book.chapters(self) -> Chapters { Chapters { packed: @packed } }

inline fn Chapters.read_number(edit self) -> Int {
  Int(leb128.read(@packed, edit @at) else panic("a chapter is cut short"))
}

pub Chapters is Iterator {
  inline fn next(edit self) -> Chapter? {
    if @at == @packed.size { return none }
    size = @read_number()
    title = @packed[@at..@at + size]
    @at += size
    words = @read_number()
    sentences = @read_number()
    Chapter { title, counts: Counts { words, sentences, paragraphs: @read_number() } }
  }
}
