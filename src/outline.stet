// Groups a book's headings into the rows of a table, as the writer keeps the book.
part proofs/outline

import ./book { Book, chapters_of }
import ./counts { Counts, Level, Tally }
import ./packed { Packed, Row, Rows, added_to_last }

// The level of the headings that begin chapters. Where there's none, they all do.
pub type ChapterLevel = Int where 1 <= it <= 6

// An opening is prose that's in no chapter or part of its own, since no heading begins it.
pub type Role = opening | part | chapter | scene

pub type Outline {
  pub readonly chapter_level: ChapterLevel?,
  packed: Packed = Packed(),
  pub readonly total: Counts = Counts {},
  // All that it has been given, each with the counts of its own prose.
  pub readonly headings: ProofOnly<List<Tally>> = proof_only([]),
}
  // It holds those headings' rows, which `rows` reads back.
  claim @packed.tallies == rows_of(@headings, @chapter_level)
  // The rows add up to the total, and grouping loses nothing and counts nothing twice.
  claim @total.is_sum_of(rows_of(@headings, @chapter_level)), @total.is_sum_of(@headings)

pub spec fn is_scene(heading: Tally, chapter_level: ChapterLevel?) -> Bool {
  chapter_level is some(level) and heading.level > level
}

// A scene is added to the row above, and any other heading gets a row.
pub spec fn rows_of(headings: [Tally], chapter_level: ChapterLevel?) -> List<Tally> {
  last = headings.last() else return []
  above = rows_of(headings[..headings.size - 1], chapter_level)
  if is_scene(last, chapter_level) { added_to_last(above, last) } else { above + [last] }
}

pub fn Outline.new(take book: Book, chapter_level: ChapterLevel?) -> Outline {
  claim result.chapter_level == chapter_level, result.total == book.total
  claim result.headings == chapters_of(book.sections)

  // With no scenes, the chapters are the rows already, and needn't be copied.
  if chapter_level is none {
    spec headings = chapters_of(book.sections)
    total = book.total
    return Outline {
      chapter_level,
      packed: book.into_chapters(),
      total,
      headings: proof_only(headings),
    }
  }

  var outline = Outline { chapter_level }
  for heading in book.chapters() { outline.add(heading) }
  outline
}

pub inline fn Outline.role_of(self, level: Level) -> Role {
  if level == 0 { return :opening }
  chapters = @chapter_level else return :chapter
  if level < chapters { :part } else if level == chapters { :chapter } else { :scene }
}

fn Outline.add(edit self, heading: Row) {
  claim @chapter_level == old @chapter_level, @headings == old @headings + [heading.tally()]

  proof one_more_heading(@headings, heading.tally(), @chapter_level)
  if @role_of(heading.level) is :scene {
    @packed.add_to_last(heading.counts)
  } else {
    @packed.push(heading)
  }

  @total.add(heading.counts)
  @headings = proof_only(@headings + [heading.tally()])
}

pub fn Outline.rows(self) -> Rows {
  claim result.unread == rows_of(@headings, @chapter_level)

  @packed.rows()
}

pub data Figures { chapters: Int, words: Int }

// The rows that are in a part besides its own, of those that come after it.
pub spec fn rows_inside(part: Tally, later: [Tally]) -> [Tally] {
  later[..later.find_where(row => 0 < row.level <= part.level) else later.size]
}

pub spec fn Outline.has_figures(self, part: Tally, later: [Tally], figures: Figures) -> Bool {
  figures.chapters == rows_inside(part, later).count(row => row.level == @chapter_level)
    and figures.words == part.words + rows_inside(part, later).sum(row => row.words)
}

// `later` reads the rows after the part's own. No row is in more than five parts, so reading ahead
// for each is cheap, and nothing has to be kept.
pub fn Outline.figures_of(self, part: Row, later: Rows) -> Figures {
  require @role_of(part.level) is :part
  claim @has_figures(part.tally(), later.unread, result)

  var figures = Figures { chapters: 0, words: part.counts.words }
  for row in copy later {
    role = @role_of(row.level)
    if role is :part and row.level <= part.level { break }
    figures.chapters += Int(role is :chapter)
    figures.words += row.counts.words
  }

  figures
}

// The tables of a report.
pub fn outlines_of(take books: List<Book>, chapter_level: ChapterLevel?) -> List<Outline> {
  claim are_outlines_of(books, chapter_level, result)

  var outlines = List<Outline>()
  for book in take books { outlines.push(Outline(book, chapter_level)) }
  outlines
}

pub spec fn are_outlines_of(
  books: [Book],
  chapter_level: ChapterLevel?,
  outlines: [Outline],
) -> Bool {
  outlines.size == books.size and every i, outline in outlines {
    outline.chapter_level == chapter_level
      and outline.headings == chapters_of(books[i].sections)
      and outline.total == books[i].total
  }
}
