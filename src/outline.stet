// Groups a book's headings into the rows of a table, as the writer keeps the book.
part proofs/outline

import printf
import ./book { Book, chapters_of }
import ./counts { Counts, Level, Tally, tally_of }
import ./packed { Packed, Row, Rows, added_to_last }

// The level of the headings that begin chapters. Where there's none, they all do.
pub type ChapterLevel = Int where 1 <= it <= 6

// An opening is prose that comes before any heading, or scenes that have no row above them.
pub type Role = opening | part | chapter | scene

pub type Titles = Set<List<u8>>

pub type Outline {
  pub readonly chapter_level: ChapterLevel?,
  packed: Packed = Packed(),
  pub readonly total: Counts = Counts {},
  // All that it has been given, each with the counts of its own prose.
  pub readonly headings: ProofOnly<List<Tally>> = proof_only([]),
}
  // It holds those headings' rows, which `rows` reads back.
  claim @packed.tallies == rows_of(@headings, @chapter_level)
  // The rows add up to the total, and grouping loses nothing and counts nothing twice.
  claim @total.is_sum_of(rows_of(@headings, @chapter_level)), @total.is_sum_of(@headings)

pub spec fn is_scene(heading: Tally, chapter_level: ChapterLevel?) -> Bool {
  chapter_level is some(level) and heading.level > level
}

// A scene is added to the row above, and any other heading gets a row.
pub spec fn rows_of(headings: [Tally], chapter_level: ChapterLevel?) -> List<Tally> {
  last = headings.last() else return []
  above = rows_of(headings[..headings.size - 1], chapter_level)
  if is_scene(last, chapter_level) { added_to_last(above, last) } else { above + [last] }
}

pub fn Outline.new(take book: Book, chapter_level: ChapterLevel?) -> Outline {
  claim result.chapter_level == chapter_level, result.total == book.total
  claim result.headings == chapters_of(book.sections)

  // Without a level there are no scenes, so the chapters are the rows, and needn't be copied.
  if chapter_level is none {
    spec headings = chapters_of(book.sections)
    total = book.total
    return Outline {
      chapter_level,
      packed: book.into_chapters(),
      total,
      headings: proof_only(headings),
    }
  }

  var outline = Outline { chapter_level }
  for heading in book.chapters() {
    invariant outline.headings + _rest.unread == chapters_of(book.sections)

    outline.add(heading)
  }

  outline
}

// What a file adds to a book of several. With no heading it's a chapter, and otherwise its opening
// says which file it's in.
pub spec fn headings_of_file(file: Book, name: Str, chapter_level: ChapterLevel?) -> List<Tally> {
  headings = chapters_of(file.sections)
  if every heading in headings { heading.level == 0 } {
    return [Tally { ..tally_of(name, file.total), level: chapter_level else 1, is_file: true }]
  }

  headings.map(heading => in_file(heading, name))
}

pub spec fn in_file(heading: Tally, name: Str) -> Tally {
  if heading.level == 0 { Tally { ..heading, heading: opening_title(name).bytes } } else { heading }
}

pub spec fn headings_of_files(
  files: [Book],
  names: [Text],
  chapter_level: ChapterLevel?,
) -> List<Tally> {
  last = files.last() else return []
  name = printf.replace_control_chars(names.get(files.size - 1) else "")
  headings_of_files(files[..files.size - 1], names, chapter_level)
    + headings_of_file(last, name, chapter_level)
}

pub spec fn is_total_of(files: [Book], total: Counts) -> Bool {
  total.words == files.sum(file => file.total.words)
    and total.sentences == files.sum(file => file.total.sentences)
    and total.paragraphs == files.sum(file => file.total.paragraphs)
}

// The files are one book, in this order.
pub fn Outline.joined(
  take files: List<Book>,
  names: [Text],
  chapter_level: ChapterLevel?,
) -> Outline {
  require names.size == files.size
  claim result.chapter_level == chapter_level, is_total_of(files, result.total)
  claim result.headings == headings_of_files(files, names, chapter_level)

  var outline = Outline { chapter_level }
  for i, file in take files {
    outline.add_file(file, printf.replace_control_chars(names[i]))
  }

  outline
}

fn opening_title(name: Str) -> Text { "(no heading in {name})" }

fn has_heading(file: Book) -> Bool {
  claim result == any heading in chapters_of(file.sections) { heading.level > 0 }

  for heading in file.chapters() {
    invariant _rest.unread.count(other => other.level > 0)
      == chapters_of(file.sections).count(other => other.level > 0)

    if heading.level > 0 { return true }
  }

  false
}

fn Outline.add_file(edit self, file: Book, name: Str) {
  claim @chapter_level == old @chapter_level
  claim @headings == old @headings + headings_of_file(file, name, @chapter_level)
  claim tally_of([], @total) == tally_of([], old @total).plus(tally_of([], file.total))

  if not has_heading(file) {
    return @add(Row {
      level: @chapter_level else 1,
      title: name,
      counts: file.total,
      is_file: true,
    })
  }

  for heading in file.chapters() {
    invariant @chapter_level == old @chapter_level
    invariant @headings + _rest.unread.map(unread => in_file(unread, name))
      == old @headings + headings_of_file(file, name, @chapter_level)

    if heading.level == 0 {
      @add(Row { ..heading, title: opening_title(name) })
    } else {
      @add(heading)
    }
  }
}

pub inline fn Outline.role_of(self, level: Level) -> Role {
  if level == 0 { return :opening }
  chapters = @chapter_level else return :chapter
  if level < chapters { :part } else if level == chapters { :chapter } else { :scene }
}

fn Outline.add(edit self, heading: Row) {
  claim @chapter_level == old @chapter_level, @headings == old @headings + [heading.tally()]

  proof one_more_heading(@headings, heading.tally(), @chapter_level)
  if @role_of(heading.level) is :scene {
    @packed.add_to_last(heading.counts)
  } else {
    @packed.push(heading)
  }

  @total.add(heading.counts)
  @headings = proof_only(@headings + [heading.tally()])
}

pub fn Outline.rows(self) -> Rows {
  claim result.unread == rows_of(@headings, @chapter_level)

  @packed.rows()
}

pub spec fn is_skipped(row: Tally, chapter_level: ChapterLevel?, titles: Titles) -> Bool {
  row.level > 0
    and (chapter_level is none or row.level == chapter_level)
    and not row.is_file
    and titles.has(row.heading)
}

pub spec fn kept_rows(rows: [Tally], chapter_level: ChapterLevel?, titles: Titles) -> List<Tally> {
  rows.filter(row => not is_skipped(row, chapter_level, titles))
}

// It has the whole's other rows, in order, each with the title and counts that it had there.
pub spec fn Outline.is_rest_of(self, whole: Outline, titles: Titles) -> Bool {
  @chapter_level == whole.chapter_level
    and rows_of(@headings, @chapter_level)
      == kept_rows(rows_of(whole.headings, @chapter_level), @chapter_level, titles)
}

// Leaves out the chapters with these titles. Their scenes are in their rows by now, so none can
// fall to the row above.
pub fn Outline.without(self, titles: Titles) -> Outline {
  claim result.is_rest_of(self, titles)

  spec all_rows = rows_of(@headings, @chapter_level)
  var rest = Outline { chapter_level: @chapter_level }
  for row in @rows() {
    invariant rest.chapter_level == @chapter_level
    invariant rest.headings + kept_rows(_rest.unread, @chapter_level, titles)
      == kept_rows(all_rows, @chapter_level, titles)

    is_titled_chapter = @role_of(row.level) is :chapter and not row.is_file
    if not (is_titled_chapter and titles.has(row.title)) { rest.add(row) }
  }

  proof no_row_is_a_scene(@headings, @chapter_level)
  proof only_scenes_are_folded(rest.headings, @chapter_level)
  rest
}

pub data Figures { chapters: Int, words: Int }

// The rows that are in a part besides its own, of those that come after it.
pub spec fn rows_inside(part: Tally, later: [Tally]) -> [Tally] {
  later[..later.find_where(row => 0 < row.level <= part.level) else later.size]
}

pub spec fn Outline.has_figures(self, part: Tally, later: [Tally], figures: Figures) -> Bool {
  figures.chapters == rows_inside(part, later).count(row => row.level == @chapter_level)
    and figures.words == part.words + rows_inside(part, later).sum(row => row.words)
}

// `later` reads the rows after the part's own. No row is in more than five parts, so reading ahead
// for each is cheap, and nothing has to be kept.
pub fn Outline.figures_of(self, part: Row, later: Rows) -> Figures {
  require @role_of(part.level) is :part
  claim @has_figures(part.tally(), later.unread, result)

  var figures = Figures { chapters: 0, words: part.counts.words }
  for row in copy later {
    spec read = later.unread[..later.unread.size - _rest.unread.size]

    invariant _rest.unread.size <= later.unread.size, later.unread == read + _rest.unread
    invariant every other in read { not 0 < other.level <= part.level }
    invariant figures.chapters == read.count(other => other.level == @chapter_level)
    invariant figures.words == part.counts.words + read.sum(other => other.words)

    role = @role_of(row.level)
    if role is :part and row.level <= part.level { break }
    figures.chapters += Int(role is :chapter)
    figures.words += row.counts.words
  }

  figures
}

// Without --book, each manuscript has an outline of its own.
pub fn outlines_of(take books: List<Book>, chapter_level: ChapterLevel?) -> List<Outline> {
  claim are_outlines_of(books, chapter_level, result)

  var outlines = List<Outline>()
  for book in take books { outlines.push(Outline(book, chapter_level)) }
  outlines
}

pub spec fn are_outlines_of(
  books: [Book],
  chapter_level: ChapterLevel?,
  outlines: [Outline],
) -> Bool {
  outlines.size == books.size and every i, outline in outlines {
    outline.chapter_level == chapter_level
      and outline.headings == chapters_of(books[i].sections)
      and outline.total == books[i].total
  }
}
