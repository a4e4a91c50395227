// Groups a book's headings into the rows of a table, as the writer keeps the book.
part proofs/outline

import printf
import ./book { Book, chapters_of }
import ./counts { Counts, Level, Tally, tally_of, total_of }
import ./packed { Packed, Row, Rows, added_to_last }
import ./skipping { Skipper, Titles, is_last_skipped, kept_of }

// The level of the headings that begin chapters. Where there's none, they all do.
pub type ChapterLevel = Int where 1 <= it <= 6

// An opening is prose that comes before any heading, or scenes that have no row above them.
pub type Role = opening | part | chapter | scene

pub type Outline {
  pub readonly chapter_level: ChapterLevel?,
  packed: Packed = Packed(),
  pub readonly total: Counts = Counts {},
  // All that it has been given, each with the counts of its own prose.
  pub readonly headings: ProofOnly<List<Tally>> = proof_only([]),
}
  // It holds those headings' rows, which `rows` reads back.
  claim @packed.tallies == rows_of(@headings, @chapter_level)
  // The rows add up to the total, and grouping loses nothing and counts nothing twice.
  claim @total.is_sum_of(rows_of(@headings, @chapter_level)), @total.is_sum_of(@headings)

pub spec fn is_scene(heading: Tally, chapter_level: ChapterLevel?) -> Bool {
  chapter_level is some(level) and heading.level > level
}

// A scene is added to the row above, and any other heading gets a row.
pub spec fn rows_of(headings: [Tally], chapter_level: ChapterLevel?) -> List<Tally> {
  last = headings.last() else return []
  above = rows_of(headings[..headings.size - 1], chapter_level)
  if is_scene(last, chapter_level) { added_to_last(above, last) } else { above + [last] }
}

// A heading that's skipped leaves a gap, which has no title and no counts. A scene's is an empty
// scene. Any other's is an opening, so that a later file's scenes can't fall to the row above it.
pub spec fn gap_for(heading: Tally, chapter_level: ChapterLevel?) -> Tally {
  Tally { level: if is_scene(heading, chapter_level) { heading.level } else { 0 } }
}

pub spec fn with_gaps(
  headings: [Tally],
  chapter_level: ChapterLevel?,
  skipped: Titles,
) -> List<Tally> {
  claim if skipped.is_empty() { result == headings }

  last = headings.last() else return []
  with_gaps(headings[..headings.size - 1], chapter_level, skipped)
    + [if is_last_skipped(headings, skipped) { gap_for(last, chapter_level) } else { last }]
}

// The counts of all that isn't skipped in a file. They don't depend on how it's grouped.
pub spec fn kept_total(file: Book, skipped: Titles) -> Tally {
  total_of(kept_of(chapters_of(file.sections), skipped))
}

pub fn Outline.new(take book: Book, chapter_level: ChapterLevel?, skipped: Titles) -> Outline {
  claim result.chapter_level == chapter_level
  claim tally_of([], result.total) == kept_total(book, skipped)
  claim if skipped.is_empty() { result.total == book.total }
  claim result.headings == with_gaps(chapters_of(book.sections), chapter_level, skipped)

  // With no scenes and no gaps, the chapters are the rows, and needn't be copied.
  if chapter_level is none and skipped.is_empty() {
    spec headings = chapters_of(book.sections)
    total = book.total
    return Outline {
      chapter_level,
      packed: book.into_chapters(),
      total,
      headings: proof_only(headings),
    }
  }

  proof gaps_have_no_counts(chapters_of(book.sections), chapter_level, skipped)
  var outline = Outline { chapter_level }, skipper = Skipper(skipped)
  for heading in book.chapters() {
    invariant identical(skipper.titles, skipped),
      skipper.seen + _rest.unread == chapters_of(book.sections)
    invariant outline.chapter_level == chapter_level
    invariant outline.headings == with_gaps(skipper.seen, chapter_level, skipped)

    outline.add_or_skip(heading, edit skipper)
  }

  outline
}

// What a file adds to a book of several. With no heading it's a chapter, and otherwise its opening
// says which file it's in.
pub spec fn headings_of_file(
  file: Book,
  name: Str,
  chapter_level: ChapterLevel?,
  skipped: Titles,
) -> List<Tally> {
  headings = chapters_of(file.sections)
  if every heading in headings { heading.level == 0 } {
    return [Tally { ..tally_of(name, file.total), level: chapter_level else 1 }]
  }

  with_gaps(headings.map(heading => in_file(heading, name)), chapter_level, skipped)
}

pub spec fn in_file(heading: Tally, name: Str) -> Tally {
  if heading.level == 0 { Tally { ..heading, heading: opening_title(name).bytes } } else { heading }
}

pub spec fn headings_of_files(
  files: [Book],
  names: [Text],
  chapter_level: ChapterLevel?,
  skipped: Titles,
) -> List<Tally> {
  last = files.last() else return []
  name = printf.replace_control_chars(names.get(files.size - 1) else "")
  headings_of_files(files[..files.size - 1], names, chapter_level, skipped)
    + headings_of_file(last, name, chapter_level, skipped)
}

pub spec fn is_total_of(files: [Book], skipped: Titles, total: Counts) -> Bool {
  total.words == files.sum(file => kept_total(file, skipped).words)
    and total.sentences == files.sum(file => kept_total(file, skipped).sentences)
    and total.paragraphs == files.sum(file => kept_total(file, skipped).paragraphs)
}

// The files are one book, in this order.
pub fn Outline.joined(
  take files: List<Book>,
  names: [Text],
  chapter_level: ChapterLevel?,
  skipped: Titles,
) -> Outline {
  require names.size == files.size
  claim result.chapter_level == chapter_level, is_total_of(files, skipped, result.total)
  claim result.headings == headings_of_files(files, names, chapter_level, skipped)

  var outline = Outline { chapter_level }
  for i, file in take files {
    outline.add_file(file, printf.replace_control_chars(names[i]), skipped)
  }

  outline
}

fn opening_title(name: Str) -> Text { "(no heading in {name})" }

fn has_heading(file: Book) -> Bool {
  claim result == any heading in chapters_of(file.sections) { heading.level > 0 }

  for heading in file.chapters() {
    invariant _rest.unread.count(other => other.level > 0)
      == chapters_of(file.sections).count(other => other.level > 0)

    if heading.level > 0 { return true }
  }

  false
}

fn Outline.add_file(edit self, file: Book, name: Str, skipped: Titles) {
  claim @chapter_level == old @chapter_level
  claim @headings == old @headings + headings_of_file(file, name, @chapter_level, skipped)
  claim tally_of([], @total) == tally_of([], old @total).plus(kept_total(file, skipped))

  if not has_heading(file) {
    return @add(Row { level: @chapter_level else 1, title: name, counts: file.total })
  }

  spec named = chapters_of(file.sections).map(heading => in_file(heading, name))
  proof gaps_have_no_counts(named, @chapter_level, skipped)
  proof naming_an_opening_keeps_the_total(chapters_of(file.sections), name, skipped)
  var skipper = Skipper(skipped)
  for heading in file.chapters() {
    invariant @chapter_level == old @chapter_level, identical(skipper.titles, skipped)
    invariant skipper.seen + _rest.unread.map(unread => in_file(unread, name)) == named
    invariant @headings == old @headings + with_gaps(skipper.seen, @chapter_level, skipped)

    if heading.level == 0 {
      @add_or_skip(Row { ..heading, title: opening_title(name) }, edit skipper)
    } else {
      @add_or_skip(heading, edit skipper)
    }
  }
}

fn Outline.add_or_skip(edit self, heading: Row, edit skipper: Skipper) {
  proof one_more_gap(skipper.seen, heading.tally(), @chapter_level, skipper.titles)
  if not skipper.skips(heading) { return @add(heading) }
  level = if @role_of(heading.level) is :scene { heading.level } else { 0 }
  @add(Row { level, title: "", counts: Counts {} })
}

pub inline fn Outline.role_of(self, level: Level) -> Role {
  if level == 0 { return :opening }
  chapters = @chapter_level else return :chapter
  if level < chapters { :part } else if level == chapters { :chapter } else { :scene }
}

fn Outline.add(edit self, heading: Row) {
  claim @chapter_level == old @chapter_level, @headings == old @headings + [heading.tally()]

  proof one_more_heading(@headings, heading.tally(), @chapter_level)
  if @role_of(heading.level) is :scene {
    @packed.add_to_last(heading.counts)
  } else {
    @packed.push(heading)
  }

  @total.add(heading.counts)
  @headings = proof_only(@headings + [heading.tally()])
}

pub fn Outline.rows(self) -> Rows {
  claim result.unread == rows_of(@headings, @chapter_level)

  @packed.rows()
}

// A gap stays, as a row with no heading, only if scenes have given it some words.
pub spec fn shown_rows(rows: [Tally]) -> List<Tally> { rows.filter(row => row != Tally {}) }

// It has the whole's other rows, in order, each with the title and counts that it had there.
pub spec fn Outline.is_rest_of(self, whole: Outline) -> Bool {
  @chapter_level == whole.chapter_level
    and @total == whole.total
    and rows_of(@headings, @chapter_level) == shown_rows(rows_of(whole.headings, @chapter_level))
}

// Every scene is in its row by now, so none can fall to the row above.
pub fn Outline.without_gaps(self) -> Outline {
  claim result.is_rest_of(self)

  spec all_rows = rows_of(@headings, @chapter_level)
  var rest = Outline { chapter_level: @chapter_level }
  for row in @rows() {
    invariant rest.chapter_level == @chapter_level
    invariant rest.headings + shown_rows(_rest.unread) == shown_rows(all_rows)

    if row != Row { level: 0, title: "", counts: Counts {} } { rest.add(row) }
  }

  proof only_gaps_are_hidden(all_rows)
  proof no_row_is_a_scene(@headings, @chapter_level)
  proof only_scenes_are_folded(rest.headings, @chapter_level)
  rest
}

// Without --book, each manuscript has an outline of its own.
pub fn outlines_of(
  take books: List<Book>,
  chapter_level: ChapterLevel?,
  skipped: Titles,
) -> List<Outline> {
  claim are_outlines_of(books, chapter_level, skipped, result)

  var outlines = List<Outline>()
  for book in take books { outlines.push(Outline(book, chapter_level, skipped)) }
  outlines
}

pub spec fn are_outlines_of(
  books: [Book],
  chapter_level: ChapterLevel?,
  skipped: Titles,
  outlines: [Outline],
) -> Bool {
  outlines.size == books.size and every i, outline in outlines {
    outline.chapter_level == chapter_level
      and outline.headings == with_gaps(chapters_of(books[i].sections), chapter_level, skipped)
      and tally_of([], outline.total) == kept_total(books[i], skipped)
  }
}
