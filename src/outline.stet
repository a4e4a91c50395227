// Groups a book's headings into the rows of a table, as the writer keeps the book.
part proofs/outline

import printf
import ./book { Book, chapters_of }
import ./counts { Counts, Level, Tally, tally_of, total_of }
import ./packed { Packed, Row, Rows, added_to_last }
import ./skipping { Marked, Skipper, Titles, all_kept, kept_of, marked_of }

// The level of the headings that begin chapters. Where there's none, they all do.
pub type ChapterLevel = Int where 1 <= it <= 6

// An opening is prose that comes before any heading, or scenes that have no row above them.
pub type Role = opening | part | chapter | scene

pub type Outline {
  pub readonly chapter_level: ChapterLevel?,
  packed: Packed = Packed(),
  is_row_open: Bool = false,  // A scene that came next would be added to the last row.
  pub readonly total: Counts = Counts {},
  // All that it has been given, each with the counts of its own prose.
  pub readonly headings: ProofOnly<List<Marked>> = proof_only([]),
}
  // It holds those headings' rows, which `rows` reads back.
  claim @packed.tallies == rows_of(@headings, @chapter_level)
  claim @chapter_level is none or @is_row_open == leaves_a_row_open(@headings, @chapter_level)
  // The rows add up to the total, and grouping loses nothing and counts nothing twice.
  claim @total.is_sum_of(rows_of(@headings, @chapter_level)), @total.is_sum_of(kept_of(@headings))

pub spec fn is_scene(heading: Tally, chapter_level: ChapterLevel?) -> Bool {
  chapter_level is some(level) and heading.level > level
}

// No row is open at the start, or after one that's skipped, until a scene has some prose.
pub spec fn leaves_a_row_open(headings: [Marked], chapter_level: ChapterLevel?) -> Bool {
  last = headings.last() else return false
  if not is_scene(last.heading, chapter_level) { return not last.is_skipped }
  leaves_a_row_open(headings[..headings.size - 1], chapter_level)
    or (not last.is_skipped and last.heading.has_prose())
}

// Of the headings that aren't skipped, a scene is added to the open row, and any other gets its
// own. If no row is open, a scene's prose begins one that has no title.
pub spec fn rows_of(headings: [Marked], chapter_level: ChapterLevel?) -> List<Tally> {
  last = headings.last() else return []
  earlier = headings[..headings.size - 1]
  above = rows_of(earlier, chapter_level)
  if last.is_skipped { return above }
  if not is_scene(last.heading, chapter_level) { return above + [last.heading] }
  if leaves_a_row_open(earlier, chapter_level) { return added_to_last(above, last.heading) }
  above + added_to_last([], last.heading)
}

// The counts of all that isn't skipped in a file. They don't depend on how it's grouped.
pub spec fn kept_total(file: Book, skipped: Titles) -> Tally {
  total_of(kept_of(marked_of(chapters_of(file.sections), skipped)))
}

pub fn Outline.new(take book: Book, chapter_level: ChapterLevel?, skipped: Titles) -> Outline {
  claim result.chapter_level == chapter_level
  claim tally_of([], result.total) == kept_total(book, skipped)
  claim if skipped.is_empty() { result.total == book.total }
  claim result.headings == marked_of(chapters_of(book.sections), skipped)

  // With no scenes and nothing to skip, the chapters are the rows, and needn't be copied.
  if chapter_level is none and skipped.is_empty() {
    spec headings = chapters_of(book.sections)
    proof only_scenes_are_folded(headings, none)
    total = book.total
    return Outline {
      chapter_level,
      packed: book.into_chapters(),
      total,
      headings: proof_only(all_kept(headings)),
    }
  }

  var outline = Outline { chapter_level }, skipper = Skipper(skipped)
  for heading in book.chapters() {
    invariant identical(skipper.titles, skipped),
      skipper.seen + _rest.unread == chapters_of(book.sections)
    invariant outline.chapter_level == chapter_level
    invariant outline.headings == marked_of(skipper.seen, skipped)

    outline.add_or_skip(heading, edit skipper)
  }

  outline
}

// What a file adds to a book of several. With no heading it's a chapter, and otherwise its opening
// says which file it's in.
pub spec fn headings_of_file(
  file: Book,
  name: Str,
  chapter_level: ChapterLevel?,
  skipped: Titles,
) -> List<Marked> {
  headings = chapters_of(file.sections)
  if every heading in headings { heading.level == 0 } {
    return all_kept([Tally { ..tally_of(name, file.total), level: chapter_level else 1 }])
  }

  marked_of(headings.map(heading => in_file(heading, name)), skipped)
}

pub spec fn in_file(heading: Tally, name: Str) -> Tally {
  if heading.level == 0 { Tally { ..heading, heading: opening_title(name).bytes } } else { heading }
}

pub spec fn headings_of_files(
  files: [Book],
  names: [Text],
  chapter_level: ChapterLevel?,
  skipped: Titles,
) -> List<Marked> {
  last = files.last() else return []
  name = printf.replace_control_chars(names.get(files.size - 1) else "")
  headings_of_files(files[..files.size - 1], names, chapter_level, skipped)
    + headings_of_file(last, name, chapter_level, skipped)
}

pub spec fn is_total_of(files: [Book], skipped: Titles, total: Counts) -> Bool {
  total.words == files.sum(file => kept_total(file, skipped).words)
    and total.sentences == files.sum(file => kept_total(file, skipped).sentences)
    and total.paragraphs == files.sum(file => kept_total(file, skipped).paragraphs)
}

// The files are one book, in this order.
pub fn Outline.joined(
  take files: List<Book>,
  names: [Text],
  chapter_level: ChapterLevel?,
  skipped: Titles,
) -> Outline {
  require names.size == files.size
  claim result.chapter_level == chapter_level, is_total_of(files, skipped, result.total)
  claim result.headings == headings_of_files(files, names, chapter_level, skipped)

  var outline = Outline { chapter_level }
  for i, file in take files {
    outline.add_file(file, printf.replace_control_chars(names[i]), skipped)
  }

  outline
}

fn opening_title(name: Str) -> Text { "(no heading in {name})" }

fn has_heading(file: Book) -> Bool {
  claim result == any heading in chapters_of(file.sections) { heading.level > 0 }

  for heading in file.chapters() {
    invariant _rest.unread.count(other => other.level > 0)
      == chapters_of(file.sections).count(other => other.level > 0)

    if heading.level > 0 { return true }
  }

  false
}

fn Outline.add_file(edit self, file: Book, name: Str, skipped: Titles) {
  claim @chapter_level == old @chapter_level
  claim @headings == old @headings + headings_of_file(file, name, @chapter_level, skipped)
  claim tally_of([], @total) == tally_of([], old @total).plus(kept_total(file, skipped))

  if not has_heading(file) {
    return @add(Row { level: @chapter_level else 1, title: name, counts: file.total })
  }

  spec named = chapters_of(file.sections).map(heading => in_file(heading, name))
  proof keeps_in_pieces(@headings, marked_of(named, skipped))
  proof naming_an_opening_keeps_the_total(chapters_of(file.sections), name, skipped)
  var skipper = Skipper(skipped)
  for heading in file.chapters() {
    invariant @chapter_level == old @chapter_level, identical(skipper.titles, skipped)
    invariant skipper.seen + _rest.unread.map(unread => in_file(unread, name)) == named
    invariant @headings == old @headings + marked_of(skipper.seen, skipped)

    if heading.level == 0 {
      @add_or_skip(Row { ..heading, title: opening_title(name) }, edit skipper)
    } else {
      @add_or_skip(heading, edit skipper)
    }
  }
}

fn Outline.add_or_skip(edit self, heading: Row, edit skipper: Skipper) {
  if skipper.skips(heading) { @skip(heading) } else { @add(heading) }
}

pub inline fn Outline.role_of(self, level: Level) -> Role {
  if level == 0 { return :opening }
  chapters = @chapter_level else return :chapter
  if level < chapters { :part } else if level == chapters { :chapter } else { :scene }
}

fn Outline.add(edit self, heading: Row) {
  spec marked = Marked { heading: heading.tally() }
  claim @chapter_level == old @chapter_level, @headings == old @headings + [marked]

  proof one_more_heading(@headings, marked, @chapter_level)
  if @role_of(heading.level) is not :scene {
    @packed.push(heading)
    @is_row_open = true
  } else if @is_row_open {
    @packed.add_to_last(heading.counts)
  } else if heading.counts != Counts {} {
    @packed.push(Row { level: 0, title: "", counts: heading.counts })
    @is_row_open = true
  }

  @total.add(heading.counts)
  @headings = proof_only(@headings + [marked])
}

// A heading that would have had a row still ends the one above, so that a later file's scenes can't
// fall into it.
fn Outline.skip(edit self, heading: Row) {
  spec marked = Marked { heading: heading.tally(), is_skipped: true }
  claim @chapter_level == old @chapter_level, @headings == old @headings + [marked]

  proof one_more_heading(@headings, marked, @chapter_level)
  if @role_of(heading.level) is not :scene { @is_row_open = false }
  @headings = proof_only(@headings + [marked])
}

pub fn Outline.rows(self) -> Rows {
  claim result.unread == rows_of(@headings, @chapter_level)

  @packed.rows()
}

// Without --book, each manuscript has an outline of its own.
pub fn outlines_of(
  take books: List<Book>,
  chapter_level: ChapterLevel?,
  skipped: Titles,
) -> List<Outline> {
  claim are_outlines_of(books, chapter_level, skipped, result)

  var outlines = List<Outline>()
  for book in take books { outlines.push(Outline(book, chapter_level, skipped)) }
  outlines
}

pub spec fn are_outlines_of(
  books: [Book],
  chapter_level: ChapterLevel?,
  skipped: Titles,
  outlines: [Outline],
) -> Bool {
  outlines.size == books.size and every i, outline in outlines {
    outline.chapter_level == chapter_level
      and outline.headings == marked_of(chapters_of(books[i].sections), skipped)
      and tally_of([], outline.total) == kept_total(books[i], skipped)
  }
}
