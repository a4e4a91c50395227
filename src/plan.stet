// Turns manuscripts into outlines, as the options ask. Each heading is judged by skipping.stet, and
// then grouped by outline.stet. With --book, joining.stet says what each file adds.
import printf
import ./book { Book, chapters_of }
import ./counts { Counts, Tally, tally_of, total_of }
import ./joining { in_book, in_file }
import ./outline { ChapterLevel, Outline }
import ./packed { Row }
import ./skipping { Marked, Skipper, Titles, kept_of, marked_of }

pub data Plan { chapter_level: ChapterLevel? = none, skipped: Titles = Set() }

pub spec fn Plan.marked_in(self, file: Book) -> List<Marked> {
  marked_of(chapters_of(file.sections), @skipped)
}

// The counts of all that isn't skipped in a file. They don't depend on how it's grouped.
pub spec fn kept_total(file: Book, skipped: Titles) -> Tally {
  total_of(kept_of(marked_of(chapters_of(file.sections), skipped)))
}

// Gives the outline each of a file's headings. The file has a name if it's one of a book's.
fn Plan.add_headings(self, edit outline: Outline, file: Book, name: Str?) {
  spec named = @marked_in(file).map(marked => in_file(marked, name))

  claim outline.chapter_level == (old outline).chapter_level
  claim outline.headings == (old outline).headings + named
  claim tally_of([], outline.total)
    == tally_of([], (old outline).total).plus(kept_total(file, @skipped))

  proof naming_keeps_the_total(outline.headings, @marked_in(file), name)
  var skipper = Skipper(@skipped)
  for heading in file.chapters() {
    invariant outline.chapter_level == (old outline).chapter_level
    invariant identical(skipper.titles, @skipped)
    invariant skipper.seen + _rest.unread == chapters_of(file.sections)
    invariant outline.headings
      == (old outline).headings + marked_of(skipper.seen, @skipped).map(seen => in_file(seen, name))

    if skipper.skips(heading) {
      outline.skip(heading)
    } else if heading.level == 0 and name is some(shown) {
      outline.add(Row { ..heading, title: joining.opening_title(shown) })
    } else {
      outline.add(heading)
    }
  }
}

proof fn naming_keeps_the_total(earlier: [Marked], headings: [Marked], name: Str?) {
  claim total_of(kept_of(earlier + headings.map(marked => in_file(marked, name))))
    == total_of(kept_of(earlier)).plus(total_of(kept_of(headings)))

  if headings.size > 0 {
    naming_keeps_the_total(earlier, headings[..headings.size - 1], name)
  }
}

pub spec fn Plan.is_outline_of(self, file: Book, outline: Outline) -> Bool {
  outline.chapter_level == @chapter_level
    and outline.headings == @marked_in(file)
    and tally_of([], outline.total) == kept_total(file, @skipped)
}

// Without --book, each manuscript has an outline of its own.
pub fn Plan.outline_of(self, take file: Book) -> Outline {
  claim @is_outline_of(file, result)
  claim if @skipped.is_empty() { result.total == file.total }

  if @chapter_level is none and @skipped.is_empty() { return Outline.ungrouped(file) }
  var outline = Outline(@chapter_level)
  @add_headings(edit outline, file, none)
  outline
}

pub spec fn Plan.are_outlines_of(self, files: [Book], outlines: [Outline]) -> Bool {
  outlines.size == files.size and every i, outline in outlines { @is_outline_of(files[i], outline) }
}

pub fn Plan.outlines_of(self, take files: List<Book>) -> List<Outline> {
  claim @are_outlines_of(files, result)

  var outlines = List<Outline>()
  for file in take files { outlines.push(@outline_of(file)) }
  outlines
}

spec fn Plan.marked_in_book(self, files: [Book], names: [Text]) -> List<Marked> {
  last = files.last() else return []
  name = printf.replace_control_chars(names.get(files.size - 1) else "")
  @marked_in_book(files[..files.size - 1], names)
    + in_book(last, @marked_in(last), name, @chapter_level)
}

spec fn is_kept_total_of(files: [Book], skipped: Titles, total: Counts) -> Bool {
  total.words == files.sum(file => kept_total(file, skipped).words)
    and total.sentences == files.sum(file => kept_total(file, skipped).sentences)
    and total.paragraphs == files.sum(file => kept_total(file, skipped).paragraphs)
}

pub spec fn Plan.is_outline_of_book(self, files: [Book], names: [Text], outline: Outline) -> Bool {
  outline.chapter_level == @chapter_level
    and outline.headings == @marked_in_book(files, names)
    and is_kept_total_of(files, @skipped, outline.total)
}

// With --book, the files share one outline, in this order.
pub fn Plan.outline_of_book(self, take files: List<Book>, names: [Text]) -> Outline {
  require names.size == files.size
  claim @is_outline_of_book(files, names, result)

  var outline = Outline(@chapter_level)
  for i, file in take files {
    @add_to_book(edit outline, file, printf.replace_control_chars(names[i]))
  }

  outline
}

fn Plan.add_to_book(self, edit outline: Outline, file: Book, name: Str) {
  claim outline.chapter_level == (old outline).chapter_level
  claim outline.headings
    == (old outline).headings + in_book(file, @marked_in(file), name, @chapter_level)
  claim tally_of([], outline.total)
    == tally_of([], (old outline).total).plus(kept_total(file, @skipped))

  match joining.as_chapter(file, name, @chapter_level) {
    some(chapter) => outline.add(chapter)
    none => @add_headings(edit outline, file, name)
  }
}
