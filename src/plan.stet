// Turns manuscripts into outlines, as the options ask. Each heading is judged by skipping.stet, and
// then grouped by outline.stet. With --book, joining.stet says what each file adds.
import printf
import ./counts { Counts, Tally, tally_of, total_of }
import ./joining { in_book, in_file }
import ./manuscript { Manuscript, headings_of }
import ./outline { ChapterLevel, Outline }
import ./packed { Row }
import ./skipping { Marked, Skipper, Titles, kept_of, marked_of }

pub data Plan { chapter_level: ChapterLevel? = none, skipped: Titles = Set() }

pub spec fn Plan.marked_in(self, manuscript: Manuscript) -> List<Marked> {
  marked_of(headings_of(manuscript.sections), @skipped)
}

// The counts of all that isn't skipped in a manuscript. They don't depend on how it's grouped.
pub spec fn kept_total(manuscript: Manuscript, skipped: Titles) -> Tally {
  total_of(kept_of(marked_of(headings_of(manuscript.sections), skipped)))
}

// Gives the outline each of a manuscript's headings. It has a name if it's one of a book's files.
fn Plan.add_headings(self, edit outline: Outline, manuscript: Manuscript, name: Str?) {
  spec named = @marked_in(manuscript).map(marked => in_file(marked, name))

  claim outline.chapter_level == (old outline).chapter_level
  claim outline.headings == (old outline).headings + named
  claim tally_of([], outline.total)
    == tally_of([], (old outline).total).plus(kept_total(manuscript, @skipped))

  proof naming_keeps_the_total(outline.headings, @marked_in(manuscript), name)
  var skipper = Skipper(@skipped)
  for heading in manuscript.headings() {
    invariant outline.chapter_level == (old outline).chapter_level
    invariant identical(skipper.titles, @skipped)
    invariant skipper.seen + _rest.unread == headings_of(manuscript.sections)
    invariant outline.headings
      == (old outline).headings + marked_of(skipper.seen, @skipped).map(seen => in_file(seen, name))

    if skipper.skips(heading) {
      outline.skip(heading)
    } else if heading.level == 0 and name is some(shown) {
      outline.add(Row { ..heading, title: joining.opening_title(shown) })
    } else {
      outline.add(heading)
    }
  }
}

proof fn naming_keeps_the_total(earlier: [Marked], headings: [Marked], name: Str?) {
  claim total_of(kept_of(earlier + headings.map(marked => in_file(marked, name))))
    == total_of(kept_of(earlier)).plus(total_of(kept_of(headings)))

  if headings.size > 0 {
    naming_keeps_the_total(earlier, headings[..headings.size - 1], name)
  }
}

pub spec fn Plan.is_outline_of(self, manuscript: Manuscript, outline: Outline) -> Bool {
  outline.chapter_level == @chapter_level
    and outline.headings == @marked_in(manuscript)
    and tally_of([], outline.total) == kept_total(manuscript, @skipped)
}

// Without --book, each manuscript has an outline of its own.
pub fn Plan.outline_of(self, take manuscript: Manuscript) -> Outline {
  claim @is_outline_of(manuscript, result)
  claim if @skipped.is_empty() { result.total == manuscript.total }

  if @chapter_level is none and @skipped.is_empty() { return Outline.ungrouped(manuscript) }
  var outline = Outline(@chapter_level)
  @add_headings(edit outline, manuscript, none)
  outline
}

pub spec fn Plan.are_outlines_of(self, manuscripts: [Manuscript], outlines: [Outline]) -> Bool {
  outlines.size == manuscripts.size
    and every i, outline in outlines { @is_outline_of(manuscripts[i], outline) }
}

pub fn Plan.outlines_of(self, take manuscripts: List<Manuscript>) -> List<Outline> {
  claim @are_outlines_of(manuscripts, result)

  var outlines = List<Outline>()
  for manuscript in take manuscripts { outlines.push(@outline_of(manuscript)) }
  outlines
}

spec fn Plan.marked_in_book(self, files: [Manuscript], names: [Text]) -> List<Marked> {
  last = files.last() else return []
  name = printf.replace_control_chars(names.get(files.size - 1) else "")
  @marked_in_book(files[..files.size - 1], names)
    + in_book(last, @marked_in(last), name, @chapter_level)
}

spec fn is_kept_total_of(files: [Manuscript], skipped: Titles, total: Counts) -> Bool {
  total.words == files.sum(file => kept_total(file, skipped).words)
    and total.sentences == files.sum(file => kept_total(file, skipped).sentences)
    and total.paragraphs == files.sum(file => kept_total(file, skipped).paragraphs)
}

pub spec fn Plan.is_outline_of_book(
  self,
  files: [Manuscript],
  names: [Text],
  outline: Outline,
) -> Bool {
  outline.chapter_level == @chapter_level
    and outline.headings == @marked_in_book(files, names)
    and is_kept_total_of(files, @skipped, outline.total)
}

// With --book, the files share one outline, in this order.
pub fn Plan.outline_of_book(self, take files: List<Manuscript>, names: [Text]) -> Outline {
  require names.size == files.size
  claim @is_outline_of_book(files, names, result)

  var outline = Outline(@chapter_level)
  for i, file in take files {
    @add_to_book(edit outline, file, printf.replace_control_chars(names[i]))
  }

  outline
}

fn Plan.add_to_book(self, edit outline: Outline, file: Manuscript, name: Str) {
  claim outline.chapter_level == (old outline).chapter_level
  claim outline.headings
    == (old outline).headings + in_book(file, @marked_in(file), name, @chapter_level)
  claim tally_of([], outline.total)
    == tally_of([], (old outline).total).plus(kept_total(file, @skipped))

  match joining.as_chapter(file, name, @chapter_level) {
    some(chapter) => outline.add(chapter)
    none => @add_headings(edit outline, file, name)
  }
}
