// Groups headings into the rows of a table, as --level says.
part proofs/outline

import ./counts { Counts, Level, Tally, total_of }
import ./manuscript { Manuscript, headings_of }
import ./packed { Packed, Row, Rows, added_to_last }
import ./skipping { Marked, all_kept, kept_of }

// The level of the headings that begin chapters. Where there's none, they all do.
pub type ChapterLevel = Int where 1 <= it <= 6

// An opening is prose that comes before any heading, or scenes that have no row above them.
pub type Role = opening | part | chapter | scene

pub type Outline {
  pub readonly chapter_level: ChapterLevel?,
  packed: Packed = Packed(),
  is_row_open: Bool = false,  // A scene that came next would be added to the last row.
  pub readonly total: Counts = Counts {},
  // All that it has been given, each with the counts of its own prose.
  pub readonly headings: ProofOnly<List<Marked>> = proof_only([]),
}
  // It holds those headings' rows, which `rows` reads back.
  claim @packed.tallies == rows_of(@headings, @chapter_level)
  claim @chapter_level is none or @is_row_open == leaves_a_row_open(@headings, @chapter_level)
  // The rows add up to the total, and grouping loses nothing and counts nothing twice.
  claim @total.is_sum_of(rows_of(@headings, @chapter_level)), @total.is_sum_of(kept_of(@headings))

pub spec fn is_scene(heading: Tally, chapter_level: ChapterLevel?) -> Bool {
  chapter_level is some(level) and heading.level > level
}

// No row is open at the start, or after one that's skipped, until a scene has some prose.
pub spec fn leaves_a_row_open(headings: [Marked], chapter_level: ChapterLevel?) -> Bool {
  last = headings.last() else return false
  if not is_scene(last.heading, chapter_level) { return not last.is_skipped }
  leaves_a_row_open(headings[..headings.size - 1], chapter_level)
    or (not last.is_skipped and last.heading.has_prose())
}

// Of the headings that aren't skipped, a scene is added to the open row, and any other gets its
// own. If no row is open, a scene's prose begins one that has no title.
pub spec fn rows_of(headings: [Marked], chapter_level: ChapterLevel?) -> List<Tally> {
  last = headings.last() else return []
  earlier = headings[..headings.size - 1]
  above = rows_of(earlier, chapter_level)
  if last.is_skipped { return above }
  if not is_scene(last.heading, chapter_level) { return above + [last.heading] }
  if leaves_a_row_open(earlier, chapter_level) { return added_to_last(above, last.heading) }
  above + added_to_last([], last.heading)
}

pub fn Outline.new(chapter_level: ChapterLevel?) -> Outline {
  claim result.chapter_level == chapter_level, result.headings == [], result.total == Counts {}

  Outline { chapter_level }
}

// With no scenes and nothing to skip, the headings are the rows, and needn't be copied.
pub fn Outline.ungrouped(take manuscript: Manuscript) -> Outline {
  claim result.chapter_level is none, result.total == manuscript.total
  claim result.headings == all_kept(headings_of(manuscript.sections))

  spec headings = headings_of(manuscript.sections)
  proof only_scenes_are_folded(headings, none)
  total = manuscript.total
  Outline {
    chapter_level: none,
    packed: manuscript.into_headings(),
    total,
    headings: proof_only(all_kept(headings)),
  }
}

pub inline fn Outline.role_of(self, level: Level) -> Role {
  if level == 0 { return :opening }
  chapters = @chapter_level else return :chapter
  if level < chapters { :part } else if level == chapters { :chapter } else { :scene }
}

pub fn Outline.add(edit self, heading: Row) {
  spec marked = Marked { heading: heading.tally() }
  claim @chapter_level == old @chapter_level, @headings == old @headings + [marked]

  proof one_more_heading(@headings, marked, @chapter_level)
  if @role_of(heading.level) is not :scene {
    @packed.push(heading)
    @is_row_open = true
  } else if @is_row_open {
    @packed.add_to_last(heading.counts)
  } else if heading.counts != Counts {} {
    @packed.push(Row { level: 0, title: "", counts: heading.counts })
    @is_row_open = true
  }

  @total.add(heading.counts)
  @headings = proof_only(@headings + [marked])
}

// A heading that would have had a row still ends the one above, so that a later file's scenes can't
// fall into it.
pub fn Outline.skip(edit self, heading: Row) {
  spec marked = Marked { heading: heading.tally(), is_skipped: true }
  claim @chapter_level == old @chapter_level, @headings == old @headings + [marked]

  if @role_of(heading.level) is not :scene { @is_row_open = false }
  @headings = proof_only(@headings + [marked])
}

pub fn Outline.rows(self) -> Rows {
  claim result.unread == rows_of(@headings, @chapter_level)

  @packed.rows()
}
