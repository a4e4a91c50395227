// The rules that compare one manuscript with another. They're about `model.sections_of`, which both
// counters are proved to give.
part proofs/rules

import ./counts { Level, Tally, deepest_level, total_of }
import ./figures { rows_inside }
import ./manuscript { headings_of, is_title }
import ./model { Reading, State, reads_in_pieces, reads_one_byte, sections_of }
import ./outline { ChapterLevel, is_scene, leaves_a_row_open, rows_of }
import ./skipping { Marked, Titles, is_last_skipped, kept_of, marked_of }

// Accented Latin, Greek and Cyrillic, the combining accents and the other scripts.
pub spec fn is_accented(letter: Char) -> Bool {
  Int(letter) >= 0xc0 and not 0x2000 <= Int(letter) <= 0x2fff and letter != '\u{feff}'
}

claim is_accented('À'), is_accented('é'), is_accented('\u{301}'), is_accented('ệ')

// Each section's words, sentences and paragraphs, without its title.
pub spec fn counts_of(text: [u8]) -> List<Tally> { without_titles(sections_of(text)) }

pub spec fn without_titles(sections: [Tally]) -> List<Tally> {
  sections.map(section => Tally { ..section, title: [] })
}

// Anywhere in any text, an accented letter counts just as an X would.
pub proof fn an_accented_letter_is_a_letter(front: [u8], letter: Char, back: [u8]) {
  require is_accented(letter)
  claim counts_of(front + "{letter}".bytes + back) == counts_of(front + ['X'] + back)

  before = Reading {}.after(front)
  reads_like_x(before, letter)
  differ_only_in_a_title(front, "{letter}".bytes, ['X'], back)
}

// Putting one into a word, after a plain letter or a digit, changes no count.
pub proof fn an_accent_never_splits_a_word(front: [u8], last: u8, letter: Char, back: [u8]) {
  require last is 'a'..='z' | 'A'..='Z' | '0'..='9', is_accented(letter)
  claim counts_of(front + [last] + "{letter}".bytes + back) == counts_of(front + [last] + back)

  before = Reading {}.after(front + [last])
  reads_like_x(before, letter)
  differ_only_in_a_title(front + [last], "{letter}".bytes, [], back)
}

pub spec fn is_ellipsis(bytes: [u8]) -> Bool {
  bytes == [0xe2, 0x80, 0xa6] or (bytes.size >= 2 and every byte in bytes { byte == '.' })
}

claim is_ellipsis("…".bytes), is_ellipsis("..".bytes), is_ellipsis("....".bytes)

// Anywhere in any text, an ellipsis counts just as it would with a space after it.
pub proof fn an_ellipsis_needs_no_space(front: [u8], ellipsis: [u8], back: [u8]) {
  require is_ellipsis(ellipsis)
  claim counts_of(front + ellipsis + back) == counts_of(front + ellipsis + [' '] + back)

  after = Reading {}.after(front + ellipsis)

  // The ellipsis leaves the reading between two words, where a space changes nothing.
  ends_an_ellipsis(front, ellipsis)
  a_space_adds_nothing(after, back)
  reads_in_pieces(Reading {}, front + ellipsis + [' '], back)
}

pub spec fn is_whole_lines(text: [u8]) -> Bool { text.is_empty() or text[text.size - 1] == '\n' }

// Files that are joined count the same whether or not their editor began each with a byte-order
// mark.
pub proof fn a_mark_changes_nothing(front: [u8], back: [u8]) {
  require is_whole_lines(front)
  claim sections_of(front + [0xef, 0xbb, 0xbf] + back) == sections_of(front + back)

  reads_past_a_mark(Reading {}.after(front), back)
  reads_in_pieces(Reading {}, front, [0xef, 0xbb, 0xbf])
}

// One or more #s, a space and then anything but a line's end.
pub spec fn is_heading(line: [u8]) -> Bool {
  hashes = line.skip(0, "#")
  0 < hashes < line.size and model.is_space(line[hashes]) and every byte in line { byte != '\n' }
}

pub spec fn heading_level(line: [u8]) -> Level { min(line.skip(0, "#"), deepest_level) }

pub spec fn begins_a_chapter(text: [u8]) -> Bool {
  line = text[..text.find_or_end('\n')]
  is_heading(line) and is_title(line[line.skip(0, "#") + 1..])
}

// So the rule below does apply to ordinary chapters.
pub proof fn a_hash_and_a_title_begin_a_chapter(text: [u8]) {
  require text is ['#', ' ', 'A'..='Z', ..]
  claim begins_a_chapter(text)

  // The title begins after one # and a space.
  line = text[..text.find_or_end('\n')]
  prove line.size > 2 and line[0] == '#' and line[1] == ' ' and line.skip(0, "#") == 1
}

pub spec fn headings_in(text: [u8]) -> List<Tally> { headings_of(sections_of(text)) }

// Whatever a chapter is revised to, those before and after it have the titles and counts that they
// would have alone. The prose before the first heading can be revised too.
pub proof fn revising_a_chapter_changes_no_other(front: [u8], chapter: [u8], back: [u8]) {
  require front.is_empty() or (is_whole_lines(front) and begins_a_chapter(chapter))
  require back.is_empty() or (is_whole_lines(chapter) and begins_a_chapter(back))
  claim headings_in(front + chapter + back)
    == headings_in(front) + headings_in(chapter) + headings_in(back)

  prove headings_in([]) == []

  // The text can be cut where this chapter begins, and again where the next one does.
  if not front.is_empty() { cuts_at_a_chapter(front, chapter) }
  if not back.is_empty() { cuts_at_a_chapter(front + chapter, back) }
}

// A chapter's level is the number of #s that begin its heading.
pub proof fn a_chapter_has_its_headings_level(text: [u8]) {
  require begins_a_chapter(text)
  claim headings_in(text).size > 0 and headings_in(text)[0].level == heading_level(text)

  cuts_at_a_chapter([], text)
}

// The first heading has a row, or would have if it weren't skipped.
pub spec fn begins_a_row(headings: [Marked], chapter_level: ChapterLevel?) -> Bool {
  headings.size > 0 and not is_scene(headings[0].heading, chapter_level)
}

// Nor does grouping let a chapter change another row, whatever scenes it's given. The headings may
// be from one file or from several.
pub proof fn regrouping_a_chapter_changes_no_other(
  front: [Marked],
  chapter: [Marked],
  back: [Marked],
  level: ChapterLevel?,
) {
  require begins_a_row(chapter, level), back.is_empty() or begins_a_row(back, level)
  claim rows_of(front + chapter + back, level)
    == rows_of(front, level) + rows_of(chapter, level) + rows_of(back, level)

  groups_apart(front, chapter, level)
  if not back.is_empty() { groups_apart(front + chapter, back, level) }
}

// A heading that isn't skipped keeps its row, with its own prose and what's left of its own scenes,
// whatever has been skipped around it.
pub proof fn a_row_loses_only_its_skipped_scenes(
  front: [Marked],
  heading: Tally,
  scenes: [Marked],
  back: [Marked],
  level: ChapterLevel?,
) {
  require not is_scene(heading, level), every scene in scenes { is_scene(scene.heading, level) }
  require back.is_empty() or begins_a_row(back, level)
  claim rows_of(front + [Marked { heading }] + scenes + back, level)
    == rows_of(front, level) + [heading.plus(total_of(kept_of(scenes)))] + rows_of(back, level)

  groups_a_chapter(heading, scenes, level)
  regrouping_a_chapter_changes_no_other(front, [Marked { heading }] + scenes, back, level)
}

// A heading that's skipped gets no row. The scenes after it that aren't skipped make one with no
// title, if they have any prose, and never join another.
pub proof fn a_skipped_row_leaves_only_its_kept_scenes(
  front: [Marked],
  skipped: Marked,
  scenes: [Marked],
  back: [Marked],
  level: ChapterLevel?,
) {
  require skipped.is_skipped, not is_scene(skipped.heading, level)
  require every scene in scenes { is_scene(scene.heading, level) }
  require back.is_empty() or begins_a_row(back, level)

  spec left = total_of(kept_of(scenes))
  spec own_rows = rows_of([skipped] + scenes, level)
  claim rows_of(front + [skipped] + scenes + back, level)
    == rows_of(front, level) + own_rows + rows_of(back, level)
  claim own_rows == if kept_of(scenes).any(scene => scene.has_prose()) { [left] } else { [] }

  groups_what_is_left(skipped, scenes, level)
  regrouping_a_chapter_changes_no_other(front, [skipped] + scenes, back, level)
}

// Skipping moves no scene to another row, since it only marks headings. Each is as it was.
pub proof fn skipping_moves_no_scene(headings: [Tally], titles: Titles) {
  spec marked = marked_of(headings, titles)

  claim marked.size == headings.size
  claim every at, heading in headings {
    marked[at] == Marked { heading, is_skipped: is_last_skipped(headings[..at + 1], titles) }
  }

  if headings.size > 0 {
    skipping_moves_no_scene(headings[..headings.size - 1], titles)
  }
}

// A part has the chapters and words that were written below its heading, scenes included, up to the
// next heading with as many #s or fewer. Those that are skipped don't count.
pub proof fn a_part_has_what_was_written_in_it(
  part: Tally,
  inside: [Marked],
  back: [Marked],
  level: ChapterLevel,
) {
  spec top = [Marked { heading: part }]
  spec rows = rows_of(top + inside + back, level)

  require 0 < part.level < level
  require every marked in inside {
    marked.is_skipped or not 0 < marked.heading.level <= part.level
  }

  require back.is_empty() or (not back[0].is_skipped and 0 < back[0].heading.level <= part.level)

  claim rows.size > 0 and rows[0].level == part.level
  claim rows[0].words + rows_inside(rows[0], rows[1..]).sum(row => row.words)
    == part.words + kept_of(inside).sum(heading => heading.words)
  claim rows_inside(rows[0], rows[1..]).count(row => row.level == level)
    == kept_of(inside).count(heading => heading.level == level)

  groups_a_part(part, inside, level)
  if not back.is_empty() { groups_apart(top + inside, back, level) }
  prove rows_inside(rows[0], rows[1..]) == rows_of(top + inside, level)[1..]
}

// A manuscript has the same total with a blank line in place of any heading.
pub proof fn no_word_is_lost_at_a_heading(front: [u8], line: [u8], back: [u8]) {
  require is_whole_lines(front), is_heading(line)
  claim total_of(sections_of(front + line + ['\n'] + back))
    == total_of(sections_of(front + ['\n'] + back))

  before = Reading {}.after(front)
  ends_a_line(front)
  cuts_at_a_heading(front, line, ['\n'] + back)
  reads_past_a_wordless_line(Reading {}, back)
  reads_past_a_wordless_line(before, back)
  reads_in_pieces(Reading {}, front, ['\n'] + back)
  joining_adds_totals(before, Reading {}.after(back))
  joining_adds_totals(Reading {}, Reading {}.after(back))
  joining_adds_totals(titled(line), Reading {}.after(['\n'] + back))
}
