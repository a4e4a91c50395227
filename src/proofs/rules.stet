part of rules

// They're the same but for the current title.
spec fn are_alike(a: Reading, b: Reading) -> Bool {
  a.state == b.state
    and a.finished == b.finished
    and Tally { ..a.current, title: [] } == Tally { ..b.current, title: [] }
}

spec fn is_long_letter(bytes: [u8]) -> Bool {
  bytes.size > 0
    and bytes[0] >= 0xc3
    and bytes[0] is not 0xe2 | 0xef
    and every i in 1..bytes.size { 0x80 <= bytes[i] <= 0xbf }
}

proof fn reads_like_x(before: Reading, letter: Char) {
  require is_accented(letter)
  claim are_alike(before.after("{letter}".bytes), before.next('X'))
  claim before.after(['X']) == before.next('X')

  bytes = "{letter}".bytes
  if bytes[0] == 0xef {
    reads_three_bytes(before, bytes[0], bytes[1], bytes[2])
  } else {
    bytes_read_like_x(before, bytes)
  }
}

proof fn bytes_read_like_x(before: Reading, bytes: [u8]) {
  require is_long_letter(bytes)
  claim are_alike(before.after(bytes), before.next('X'))

  front = bytes[..bytes.size - 1]
  if bytes.size > 1 { bytes_read_like_x(before, front) }
}

proof fn reads_three_bytes(before: Reading, a: u8, b: u8, c: u8) {
  claim before.after([a, b, c]) == before.next(a).next(b).next(c)
}

proof fn reads_past_a_mark(before: Reading, back: [u8]) {
  spec marked = before.after([0xef, 0xbb, 0xbf])

  require before.state.at_line_start

  claim marked.after(back).sections() == before.after(back).sections()

  if back.size > 0 {
    prove marked.next(back[0]) == before.next(back[0])
    reads_in_pieces(marked, [back[0]], back[1..])
    reads_in_pieces(before, [back[0]], back[1..])
  }
}

proof fn differ_only_in_a_title(front: [u8], one: [u8], other: [u8], back: [u8]) {
  require are_alike(Reading {}.after(front).after(one), Reading {}.after(front).after(other))
  claim counts_of(front + one + back) == counts_of(front + other + back)

  reads_in_pieces(Reading {}, front, one)
  reads_in_pieces(Reading {}, front, other)
  reads_in_pieces(Reading {}, front + one, back)
  reads_in_pieces(Reading {}, front + other, back)
  model.a_part_counts_alone(Reading {}.after(front + one), back)
  model.a_part_counts_alone(Reading {}.after(front + other), back)
}

// It's between two words, and only a dot could continue what it has just read.
spec fn is_after_ellipsis(state: State) -> Bool {
  not state.in_word
    and State { ..state, after_dot: false } == state.next(' ')
    and state.next('.') == state.next(' ').next('.')
}

proof fn ends_an_ellipsis(front: [u8], ellipsis: [u8]) {
  require is_ellipsis(ellipsis)
  claim is_after_ellipsis(Reading {}.after(front + ellipsis).state)

  before = Reading {}.after(front)
  reads_in_pieces(Reading {}, front, ellipsis)
  if ellipsis[0] != '.' { reads_three_bytes(before, 0xe2, 0x80, 0xa6) }
}

proof fn a_space_adds_nothing(before: Reading, back: [u8]) {
  spec spaced = before.after([' '])

  require is_after_ellipsis(before.state)

  claim without_titles(before.after(back).sections())
    == without_titles(spaced.after(back).sections())

  if back.size > 0 {
    prove are_alike(before.next(back[0]), spaced.next(back[0]))
    reads_in_pieces(before, [back[0]], back[1..])
    reads_in_pieces(spaced, [back[0]], back[1..])
    model.a_part_counts_alone(before.next(back[0]), back[1..])
    model.a_part_counts_alone(spaced.next(back[0]), back[1..])
  }
}

proof fn ends_a_line(text: [u8]) {
  require is_whole_lines(text)
  claim Reading {}.after(text).state.at_line_start
}

// Just a heading's title, with no prose yet.
spec fn titled(line: [u8]) -> Reading {
  Reading {
    current: Tally {
      level: heading_level(line),
      title: line[min(line.skip(0, "#") + 1, line.size)..],
    },
  }
}

proof fn reads_a_heading(before: Reading, line: [u8], size: Int) {
  spec hashes = line.skip(0, "#")
  spec now = before.after(line[..size])

  require before.state.at_line_start, is_heading(line), 0 <= size <= line.size
  decreases size

  claim if size <= hashes {
    now.finished == before.finished
      and now.current == before.current
      and if size == 0 {
        now.state.at_line_start
      } else {
        now.state.hashes == min(size, deepest_level)
      }
  } else {
    now.finished == before.sections()
      and now.current == Tally { level: heading_level(line), title: line[hashes + 1..size] }
      and now.state.in_heading
  }

  if size > 0 {
    reads_a_heading(before, line, size - 1)
    prove now == before.after(line[..size - 1]).next(line[size - 1])
  }
}

// After a line with no words, the text is read as if it began there.
proof fn reads_past_a_wordless_line(before: Reading, back: [u8]) {
  require not before.state.line_has_word
  claim before.after(['\n'] + back) == before.joined(Reading {}.after(back))

  reads_in_pieces(before, ['\n'], back)
  model.a_part_counts_alone(before.next('\n'), back)
}

proof fn cuts_at_a_heading(front: [u8], line: [u8], rest: [u8]) {
  require is_whole_lines(front), is_heading(line), rest.is_empty() or rest[0] == '\n'
  claim sections_of(front + line + rest)
    == sections_of(front) + titled(line).joined(Reading {}.after(rest)).sections()

  reads_in_pieces(Reading {}, front, line)
  reads_in_pieces(Reading {}, front + line, rest)
  reads_a_heading(Reading {}.after(front), line, line.size)
  if not rest.is_empty() {
    prove rest == ['\n'] + rest[1..]
    reads_past_a_wordless_line(Reading {}, rest[1..])
    reads_past_a_wordless_line(Reading {}.after(front + line), rest[1..])
  }
}

proof fn cuts_at_a_chapter(front: [u8], back: [u8]) {
  require is_whole_lines(front), begins_a_chapter(back)
  claim headings_in(front + back) == headings_in(front) + headings_in(back)
  claim headings_in(back).size > 0 and headings_in(back)[0].level == heading_level(back)

  line = back[..back.find_or_end('\n')]
  rest = back[line.size..]
  later = titled(line).joined(Reading {}.after(rest)).sections()
  cuts_at_a_heading(front, line, rest)
  cuts_at_a_heading([], line, rest)
  the_opening_has_no_title(rest)
  gathers_apart(sections_of(front), later)
  gathers_apart(sections_of([]), later)
  prove headings_in([]) == []
}

proof fn the_opening_has_no_title(text: [u8]) {
  claim sections_of(text)[0].title.is_empty()
  claim if sections_of(text).size == 1 { not State {}.after(text).in_heading }

  if not text.is_empty() { the_opening_has_no_title(text[..text.size - 1]) }
}

proof fn gathers_apart(earlier: [Tally], later: [Tally]) {
  require later.size > 0, is_title(later[0].title)
  claim headings_of(earlier + later) == headings_of(earlier) + headings_of(later)
  claim headings_of(later).size > 0 and headings_of(later)[0].level == later[0].level

  most = later[..later.size - 1]
  if later.size > 1 { gathers_apart(earlier, most) }
}

proof fn groups_apart(earlier: [Marked], later: [Marked], level: ChapterLevel?) {
  spec rows = rows_of(later, level)

  require begins_a_row(later, level)

  claim rows_of(earlier + later, level) == rows_of(earlier, level) + rows
  claim leaves_a_row_open(earlier + later, level) == leaves_a_row_open(later, level)
  claim if leaves_a_row_open(later, level) { rows.size > 0 }
  claim if not later[0].is_skipped { rows.size > 0 and rows[0].level == later[0].heading.level }

  if later.size > 1 { groups_apart(earlier, later[..later.size - 1], level) }
}

proof fn groups_a_chapter(chapter: Tally, scenes: [Marked], level: ChapterLevel?) {
  spec headings = [Marked { heading: chapter }] + scenes

  require not is_scene(chapter, level), every scene in scenes { is_scene(scene.heading, level) }

  claim rows_of(headings, level) == [chapter.plus(total_of(kept_of(scenes)))]
  claim leaves_a_row_open(headings, level)

  if scenes.size > 0 { groups_a_chapter(chapter, scenes[..scenes.size - 1], level) }
}

proof fn groups_what_is_left(skipped: Marked, scenes: [Marked], level: ChapterLevel?) {
  spec left = total_of(kept_of(scenes))
  spec has_prose = kept_of(scenes).any(scene => scene.has_prose())

  require skipped.is_skipped, not is_scene(skipped.heading, level)
  require every scene in scenes { is_scene(scene.heading, level) }

  claim rows_of([skipped] + scenes, level) == if has_prose { [left] } else { [] }
  claim leaves_a_row_open([skipped] + scenes, level) == has_prose, has_prose or left == Tally {}

  if scenes.size > 0 {
    groups_what_is_left(skipped, scenes[..scenes.size - 1], level)
  }
}

proof fn groups_a_part(part: Tally, inside: [Marked], level: ChapterLevel) {
  spec rows = rows_of([Marked { heading: part }] + inside, level)

  require 0 < part.level < level
  require every marked in inside {
    marked.is_skipped or not 0 < marked.heading.level <= part.level
  }

  claim rows.size > 0 and rows[0].level == part.level
  claim every at in 1..rows.size { not 0 < rows[at].level <= part.level }
  claim rows.sum(row => row.words) == part.words + kept_of(inside).sum(heading => heading.words)
  claim rows.count(row => row.level == level)
    == kept_of(inside).count(heading => heading.level == level)

  if inside.size > 0 { groups_a_part(part, inside[..inside.size - 1], level) }
}

proof fn joining_adds_totals(earlier: Reading, later: Reading) {
  claim total_of(earlier.joined(later).sections())
    == total_of(earlier.sections()).plus(total_of(later.sections()))
}
