// The plain counter, which reads one byte at a time. It's the definition of the counts, so keep it
// obvious, and share no code between it and the counter that is checked against it.
import ./counts { Level, Section, deepest_level, tallies }
import ./faults { Fault, fault_in, finding_of, is_lone_cr, line_of, passes_sound_text }
import ./model { Reading }

// Digits count as letters. A character outside ASCII is judged by its first byte, and is a letter
// unless that is C2 or E2, which begin the curly quotes, dashes and other punctuation.
// One that begins with EF is a letter from the byte that shows it isn't a byte-order mark, EF BB
// BF.
pub fn is_letter(two_back: u8, one_back: u8, byte: u8) -> Bool {
  match (two_back, one_back, byte) {
    (_, _, 0xc2 | 0xe2 | 0xef) => false
    (_, _, 'a'..='z' | 'A'..='Z' | '0'..='9' | 0xc0..=0xff) => true
    (_, 0xef, 0x80..=0xbf) => byte != 0xbb
    (0xef, 0xbb, 0x80..=0xbf) => byte != 0xbf
    else => false
  }
}

// Whether the last of these bytes completes something that separates words.
pub fn ends_gap(two_back: u8, one_back: u8, byte: u8) -> Bool {
  match (two_back, one_back, byte) {
    (_, _, ' ' | 0x09..=0x0d) => true  // A space, a tab or the end of a line.
    (_, '-', '-') => true              // A typewriter's dash.
    (_, 0xc2, 0xa0) => true            // A no-break space.
    (0xe2, 0x80, 0x80..=0x8a) => true  // A typesetter's spaces, from an em space to a hair space.
    (0xe2, 0x80, 0x93 | 0x94) => true  // An en dash or an em dash.
    (_, '.', '.') => true              // A typewriter's ellipsis.
    (0xe2, 0x80, 0xa6) => true         // An ellipsis.
    (0xe2, 0x80, 0xa8 | 0xa9) => true  // A line or paragraph separator.
    (0xe2, 0x80, 0xaf) => true         // A narrow no-break space.
    else => false
  }
}

// Whether the last of these bytes completes something that can end a sentence.
pub fn ends_stop(two_back: u8, one_back: u8, byte: u8) -> Bool {
  byte is '.' | '!' | '?' or (two_back, one_back, byte) == (0xe2, 0x80, 0xa6)  // An ellipsis.
}

pub fn count(text: [u8]) -> List<Section> {
  claim tallies(result) == model.sections_of(text)

  var sections = List<Section>(), section = Section {}
  var two_back: u8 = '\n', one_back: u8 = '\n'
  var in_marks = false, hashes: Level = 0, in_heading = false
  var in_word = false, stopped = false, line_has_word = false, in_paragraph = false

  for at, byte in text {
    spec reading = Reading {}.after(text[..at])
    spec state = reading.state

    invariant tallies(sections) == reading.finished and section.tally() == reading.current
    invariant state.at_line_start == (one_back == '\n'), state.after_hyphen == (one_back == '-')
    invariant state.after_dot == (one_back == '.')
    invariant state.after_c2 == (one_back == 0xc2), state.after_e2 == (one_back == 0xe2)
    invariant state.after_e2_80 == (two_back == 0xe2 and one_back == 0x80)
    invariant state.after_ef == (one_back == 0xef), state.in_marks == in_marks
    invariant state.after_ef_bb == (two_back == 0xef and one_back == 0xbb)
    invariant if in_marks { state.is_inside_mark() == (one_back != 0xbf) }
    invariant state.hashes == hashes, state.in_heading == in_heading, state.in_word == in_word
    invariant state.line_has_word == line_has_word, state.in_paragraph == in_paragraph
    invariant in_heading or state.in_sentence == (in_paragraph and not stopped)

    prove Reading {}.after(text[..at + 1]) == reading.next(byte)
    if byte == '\n' {
      if not line_has_word { in_paragraph = false }
      line_has_word = false
      in_heading = false
      in_word = false
    } else if in_heading {
      section.title.push(byte)
    } else if ends_gap(two_back, one_back, byte) {
      in_word = false
      if ends_stop(two_back, one_back, byte) { stopped = true }  // An ellipsis is both.
      if hashes > 0 {
        sections.push(replace(edit section, Section { level: hashes }))
        in_heading = true
      }
    } else if ends_stop(two_back, one_back, byte) {
      stopped = true
    } else if is_letter(two_back, one_back, byte) {
      if not in_word {
        section.counts.words += 1
        if not in_paragraph { section.counts.paragraphs += 1 }
        if not in_paragraph or (stopped and byte is not 'a'..='z') { section.counts.sentences += 1 }
      }

      in_word = true
      stopped = false
      line_has_word = true
      in_paragraph = true
    }

    // Files that were joined may each begin with a byte-order mark, which mustn't hide a heading.
    line_is_empty = one_back == '\n' or (in_marks and one_back == 0xbf)
    is_leading_hash = byte == '#' and (hashes > 0 or line_is_empty)
    hashes = if is_leading_hash { min(hashes + 1, deepest_level) } else { 0 }
    in_marks = (line_is_empty and byte == 0xef)
      or (in_marks and (one_back, byte) is (0xef, 0xbb) | (0xbb, 0xbf))
    (two_back, one_back) = (one_back, byte)
  }

  sections.push(section)
  sections
}

// The plain checker, which leaves the rules of UTF-8 to std.
pub fn first_fault(text: [u8]) -> Fault? {
  claim finding_of(result) == fault_in(text)

  valid_size = text.find_invalid_utf8() else text.size
  var line = 1
  for at, byte in text[..valid_size] {
    invariant line == line_of(text, at)

    // No fault begins before this byte.
    invariant every before in 0..at { text[before] != 0 and not is_lone_cr(text, before) }

    if byte == 0 or (byte == '\r' and text.get(at + 1) is some(next) and next is not '\r' | '\n') {
      proof utf8_part(text[..valid_size], 0, at)
      proof passes_sound_text(text, 0, at)
      return Fault { flaw: if byte == 0 { :zero_byte } else { :lone_cr }, line }
    }

    line += Int(byte == '\n')
  }

  proof passes_sound_text(text, 0, valid_size)
  if valid_size < text.size { Fault { flaw: :not_utf8, line } } else { none }
}
