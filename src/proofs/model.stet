// Facts about the model that don't depend on either counter.
part of model

pub proof fn reads_in_pieces(reading: Reading, front: [u8], back: [u8]) {
  claim reading.after(front + back) == reading.after(front).after(back)

  if back.size > 0 { reads_in_pieces(reading, front, back[..back.size - 1]) }
}

pub proof fn reads_one_byte(reading: Reading, byte: u8) {
  claim reading.after([byte]) == reading.next(byte)
}

// It makes no difference whether two readings are joined before or after the later one goes on.
pub proof fn joins_at_any_time(earlier: Reading, later: Reading, text: [u8]) {
  claim earlier.joined(later).after(text) == earlier.joined(later.after(text))

  if text.last() is some(last) { joins_at_any_time(earlier, later, text[..text.size - 1]) }
}

// A part can be counted alone, given only the state that it begins in.
pub proof fn a_part_counts_alone(earlier: Reading, text: [u8]) {
  claim earlier.after(text) == earlier.joined(Reading { state: earlier.state }.after(text))
}

pub proof fn reads_on_from(reading: Reading, text: [u8], from: Int, to: Int) {
  require 0 <= from <= to <= text.size
  claim reading.after(text[..to]) == reading.after(text[..from]).after(text[from..to])
}

pub proof fn keeps_what_is_finished(reading: Reading, text: [u8]) {
  spec rest = Reading { ..reading, finished: [] }.after(text)
  claim reading.after(text) == Reading { ..rest, finished: reading.finished + rest.finished }
}

pub proof fn newlines_change_no_section(reading: Reading, text: [u8], from: Int) {
  require 0 <= from <= text.size, every at in from..text.size { text[at] == '\n' }
  claim reading.after(text).sections() == reading.after(text[..from]).sections()

  if from < text.size {
    newlines_change_no_section(reading, text[..text.size - 1], from)
  }
}

// The state after a text with two newlines doesn't depend on the state before it.
pub proof fn a_whole_line_hides_the_past(a: State, b: State, text: [u8], first: Int, second: Int) {
  require 0 <= first < second < text.size, text[first] == '\n', text[second] == '\n'
  claim a.after(text) == b.after(text)

  most = text[..text.size - 1]
  if second < most.size {
    a_whole_line_hides_the_past(a, b, most, first, second)
  } else {
    a_newline_hides_most(a, b, most, first)
  }
}

// After one, only an open sentence or paragraph can differ, and only until the next word.
proof fn a_newline_hides_most(a: State, b: State, text: [u8], at: Int) {
  spec one = a.after(text)
  spec other = b.after(text)

  require 0 <= at < text.size, text[at] == '\n'

  claim one == other
    or (not one.line_has_word
      and not other.line_has_word
      and State { ..one, in_sentence: false, in_paragraph: false }
        == State { ..other, in_sentence: false, in_paragraph: false })

  if at < text.size - 1 { a_newline_hides_most(a, b, text[..text.size - 1], at) }
}
