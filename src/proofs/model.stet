// Facts about the model that don't depend on either counter.
part of model

pub proof fn reads_in_pieces(reading: Reading, front: [u8], back: [u8]) {
  claim reading.after(front + back) == reading.after(front).after(back)

  if back.size > 0 {
    reads_in_pieces(reading, front, back[..back.size - 1])
    prove (front + back)[..front.size + back.size - 1] == front + back[..back.size - 1]
  }
}

pub proof fn reads_one_byte(reading: Reading, byte: u8) {
  claim reading.after([byte]) == reading.next(byte)
}

// It makes no difference whether two readings are joined before or after the later one goes on.
pub proof fn joins_at_any_time(earlier: Reading, later: Reading, text: [u8]) {
  claim earlier.joined(later).after(text) == earlier.joined(later.after(text))

  if text.last() is some(last) {
    joins_at_any_time(earlier, later, text[..text.size - 1])
    joins_after_a_byte(earlier, later.after(text[..text.size - 1]), last)
  }
}

proof fn joins_after_a_byte(earlier: Reading, later: Reading, byte: u8) {
  claim earlier.joined(later).next(byte) == earlier.joined(later.next(byte))

  unfold later.next(byte)
  unfold earlier.joined(later).next(byte)
  cases later.finished.is_empty(), later.state.begins_heading(byte)
}

// A part can be counted alone, given only the state that it begins in.
pub proof fn a_part_counts_alone(earlier: Reading, text: [u8]) {
  claim earlier.after(text) == earlier.joined(Reading { state: earlier.state }.after(text))

  joins_at_any_time(earlier, Reading { state: earlier.state }, text)
}
