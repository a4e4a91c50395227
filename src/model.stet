// What the counts of a text are, in a form that proofs can take apart. The plain and the fast
// counter are each proved to give `sections_of(text)`. None of this is compiled.
part proofs/model

import ./counts { Level, Tally, deepest_level }

// All that matters of the bytes so far.
pub spec data State {
  at_line_start: Bool = true,
  after_hyphen: Bool = false,
  after_dot: Bool = false,
  after_c2: Bool = false,
  after_e2: Bool = false,
  after_e2_80: Bool = false,
  after_ef: Bool = false,
  after_ef_bb: Bool = false,
  // The line has only byte-order marks so far, and the last may be unfinished.
  in_marks: Bool = false,
  in_hashes: Bool = false,
  hashes: Level = 0,
  in_heading: Bool = false,
  in_word: Bool = false,
  line_has_word: Bool = false,
  in_sentence: Bool = false,
  in_paragraph: Bool = false,
}
  where Int(at_line_start) + Int(in_marks) + Int(in_hashes) + Int(in_heading) + Int(line_has_word)
      <= 1,
    in_hashes == (hashes > 0),
    line_has_word or not in_word,
    in_paragraph or not (line_has_word or in_sentence),
    Int(at_line_start or in_hashes)
        + Int(in_marks or after_ef or after_ef_bb)
        + Int(after_hyphen or after_dot or after_c2 or after_e2 or after_e2_80)
      <= 1,
    not (after_ef and after_ef_bb)

pub spec fn State.is_letter(self, byte: u8) -> Bool {
  byte is 'a'..='z' | 'A'..='Z' | '0'..='9'
    or (byte >= 0xc0 and byte is not 0xc2 | 0xe2 | 0xef)
    or (byte is 0x80..=0xbf and ((@after_ef and byte != 0xbb) or (@after_ef_bb and byte != 0xbf)))
}

pub spec fn State.is_inside_mark(self) -> Bool { @after_ef or @after_ef_bb }

// It has nothing so far, apart from any whole byte-order marks.
pub spec fn State.line_is_empty(self) -> Bool {
  @at_line_start or (@in_marks and not @is_inside_mark())
}

pub spec fn is_space(byte: u8) -> Bool { byte is ' ' | 0x09..=0x0d }

pub spec fn State.ends_gap(self, byte: u8) -> Bool {
  is_space(byte)
    or (@after_hyphen and byte == '-')
    or (@after_dot and byte == '.')
    or (@after_c2 and byte == 0xa0)
    or (@after_e2_80 and byte is 0x80..=0x8a | 0x93 | 0x94 | 0xa6 | 0xa8 | 0xa9 | 0xaf)
}

pub spec fn State.ends_stop(self, byte: u8) -> Bool {
  byte is '.' | '!' | '?' or (@after_e2_80 and byte == 0xa6)
}

pub spec fn State.ends_wordless_line(self, byte: u8) -> Bool { byte == '\n' and not @line_has_word }

pub spec fn State.begins_heading(self, byte: u8) -> Bool {
  @in_hashes and is_space(byte) and byte != '\n'
}

pub spec fn State.is_in_title(self, byte: u8) -> Bool { @in_heading and byte != '\n' }
pub spec fn State.is_prose_letter(self, byte: u8) -> Bool { @is_letter(byte) and not @in_heading }
pub spec fn State.starts_word(self, byte: u8) -> Bool { @is_prose_letter(byte) and not @in_word }

pub spec fn State.starts_paragraph(self, byte: u8) -> Bool {
  @is_prose_letter(byte) and not @in_paragraph
}

pub spec fn State.starts_sentence(self, byte: u8) -> Bool {
  @starts_paragraph(byte) or (@starts_word(byte) and not @in_sentence and byte is not 'a'..='z')
}

pub spec fn State.next(self, byte: u8) -> State {
  letter = @is_prose_letter(byte)
  in_hashes = byte == '#' and (@in_hashes or @line_is_empty())
  State {
    at_line_start: byte == '\n',
    after_hyphen: byte == '-',
    after_dot: byte == '.',
    after_c2: byte == 0xc2,
    after_e2: byte == 0xe2,
    after_e2_80: @after_e2 and byte == 0x80,
    after_ef: byte == 0xef,
    after_ef_bb: @after_ef and byte == 0xbb,
    in_marks: (@line_is_empty() and byte == 0xef)
      or (@in_marks and ((@after_ef and byte == 0xbb) or (@after_ef_bb and byte == 0xbf))),
    in_hashes,
    hashes: if in_hashes { min(@hashes + 1, deepest_level) } else { 0 },
    in_heading: @begins_heading(byte) or @is_in_title(byte),
    in_word: letter or (@in_word and not @ends_gap(byte)),
    line_has_word: letter or (@line_has_word and byte != '\n'),
    in_sentence: letter
      or (@in_sentence and not @ends_stop(byte) and not @ends_wordless_line(byte)),
    in_paragraph: letter or (@in_paragraph and not @ends_wordless_line(byte)),
  }
}

pub spec fn State.after(self, text: [u8]) -> State {
  last = text.last() else return self
  @after(text[..text.size - 1]).next(last)
}

// A count that's under way.
pub spec data Reading {
  state: State = State {},
  finished: List<Tally> = [],
  current: Tally = Tally {},
}

pub spec fn Reading.next(self, byte: u8) -> Reading {
  opaque

  claim result.state == @state.next(byte)

  state = @state.next(byte)
  if @state.begins_heading(byte) {
    return Reading {
      state,
      finished: @finished + [@current],
      current: Tally { level: @state.hashes },
    }
  }

  current = Tally {
    ..@current,
    title: if @state.is_in_title(byte) { @current.title + [byte] } else { @current.title },
    words: @current.words + Int(@state.starts_word(byte)),
    sentences: @current.sentences + Int(@state.starts_sentence(byte)),
    paragraphs: @current.paragraphs + Int(@state.starts_paragraph(byte)),
  }

  Reading { state, finished: @finished, current }
}

pub spec fn Reading.after(self, text: [u8]) -> Reading {
  claim result.state == @state.after(text)

  last = text.last() else return self
  @after(text[..text.size - 1]).next(last)
}

pub spec fn Reading.sections(self) -> List<Tally> { @finished + [@current] }

pub spec fn sections_of(text: [u8]) -> List<Tally> { Reading {}.after(text).sections() }

// `later` goes on from where this one ends, so its first section is the rest of the current one.
pub spec fn Reading.joined(self, later: Reading) -> Reading {
  if later.finished.is_empty() {
    Reading { ..later, finished: @finished, current: @current.extended(later.current) }
  } else {
    straddling = @current.extended(later.finished[0])
    Reading { ..later, finished: @finished + [straddling] + later.finished[1..] }
  }
}
