// What stops a manuscript from being counted, wherever in it that is. The plain and the fast
// checker are each proved to find `fault_in(text)`.

pub table Flaw | description: LogLine | advice: LogLine {
  not_utf8     | "isn't UTF-8"        | "Save it as plain text, in UTF-8."
  lone_cr      | "has a CR alone"     | "Save it with LF or CR LF."
  zero_byte    | "has a zero byte"    | "It may be damaged."
}

// Lines are numbered from 1, and end at LF.
pub data Fault { flaw: Flaw, line: Int }

// A fault as claims see it, with no limit on its line.
pub spec data Finding { flaw: Flaw, line: Int }

pub spec fn finding_of(fault: Fault?) -> Finding? {
  if fault is some(found) { Finding { flaw: found.flaw, line: found.line } } else { none }
}

pub spec fn line_of(text: [u8], at: Int) -> Int {
  require 0 <= at <= text.size

  1 + text[..at].count(byte => byte == '\n')
}

pub spec fn is_lone_cr(text: [u8], at: Int) -> Bool {
  0 <= at < text.size - 1 and text[at] == '\r' and text[at + 1] is not '\r' | '\n'
}

// The first fault from `at` on, where a character should begin. The rules of UTF-8 are std's.
pub spec fn fault_from(text: [u8], at: Int) -> Finding? {
  require 0 <= at
  decreases text.size - at

  if at >= text.size { return none }
  if not utf8_whole(text, at) { return Finding { flaw: :not_utf8, line: line_of(text, at) } }
  if is_lone_cr(text, at) { return Finding { flaw: :lone_cr, line: line_of(text, at) } }
  if text[at] == 0 { return Finding { flaw: :zero_byte, line: line_of(text, at) } }
  fault_from(text, at + utf8_width(text[at]))
}

pub spec fn fault_in(text: [u8]) -> Finding? { fault_from(text, 0) }

// It's UTF-8 with no zero byte, and a CR comes only before another CR, an LF or the end.
pub spec fn is_sound(text: [u8]) -> Bool {
  is_utf8(text)
    and (every byte in text { byte != 0 })
    and every at in 1..text.size { text[at - 1] != '\r' or text[at] is '\r' | '\n' }
}

// No damage is missed, and no sound text has a fault.
pub proof fn only_a_sound_text_has_no_fault(text: [u8]) {
  claim (fault_in(text) is none) == is_sound(text)

  judges_the_rest(text, 0)
}

proof fn judges_the_rest(text: [u8], at: Int) {
  require 0 <= at <= text.size
  decreases text.size - at
  claim (fault_from(text, at) is none)
    == (is_utf8(text[at..])
      and every later in at..text.size { text[later] != 0 and not is_lone_cr(text, later) })

  if at == text.size { return }
  if utf8_whole(text, at) {
    next = at + utf8_width(text[at])
    judges_the_rest(text, next)
  }
}

pub proof fn passes_sound_text(text: [u8], start: Int, stop: Int) {
  require 0 <= start <= stop <= text.size, is_utf8(text[start..stop])
  require every at in start..stop { text[at] != 0 and not is_lone_cr(text, at) }
  decreases stop - start
  claim fault_from(text, start) == fault_from(text, stop)

  if start == stop { return }
  passes_sound_text(text, start + utf8_width(text[start]), stop)
}
