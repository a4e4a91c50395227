// Why judging each byte by the three before it finds the first fault, however the text is cut.
part of checker

// What the three tables are meant to give.
spec fn is_out_of_place(recent: Recent, byte: u8) -> Bool {
  must_trail = recent.one_back >= 0xc0 or recent.two_back >= 0xe0 or recent.three_back >= 0xf0
  is_late = recent.two_back >= 0xe0 or recent.three_back >= 0xf0
  (byte is 0x80..=0xbf) != must_trail
    or (is_late and recent.one_back is not 0x80..=0xbf)
    or recent.one_back is 0xc0 | 0xc1 | 0xf5..=0xff
    or (recent.one_back, byte) is (0xe0, 0..=0x9f) | (0xed, 0xa0..=0xff)
    or (recent.one_back, byte) is (0xf0, 0..=0x8f) | (0xf4, 0x90..=0xff)
}

// A check that's under way.
pub spec data Scan { recent: Recent = Recent {}, line: Int = 1, flaw: Flaw? = none }

pub spec fn Scan.next(self, byte: u8) -> Scan {
  if @flaw is not none { return self }
  if @recent.flaw_shown_by(byte) is some(flaw) { return Scan { ..self, flaw } }
  Scan { recent: @recent.with_byte(byte), line: @line + Int(byte == '\n') }
}

pub spec fn Scan.after(self, text: [u8]) -> Scan {
  claim if @flaw is not none { result == self }

  last = text.last() else return self
  @after(text[..text.size - 1]).next(last)
}

// The fault, if the text ends here.
pub spec fn Scan.finding(self) -> Finding? {
  if @next('\n').flaw is some(flaw) { Finding { flaw, line: @line } } else { none }
}

pub spec fn Scan.joined(self, later: Scan) -> Scan {
  if @flaw is none { Scan { ..later, line: @line + later.line - 1 } } else { self }
}

// It's the start of a part that can be joined to `earlier`.
pub spec fn Scan.can_follow(self, earlier: Scan) -> Bool { earlier.joined(self) == earlier }

pub proof fn joins_at_any_time(earlier: Scan, later: Scan, text: [u8]) {
  claim earlier.joined(later).after(text) == earlier.joined(later.after(text))

  if text.size > 0 { joins_at_any_time(earlier, later, text[..text.size - 1]) }
}

pub proof fn scans_on_from(scan: Scan, text: [u8], from: Int, to: Int) {
  require 0 <= from <= to <= text.size
  decreases to
  claim scan.after(text[..to]) == scan.after(text[..from]).after(text[from..to])

  if from < to { scans_on_from(scan, text, from, to - 1) }
}

proof fn scans_a_byte(scan: Scan, text: [u8], at: Int) {
  require 0 <= at < text.size
  claim scan.after(text[..at + 1]) == scan.after(text[..at]).next(text[at])
  claim line_of(text, at + 1) == line_of(text, at) + Int(text[at] == '\n')
}

spec fn shows_no_flaw(piece: [u8], stop: Int) -> Bool {
  require stop <= piece.size

  every at in look_back..stop {
    Recent {
      three_back: piece[at - 3],
      two_back: piece[at - 2],
      one_back: piece[at - 1],
    }.flaw_shown_by(piece[at]) is none
  }
}

proof fn passes_sound_bytes(scan: Scan, piece: [u8], stop: Int) {
  spec first = scan.after(piece[..look_back])
  spec line_ends = line_of(piece, stop) - line_of(piece, look_back)

  require look_back <= stop <= piece.size <= Size.max_items()
  require first.flaw is none, shows_no_flaw(piece, stop)
  decreases stop

  claim scan.after(piece[..stop])
    == Scan { recent: recent_at(piece, stop), line: first.line + line_ends }

  if stop > look_back { passes_sound_bytes(scan, piece, stop - 1) }
}

proof fn counts_line_ends(piece: [u8], at: Int, newlines: u64, count: Int) {
  require 0 <= at <= piece.size - block_size, 0 <= count <= block_size
  require every k in 0..block_size { has_bit(newlines, k) == (piece[at + k] == '\n') }
  decreases count
  claim batch.ones(batch.low_bits(newlines, count))
    == line_of(piece, at + count) - line_of(piece, at)

  if count > 0 {
    counts_line_ends(piece, at, newlines, count - 1)
    batch.one_more_bit(newlines, count - 1)
  }
}

// The checker's answer is the text's first fault.
pub proof fn finds_the_first_fault(text: [u8]) {
  claim Scan {}.after(text).finding() == fault_in(text)

  finds_it_from(text, 0)
}

// No fault begins before `at`, and a character should begin there.
spec fn is_clear_to(text: [u8], at: Int) -> Bool {
  require 0 <= at <= text.size

  Scan { recent, line, flaw } = Scan {}.after(text[..at])
  flaw is none
    and line == line_of(text, at)
    and recent.one_back < 0xc0
    and recent.two_back < 0xe0
    and recent.three_back < 0xf0
    and not recent.leaves_cr_alone(text.get(at) else '\n')
}

proof fn finds_it_from(text: [u8], at: Int) {
  require 0 <= at <= text.size, is_clear_to(text, at)
  decreases text.size - at
  claim Scan {}.after(text).finding() == fault_from(text, at)

  if at == text.size { return }
  if utf8_whole(text, at) and not is_lone_cr(text, at) and text[at] != 0 {
    passes_a_char(text, at)
    finds_it_from(text, at + utf8_width(text[at]))
  } else {
    stops_at_a_fault(text, at)
  }
}

proof fn passes_a_char(text: [u8], at: Int) {
  spec next = at + utf8_width(text[at])

  require 0 <= at < text.size, is_clear_to(text, at), utf8_whole(text, at), not is_lone_cr(text, at)
  require text[at] != 0

  claim is_clear_to(text, next)

  scans_a_byte(Scan {}, text, at)
  if at + 1 < next { scans_a_byte(Scan {}, text, at + 1) }
  if at + 2 < next { scans_a_byte(Scan {}, text, at + 2) }
}

// It shows within four bytes, or at the text's end.
proof fn stops_at_a_fault(text: [u8], at: Int) {
  require 0 <= at < text.size,
    is_clear_to(text, at),
    is_lone_cr(text, at) or text[at] == 0 or not utf8_whole(text, at)
  claim Scan {}.after(text).finding() == fault_from(text, at)

  scans_a_byte(Scan {}, text, at)
  if at + 1 < text.size { scans_a_byte(Scan {}, text, at + 1) }
  if at + 2 < text.size { scans_a_byte(Scan {}, text, at + 2) }
  if at + 3 < text.size { scans_a_byte(Scan {}, text, at + 3) }
  scans_on_from(Scan {}, text, min(at + 4, text.size), text.size)
}
