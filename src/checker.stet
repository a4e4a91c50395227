// The fast checker, which finds a manuscript's first fault and its line. It judges each byte by the
// three before it, so it can try a whole block at once, and begin anywhere in a file.
part proofs/checker

import masks
import ./batch { block_size }
import ./faults { Fault, Finding, Flaw, fault_from, fault_in, finding_of, is_lone_cr, line_of }

// Keiser and Lemire's tables, from "Validating UTF-8 in less than one instruction per byte". Each
// bit stands for some pairs of bytes, and a pair has the bits that its first three halves all have.
//
//   bit  first byte  second byte
//   01   C0-FF       00-7F C0-FF  a character that's cut short
//   02   00-7F       80-BF        a trailing byte with no first one
//   04   E0          80-9F        an overlong form
//   08   F4-FF       90-BF        above U+10FFFF
//   10   ED          A0-BF        a surrogate
//   20   C0 C1       80-BF        an overlong form
//   40   F0 F5-FF    80-8F        an overlong form, or above U+10FFFF
//   80   80-BF       80-BF        right just where a character has a third or a fourth byte
const by_first_high: [u8; 16] = [
  0x02, 0x02, 0x02, 0x02, 0x02, 0x02, 0x02, 0x02, 0x80, 0x80, 0x80, 0x80, 0x21, 0x01, 0x15, 0x49,
]

const by_first_low: [u8; 16] = [
  0xe7, 0xa3, 0x83, 0x83, 0x8b, 0xcb, 0xcb, 0xcb, 0xcb, 0xcb, 0xcb, 0xcb, 0xcb, 0xdb, 0xcb, 0xcb,
]

const by_second_high: [u8; 16] = [
  0x01, 0x01, 0x01, 0x01, 0x01, 0x01, 0x01, 0x01, 0xe6, 0xae, 0xba, 0xba, 0x01, 0x01, 0x01, 0x01,
]

const look_back = 3

// A manuscript begins as if it came after blank lines.
data Recent { three_back: u8 = '\n', two_back: u8 = '\n', one_back: u8 = '\n' }

inline fn recent_at(text: [u8], at: Int) -> Recent {
  require look_back <= at <= text.size

  Recent { three_back: text[at - 3], two_back: text[at - 2], one_back: text[at - 1] }
}

inline fn Recent.with_byte(self, byte: u8) -> Recent {
  Recent { three_back: @two_back, two_back: @one_back, one_back: byte }
}

// Whether this byte shows that it, or a character just before it, isn't UTF-8.
inline fn Recent.breaks_utf8(self, byte: u8) -> Bool {
  claim result == is_out_of_place(self, byte)

  pair = by_first_high[@one_back >> 4] & by_first_low[@one_back & 0x0f] & by_second_high[byte >> 4]

  // The top bit is set two bytes after E0 or more, and three bytes after F0 or more.
  third_or_fourth = @two_back.saturating_sub(0x60) | @three_back.saturating_sub(0x70)
  pair != (third_or_fourth & 0x80)
}

inline fn Recent.leaves_cr_alone(self, byte: u8) -> Bool {
  (@one_back == '\r') & (byte != '\r') & (byte != '\n')
}

// If a byte shows several, this is the order in which they began.
inline fn Recent.flaw_shown_by(self, byte: u8) -> Flaw? {
  if @leaves_cr_alone(byte) { return :lone_cr }
  if @breaks_utf8(byte) { return :not_utf8 }
  if byte == 0 { :zero_byte } else { none }
}

// Checks a manuscript that arrives in pieces of any size. Once it has a flaw, it stays in that
// line.
pub type Checker { recent: Recent = Recent {}, line: Int = 1, flaw: Flaw? = none }

// What it has checked, in a form that proofs can take apart.
pub spec fn Checker.scan(self) -> Scan { Scan { recent: @recent, line: @line, flaw: @flaw } }

pub fn Checker.new() -> Checker {
  claim result.scan() == Scan {}

  Checker {}
}

// A checker for the part of a manuscript that comes after `lead_in`.
pub fn Checker.after(lead_in: [u8]) -> Checker {
  require lead_in.size >= look_back
  claim every before: Scan { result.scan().can_follow(before.after(lead_in)) }

  Checker { recent: recent_at(lead_in, lead_in.size) }
}

// Goes on as if this checker had been given the part that `later` was, which has to come next.
pub fn Checker.join(edit self, later: Checker) {
  claim @scan() == (old self).scan().joined(later.scan())

  if @flaw is none { self = Checker { ..later, line: @line + (later.line - 1) } }
}

pub fn Checker.add(edit self, piece: [u8]) {
  claim @scan() == (old self).scan().after(piece)

  @add_bytes(piece.first_items(look_back))
  if @has_fault() or piece.size <= look_back {
    proof scans_on_from((old self).scan(), piece, min(look_back, piece.size), piece.size)
    return
  }

  (stop, line_ends) = pass_sound_blocks(piece)
  proof passes_sound_bytes((old self).scan(), piece, stop)
  proof scans_on_from((old self).scan(), piece, stop, piece.size)
  @recent = recent_at(piece, stop)
  @line += line_ends
  @add_bytes(piece[stop..])
}

fn Checker.add_bytes(edit self, bytes: [u8]) {
  claim @scan() == (old self).scan().after(bytes)

  for at, byte in bytes {
    invariant @scan() == (old self).scan().after(bytes[..at])

    if @flaw is none { @flaw = @recent.flaw_shown_by(byte) }
    if @flaw is not none { return }

    @recent = @recent.with_byte(byte)
    if byte == '\n' { @line += 1 }
  }
}

inline fn block_at(text: [u8], at: Int) -> [u8; block_size] {
  require 0 <= at <= text.size - block_size
  claim every k in 0..block_size { result[k] == text[at + k] }

  var bytes = [u8(0); block_size]
  for k in 0..block_size { bytes[k] = text[at + k] }
  bytes
}

// Passes over whole blocks, from `look_back` on, until one shows a flaw. Returns where it stopped,
// and how many line ends it passed.
simd fn pass_sound_blocks(piece: [u8]) -> (Int, Int) {
  require piece.size >= look_back
  claim look_back <= result.0 <= piece.size, shows_no_flaw(piece, result.0)
  claim result.1 == line_of(piece, result.0) - line_of(piece, look_back)

  var at = look_back, line_ends = 0
  while at + block_size <= piece.size {
    invariant look_back <= at <= piece.size, shows_no_flaw(piece, at), 0 <= line_ends <= at

    // The line ends before `at` have each been counted once.
    invariant line_ends == line_of(piece, at) - line_of(piece, look_back)

    threes = block_at(piece, at - 3)
    twos = block_at(piece, at - 2)
    ones = block_at(piece, at - 1)
    bytes = block_at(piece, at)
    flawed = masks.bitmask_x64(k => {
      recent = Recent { three_back: threes[k], two_back: twos[k], one_back: ones[k] }
      recent.leaves_cr_alone(bytes[k]) | recent.breaks_utf8(bytes[k]) | (bytes[k] == 0)
    })

    if flawed != 0 { break }
    newlines = masks.bitmask_x64(k => bytes[k] == '\n')
    proof counts_line_ends(piece, at, newlines, block_size)
    line_ends += newlines.count_ones()
    at += block_size
  }

  (at, line_ends)
}

// If so, the rest of the manuscript can't change what `finish` returns.
pub fn Checker.has_fault(self) -> Bool {
  claim result == (@scan().flaw is not none)

  @flaw is not none
}

pub fn Checker.finish(self) -> Fault? {
  claim finding_of(result) == @scan().finding()

  // A line end shows that a character was cut short, and is never a fault itself.
  flaw = try (@flaw else @recent.flaw_shown_by('\n'))
  Fault { flaw, line: @line }
}
