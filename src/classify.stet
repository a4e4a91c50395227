// Classifies a batch's bytes, a block at a time, by looking up each half of a byte in a table.
import ./batch { Mask, Window, bits_where }
import ./plain

// Each bit of the tables stands for a set of high halves and a set of low halves. A byte's class
// has the bits that both of its halves have.
//
//   bit  high     low        bytes
//   01   3        0-9        digits
//   02   4 6 D F  1-F        A to O, a to o, and first bytes of UTF-8 letters
//   04   5 7 D F  0-A        P to Z, p to z, and first bytes of UTF-8 letters
//   08   C E      all but 2  first bytes of UTF-8 letters
//   10   0        9-D        tabs and line ends
//   20   2        0          the space
//   40   2        1 E        ! and .
//   80   3        F          ?
const by_high_half: [u8; 16] = [
  0x10, 0x00, 0x60, 0x81, 0x02, 0x04, 0x02, 0x04, 0x00, 0x00, 0x00, 0x00, 0x08, 0x06, 0x08, 0x06,
]

const by_low_half: [u8; 16] = [
  0x2d, 0x4f, 0x07, 0x0f, 0x0f, 0x0f, 0x0f, 0x0f, 0x0f, 0x1f, 0x1e, 0x1a, 0x1a, 0x1a, 0x4a, 0x8a,
]

const letter_bits: u8 = 0x0f
const space_bits: u8 = 0x30
const stop_bits: u8 = 0xc0

inline fn class_of(byte: u8) -> u8 { by_high_half[byte >> 4] & by_low_half[byte & 0x0f] }

// These tests use & and | in place of `and` and `or`, since vector code can't branch.

inline fn is_letter(byte: u8) -> Bool {
  claim result == plain.is_letter(byte)

  (class_of(byte) & letter_bits) != 0
}

inline fn is_between(byte: u8, first: u8, last: u8) -> Bool { byte -% first <= last -% first }

// No table of single bytes can tell a dash from a curly quote, so those take the bytes before too.
inline fn ends_gap(two_back: u8, one_back: u8, byte: u8) -> Bool {
  claim result == plain.ends_gap(two_back, one_back, byte)

  is_space_or_dash = is_between(byte, 0x80, 0x8a) | is_between(byte, 0x93, 0x94)
  ((class_of(byte) & space_bits) != 0)
    | ((one_back == '-') & (byte == '-'))
    | ((one_back == 0xc2) & (byte == 0xa0))
    | ((two_back == 0xe2) & (one_back == 0x80) & is_space_or_dash)
}

inline fn ends_stop(two_back: u8, one_back: u8, byte: u8) -> Bool {
  claim result == plain.ends_stop(two_back, one_back, byte)

  ((class_of(byte) & stop_bits) != 0) | ((two_back == 0xe2) & (one_back == 0x80) & (byte == 0xa6))
}

// A gap or a stop of several bytes is marked at its last, and a letter at its first.
pub data Classes {
  letters: Mask,
  small_letters: Mask,
  gaps: Mask,
  stops: Mask,
  newlines: Mask,
  hashes: Mask,
}

pub inline fn classify(window: Window) -> Classes {
  empty = [u32(0); batch.block_count]
  var letters = empty, small_letters = empty, gaps = empty, stops = empty
  var newlines = empty, hashes = empty

  // One loop fills every mask, so that each block is loaded and looked up only once.
  for block in 0..batch.block_count {
    letters[block] = bits_where(window, block, (_, _, byte) => is_letter(byte))
    small_letters[block] = bits_where(window, block, (_, _, byte) => is_between(byte, 'a', 'z'))
    gaps[block] = bits_where(window, block, ends_gap)
    stops[block] = bits_where(window, block, ends_stop)
    newlines[block] = bits_where(window, block, (_, _, byte) => byte == '\n')
    hashes[block] = bits_where(window, block, (_, _, byte) => byte == '#')
  }

  Classes { letters, small_letters, gaps, stops, newlines, hashes }
}

// A letter's first byte is a letter, and its other bytes neither separate words nor end a sentence,
// whatever came before it. These are the letters of two bytes, which include the combining accents,
// and those of three bytes that begin with E1, which include Vietnamese.
pub proof fn an_accent_never_splits_a_word(two_back: u8, one_back: u8, a: u8, b: u8, c: u8) {
  require 0xc3 <= a <= 0xe1, 0x80 <= b <= 0xbf, 0x80 <= c <= 0xbf
  claim is_letter(a)
  claim not ends_gap(two_back, one_back, a) and not ends_stop(two_back, one_back, a)
  claim not ends_gap(one_back, a, b) and not ends_stop(one_back, a, b)
  claim if a >= 0xe0 { not ends_gap(a, b, c) and not ends_stop(a, b, c) }
}
