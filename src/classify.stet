// Classifies a batch's bytes, a block at a time, by looking up each half of a byte in a table.
//
// Making a mask from a block's bytes costs eight times as much as combining two masks. So the first
// pass makes as few masks as it can, of traits that several kinds of byte share, and the second
// combines those into the classes.
import masks
import ./batch { Item, Mask, bits_behind, blank, keep_last_block }
import ./plain

// Each bit of the tables stands for a set of high halves and a set of low halves. A byte has the
// bits that both of its halves have.
//
//   bit  high       low   bytes                                       like a
//   01   3          0-9   digits                                      letter
//   02   4 6 C-F    1-F   A to O, a to o, and UTF-8's first bytes     letter
//   04   5 7 8 C-F  0-A   P to Z, p to z, first bytes, and 80 to 8A   letter
//   08   0          9-D   tabs and line ends                          space
//   10   2 8 A      0     the space, 80 and A0                        space
//   20   2 9        3 4   # and $, and 93 and 94                      letter and stop
//   40   2          1 E   ! and .                                     stop
//   80   3          F     ?                                           stop
const by_high_half: [u8; 16] = [
  0x08, 0x00, 0x70, 0x81, 0x02, 0x04, 0x02, 0x04, 0x14, 0x20, 0x10, 0x00, 0x06, 0x06, 0x06, 0x06,
]

const by_low_half: [u8; 16] = [
  0x15, 0x47, 0x07, 0x27, 0x27, 0x07, 0x07, 0x07, 0x07, 0x0f, 0x0e, 0x0a, 0x0a, 0x0a, 0x42, 0x82,
]

// T is a Bool for a byte, a u64 for a block and a Mask for a batch.
data Traits<T> {
  like_letter: T,
  like_space: T,
  like_stop: T,
  trailing: T,  // From 80 to BF, which come after a character's first byte.
  hyphen: T,
  c2: T,
  e2: T,
  a6: T,
}

inline fn Traits.map<T: Plain, U: Plain>(self, f: fn(T) -> U) -> Traits<U> {
  Traits {
    like_letter: f(@like_letter),
    like_space: f(@like_space),
    like_stop: f(@like_stop),
    trailing: f(@trailing),
    hyphen: f(@hyphen),
    c2: f(@c2),
    e2: f(@e2),
    a6: f(@a6),
  }
}

// Two of these add a number and test the sign, where they could have compared. Intel's chips have
// one unit for lookups and comparisons, and that gives the work to another, which saves a tenth.
inline fn traits_of(byte: u8) -> Traits<Bool> {
  bits = by_high_half[byte >> 4] & by_low_half[byte & 0x0f]
  Traits {
    like_letter: (bits & 0x27) != 0,
    like_space: (bits & 0x18) != 0,
    like_stop: i8.wrap(bits.saturating_add(0x60)) < 0,  // It has bit 20, 40 or 80.
    trailing: i8.wrap(byte).saturating_add(0x40) < 0,
    hyphen: byte == '-',
    c2: byte == 0xc2,
    e2: byte == 0xe2,
    a6: byte == 0xa6,
  }
}

inline fn letters(byte: Traits<u64>) -> u64 {
  byte.like_letter & ~byte.like_stop & ~byte.trailing & ~byte.c2 & ~byte.e2
}

// No table of single bytes can tell a dash from a curly quote, so those take the bytes before too.
// Only 80 is like both a letter and a space.
inline fn after_e2_80(two_back: Traits<u64>, one_back: Traits<u64>) -> u64 {
  two_back.e2 & one_back.like_letter & one_back.like_space
}

inline fn gaps(two_back: Traits<u64>, one_back: Traits<u64>, byte: Traits<u64>) -> u64 {
  (byte.like_space & ~byte.trailing)
    | (one_back.hyphen & byte.hyphen)
    | (one_back.c2 & byte.like_space & ~byte.like_letter)
    | (after_e2_80(two_back, one_back) & byte.like_letter & byte.trailing)
}

inline fn stops(two_back: Traits<u64>, one_back: Traits<u64>, byte: Traits<u64>) -> u64 {
  (byte.like_stop & ~byte.like_letter) | (after_e2_80(two_back, one_back) & byte.a6)
}

// A gap or a stop of several bytes is marked at its last, and a letter at its first.
pub data Classes {
  letters: Mask = blank,
  small: Mask = blank,  // Of the letters, it has just a to z. It has some other bytes too.
  gaps: Mask = blank,
  stops: Mask = blank,
  newlines: Mask = blank,
  openers: Mask = blank,  // Every # that begins a line, and some other bytes that do.
}

// The two things that are rare in a batch of prose, and take more work.
pub data Rarities { has_opener: Bool, has_block_without_letters: Bool }

pub type Classifier { traits: Traits<Mask>, pub classes: Classes }

// The text begins as if it came after a blank line.
pub fn Classifier.new() -> Classifier {
  var classes = Classes {}
  classes.newlines[batch.end - 1] = u64.max_value()
  classes.gaps[batch.end - 1] = u64.max_value()
  Classifier { traits: traits_of(0).map(_ => blank), classes }
}

// Classifies the text's next batch.
pub inline fn Classifier.classify(edit self, text: [u8]) -> Rarities {
  require text.size == batch.size

  @keep_last_blocks()
  for item in batch.first..batch.end { @look_up(text, item) }

  var openers: u64 = 0, least_letters = u64.max_value()
  for item in batch.first..batch.end {
    @combine(item)
    openers |= @classes.openers[item]
    least_letters = min(least_letters, @classes.letters[item])
  }

  Rarities { has_opener: openers != 0, has_block_without_letters: least_letters == 0 }
}

// These are the masks that a block looks back at.
inline fn Classifier.keep_last_blocks(edit self) {
  keep_last_block(edit @traits.like_letter)
  keep_last_block(edit @traits.like_space)
  keep_last_block(edit @traits.hyphen)
  keep_last_block(edit @traits.c2)
  keep_last_block(edit @traits.e2)
  keep_last_block(edit @classes.letters)
  keep_last_block(edit @classes.gaps)
  keep_last_block(edit @classes.stops)
  keep_last_block(edit @classes.newlines)
}

// The compiler loads the block and looks it up once, for all of these.
inline fn Classifier.look_up(edit self, text: [u8], item: Item) {
  require text.size == batch.size

  var bytes = [u8(0); batch.block_size]
  for k in 0..batch.block_size { bytes[k] = text[batch.start_of(item) + k] }

  @traits.like_letter[item] = masks.bitmask_x64(k => traits_of(bytes[k]).like_letter)
  @traits.like_space[item] = masks.bitmask_x64(k => traits_of(bytes[k]).like_space)
  @traits.like_stop[item] = masks.bitmask_x64(k => traits_of(bytes[k]).like_stop)
  @traits.trailing[item] = masks.bitmask_x64(k => traits_of(bytes[k]).trailing)
  @traits.hyphen[item] = masks.bitmask_x64(k => traits_of(bytes[k]).hyphen)
  @traits.c2[item] = masks.bitmask_x64(k => traits_of(bytes[k]).c2)
  @traits.e2[item] = masks.bitmask_x64(k => traits_of(bytes[k]).e2)
  @traits.a6[item] = masks.bitmask_x64(k => traits_of(bytes[k]).a6)
  @classes.small[item] = masks.bitmask_x64(k => i8.wrap(bytes[k]) >= 0x61)
  @classes.newlines[item] = masks.bitmask_x64(k => bytes[k] == '\n')
}

inline fn Classifier.combine(edit self, item: Item) {
  byte = @traits.map(mask => mask[item])
  one_back = @traits.map(mask => bits_behind(mask, item, 1))
  two_back = @traits.map(mask => bits_behind(mask, item, 2))
  line_starts = bits_behind(@classes.newlines, item, 1)

  @classes.letters[item] = letters(byte)
  @classes.gaps[item] = gaps(two_back, one_back, byte)
  @classes.stops[item] = stops(two_back, one_back, byte)
  @classes.openers[item] = line_starts & byte.like_letter & byte.like_stop
}

// The claims below apply the masks' formulas to a single byte, in the lowest bit.
fn bit_traits(byte: u8) -> Traits<u64> { traits_of(byte).map(has => u64(has)) }

pub fn is_letter(byte: u8) -> Bool {
  claim result == plain.is_letter(byte)

  letters(bit_traits(byte)) == 1
}

pub fn ends_gap(two_back: u8, one_back: u8, byte: u8) -> Bool {
  claim result == plain.ends_gap(two_back, one_back, byte)

  gaps(bit_traits(two_back), bit_traits(one_back), bit_traits(byte)) == 1
}

pub fn ends_stop(two_back: u8, one_back: u8, byte: u8) -> Bool {
  claim result == plain.ends_stop(two_back, one_back, byte)

  stops(bit_traits(two_back), bit_traits(one_back), bit_traits(byte)) == 1
}

// A letter's first byte is a letter, and its other bytes neither separate words nor end a sentence,
// whatever came before it. These are the letters of two bytes, which include the combining accents,
// and those of three bytes that begin with E1, which include Vietnamese.
pub proof fn an_accent_never_splits_a_word(two_back: u8, one_back: u8, a: u8, b: u8, c: u8) {
  require 0xc3 <= a <= 0xe1, 0x80 <= b <= 0xbf, 0x80 <= c <= 0xbf
  claim is_letter(a)
  claim not ends_gap(two_back, one_back, a) and not ends_stop(two_back, one_back, a)
  claim not ends_gap(one_back, a, b) and not ends_stop(one_back, a, b)
  claim if a >= 0xe0 { not ends_gap(a, b, c) and not ends_stop(a, b, c) }
}
