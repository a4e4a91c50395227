// Classifies a batch's bytes, a block at a time, by looking up each half of a byte in a table.
//
// Making a mask from a block's bytes costs eight times as much as combining two masks. So the first
// pass makes as few masks as it can, of traits that several kinds of byte share, and the second
// combines those into the classes.
part proofs/classify

import masks
import ./batch { Item, Mask, bits_behind, blank, keep_last_block }
import ./model { State }
import ./passage { Passage, position, steps_at }

// Each bit of the tables stands for a set of high halves and a set of low halves. A byte has the
// bits that both of its halves have.
//
//   bit  high       low   bytes                                       like a
//   01   3          0-9   digits                                      letter
//   02   4 6 C-F    1-F   A to O, a to o, and UTF-8's first bytes     letter
//   04   5 7 8 C-F  0-A   P to Z, p to z, first bytes, and 80 to 8A   letter
//   08   0          9-D   tabs and line ends                          space
//   10   2 8 A      0     the space, 80 and A0                        space
//   20   2 9        3 4   # and $, and 93 and 94                      letter and stop
//   40   2          1 E   ! and .                                     stop
//   80   3          F     ?                                           stop
const by_high_half: [u8; 16] = [
  0x08, 0x00, 0x70, 0x81, 0x02, 0x04, 0x02, 0x04, 0x14, 0x20, 0x10, 0x00, 0x06, 0x06, 0x06, 0x06,
]

const by_low_half: [u8; 16] = [
  0x15, 0x47, 0x07, 0x27, 0x27, 0x07, 0x07, 0x07, 0x07, 0x0f, 0x0e, 0x0a, 0x0a, 0x0a, 0x42, 0x82,
]

// T is a Bool for a byte, a u64 for a block and a Mask for a batch.
data Traits<T> {
  like_letter: T,
  like_space: T,
  like_stop: T,
  trailing: T,  // From 80 to BF, which come after a character's first byte.
  hyphen: T,
  dot: T,
  c2: T,
  e2: T,
  a6: T,
  separator: T,  // A8, A9 and AF, which end the separators that the tables have no bit for.
  ef: T,
  bb: T,
  bf: T,
}

inline fn Traits.map<T: Plain, U: Plain>(self, f: fn(T) -> U) -> Traits<U> {
  Traits {
    like_letter: f(@like_letter),
    like_space: f(@like_space),
    like_stop: f(@like_stop),
    trailing: f(@trailing),
    hyphen: f(@hyphen),
    dot: f(@dot),
    c2: f(@c2),
    e2: f(@e2),
    a6: f(@a6),
    separator: f(@separator),
    ef: f(@ef),
    bb: f(@bb),
    bf: f(@bf),
  }
}

// Two of these add a number and test the sign, where they could have compared. Intel's chips have
// one unit for lookups and comparisons, and that gives the work to another, which saves a tenth.
inline fn traits_of(byte: u8) -> Traits<Bool> {
  claim are_traits_of(result, byte)

  bits = by_high_half[byte >> 4] & by_low_half[byte & 0x0f]
  Traits {
    like_letter: (bits & 0x27) != 0,
    like_space: (bits & 0x18) != 0,
    like_stop: i8.wrap(bits.saturating_add(0x60)) < 0,  // It has bit 20, 40 or 80.
    trailing: i8.wrap(byte).saturating_add(0x40) < 0,
    hyphen: byte == '-',
    dot: byte == '.',
    c2: byte == 0xc2,
    e2: byte == 0xe2,
    a6: byte == 0xa6,
    separator: (byte | 1) == 0xa9 or byte == 0xaf,
    ef: byte == 0xef,
    bb: byte == 0xbb,
    bf: byte == 0xbf,
  }
}

// A character that begins with EF is marked at the byte that shows it isn't a byte-order mark.
inline fn letters(two_back: Traits<u64>, one_back: Traits<u64>, byte: Traits<u64>) -> u64 {
  (byte.like_letter & ~byte.like_stop & ~byte.trailing & ~byte.c2 & ~byte.e2 & ~byte.ef)
    | (one_back.ef & byte.trailing & ~byte.bb)
    | (two_back.ef & one_back.bb & byte.trailing & ~byte.bf)
}

inline fn hashes_and_marks(byte: Traits<u64>) -> u64 {
  (byte.like_letter & byte.like_stop) | byte.ef
}

// No table of single bytes can tell a dash from a curly quote, so those take the bytes before too.
// Only 80 is like both a letter and a space.
inline fn after_e2_80(two_back: Traits<u64>, one_back: Traits<u64>) -> u64 {
  two_back.e2 & one_back.like_letter & one_back.like_space
}

inline fn gaps(two_back: Traits<u64>, one_back: Traits<u64>, byte: Traits<u64>) -> u64 {
  (byte.like_space & ~byte.trailing)
    | (one_back.hyphen & byte.hyphen)
    | (one_back.dot & byte.dot)
    | (one_back.c2 & byte.like_space & ~byte.like_letter)
    | (after_e2_80(two_back, one_back)
      & ((byte.like_letter & byte.trailing) | byte.separator | byte.a6))
}

inline fn stops(two_back: Traits<u64>, one_back: Traits<u64>, byte: Traits<u64>) -> u64 {
  (byte.like_stop & ~byte.like_letter) | (after_e2_80(two_back, one_back) & byte.a6)
}

// A gap or a stop of several bytes is marked at its last, and a letter usually at its first.
pub data Classes {
  letters: Mask = blank,
  small: Mask = blank,  // Of the letters, it has just a to z. It has some other bytes too.
  gaps: Mask = blank,
  stops: Mask = blank,
  newlines: Mask = blank,
  openers: Mask = blank,  // Every # or byte-order mark that begins a line, and some other bytes.
}

// The classes that one block passes on to the next.
pub spec data Block { letters: u64, gaps: u64, stops: u64, newlines: u64 }

pub spec fn Classes.block(self, item: Int) -> Block {
  require 0 <= item < batch.end

  Block {
    letters: @letters[item],
    gaps: @gaps[item],
    stops: @stops[item],
    newlines: @newlines[item],
  }
}

// Every bit is right. The letters of any titles before `cleared` have been taken out.
pub spec fn Classes.describe(self, passage: Passage, cleared: Int) -> Bool {
  passage.is_mask(@letters, :letter(cleared))
    and passage.is_mask(@small, :small)
    and passage.is_mask(@gaps, :gap)
    and passage.is_mask(@stops, :stop)
    and passage.is_mask(@newlines, :newline)
    and passage.is_mask(@openers, :opener)
}

pub spec fn Classes.has_letters_throughout(self) -> Bool {
  every item in batch.first..batch.end { @letters[item] != 0 }
}

// The two things that are rare in a batch of prose, and take more work.
pub data Rarities { has_opener: Bool, has_block_without_letters: Bool }

pub type Classifier {
  traits: Traits<Mask>,
  pub classes: Classes,
  pub readonly state: ProofOnly<State> = proof_only(State {}),  // As the last batch left it.
}

// It knows of any dash or other character that the last batch left unfinished, or line that it
// ended.
pub spec fn Classifier.is_ready(self) -> Bool {
  ends_in(traits_in(@traits, batch.end - 1), @state)
    and has_bit(@classes.newlines[batch.end - 1], 63) == @state.at_line_start
}

// The text begins as if it came after a blank line.
pub fn Classifier.new() -> Classifier {
  claim result.is_ready(), result.state == State {}
  claim result.classes.block(batch.end - 1)
    == Block { letters: 0, gaps: u64.max_value(), stops: 0, newlines: u64.max_value() }

  var classes = Classes {}
  classes.newlines[batch.end - 1] = u64.max_value()
  classes.gaps[batch.end - 1] = u64.max_value()
  Classifier { traits: traits_of(0).map(_ => blank), classes }
}

// Classifies the text's next batch.
pub inline fn Classifier.classify(edit self, text: [u8]) -> Rarities {
  spec passage = Passage { from: old @state, text }
  require text.size == batch.size
  proved require @is_ready()
  claim @is_ready(), @state == passage.state(batch.size)
  claim @classes.describe(passage, 0)
  claim @classes.block(batch.first - 1) == (old @classes).block(batch.end - 1)
  claim result.has_opener or every item in batch.first..batch.end { @classes.openers[item] == 0 }
  claim result.has_block_without_letters or @classes.has_letters_throughout()

  @keep_last_blocks()
  spec kept = @classes.block(batch.first - 1)
  for item in batch.first..batch.end {
    invariant @classes.block(batch.first - 1) == kept
    invariant ends_in(traits_in(@traits, batch.first - 1), passage.from)
    invariant every done in batch.first..item { @has_looked_up(passage, done) }

    @look_up(text, item, proof_only(passage))
  }

  var openers: u64 = 0, least_letters = u64.max_value()
  for item in batch.first..batch.end {
    invariant @classes.block(batch.first - 1) == kept
    invariant every done in batch.first..item { @has_combined(passage, done) }
    invariant openers != 0 or every done in batch.first..item { @classes.openers[done] == 0 }
    invariant every done in batch.first..item { @classes.letters[done] >= least_letters }

    proof if item > batch.first { a_block_ends_in_its_state(self, passage, item - 1) }
    @combine(item, proof_only(passage))
    openers |= @classes.openers[item]
    least_letters = min(least_letters, @classes.letters[item])
  }

  proof a_block_ends_in_its_state(self, passage, batch.end - 1)
  @state = proof_only(passage.state(batch.size))
  Rarities { has_opener: openers != 0, has_block_without_letters: least_letters == 0 }
}

// These are the masks that a block looks back at.
inline fn Classifier.keep_last_blocks(edit self) {
  keep_last_block(edit @traits.like_letter)
  keep_last_block(edit @traits.like_space)
  keep_last_block(edit @traits.hyphen)
  keep_last_block(edit @traits.dot)
  keep_last_block(edit @traits.c2)
  keep_last_block(edit @traits.e2)
  keep_last_block(edit @traits.ef)
  keep_last_block(edit @traits.bb)
  keep_last_block(edit @classes.letters)
  keep_last_block(edit @classes.gaps)
  keep_last_block(edit @classes.stops)
  keep_last_block(edit @classes.newlines)
}

// The compiler loads the block and looks it up once, for all of these.
inline fn Classifier.look_up(edit self, text: [u8], item: Item, passage: ProofOnly<Passage>) {
  require text.size == batch.size
  proved require text == passage.text
  claim @has_looked_up(passage, item)

  var bytes = [u8(0); batch.block_size]
  for k in 0..batch.block_size { bytes[k] = text[batch.start_of(item) + k] }

  @traits.like_letter[item] = masks.bitmask_x64(k => traits_of(bytes[k]).like_letter)
  @traits.like_space[item] = masks.bitmask_x64(k => traits_of(bytes[k]).like_space)
  @traits.like_stop[item] = masks.bitmask_x64(k => traits_of(bytes[k]).like_stop)
  @traits.trailing[item] = masks.bitmask_x64(k => traits_of(bytes[k]).trailing)
  @traits.hyphen[item] = masks.bitmask_x64(k => traits_of(bytes[k]).hyphen)
  @traits.dot[item] = masks.bitmask_x64(k => traits_of(bytes[k]).dot)
  @traits.c2[item] = masks.bitmask_x64(k => traits_of(bytes[k]).c2)
  @traits.e2[item] = masks.bitmask_x64(k => traits_of(bytes[k]).e2)
  @traits.a6[item] = masks.bitmask_x64(k => traits_of(bytes[k]).a6)
  @traits.separator[item] = masks.bitmask_x64(k => traits_of(bytes[k]).separator)
  @traits.ef[item] = masks.bitmask_x64(k => traits_of(bytes[k]).ef)
  @traits.bb[item] = masks.bitmask_x64(k => traits_of(bytes[k]).bb)
  @traits.bf[item] = masks.bitmask_x64(k => traits_of(bytes[k]).bf)
  @classes.small[item] = masks.bitmask_x64(k => i8.wrap(bytes[k]) >= 0x61)
  @classes.newlines[item] = masks.bitmask_x64(k => bytes[k] == '\n')
}

inline fn Classifier.combine(edit self, item: Item, passage: ProofOnly<Passage>) {
  spec state = passage.state(position(item, 0))
  proved require @has_looked_up(passage, item), ends_in(traits_in(@traits, item - 1), state)
  proved require has_bit(@classes.newlines[item - 1], 63) == state.at_line_start
  claim @has_combined(passage, item)

  byte = @traits.map(mask => mask[item])
  one_back = @traits.map(mask => bits_behind(mask, item, 1))
  two_back = @traits.map(mask => bits_behind(mask, item, 2))
  line_starts = bits_behind(@classes.newlines, item, 1)
  prove every k in 0..64 {
    is_in_context(
      bit_of(two_back, k),
      bit_of(one_back, k),
      has_bit(line_starts, k),
      passage.state(position(item, k)),
    )
  } by {
    looks_back(self, passage, item, k)
  }

  proof combines_right(two_back, one_back, byte, line_starts, passage, item)

  @classes.letters[item] = letters(two_back, one_back, byte)
  @classes.gaps[item] = gaps(two_back, one_back, byte)
  @classes.stops[item] = stops(two_back, one_back, byte)
  @classes.openers[item] = line_starts & hashes_and_marks(byte)
}
