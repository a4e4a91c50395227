// Counts the letters that start a word, a sentence or a paragraph. That depends only on what lies
// between a letter and the one before it: a gap, a stop, or two newlines, which enclose a line with
// no words.
part proofs/flags, proofs/starts

import ./batch { Item, Position, count_bits, low_bits, one_more_bit, ones }
import ./classify { Block, Classes }
import ./counts { Counts, Tally, tally_of }
import ./latch { a_flag_steps, ends_on, flag_at, flags_before }
import ./model { State }
import ./passage { Mark, Passage, position, steps_at }

// What has come since the last letter, as a block begins.
data Since { gap: Bool, stop: Bool, newline: Bool, two_newlines: Bool }

// The block after this one will find the flags of this state in it.
pub spec fn leaves(block: Block, state: State) -> Bool { passed_on(block).matches(state) }

pub spec fn are_carried(before: Classes, after: Classes) -> Bool {
  after.small == before.small
    and after.block(batch.first - 1) == before.block(batch.first - 1)
    and every item in batch.first..batch.end { is_carried(before, after, item) }
}

// The masks have all that it takes to count this passage.
pub spec fn are_ready(classes: Classes, passage: Passage) -> Bool {
  opaque

  every item in batch.first..batch.end { can_count(classes, passage, item) }
}

// The newlines that have no letter between them and the one before.
inline fn second_newlines(classes: Classes, item: Int, after_newline: Bool) -> u64 {
  require 0 <= item < batch.end

  classes.newlines[item]
    & flags_before(classes.newlines[item], classes.letters[item], after_newline)
}

// This looks only one block back, so that block needs a letter, or `carry_past_letterless_blocks`.
inline fn since_last_letter(classes: Classes, item: Item) -> Since {
  claim result == passed_on(classes.block(item - 1))

  letters = classes.letters[item - 1]
  Since {
    gap: ends_on(classes.gaps[item - 1], letters),
    stop: ends_on(classes.stops[item - 1], letters),
    newline: ends_on(classes.newlines[item - 1], letters),
    two_newlines: ends_on(second_newlines(classes, item - 1, false), letters),
  }
}

// Nothing starts in a block with no letters. So this marks its first bytes with whatever has come
// since the last letter, where the next block will see it.
pub fn carry_past_letterless_blocks(edit classes: Classes) {
  claim are_carried(old classes, classes)
  claim has_bit(classes.newlines[batch.end - 1], 63)
    == has_bit((old classes).newlines[batch.end - 1], 63)

  for item in batch.first..batch.end {
    // Each block is marked from the one before it, which has been marked already.
    invariant every done in batch.first..item { is_carried(old classes, classes, done) }
    invariant every later in item..batch.end { classes.block(later) == (old classes).block(later) }

    if classes.letters[item] != 0 { continue }
    since = since_last_letter(classes, item)
    has_two = since.two_newlines | (since.newline & (classes.newlines[item] != 0))
    classes.gaps[item] |= u64(since.gap)
    classes.stops[item] |= u64(since.stop)
    classes.newlines[item] |= u64(since.newline) | (u64(has_two) << 1)
    prove classes.block(item) == carried((old classes).block(item), since)
  }
}

// Each mask marks the first letter of what it counts.
data Starts { words: u64, sentences: u64, paragraphs: u64 }

inline fn starts_in(classes: Classes, item: Item) -> Starts {
  claim result == starts_of(classes, item)

  letters = classes.letters[item]
  since = since_last_letter(classes, item)
  wordless_lines = second_newlines(classes, item, since.newline)

  words = letters & flags_before(classes.gaps[item], letters, since.gap)
  stopped = flags_before(classes.stops[item], letters, since.stop)
  paragraphs = letters & flags_before(wordless_lines, letters, since.two_newlines)
  Starts { words, sentences: paragraphs | (words & stopped & ~classes.small[item]), paragraphs }
}

// Blocks are counted in whole groups, which fill a vector, so that none is left for scalar code.
const group_blocks = 8
const group_size = group_blocks * batch.block_size

type Lanes = [u64; group_blocks]
const zeros: Lanes = [0; group_blocks]

inline fn count_where(
  classes: Classes,
  start: Position,
  stop: Position,
  bits: fn(Item) -> u64,
) -> Counts {
  proved require every item in batch.first..batch.end {
    bits(item) == range_bits(start, stop, item)
  }

  claim is_count(result, classes, start, stop)

  // A batch has only 4,096 bits, so these sums can't wrap. A guard would keep them out of vectors.
  var words = zeros, sentences = zeros, paragraphs = zeros
  spec first = batch.first + start / group_size * group_blocks
  for group in start / group_size..(stop + group_size - 1) / group_size {
    invariant lane_sums(words, sentences, paragraphs)
      == ones_in(classes, start, stop, first, batch.first + group * group_blocks)

    for k in 0..group_blocks {
      invariant lane_sums(words, sentences, paragraphs)
        == ones_in(classes, start, stop, first, batch.first + group * group_blocks + k)

      item = batch.first + group * group_blocks + k
      starts = starts_in(classes, item)
      add_bits(edit words, k, starts.words & bits(item))
      add_bits(edit sentences, k, starts.sentences & bits(item))
      add_bits(edit paragraphs, k, starts.paragraphs & bits(item))
    }
  }

  Counts { words: total(words), sentences: total(sentences), paragraphs: total(paragraphs) }
}

inline fn add_bits(edit lanes: Lanes, k: Int, bits: u64) {
  require 0 <= k < group_blocks
  proved require lane_sum(lanes) <= batch.size
  claim lane_sum(lanes) == lane_sum(old lanes) + ones(bits)

  lanes[k] +%= count_bits(bits)
}

inline fn total(lanes: Lanes) -> Int {
  proved require lane_sum(lanes) <= batch.size
  claim result == lane_sum(lanes)

  var sum: u64 = 0
  for k in 0..group_blocks { sum +%= lanes[k] }
  Int(sum)
}

pub inline fn count_all(classes: Classes) -> Counts {
  claim is_count(result, classes, 0, batch.size)

  count_where(classes, 0, batch.size, _ => u64.max_value())
}

pub simd fn count_between(classes: Classes, start: Position, stop: Position) -> Counts {
  claim is_count(result, classes, start, stop)

  count_where(classes, start, stop, item => batch.bits_between(start, stop, item))
}
