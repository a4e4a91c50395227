// Finds the headings in a batch. They're rare, so it goes through the lines that may be one.
part proofs/headings

import masks
import ./batch { Item, Mask, Position }
import ./counts { Level, deepest_level }
import ./model { State }
import ./passage { Passage, position, steps_at }

const spaces = ascii_set(" \t\u{b}\u{c}\r")
const byte_order_mark: [u8; 3] = [0xef, 0xbb, 0xbf]

// How many bytes of a byte-order mark have come since the last whole one.
type Matched = Int where 0 <= it < 3

// The part of a heading's text that's in this batch. Its level is 0 if it began in an earlier one.
pub data Title { start: Position, stop: Position, level: Level } where start <= stop

pub inline fn Title.is_new(self) -> Bool { @level > 0 }

// Where the last batch ended.
type Place = in_prose | in_marks(Matched) | in_hashes(Level) | in_title

pub type Finder { place: Place = :in_prose, pub readonly titles: List<Title> = [] }

pub spec fn Finder.is_at(self, state: State) -> Bool { @place == place_of(state) }

// None of these bytes is in a title, or is the space that begins one.
pub spec fn is_prose(passage: Passage, start: Int, stop: Int) -> Bool {
  opaque

  every at in start..stop { not passage.state(at + 1).in_heading }
}

// This is the first title at or after `from`.
pub spec fn is_next_title(passage: Passage, from: Int, title: Title) -> Bool {
  opaque

  claim if result { from <= title.start }

  space = title.start - 1
  (every at in title.start..title.stop { passage.state(at).is_in_title(passage.byte(at)) })
    and if title.is_new() {
      from <= space
        and is_prose(passage, from, space)
        and passage.state(space).begins_heading(passage.byte(space))
        and passage.state(space).hashes == title.level
    } else {
      from == title.start
    }
}

// Where the first `count` titles end.
pub spec fn end_of(titles: [Title], count: Int) -> Int {
  if 0 < count <= titles.size { titles[count - 1].stop } else { 0 }
}

// These are all of the titles before `stop`, in order.
pub spec fn are_titles(titles: [Title], passage: Passage, stop: Int) -> Bool {
  opaque

  (every i, title in titles { is_next_title(passage, end_of(titles, i), title) })
    and end_of(titles, titles.size) <= stop
    and is_prose(passage, end_of(titles, titles.size), stop)
}

pub spec fn Finder.has_reached(self, passage: Passage, at: Int) -> Bool {
  are_titles(@titles, passage, at) and @is_at(passage.state(at))
}

pub fn Finder.new() -> Finder { Finder {} }

pub inline fn Finder.is_midway(self) -> Bool { @place is not :in_prose }

// Sets `titles` to those of the text's next batch. A batch with no openers can be left out, unless
// the finder is midway through a line.
pub inline fn Finder.find(edit self, text: [u8], openers: Mask, passage: ProofOnly<Passage>) {
  require text.size == batch.size
  proved require text == passage.text, passage.is_mask(openers, :opener), @is_at(passage.from)
  claim @has_reached(passage, batch.size)

  @titles.clear()
  prove @has_reached(passage, 0)
  proof if @place is :in_prose { passes_a_line(self, passage, 0) }
  match @place {
    :in_prose => {}
    :in_marks(matched) => @follow_marks(text, 0, matched, passage)
    :in_hashes(seen) => @follow_hashes(text, 0, seen, passage)
    :in_title => @follow_title(text, 0, 0, passage)
  }

  var blocks = masks.bitmask_x64(block => openers[batch.first + block] != 0)
  spec var next = batch.first
  while blocks != 0 {
    invariant batch.first <= next <= batch.end,
      @has_reached(passage, next_line(passage, position(next, 0)))
    invariant every k in 0..64 {
      has_bit(blocks, k) == (batch.first + k >= next and openers[batch.first + k] != 0)
    }

    item = batch.first + masks.first_set_bit(blocks)
    proof passes_blocks(self, passage, openers, blocks, next, item)
    blocks = masks.clear_first_set_bit(blocks)
    @follow_openers(text, item, openers[item], passage)
    spec next = item + 1
  }

  proof passes_blocks(self, passage, openers, blocks, next, batch.end)
}

inline fn Finder.follow_openers(
  edit self,
  text: [u8],
  item: Item,
  openers: u64,
  passage: ProofOnly<Passage>,
) {
  require text.size == batch.size
  proved require text == passage.text, passage.is_block(openers, :opener, item)
  proved require @has_reached(passage, next_line(passage, position(item, 0)))
  claim @has_reached(passage, next_line(passage, position(item, 64)))

  var bits = openers
  spec var next = 0
  while bits != 0 {
    // Every line that begins before bit `next` has been followed to its end.
    invariant 0 <= next <= 64, @has_reached(passage, next_line(passage, position(item, next)))
    invariant every k in 0..64 { has_bit(bits, k) == (k >= next and has_bit(openers, k)) }

    bit = masks.first_set_bit(bits)
    at = batch.start_of(item) + bit
    proof passes_bits(self, passage, openers, item, next, bit)
    proof reaches_an_opener(self, passage, at)
    if text[at] is '#' | 0xef { @follow_marks(text, at, 0, passage) }
    bits = masks.clear_first_set_bit(bits)
    spec next = bit + 1
  }

  proof passes_bits(self, passage, openers, item, next, 64)
}

// Passes over any byte-order marks that begin a line, as they do where files were joined.
fn Finder.follow_marks(
  edit self,
  text: [u8],
  from: Position,
  seen: Matched,
  passage: ProofOnly<Passage>,
) {
  require text.size == batch.size
  proved require text == passage.text, from < batch.size, are_titles(@titles, passage, from)
  proved require place_of(passage.state(from)) == :in_marks(seen)
    or (passage.state(from).at_line_start and seen == 0)
  claim @has_reached(passage, next_line(passage, from + 1))

  var at = from, matched = seen
  while at < batch.size and text[at] == byte_order_mark[matched] {
    invariant from <= at, are_titles(@titles, passage, at)
    invariant if at == from {
      matched == seen
    } else {
      place_of(passage.state(at)) == :in_marks(matched)
        and next_line(passage, from + 1) == next_line(passage, at)
    }

    proof steps_at(passage, at)
    (at, matched) = (at + 1, (matched + 1) % 3)
  }

  proof if at < batch.size { steps_at(passage, at) }
  if at == batch.size {
    @place = :in_marks(matched)
  } else if matched == 0 and text[at] == '#' {
    @follow_hashes(text, at, 0, passage)
  } else {
    @place = :in_prose
    proof passes_a_line(self, passage, at + 1)
  }
}

fn Finder.follow_hashes(
  edit self,
  text: [u8],
  from: Position,
  seen: Level,
  passage: ProofOnly<Passage>,
) {
  spec state = passage.state(from)
  require text.size == batch.size
  proved require text == passage.text, from < batch.size, are_titles(@titles, passage, from)
  proved require state.in_hashes or (state.line_is_empty() and text[from] == '#'),
    seen == state.hashes
  claim @has_reached(passage, next_line(passage, from + 1))

  at = text.skip(from, "#")
  level = min(seen + (at - from), deepest_level)
  proof if from < at { passes_hashes(@titles, passage, from, at) }
  proof if at < batch.size { steps_at(passage, at) }
  if at == batch.size {
    @place = :in_hashes(level)
  } else if spaces.has(text[at]) {
    @follow_title(text, at + 1, level, passage)
  } else {
    @place = :in_prose
    proof passes_a_line(self, passage, at + 1)
  }
}

fn Finder.follow_title(
  edit self,
  text: [u8],
  start: Position,
  level: Level,
  passage: ProofOnly<Passage>,
) {
  spec from = start - Int(level > 0)
  require text.size == batch.size
  proved require text == passage.text,
    passage.state(start).in_heading,
    are_titles(@titles, passage, from)
  proved require if level > 0 {
    passage.state(from).begins_heading(passage.byte(from)) and passage.state(from).hashes == level
  } else {
    start == 0
  }

  claim @has_reached(passage, next_line(passage, start))

  stop = start + text[start..].find_or_end('\n')
  proof passes_a_title(@titles, passage, Title { start, stop, level })
  @titles.push(Title { start, stop, level })
  @place = if stop == batch.size { :in_title } else { :in_prose }
}
