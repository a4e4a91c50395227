// Why following just the lines that begin with # or a byte-order mark finds every title.
part of headings

spec fn place_of(state: State) -> Place {
  if state.in_marks {
    return :in_marks(if state.after_ef { 1 } else if state.after_ef_bb { 2 } else { 0 })
  }

  if state.in_heading {
    :in_title
  } else if state.in_hashes {
    :in_hashes(state.hashes)
  } else {
    :in_prose
  }
}

// The first byte from `at` on that begins a line, or else the batch's end. Once the finder has
// dealt with the openers before `at`, it has reached that far.
spec fn next_line(passage: Passage, at: Int) -> Int {
  decreases batch.size - at

  if at >= batch.size or passage.state(at).at_line_start { at } else { next_line(passage, at + 1) }
}

// The rest of a line of prose is prose.
proof fn passes_a_line(finder: Finder, passage: Passage, at: Position) {
  require finder.has_reached(passage, at), finder.place is :in_prose
  decreases batch.size - at
  claim finder.has_reached(passage, next_line(passage, at))

  if at < batch.size and not passage.state(at).at_line_start {
    passes_a_line(finder, passage, at + 1)
  }
}

proof fn passes_another_byte(finder: Finder, passage: Passage, at: Int) {
  require 0 <= at < batch.size, finder.has_reached(passage, next_line(passage, at))
  require not (passage.state(at).at_line_start and passage.byte(at) is '#' | 0xef)
  claim finder.has_reached(passage, next_line(passage, at + 1))

  if passage.state(at).at_line_start {
    steps_at(passage, at)
    passes_a_line(finder, passage, at + 1)
  }
}

proof fn reaches_an_opener(finder: Finder, passage: Passage, at: Int) {
  require 0 <= at < batch.size, passage.has(:opener, at)
  require finder.has_reached(passage, next_line(passage, at))
  claim passage.state(at).at_line_start, finder.has_reached(passage, at)
  claim passage.byte(at) is '#' | 0xef or finder.has_reached(passage, next_line(passage, at + 1))

  if passage.byte(at) is not '#' | 0xef { passes_another_byte(finder, passage, at) }
}

proof fn passes_bits(
  finder: Finder,
  passage: Passage,
  openers: u64,
  item: Item,
  from: Int,
  to: Int,
) {
  require 0 <= from <= to <= 64, passage.is_block(openers, :opener, item)
  require every k in from..to { not has_bit(openers, k) }
  require finder.has_reached(passage, next_line(passage, position(item, from)))
  decreases to
  claim finder.has_reached(passage, next_line(passage, position(item, to)))

  if from < to {
    passes_bits(finder, passage, openers, item, from, to - 1)
    passes_another_byte(finder, passage, position(item, to - 1))
  }
}

proof fn passes_blocks(
  finder: Finder,
  passage: Passage,
  openers: Mask,
  blocks: u64,
  from: Int,
  to: Int,
) {
  require batch.first <= from <= to <= batch.end, passage.is_mask(openers, :opener)
  require every k in from - batch.first..to - batch.first {
    not has_bit(blocks, k) and openers[batch.first + k] == 0
  }

  require finder.has_reached(passage, next_line(passage, position(from, 0)))
  decreases to
  claim finder.has_reached(passage, next_line(passage, position(to, 0)))

  if from < to {
    passes_blocks(finder, passage, openers, blocks, from, to - 1)
    passes_bits(finder, passage, 0, to - 1, 0, 64)
  }
}

proof fn passes_hashes(titles: [Title], passage: Passage, from: Position, to: Position) {
  spec state = passage.state(from)

  require from < to, are_titles(titles, passage, from), state.in_hashes or state.line_is_empty()
  require every at in from..to { passage.byte(at) == '#' }
  decreases to

  claim are_titles(titles, passage, to), passage.state(to).in_hashes
  claim passage.state(to).hashes == min(state.hashes + (to - from), deepest_level)
  claim next_line(passage, from + 1) == next_line(passage, to)

  if from < to - 1 { passes_hashes(titles, passage, from, to - 1) }
}

proof fn stays_in_a_heading(passage: Passage, from: Position, to: Position) {
  require from <= to, passage.state(from).in_heading
  require every at in from..to { passage.byte(at) != '\n' }
  decreases to
  claim passage.state(to).in_heading, next_line(passage, from) == next_line(passage, to)

  if from < to { stays_in_a_heading(passage, from, to - 1) }
}

proof fn passes_a_title(titles: [Title], passage: Passage, title: Title) {
  spec from = title.start - Int(title.is_new())
  spec end = next_line(passage, title.start)

  require passage.state(title.start).in_heading, are_titles(titles, passage, from)
  require if title.is_new() {
    passage.state(from).begins_heading(passage.byte(from))
      and passage.state(from).hashes == title.level
  } else {
    from == 0
  }

  require every at in title.start..title.stop { passage.byte(at) != '\n' }
  require title.stop == batch.size or passage.byte(title.stop) == '\n'

  claim are_titles(titles + [title], passage, end)
  claim place_of(passage.state(end)) == if title.stop == batch.size { :in_title } else { :in_prose }

  prove every at in title.start..title.stop { passage.state(at).is_in_title(passage.byte(at)) } by {
    stays_in_a_heading(passage, title.start, at)
  }

  stays_in_a_heading(passage, title.start, title.stop)
  if title.stop < batch.size { steps_at(passage, title.stop) }
}

// The finder can be spared such a batch.
pub proof fn has_no_title(passage: Passage, openers: Mask) {
  require Finder().is_at(passage.from), passage.is_mask(openers, :opener)
  require every item in batch.first..batch.end { openers[item] == 0 }
  claim is_prose(passage, 0, batch.size), Finder().is_at(passage.state(batch.size))

  passes_a_line(Finder {}, passage, 0)
  passes_blocks(Finder {}, passage, openers, 0, batch.first, batch.end)
}
