// How a batch's masks, titles and counts fit together into the model's reading of it.
part of batch_counter

// The masks are right, but the flags haven't been carried yet.
spec fn has_classified(
  classifier: Classifier,
  passage: Passage,
  cleared: Int,
  has_block_without_letters: Bool,
) -> Bool {
  classifier.is_ready()
    and classifier.state == passage.state(batch.size)
    and classifier.classes.describe(passage, cleared)
    and starts.leaves(classifier.classes.block(batch.first - 1), passage.from)
    and (has_block_without_letters or classifier.classes.has_letters_throughout())
}

spec fn empties_none(before: Mask, after: Mask) -> Bool {
  every item in batch.first..batch.end { before[item] == 0 or after[item] != 0 }
}

spec fn is_cleared_to(before: Mask, after: Mask, title: Title, end: Int) -> Bool {
  every item in batch.first..batch.end {
    after[item]
      == if batch.item_at(title.start) <= item < end {
        without_title(before[item], title, item)
      } else {
        before[item]
      }
  }
}

spec fn without_title(letters: u64, title: Title, item: Item) -> u64 {
  opaque

  letters & ~batch.bits_between(title.start, title.stop, item)
}

proof fn prose_has_no_titles_letters(passage: Passage, start: Int, stop: Position) {
  require 0 <= start, is_prose(passage, start, stop)
  claim every at in start..stop {
    not (passage.state(at).in_heading and passage.state(at).is_letter(passage.byte(at)))
  }
}

proof fn keeps_the_letters(letters: Mask, passage: Passage, start: Int, stop: Position) {
  require passage.is_mask(letters, :letter(start)),
    0 <= start <= stop,
    is_prose(passage, start, stop)
  claim passage.is_mask(letters, :letter(stop))

  prose_has_no_titles_letters(passage, start, stop)
}

proof fn clears_a_title(before: Mask, after: Mask, passage: Passage, from: Int, title: Title) {
  require passage.is_mask(before, :letter(from)), 0 <= from, is_next_title(passage, from, title)
  require is_cleared_to(before, after, title, batch.item_after(title.stop))
  claim passage.is_mask(after, :letter(title.stop))

  prove every item in batch.first..batch.end {
    passage.is_block(after[item], :letter(title.stop), item)
  } by {
    clears_a_block(before[item], passage, from, title, item)
  }
}

proof fn clears_a_block(letters: u64, passage: Passage, from: Int, title: Title, item: Item) {
  require passage.is_block(letters, :letter(from), item),
    0 <= from,
    is_next_title(passage, from, title)
  claim passage.is_block(without_title(letters, title, item), :letter(title.stop), item)
  claim if position(item, 64) <= title.start or title.stop <= position(item, 0) {
    passage.is_block(letters, :letter(title.stop), item)
  }

  if title.is_new() { prose_has_no_titles_letters(passage, from, title.start - 1) }
}

// The model's reading of the passage's first bytes, for a counter that began it with these
// sections.
spec fn read_to(finished: [Section], current: Section, passage: Passage, at: Position) -> Reading {
  opaque

  claim result.state == passage.state(at)
  claim if at == 0 {
    result.finished == tallies(finished) and result.current == current.tally()
  }

  Reading { state: passage.from, finished: tallies(finished), current: current.tally() }.after(
    passage.text[..at]
  )
}

proof fn reads_a_byte(finished: [Section], current: Section, passage: Passage, at: Position) {
  require at < batch.size
  claim read_to(finished, current, passage, at + 1)
    == read_to(finished, current, passage, at).next(passage.byte(at))
}

proof fn reads_prose(
  finished: [Section],
  current: Section,
  passage: Passage,
  start: Position,
  stop: Position,
) {
  spec before = read_to(finished, current, passage, start)
  spec after = read_to(finished, current, passage, stop)

  require start <= stop, is_prose(passage, start, stop)
  decreases stop

  claim after.finished == before.finished
  claim after.current == before.current.plus(passage.tally(start, stop))

  if start < stop { reads_prose(finished, current, passage, start, stop - 1) }
}

proof fn reads_a_titles_text(
  finished: [Section],
  current: Section,
  passage: Passage,
  start: Position,
  stop: Position,
) {
  spec before = read_to(finished, current, passage, start)
  spec after = read_to(finished, current, passage, stop)

  require start <= stop, every at in start..stop { passage.state(at).is_in_title(passage.byte(at)) }
  decreases stop

  claim after.finished == before.finished
  claim after.current == before.current.extended(Tally { title: passage.text[start..stop] })

  if start < stop {
    reads_a_titles_text(finished, current, passage, start, stop - 1)
  }
}

proof fn reads_a_title(
  finished: [Section],
  current: Section,
  passage: Passage,
  from: Position,
  title: Title,
) {
  spec before = read_to(finished, current, passage, from)
  spec after = read_to(finished, current, passage, title.stop)
  spec titled = Tally { title: passage.text[title.start..title.stop] }

  require is_next_title(passage, from, title)

  claim if title.is_new() {
    after.finished == before.finished + [before.current.plus(passage.tally(from, title.start))]
      and after.current == Tally { ..titled, level: title.level }
  } else {
    after.finished == before.finished and after.current == before.current.extended(titled)
  }

  reads_a_titles_text(finished, current, passage, title.start, title.stop)
  if title.is_new() {
    space = title.start - 1
    reads_prose(finished, current, passage, from, space)
    reads_a_byte(finished, current, passage, space)
  }
}
