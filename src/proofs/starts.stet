// Why the bits that are counted are the model's words, sentences and paragraphs.
part of starts

spec fn starts_of(classes: Classes, item: Item) -> Starts {
  opaque

  block_starts(classes.block(item), classes.small[item], passed_on(classes.block(item - 1)))
}

spec fn block_starts(block: Block, small: u64, first: Since) -> Starts {
  words = block.letters & flags_before(block.gaps, block.letters, first.gap)
  stopped = flags_before(block.stops, block.letters, first.stop)
  wordless_lines = wordless_lines_in(block, first.newline)
  paragraphs = block.letters & flags_before(wordless_lines, block.letters, first.two_newlines)
  Starts { words, sentences: paragraphs | (words & stopped & ~small), paragraphs }
}

spec fn range_bits(start: Position, stop: Position, item: Item) -> u64 {
  opaque

  batch.bits_between(start, stop, item)
}

spec fn lane_sum(lanes: Lanes) -> Int {
  opaque

  Int(lanes[0])
    + Int(lanes[1])
    + Int(lanes[2])
    + Int(lanes[3])
    + Int(lanes[4])
    + Int(lanes[5])
    + Int(lanes[6])
    + Int(lanes[7])
}

spec fn lane_sums(words: Lanes, sentences: Lanes, paragraphs: Lanes) -> Tally {
  Tally { words: lane_sum(words), sentences: lane_sum(sentences), paragraphs: lane_sum(paragraphs) }
}

// The starts from `start` up to `stop` that are in the items from `first` up to `end`.
spec fn ones_in(classes: Classes, start: Position, stop: Position, first: Int, end: Int) -> Tally {
  require batch.first <= first, batch.first <= end <= batch.end
  decreases end
  claim result.title == []
  claim max(result.words, max(result.sentences, result.paragraphs)) <= position(end, 0)

  if end <= first { return Tally {} }
  starts = starts_of(classes, end - 1)
  bits = range_bits(start, stop, end - 1)
  ones_in(classes, start, stop, first, end - 1).plus(Tally {
    words: ones(starts.words & bits),
    sentences: ones(starts.sentences & bits),
    paragraphs: ones(starts.paragraphs & bits),
  })
}

spec fn first_item(start: Position) -> Int { batch.first + start / group_size * group_blocks }

spec fn end_item(stop: Position) -> Int {
  batch.first + (stop + group_size - 1) / group_size * group_blocks
}

pub spec fn is_count(counts: Counts, classes: Classes, start: Position, stop: Position) -> Bool {
  opaque

  tally_of([], counts) == ones_in(classes, start, stop, first_item(start), end_item(stop))
}

pub proof fn the_count_is_right(
  counts: Counts,
  classes: Classes,
  passage: Passage,
  start: Position,
  stop: Position,
) {
  require are_ready(classes, passage), is_count(counts, classes, start, stop), start <= stop
  claim tally_of([], counts) == passage.tally(start, stop)

  counts_blocks(classes, passage, start, stop, first_item(start), end_item(stop))
}

proof fn counts_blocks(
  classes: Classes,
  passage: Passage,
  start: Position,
  stop: Position,
  first: Int,
  end: Int,
) {
  require are_ready(classes, passage), batch.first <= first <= end <= batch.end
  require position(first, 0) <= start <= stop
  decreases end
  claim ones_in(classes, start, stop, first, end)
    == passage.tally(start, position(end, 0).clamp(start, stop))

  if end > first {
    item = end - 1
    counts_blocks(classes, passage, start, stop, first, item)
    marks_the_starts(classes, passage, item)
    counts_bits(starts_of(classes, item).words, :word, passage, start, stop, item)
    counts_bits(starts_of(classes, item).sentences, :sentence, passage, start, stop, item)
    counts_bits(starts_of(classes, item).paragraphs, :paragraph, passage, start, stop, item)
  }
}

proof fn marks_the_starts(classes: Classes, passage: Passage, item: Item) {
  spec starts = starts_of(classes, item)

  require can_count(classes, passage, item)

  claim passage.is_block(starts.words, :word, item)
  claim passage.is_block(starts.sentences, :sentence, item)
  claim passage.is_block(starts.paragraphs, :paragraph, item)

  block = classes.block(item)
  first = passed_on(classes.block(item - 1))
  prove every k in 0..64 {
    has_bit(starts.words, k) == passage.has(:word, position(item, k))
      and has_bit(starts.sentences, k) == passage.has(:sentence, position(item, k))
      and has_bit(starts.paragraphs, k) == passage.has(:paragraph, position(item, k))
  } by {
    if block.letters != 0 { the_flags_follow(block, first, passage, item, k) }
    a_start_follows_its_flags(classes, item, k)
  }
}

proof fn a_start_follows_its_flags(classes: Classes, item: Item, k: Int) {
  spec starts = starts_of(classes, item)
  spec since = since_at(classes.block(item), passed_on(classes.block(item - 1)), k)
  spec is_letter = has_bit(classes.letters[item], k)

  require 0 <= k < 64

  claim if is_letter { classes.letters[item] != 0 }
  claim has_bit(starts.words, k) == (is_letter and since.gap)
  claim has_bit(starts.paragraphs, k) == (is_letter and since.two_newlines)
  claim has_bit(starts.sentences, k)
    == (is_letter
      and (since.two_newlines
        or (since.gap and since.stop and not has_bit(classes.small[item], k))))
}

proof fn counts_bits(
  bits: u64,
  mark: Mark,
  passage: Passage,
  start: Position,
  stop: Position,
  item: Item,
) {
  require passage.is_block(bits, mark, item), start <= stop
  claim ones(bits & range_bits(start, stop, item))
    == passage.count(mark, position(item, 64).clamp(start, stop))
      - passage.count(mark, position(item, 0).clamp(start, stop))

  counts_low_bits(bits, mark, passage, start, stop, item, 64)
}

proof fn counts_low_bits(
  bits: u64,
  mark: Mark,
  passage: Passage,
  start: Position,
  stop: Position,
  item: Item,
  k: Int,
) {
  require passage.is_block(bits, mark, item), start <= stop, 0 <= k <= 64
  decreases k
  claim ones(low_bits(bits & range_bits(start, stop, item), k))
    == passage.count(mark, position(item, k).clamp(start, stop))
      - passage.count(mark, position(item, 0).clamp(start, stop))

  if k > 0 {
    counts_low_bits(bits, mark, passage, start, stop, item, k - 1)
    one_more_bit(bits & range_bits(start, stop, item), k - 1)
  }
}
