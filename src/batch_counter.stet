// Counts whole batches. It classifies each, and counts the places where a letter follows a gap, a
// stop or a line with no words.
part proofs/batch_counter

import ./batch { Item, Mask, Position }
import ./classify { Classifier, Rarities }
import ./counts { Section, Tally, tallies }
import ./headings { Title, are_titles, end_of, is_next_title, is_prose }
import ./model { Reading }
import ./passage { Passage, position, steps_at }
import ./starts

pub type BatchCounter {
  classifier: Box<Classifier> = Box.of(Classifier()),  // Its 8 KB would make each move slow.
  finder: headings.Finder = headings.Finder(),
  pub finished: List<Section> = [],
  pub current: Section = Section {},
}

// What it has counted, in the model's terms.
pub spec fn BatchCounter.reading(self) -> Reading {
  Reading { state: @classifier.state, finished: tallies(@finished), current: @current.tally() }
}

// This holds between batches, and not in the middle of one.
pub spec fn BatchCounter.is_ready(self) -> Bool {
  @classifier.is_ready()
    and @finder.is_at(@classifier.state)
    and starts.leaves(@classifier.classes.block(batch.end - 1), @classifier.state)
}

pub fn BatchCounter.new() -> BatchCounter {
  claim result.is_ready(), result.reading() == Reading {}

  BatchCounter {}
}

pub simd fn BatchCounter.add(edit self, batches: [u8]) {
  proved require @is_ready(), batches.size % batch.size == 0
  claim @is_ready(), @reading() == (old self).reading().after(batches)

  var at: Size = 0
  while at + batch.size <= batches.size {
    invariant at <= batches.size, at % batch.size == 0
    invariant @is_ready(), @reading() == (old self).reading().after(batches[..at])

    text = batches[at..at + batch.size]
    proof model.reads_in_pieces((old self).reading(), batches[..at], text)
    at += batch.size
    @count_batch(text)
  }
}

inline fn BatchCounter.count_batch(edit self, text: [u8]) {
  require text.size == batch.size
  proved require @is_ready()
  claim @is_ready(), @reading() == (old self).reading().after(text)

  spec passage = Passage { from: @classifier.state, text }
  rarities = @classifier.classify(text)
  if rarities.has_opener or @finder.is_midway() {
    @count_around_headings(text, rarities, proof_only(passage))
  } else {
    proof headings.has_no_title(passage, @classifier.classes.openers)
    @count_prose(rarities, proof_only(passage))
  }
}

inline fn BatchCounter.count_prose(edit self, rarities: Rarities, passage: ProofOnly<Passage>) {
  proved require has_classified(@classifier.value, passage, 0, rarities.has_block_without_letters)
  proved require is_prose(passage, 0, batch.size), @finder.is_at(@classifier.state)
  claim @is_ready(), @reading() == read_to(old @finished, old @current, passage, batch.size)

  proof keeps_the_letters(@classifier.classes.letters, passage, 0, batch.size)
  carry_flags(edit @classifier.value, rarities.has_block_without_letters, passage)
  counts = starts.count_all(@classifier.classes)
  proof starts.the_count_is_right(counts, @classifier.classes, passage, 0, batch.size)
  proof reads_prose(@finished, @current, passage, 0, batch.size)
  @current.counts.add(counts)
}

inline fn BatchCounter.count_around_headings(
  edit self,
  text: [u8],
  rarities: Rarities,
  passage: ProofOnly<Passage>,
) {
  require text.size == batch.size
  proved require has_classified(@classifier.value, passage, 0, rarities.has_block_without_letters)
  proved require text == passage.text, @finder.is_at(passage.from)
  claim @is_ready(), @reading() == read_to(old @finished, old @current, passage, batch.size)

  @finder.find(text, @classifier.classes.openers, passage)
  if @finder.titles.is_empty() { return @count_prose(rarities, passage) }

  has_emptied_a_block = clear_titles(edit @classifier.classes.letters, @finder.titles, passage)
  carry_flags(
    edit @classifier.value,
    rarities.has_block_without_letters or has_emptied_a_block,
    passage,
  )
  @count_sections(text, passage)
}

// Without its letters, a heading is a line with no words. Returns whether that leaves one of its
// blocks with no letters.
inline fn clear_titles(edit letters: Mask, titles: [Title], passage: ProofOnly<Passage>) -> Bool {
  proved require passage.is_mask(letters, :letter(0)), are_titles(titles, passage, batch.size)
  claim passage.is_mask(letters, :letter(batch.size))
  claim result or empties_none(old letters, letters)

  var has_emptied_a_block = false
  for i, title in titles {
    invariant passage.is_mask(letters, :letter(end_of(titles, i)))
    invariant has_emptied_a_block or empties_none(old letters, letters)

    prove is_next_title(passage, end_of(titles, i), title)
    spec before = letters
    for item in batch.item_at(title.start)..batch.item_after(title.stop) {
      invariant is_cleared_to(before, letters, title, item)
      invariant has_emptied_a_block or empties_none(old letters, letters)

      letters[item] &= ~batch.bits_between(title.start, title.stop, item)
      has_emptied_a_block |= letters[item] == 0
    }

    proof clears_a_title(before, letters, passage, end_of(titles, i), title)
  }

  proof keeps_the_letters(letters, passage, end_of(titles, titles.size), batch.size)
  has_emptied_a_block
}

inline fn carry_flags(
  edit classifier: Classifier,
  has_block_without_letters: Bool,
  passage: ProofOnly<Passage>,
) {
  proved require has_classified(classifier, passage, batch.size, has_block_without_letters)
  claim classifier.is_ready(), starts.are_ready(classifier.classes, passage)
  claim starts.leaves(classifier.classes.block(batch.end - 1), classifier.state)

  if has_block_without_letters { starts.carry_past_letterless_blocks(edit classifier.classes) }
  proof starts.the_flags_reach_every_block(old classifier.classes, classifier.classes, passage)
}

inline fn BatchCounter.count_sections(edit self, text: [u8], passage: ProofOnly<Passage>) {
  require text.size == batch.size
  proved require text == passage.text, are_titles(@finder.titles, passage, batch.size)
  proved require starts.are_ready(@classifier.classes, passage),
    @classifier.state == passage.state(batch.size)
  claim @reading() == read_to(old @finished, old @current, passage, batch.size)

  var counted: Position = 0
  for i, title in @finder.titles {
    spec so_far = read_to(old @finished, old @current, passage, counted)

    invariant counted == end_of(@finder.titles, i)
    invariant tallies(@finished) == so_far.finished, @current.tally() == so_far.current

    proof reads_a_title(old @finished, old @current, passage, counted, title)
    if title.is_new() {
      counts = starts.count_between(@classifier.classes, counted, title.start)
      @current.counts.add(counts)
      @finished.push(replace(edit @current, Section { level: title.level }))
    }

    @current.title.extend(text[title.start..title.stop])
    counted = title.stop
  }

  rest = starts.count_between(@classifier.classes, counted, batch.size)
  proof starts.the_count_is_right(rest, @classifier.classes, passage, counted, batch.size)
  proof reads_prose(old @finished, old @current, passage, counted, batch.size)
  @current.counts.add(rest)
}
