// Counts whole batches. It classifies each, and counts the places where a letter follows a gap, a
// stop or a line with no words.
import ./batch { Position }
import ./classify { Classifier, Rarities }
import ./counts { Section }
import ./headings
import ./passage { Passage }
import ./starts

pub type BatchCounter {
  classifier: Box<Classifier> = Box.of(Classifier()),  // Its 8 KB would make each move slow.
  finder: headings.Finder = headings.Finder(),
  pub finished: List<Section> = [],
  pub current: Section = Section {},
}

// This holds between batches, and not in the middle of one.
pub spec fn BatchCounter.is_ready(self) -> Bool {
  @classifier.is_ready() and @finder.is_at(@classifier.state)
}

pub fn BatchCounter.new() -> BatchCounter { BatchCounter {} }

pub simd fn BatchCounter.add(edit self, batches: [u8]) {
  proved require @is_ready()
  claim @is_ready()

  var at: Size = 0
  while at + batch.size <= batches.size {
    invariant @is_ready()

    text = batches[at..at + batch.size]
    at += batch.size

    spec passage = Passage { from: @classifier.state, text }
    rarities = @classifier.classify(text)
    if rarities.has_opener or @finder.is_midway() {
      @count_around_headings(text, rarities, proof_only(passage))
    } else {
      proof headings.has_no_title(passage, @classifier.classes.openers)
      @count_prose(rarities)
    }
  }
}

inline fn BatchCounter.count_prose(edit self, rarities: Rarities) {
  edit classes = @classifier.classes
  if rarities.has_block_without_letters { starts.carry_past_letterless_blocks(edit classes) }
  @current.counts.add(starts.count_all(classes))
}

inline fn BatchCounter.count_around_headings(
  edit self,
  text: [u8],
  rarities: Rarities,
  passage: ProofOnly<Passage>,
) {
  require text.size == batch.size
  proved require text == passage.text, @classifier.classes.describe(passage, 0)
  proved require @classifier.is_ready(),
    @classifier.state == passage.state(batch.size),
    @finder.is_at(passage.from)
  claim @is_ready()

  @finder.find(text, @classifier.classes.openers, passage)
  if @finder.titles.is_empty() { return @count_prose(rarities) }

  // Without its letters, a heading is a line with no words.
  edit classes = @classifier.classes
  var has_block_without_letters = rarities.has_block_without_letters
  for title in @finder.titles {
    for item in batch.item_at(title.start)..batch.item_after(title.stop) {
      classes.letters[item] &= ~batch.bits_between(title.start, title.stop, item)
      has_block_without_letters |= classes.letters[item] == 0
    }
  }

  if has_block_without_letters { starts.carry_past_letterless_blocks(edit classes) }

  var counted: Position = 0
  for title in @finder.titles {
    if title.is_new {
      @current.counts.add(starts.count_between(classes, counted, title.start))
      @finished.push(replace(edit @current, Section {}))
    }

    @current.heading.extend(text[title.start..title.stop])
    counted = title.stop
  }

  @current.counts.add(starts.count_between(classes, counted, batch.size))
}
