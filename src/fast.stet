// The fast counter. It classifies a batch of blocks, and counts the places where a letter follows a
// gap, a stop or a line with no words.
import masks
import ./batch { Mask, Window, mask_by }
import ./classify { Classes }
import ./counts { Counts, Section }
import ./latch { Latch }
import ./plain

// Each mask marks the first letter of what it counts.
data Starts { words: Mask, sentences: Mask, paragraphs: Mask }

// The latches are the plain counter's flags of the same names.
type Prose {
  in_word: Latch = Latch.off(),
  stopped: Latch = Latch.off(),
  line_has_word: Latch = Latch.off(),
  in_paragraph: Latch = Latch.off(),
}

// `letters` leaves out those in headings, which makes each heading a line with no words.
inline fn Prose.find_starts(edit self, classes: Classes, letters: Mask) -> Starts {
  in_word = @in_word.run(letters, classes.gaps)
  stopped = @stopped.run(classes.stops, letters)
  line_has_word = @line_has_word.run(letters, classes.newlines)
  wordless_lines = mask_by(i => classes.newlines[i] & ~line_has_word[i])
  in_paragraph = @in_paragraph.run(letters, wordless_lines)

  words = mask_by(i => letters[i] & ~in_word[i])
  paragraphs = mask_by(i => letters[i] & ~in_paragraph[i])
  sentences = mask_by(i => paragraphs[i] | (words[i] & stopped[i] & ~classes.small_letters[i]))
  Starts { words, sentences, paragraphs }
}

// `marks` has the space after each heading's #s, and `text` has the rest of its line.
data Headings { marks: Mask, text: Mask }

type HeadingFinder { in_hashes: Latch = Latch.off(), in_heading: Latch = Latch.off() }

inline fn HeadingFinder.may_find(self, classes: Classes) -> Bool {
  @in_hashes.is_on or @in_heading.is_on or not batch.is_empty(classes.hashes)
}

inline fn HeadingFinder.find(edit self, window: Window, classes: Classes) -> Headings {
  line_starts = mask_by(i => batch.bits_where(window, i, (_, one_back, _) => one_back == '\n'))
  first_hashes = mask_by(i => classes.hashes[i] & line_starts[i])
  in_hashes = @in_hashes.run(first_hashes, mask_by(i => ~classes.hashes[i]))
  marks = mask_by(i => in_hashes[i] & classes.gaps[i] & ~classes.newlines[i])
  in_heading = @in_heading.run(marks, classes.newlines)
  Headings { marks, text: mask_by(i => in_heading[i] & ~classes.newlines[i]) }
}

type Filled = Int where batch.lookback <= it <= batch.lookback + batch.size

// Counts a manuscript that arrives in pieces of any size.
pub type Counter {
  window: Window = ['\n'; batch.lookback + batch.size],  // The text begins as a new line does.
  filled: Filled = batch.lookback,
  prose: Prose = Prose {},
  heading_finder: HeadingFinder = HeadingFinder {},
  finished: List<Section> = [],
  current: Section = Section {},
}

pub fn Counter.new() -> Counter { Counter {} }

pub fn Counter.add(edit self, piece: [u8]) {
  var rest = piece
  while not rest.is_empty() {
    taken = min(rest.size, @window.size - @filled)
    @window[@filled..@filled + taken].copy_from(rest[..taken])
    @filled += taken
    rest = rest[taken..]

    if @filled == @window.size {
      @count_batch()
      @window.copy_items(batch.size, 0, batch.lookback)
      @filled = batch.lookback
    }
  }
}

pub fn Counter.finish(take self) -> List<Section> {
  // Newlines at the end of a text change no count, so they can pad the last batch.
  @window[@filled..].fill('\n')
  @count_batch()
  @finished.push(@current)
  @finished
}

simd fn Counter.count_batch(edit self) {
  classes = classify.classify(@window)
  if @heading_finder.may_find(classes) {
    headings = @heading_finder.find(@window, classes)
    letters = mask_by(i => classes.letters[i] & ~headings.text[i])
    @share_among_sections(@prose.find_starts(classes, letters), headings)
    return
  }

  starts = @prose.find_starts(classes, classes.letters)
  @current.counts.add(Counts {
    words: batch.count_bits(starts.words),
    sentences: batch.count_bits(starts.sentences),
    paragraphs: batch.count_bits(starts.paragraphs),
  })
}

// Cuts each block at its headings, and gives each part to the section that it's in.
fn Counter.share_among_sections(edit self, starts: Starts, headings: Headings) {
  for block in 0..batch.block_count {
    var rest = u32.max_value(), marks = headings.marks[block]
    loop {
      part = rest & (marks ^ (marks -% 1))  // As far as the first mark, or all if there's none.
      rest &= ~part

      @current.counts.add(Counts {
        words: (starts.words[block] & part).count_ones(),
        sentences: (starts.sentences[block] & part).count_ones(),
        paragraphs: (starts.paragraphs[block] & part).count_ones(),
      })

      var text = u64(headings.text[block] & part)
      while text != 0 {
        at = block * batch.block_size + masks.first_set_bit(text)
        @current.heading.push(@window[batch.lookback + at])
        text = masks.clear_first_set_bit(text)
      }

      if marks == 0 { break }
      marks &= marks - 1
      @finished.push(replace(edit @current, Section {}))
    }
  }
}

// Counts a text that arrives in pieces of these sizes, and then one piece with the rest.
pub fn count(text: [u8], piece_sizes: [u16]) -> List<Section> {
  tested claim same as plain.count

  var counter = Counter(), rest = text
  for size in piece_sizes {
    taken = min(size, rest.size)
    counter.add(rest[..taken])
    rest = rest[taken..]
  }

  counter.add(rest)
  counter.finish()
}
