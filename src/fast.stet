// The fast counter. It classifies a batch of blocks, and counts the places where a letter follows a
// gap, a stop or a line with no words.
import ./batch { Position }
import ./classify { Classifier, Rarities }
import ./counts { Section }
import ./headings
import ./plain
import ./starts

// Counts a manuscript that arrives in pieces of any size.
pub type Counter {
  classifier: Box<Classifier> = Box.of(Classifier()),  // Its 8 KB would make each move slow.
  finder: headings.Finder = headings.Finder(),
  waiting: List<u8> = [],  // The start of a batch that isn't whole yet.
  finished: List<Section> = [],
  current: Section = Section {},
}
  claim @classifier.is_ready()

pub fn Counter.new() -> Counter { Counter {} }

// A counter for the part of a manuscript that comes after `lead_in`. Nothing before a whole line
// can affect what comes after it, so this returns none only if `lead_in` doesn't hold one.
pub fn Counter.after(lead_in: [u8]) -> Counter? {
  require lead_in.size % batch.size == 0

  if lead_in.find('\n') == lead_in.find_last('\n') { return none }
  var counter = Counter()
  counter.count_batches(lead_in)
  counter.finished.clear()
  counter.current = Section {}
  counter
}

// Goes on as if this counter had been given the part that `later` was, which has to come next.
pub fn Counter.join(edit self, take later: Counter) {
  require @waiting.is_empty()

  var earlier = replace(edit self, later)
  edit straddling = if @finished.is_empty() { @current } else { @finished[0] }
  earlier.current.heading.extend(straddling.heading)
  earlier.current.counts.add(straddling.counts)
  straddling = take earlier.current
  earlier.finished.append(@finished.take())
  @finished = take earlier.finished
}

// Whole batches are counted where they are, so it's quickest to add multiples of `batch.size`.
pub fn Counter.add(edit self, piece: [u8]) {
  var rest = piece
  if not @waiting.is_empty() {
    taken = min(rest.size, batch.size - @waiting.size)
    @waiting.extend(rest[..taken])
    if @waiting.size < batch.size { return }
    @count_batches(@waiting.take())
    rest = rest[taken..]
  }

  whole = rest.size - rest.size % batch.size
  @count_batches(rest[..whole])
  @waiting.extend(rest[whole..])
}

// Removes the sections that have ended, so that a long manuscript's needn't all be kept.
pub fn Counter.take_finished(edit self) -> List<Section> { @finished.take() }

pub fn Counter.finish(take self) -> List<Section> {
  // Newlines at the end of a text change no count, so they can pad the last batch.
  if not @waiting.is_empty() { @waiting.grow_to(batch.size, '\n') }
  @count_batches(@waiting.take())
  @finished.push(@current)
  @finished
}

simd fn Counter.count_batches(edit self, batches: [u8]) {
  var at: Size = 0
  while at + batch.size <= batches.size {
    text = batches[at..at + batch.size]
    at += batch.size

    rarities = @classifier.classify(text)
    if rarities.has_opener or @finder.is_midway() {
      @count_around_headings(text, rarities)
    } else {
      @count_prose(rarities)
    }
  }
}

inline fn Counter.count_prose(edit self, rarities: Rarities) {
  edit classes = @classifier.classes
  if rarities.has_block_without_letters { starts.carry_past_letterless_blocks(edit classes) }
  @current.counts.add(starts.count_all(classes))
}

inline fn Counter.count_around_headings(edit self, text: [u8], rarities: Rarities) {
  require text.size == batch.size

  @finder.find(text, @classifier.classes.openers)
  if @finder.titles.is_empty() { return @count_prose(rarities) }

  // Without its letters, a heading is a line with no words.
  edit classes = @classifier.classes
  var has_block_without_letters = rarities.has_block_without_letters
  for title in @finder.titles {
    for item in batch.item_at(title.start)..batch.item_after(title.stop) {
      classes.letters[item] &= ~batch.bits_between(title.start, title.stop, item)
      has_block_without_letters |= classes.letters[item] == 0
    }
  }

  if has_block_without_letters { starts.carry_past_letterless_blocks(edit classes) }

  var counted: Position = 0
  for title in @finder.titles {
    if title.is_new {
      @current.counts.add(starts.count_between(classes, counted, title.start))
      @finished.push(replace(edit @current, Section {}))
    }

    @current.heading.extend(text[title.start..title.stop])
    counted = title.stop
  }

  @current.counts.add(starts.count_between(classes, counted, batch.size))
}

// Counts a text that arrives in pieces of these sizes, and then one piece with the rest.
pub fn count(text: [u8], piece_sizes: [u16]) -> List<Section> {
  tested claim same as plain.count

  var counter = Counter(), rest = text
  for size in piece_sizes {
    taken = min(size, rest.size)
    counter.add(rest[..taken])
    rest = rest[taken..]
  }

  counter.add(rest)
  counter.finish()
}
