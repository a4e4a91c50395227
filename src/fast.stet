// The fast counter. It gathers a manuscript's pieces into batches, and joins parts that were
// counted apart.
import ./batch
import ./batch_counter { BatchCounter }
import ./counts { Section, tallies }
import ./model { Reading, State, reads_in_pieces }
import ./plain

// Counts a manuscript that arrives in pieces of any size.
pub type Counter {
  batches: BatchCounter = BatchCounter(),
  waiting: List<u8> = [],  // The start of a batch that isn't whole yet.
}
  claim @batches.is_ready(), @waiting.size < batch.size

// What it has counted, in the model's terms, including the bytes that are waiting.
pub spec fn Counter.reading(self) -> Reading { @batches.reading().after(@waiting) }

pub fn Counter.new() -> Counter {
  claim result.reading() == Reading {}

  Counter {}
}

// A counter for the part of a manuscript that comes after `lead_in`. Nothing before a whole line
// can affect what comes after it, so this returns none only if `lead_in` doesn't hold one.
pub fn Counter.after(lead_in: [u8]) -> Counter? {
  require lead_in.size % batch.size == 0
  claim if result is some(counter) {
    every before: State {
      counter.reading() == Reading { state: before.after(lead_in) }
    }
  }

  if lead_in.find('\n') == lead_in.find_last('\n') { return none }
  prove every before: State { before.after(lead_in) == State {}.after(lead_in) } by {
    model.a_whole_line_hides_the_past(
      before,
      State {},
      lead_in,
      lead_in.find('\n') else 0,
      lead_in.find_last('\n') else 0,
    )
  }

  var counter = Counter()
  counter.batches.add(lead_in)
  counter.batches.finished.clear()
  counter.batches.current = Section {}
  counter
}

// Goes on as if this counter had been given the part that `later` was, which has to come next.
pub fn Counter.join(edit self, take later: Counter) {
  require @waiting.is_empty()
  claim @reading() == (old self).reading().joined(later.reading())

  proof model.joins_at_any_time(@reading(), later.batches.reading(), later.waiting)
  var earlier = replace(edit self, later).batches
  edit straddling = if @batches.finished.is_empty() {
    @batches.current
  } else {
    @batches.finished[0]
  }

  earlier.current.title.extend(straddling.title)
  earlier.current.counts.add(straddling.counts)
  straddling = take earlier.current
  earlier.finished.append(@batches.finished.take())
  @batches.finished = take earlier.finished
}

// Whole batches are counted where they are, so it's quickest to add multiples of `batch.size`.
pub fn Counter.add(edit self, piece: [u8]) {
  claim @reading() == (old self).reading().after(piece)

  var rest = piece
  if not @waiting.is_empty() {
    taken = min(rest.size, batch.size - @waiting.size)
    proof reads_in_pieces(@batches.reading(), @waiting, rest[..taken])
    proof model.reads_on_from(@reading(), rest, taken, rest.size)
    @waiting.extend(rest[..taken])
    if @waiting.size < batch.size { return }
    @batches.add(@waiting.take())
    rest = rest[taken..]
  }

  whole = rest.size - rest.size % batch.size
  proof model.reads_on_from(@reading(), rest, whole, rest.size)
  @batches.add(rest[..whole])
  @waiting.extend(rest[whole..])
}

// Removes the sections that have ended, so that a long manuscript's needn't all be kept.
pub fn Counter.take_finished(edit self) -> List<Section> {
  claim (old self).reading()
    == Reading { ..@reading(), finished: tallies(result) + @reading().finished }

  proof model.keeps_what_is_finished(@batches.reading(), @waiting)
  @batches.finished.take()
}

pub fn Counter.finish(take self) -> List<Section> {
  claim tallies(result) == @reading().sections()

  // Newlines at the end of a text change no count, so they can pad the last batch.
  spec unpadded = @waiting
  if not @waiting.is_empty() { @waiting.grow_to(batch.size, '\n') }
  proof model.newlines_change_no_section(@batches.reading(), @waiting, unpadded.size)
  @batches.add(@waiting.take())
  @batches.finished.push(@batches.current)
  @batches.finished
}

// Counts a text that arrives in pieces of these sizes, and then one piece with the rest. The
// command doesn't call this. It's here for its claims, which say that the two counters agree.
pub fn count(text: [u8], piece_sizes: [u16]) -> List<Section> {
  claim result == plain.count(text)

  // No text can crash it or hang it. That a count fits in 64 bits is checked as it runs.
  claim never panics except [counts.Counts.add]
  claim terminates

  var counter = Counter(), at: Size = 0
  for size in piece_sizes {
    invariant at <= text.size, counter.reading() == Reading {}.after(text[..at])

    end = min(at + size, text.size)
    proof model.reads_on_from(Reading {}, text, at, end)
    counter.add(text[at..end])
    at = end
  }

  proof model.reads_on_from(Reading {}, text, at, text.size)
  counter.add(text[at..])
  sections = counter.finish()
  proof counts.same_tallies_are_same_sections(sections, plain.count(text))
  sections
}
