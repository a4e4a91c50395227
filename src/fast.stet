// The fast counter. It gathers a manuscript's pieces into batches, and joins parts that were
// counted apart.
import ./batch
import ./batch_counter { BatchCounter }
import ./counts { Section }
import ./plain

// Counts a manuscript that arrives in pieces of any size.
pub type Counter {
  batches: BatchCounter = BatchCounter(),
  waiting: List<u8> = [],  // The start of a batch that isn't whole yet.
}
  claim @batches.is_ready(), @waiting.size < batch.size

pub fn Counter.new() -> Counter { Counter {} }

// A counter for the part of a manuscript that comes after `lead_in`. Nothing before a whole line
// can affect what comes after it, so this returns none only if `lead_in` doesn't hold one.
pub fn Counter.after(lead_in: [u8]) -> Counter? {
  require lead_in.size % batch.size == 0

  if lead_in.find('\n') == lead_in.find_last('\n') { return none }
  var counter = Counter()
  counter.batches.add(lead_in)
  counter.batches.finished.clear()
  counter.batches.current = Section {}
  counter
}

// Goes on as if this counter had been given the part that `later` was, which has to come next.
pub fn Counter.join(edit self, take later: Counter) {
  require @waiting.is_empty()

  var earlier = replace(edit self, later).batches
  edit straddling = if @batches.finished.is_empty() {
    @batches.current
  } else {
    @batches.finished[0]
  }

  earlier.current.heading.extend(straddling.heading)
  earlier.current.counts.add(straddling.counts)
  straddling = take earlier.current
  earlier.finished.append(@batches.finished.take())
  @batches.finished = take earlier.finished
}

// Whole batches are counted where they are, so it's quickest to add multiples of `batch.size`.
pub fn Counter.add(edit self, piece: [u8]) {
  var rest = piece
  if not @waiting.is_empty() {
    taken = min(rest.size, batch.size - @waiting.size)
    @waiting.extend(rest[..taken])
    if @waiting.size < batch.size { return }
    @batches.add(@waiting.take())
    rest = rest[taken..]
  }

  whole = rest.size - rest.size % batch.size
  @batches.add(rest[..whole])
  @waiting.extend(rest[whole..])
}

// Removes the sections that have ended, so that a long manuscript's needn't all be kept.
pub fn Counter.take_finished(edit self) -> List<Section> { @batches.finished.take() }

pub fn Counter.finish(take self) -> List<Section> {
  // Newlines at the end of a text change no count, so they can pad the last batch.
  if not @waiting.is_empty() { @waiting.grow_to(batch.size, '\n') }
  @batches.add(@waiting.take())
  @batches.finished.push(@batches.current)
  @batches.finished
}

// Counts a text that arrives in pieces of these sizes, and then one piece with the rest.
pub fn count(text: [u8], piece_sizes: [u16]) -> List<Section> {
  tested claim same as plain.count

  var counter = Counter(), rest = text
  for size in piece_sizes {
    taken = min(size, rest.size)
    counter.add(rest[..taken])
    rest = rest[taken..]
  }

  counter.add(rest)
  counter.finish()
}
