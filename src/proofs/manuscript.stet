// How the model's reading of a file is put together from its reading of ranges.
part of manuscript

spec fn with_earlier(sections: [Tally], reading: Reading) -> Reading {
  Reading { ..reading, finished: sections + reading.finished }
}

spec fn is_at(contents: [u8], at: Int, piece: [u8]) -> Bool {
  0 <= at and at + piece.size <= contents.size and contents[at..at + piece.size] == piece
}

spec fn read_range(reading: Reading, contents: [u8], start: Int, stop: Int) -> Reading {
  opaque

  claim if start == stop { result == reading }

  if 0 <= start <= stop <= contents.size { reading.after(contents[start..stop]) } else { reading }
}

proof fn reads_on_after_earlier(sections: [Tally], reading: Reading, text: [u8]) {
  claim with_earlier(sections, reading).after(text) == with_earlier(sections, reading.after(text))
}

proof fn joins_ranges(reading: Reading, contents: [u8], start: Int, middle: Int, stop: Int) {
  require 0 <= start <= middle <= stop <= contents.size
  claim read_range(reading, contents, start, stop)
    == read_range(reading, contents, start, middle).after(contents[middle..stop])
}

proof fn reads_a_piece(reading: Reading, start: Int, at: Int, piece: [u8]) {
  require 0 <= start <= at
  claim every contents: List<u8> {
    if is_at(contents, at, piece) {
      read_range(reading, contents, start, at + piece.size)
        == read_range(reading, contents, start, at).after(piece)
    }
  }
}

spec fn cut_at(cuts: Cuts, index: Int) -> Int {
  opaque

  claim if index >= 0 { 0 <= result <= cuts.size }
  claim if index == 0 { result == 0 }

  min(index * cuts.sharing.part, cuts.size)
}

spec fn read_parts(count: Int, cuts: Cuts, contents: [u8]) -> Reading {
  read_range(Reading {}, contents, 0, cut_at(cuts, count))
}

// The file is long enough, and each of these parts begins inside it.
spec fn are_inside(count: Int, cuts: Cuts, contents: [u8]) -> Bool {
  (count - 1) * cuts.sharing.part <= cuts.size <= contents.size
}

spec fn has_parts(progress: Progress, count: Int, cuts: Cuts, contents: [u8]) -> Bool {
  opaque

  if are_inside(count, cuts, contents) { progress.reading() == read_parts(count, cuts, contents) }
}

// The part's counter began in the state that all of the parts before it leave.
spec fn is_counted_alone(part: Part, cuts: Cuts, contents: [u8]) -> Bool {
  opaque

  before = Reading { state: read_parts(part.index, cuts, contents).state }
  if are_inside(part.index + 1, cuts, contents) and part.counter is some(counter) {
    counter.reading()
      == read_range(before, contents, cut_at(cuts, part.index), cut_at(cuts, part.index + 1))
  }
}

proof fn a_lead_in_gives_the_state(lead_in: [u8], at: Int, state: State) {
  require every before: State { before.after(lead_in) == state }
  claim every contents: List<u8> {
    if is_at(contents, at - lead_in.size, lead_in) {
      read_range(Reading {}, contents, 0, at).state == state
    }
  } by {
    joins_ranges(Reading {}, contents, 0, at - lead_in.size, at)
  }
}

// Joining the part's counter and reading the part again both come to the same.
proof fn adds_a_part(progress: Progress, part: Part, cuts: Cuts) {
  spec start = cut_at(cuts, part.index)
  spec stop = cut_at(cuts, part.index + 1)
  spec before = progress.counter.reading()
  claim every contents: List<u8> {
    if are_inside(part.index + 1, cuts, contents)
        and is_counted_alone(part, cuts, contents)
        and has_parts(progress, part.index, cuts, contents) {
      after = if part.counter is some(later) {
        before.joined(later.reading())
      } else {
        read_range(before, contents, start, stop)
      }

      with_earlier(progress.book.sections, after) == read_parts(part.index + 1, cuts, contents)
    }
  } by {
    joins_ranges(Reading {}, contents, 0, start, stop)
    reads_on_after_earlier(progress.book.sections, before, contents[start..stop])
    model.a_part_counts_alone(before, contents[start..stop])
  }
}
