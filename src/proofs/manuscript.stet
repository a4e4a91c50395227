// How the model's reading of a file is put together from its reading of ranges.
part of manuscript

spec fn with_earlier(sections: [Tally], reading: Reading) -> Reading {
  Reading { ..reading, finished: sections + reading.finished }
}

spec fn is_at(contents: [u8], at: Int, piece: [u8]) -> Bool {
  0 <= at and at + piece.size <= contents.size and contents[at..at + piece.size] == piece
}

spec fn read_range(reading: Reading, contents: [u8], start: Int, stop: Int) -> Reading {
  opaque

  claim if start == stop { result == reading }

  if 0 <= start <= stop <= contents.size { reading.after(contents[start..stop]) } else { reading }
}

proof fn reads_on_after_earlier(sections: [Tally], reading: Reading, text: [u8]) {
  claim with_earlier(sections, reading).after(text) == with_earlier(sections, reading.after(text))

  model.keeps_what_is_finished(reading, text)
  model.keeps_what_is_finished(with_earlier(sections, reading), text)
}

proof fn joins_ranges(reading: Reading, contents: [u8], start: Int, middle: Int, stop: Int) {
  require 0 <= start <= middle <= stop <= contents.size
  claim read_range(reading, contents, start, stop)
    == read_range(reading, contents, start, middle).after(contents[middle..stop])

  model.reads_in_pieces(reading, contents[start..middle], contents[middle..stop])
  prove contents[start..middle] + contents[middle..stop] == contents[start..stop]
}

proof fn reads_a_piece(reading: Reading, start: Int, at: Int, piece: [u8]) {
  require 0 <= start <= at
  claim every contents: List<u8> {
    if is_at(contents, at, piece) {
      read_range(reading, contents, start, at + piece.size)
        == read_range(reading, contents, start, at).after(piece)
    }
  } by {
    joins_ranges(reading, contents, start, at, at + piece.size)
  }
}
