// How the model's reading of a file is put together from its reading of ranges.
part of progress

pub spec fn with_earlier(sections: [Tally], reading: Reading) -> Reading {
  Reading { ..reading, finished: sections + reading.finished }
}

pub spec fn read_range(reading: Reading, contents: [u8], start: Int, stop: Int) -> Reading {
  opaque

  claim if start == stop { result == reading }

  if 0 <= start <= stop <= contents.size { reading.after(contents[start..stop]) } else { reading }
}

pub proof fn reads_on_after_earlier(sections: [Tally], reading: Reading, text: [u8]) {
  claim with_earlier(sections, reading).after(text) == with_earlier(sections, reading.after(text))
}

pub proof fn joins_ranges(reading: Reading, contents: [u8], start: Int, middle: Int, stop: Int) {
  require 0 <= start <= middle <= stop <= contents.size
  claim read_range(reading, contents, start, stop)
    == read_range(reading, contents, start, middle).after(contents[middle..stop])
}

pub proof fn reads_a_piece(reading: Reading, start: Int, at: Int, piece: [u8]) {
  require 0 <= start <= at
  claim every contents: List<u8> {
    if is_at(contents, at, piece) {
      read_range(reading, contents, start, at + piece.size)
        == read_range(reading, contents, start, at).after(piece)
    }
  }
}

pub spec fn scan_range(scan: Scan, contents: [u8], start: Int, stop: Int) -> Scan {
  opaque

  claim if start == stop or scan.flaw is not none { result == scan }

  if 0 <= start <= stop <= contents.size { scan.after(contents[start..stop]) } else { scan }
}

pub proof fn joins_scans(scan: Scan, contents: [u8], start: Int, middle: Int, stop: Int) {
  require 0 <= start <= middle <= stop <= contents.size
  claim scan_range(scan, contents, start, stop)
    == scan_range(scan, contents, start, middle).after(contents[middle..stop])
}

pub proof fn scans_a_piece(scan: Scan, start: Int, at: Int, piece: [u8]) {
  require 0 <= start <= at
  claim every contents: List<u8> {
    if is_at(contents, at, piece) {
      scan_range(scan, contents, start, at + piece.size)
        == scan_range(scan, contents, start, at).after(piece)
    }
  }
}

// It's what `before` becomes when it's given this range.
pub spec fn Pass.goes_on(self, before: Pass, contents: [u8], start: Int, stop: Int) -> Bool {
  @checker.scan() == scan_range(before.checker.scan(), contents, start, stop)
    and @counter.reading() == read_range(before.counter.reading(), contents, start, stop)
}

// It has checked the bytes before `stop`, and counted them too unless they have a fault.
pub spec fn Progress.has_read(self, contents: [u8], stop: Int) -> Bool {
  @scan() == scan_range(Scan {}, contents, 0, stop)
    and (@scan().flaw is not none or @reading() == read_range(Reading {}, contents, 0, stop))
}

pub proof fn may_stop_at_a_fault(progress: Progress, at: Int) {
  claim every contents: List<u8> {
    if 0 <= at <= contents.size
        and progress.has_read(contents, at)
        and progress.scan().flaw is not none {
      progress.has_read(contents, contents.size)
    }
  } by {
    joins_scans(Scan {}, contents, 0, at, contents.size)
  }
}

proof fn judges_every_text() {
  claim every contents: List<u8> {
    scan_range(Scan {}, contents, 0, contents.size).finding() == fault_in(contents)
      and (fault_in(contents) is none) == is_sound(contents)
  } by {
    checker.finds_the_first_fault(contents)
    faults.only_a_sound_text_has_no_fault(contents)
  }
}
