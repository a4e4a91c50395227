// How the model's reading of a file is put together from its reading of ranges.
part of manuscript

spec fn with_earlier(sections: [Tally], reading: Reading) -> Reading {
  Reading { ..reading, finished: sections + reading.finished }
}

spec fn is_at(contents: [u8], at: Int, piece: [u8]) -> Bool {
  0 <= at and at + piece.size <= contents.size and contents[at..at + piece.size] == piece
}

spec fn read_range(reading: Reading, contents: [u8], start: Int, stop: Int) -> Reading {
  opaque

  claim if start == stop { result == reading }

  if 0 <= start <= stop <= contents.size { reading.after(contents[start..stop]) } else { reading }
}

proof fn reads_on_after_earlier(sections: [Tally], reading: Reading, text: [u8]) {
  claim with_earlier(sections, reading).after(text) == with_earlier(sections, reading.after(text))
}

proof fn joins_ranges(reading: Reading, contents: [u8], start: Int, middle: Int, stop: Int) {
  require 0 <= start <= middle <= stop <= contents.size
  claim read_range(reading, contents, start, stop)
    == read_range(reading, contents, start, middle).after(contents[middle..stop])
}

proof fn reads_a_piece(reading: Reading, start: Int, at: Int, piece: [u8]) {
  require 0 <= start <= at
  claim every contents: List<u8> {
    if is_at(contents, at, piece) {
      read_range(reading, contents, start, at + piece.size)
        == read_range(reading, contents, start, at).after(piece)
    }
  }
}

spec fn scan_range(scan: Scan, contents: [u8], start: Int, stop: Int) -> Scan {
  opaque

  claim if start == stop or scan.flaw is not none { result == scan }

  if 0 <= start <= stop <= contents.size { scan.after(contents[start..stop]) } else { scan }
}

proof fn joins_scans(scan: Scan, contents: [u8], start: Int, middle: Int, stop: Int) {
  require 0 <= start <= middle <= stop <= contents.size
  claim scan_range(scan, contents, start, stop)
    == scan_range(scan, contents, start, middle).after(contents[middle..stop])
}

proof fn scans_a_piece(scan: Scan, start: Int, at: Int, piece: [u8]) {
  require 0 <= start <= at
  claim every contents: List<u8> {
    if is_at(contents, at, piece) {
      scan_range(scan, contents, start, at + piece.size)
        == scan_range(scan, contents, start, at).after(piece)
    }
  }
}

// It's what `before` becomes when it's given this range.
spec fn Pass.goes_on(self, before: Pass, contents: [u8], start: Int, stop: Int) -> Bool {
  @checker.scan() == scan_range(before.checker.scan(), contents, start, stop)
    and @counter.reading() == read_range(before.counter.reading(), contents, start, stop)
}

// It has checked the bytes before `stop`, and counted them too unless they have a fault.
spec fn Progress.has_read(self, contents: [u8], stop: Int) -> Bool {
  @scan() == scan_range(Scan {}, contents, 0, stop)
    and (@scan().flaw is not none or @reading() == read_range(Reading {}, contents, 0, stop))
}

proof fn may_stop_at_a_fault(progress: Progress, at: Int) {
  claim every contents: List<u8> {
    if 0 <= at <= contents.size
        and progress.has_read(contents, at)
        and progress.scan().flaw is not none {
      progress.has_read(contents, contents.size)
    }
  } by {
    joins_scans(Scan {}, contents, 0, at, contents.size)
  }
}

proof fn judges_every_text() {
  claim every contents: List<u8> {
    scan_range(Scan {}, contents, 0, contents.size).finding() == fault_in(contents)
      and (fault_in(contents) is none) == is_sound(contents)
  } by {
    checker.finds_the_first_fault(contents)
    faults.only_a_sound_text_has_no_fault(contents)
  }
}

spec fn cut_at(cuts: Cuts, index: Int) -> Int {
  opaque

  claim if index >= 0 { 0 <= result <= cuts.size }
  claim if index == 0 { result == 0 }

  min(index * cuts.sharing.part, cuts.size)
}

spec fn read_parts(count: Int, cuts: Cuts, contents: [u8]) -> Reading {
  read_range(Reading {}, contents, 0, cut_at(cuts, count))
}

spec fn scan_parts(count: Int, cuts: Cuts, contents: [u8]) -> Scan {
  scan_range(Scan {}, contents, 0, cut_at(cuts, count))
}

// The file is long enough, and each of these parts begins inside it.
spec fn are_inside(count: Int, cuts: Cuts, contents: [u8]) -> Bool {
  (count - 1) * cuts.sharing.part <= cuts.size <= contents.size
}

spec fn has_parts(progress: Progress, count: Int, cuts: Cuts, contents: [u8]) -> Bool {
  opaque

  if are_inside(count, cuts, contents) { progress.has_read(contents, cut_at(cuts, count)) }
}

// The part's counter began in the state that all of the parts before it leave, and its checker can
// be joined to theirs.
spec fn is_counted_alone(part: Part, cuts: Cuts, contents: [u8]) -> Bool {
  opaque

  before = Reading { state: read_parts(part.index, cuts, contents).state }
  if are_inside(part.index + 1, cuts, contents) and part.pass is some(pass) {
    pass.counter.reading()
        == read_range(before, contents, cut_at(cuts, part.index), cut_at(cuts, part.index + 1))
      and scan_parts(part.index, cuts, contents).joined(pass.checker.scan())
        == scan_parts(part.index + 1, cuts, contents)
  }
}

proof fn a_lead_in_gives_the_state(lead_in: [u8], at: Int, state: State) {
  require every before: State { before.after(lead_in) == state }
  claim every contents: List<u8> {
    if is_at(contents, at - lead_in.size, lead_in) {
      read_range(Reading {}, contents, 0, at).state == state
    }
  }
}

proof fn a_lead_in_gives_the_scan(lead_in: [u8], at: Int, scan: Scan) {
  require every before: Scan { scan.can_follow(before.after(lead_in)) }
  claim every contents: List<u8> {
    if is_at(contents, at - lead_in.size, lead_in) {
      scan.can_follow(scan_range(Scan {}, contents, 0, at))
    }
  } by {
    joins_scans(Scan {}, contents, 0, at - lead_in.size, at)
  }
}

proof fn checks_alone(first: Scan, start: Int, stop: Int) {
  claim every contents: List<u8> {
    if 0 <= start <= stop <= contents.size
        and first.can_follow(scan_range(Scan {}, contents, 0, start)) {
      scan_range(Scan {}, contents, 0, start).joined(scan_range(first, contents, start, stop))
        == scan_range(Scan {}, contents, 0, stop)
    }
  } by {
    joins_scans(Scan {}, contents, 0, start, stop)
    checker.joins_at_any_time(scan_range(Scan {}, contents, 0, start), first, contents[start..stop])
  }
}

proof fn checks_a_part(index: Size, cuts: Cuts) {
  spec start = cut_at(cuts, index)
  spec stop = cut_at(cuts, index + 1)
  claim every contents: List<u8> {
    if are_inside(index + 1, cuts, contents) {
      scan_range(scan_parts(index, cuts, contents), contents, start, stop)
        == scan_parts(index + 1, cuts, contents)
    }
  } by {
    joins_scans(Scan {}, contents, 0, start, stop)
  }
}

// Joining the part's counter and reading the part again both come to the same.
proof fn adds_a_part(progress: Progress, part: Part, cuts: Cuts) {
  spec start = cut_at(cuts, part.index)
  spec stop = cut_at(cuts, part.index + 1)
  spec before = progress.pass.counter.reading()
  claim every contents: List<u8> {
    if are_inside(part.index + 1, cuts, contents)
        and is_counted_alone(part, cuts, contents)
        and has_parts(progress, part.index, cuts, contents)
        and progress.scan().flaw is none {
      after = if part.pass is some(later) {
        before.joined(later.counter.reading())
      } else {
        read_range(before, contents, start, stop)
      }

      with_earlier(progress.book.sections, after) == read_parts(part.index + 1, cuts, contents)
    }
  } by {
    joins_ranges(Reading {}, contents, 0, start, stop)
    reads_on_after_earlier(progress.book.sections, before, contents[start..stop])
    model.a_part_counts_alone(before, contents[start..stop])
  }
}
