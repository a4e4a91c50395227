// Why the parts of a file that are counted alone add up to the whole.
part of all_cores

spec fn cut_at(cuts: Cuts, index: Int) -> Int {
  opaque

  claim if index >= 0 { 0 <= result <= cuts.size }
  claim if index == 0 { result == 0 }

  min(index * cuts.sharing.part, cuts.size)
}

spec fn read_parts(count: Int, cuts: Cuts, contents: [u8]) -> Reading {
  read_range(Reading {}, contents, 0, cut_at(cuts, count))
}

spec fn scan_parts(count: Int, cuts: Cuts, contents: [u8]) -> Scan {
  scan_range(Scan {}, contents, 0, cut_at(cuts, count))
}

// The file is long enough, and each of these parts begins inside it.
spec fn are_inside(count: Int, cuts: Cuts, contents: [u8]) -> Bool {
  (count - 1) * cuts.sharing.part <= cuts.size <= contents.size
}

spec fn has_parts(progress: Progress, count: Int, cuts: Cuts, contents: [u8]) -> Bool {
  opaque

  if are_inside(count, cuts, contents) { progress.has_read(contents, cut_at(cuts, count)) }
}

// The part's counter began in the state that all of the parts before it leave, and its checker can
// be joined to theirs.
spec fn is_counted_alone(part: Part, cuts: Cuts, contents: [u8]) -> Bool {
  opaque

  before = Reading { state: read_parts(part.index, cuts, contents).state }
  if are_inside(part.index + 1, cuts, contents) and part.pass is some(pass) {
    pass.counter.reading()
        == read_range(before, contents, cut_at(cuts, part.index), cut_at(cuts, part.index + 1))
      and scan_parts(part.index, cuts, contents).joined(pass.checker.scan())
        == scan_parts(part.index + 1, cuts, contents)
  }
}

proof fn a_lead_in_gives_the_state(lead_in: [u8], at: Int, state: State) {
  require every before: State { before.after(lead_in) == state }
  claim every contents: List<u8> {
    if is_at(contents, at - lead_in.size, lead_in) {
      read_range(Reading {}, contents, 0, at).state == state
    }
  }
}

proof fn a_lead_in_gives_the_scan(lead_in: [u8], at: Int, scan: Scan) {
  require every before: Scan { scan.can_follow(before.after(lead_in)) }
  claim every contents: List<u8> {
    if is_at(contents, at - lead_in.size, lead_in) {
      scan.can_follow(scan_range(Scan {}, contents, 0, at))
    }
  } by {
    joins_scans(Scan {}, contents, 0, at - lead_in.size, at)
  }
}

proof fn checks_alone(first: Scan, start: Int, stop: Int) {
  claim every contents: List<u8> {
    if 0 <= start <= stop <= contents.size
        and first.can_follow(scan_range(Scan {}, contents, 0, start)) {
      scan_range(Scan {}, contents, 0, start).joined(scan_range(first, contents, start, stop))
        == scan_range(Scan {}, contents, 0, stop)
    }
  } by {
    joins_scans(Scan {}, contents, 0, start, stop)
    checker.joins_at_any_time(scan_range(Scan {}, contents, 0, start), first, contents[start..stop])
  }
}

proof fn checks_a_part(index: Size, cuts: Cuts) {
  spec start = cut_at(cuts, index)
  spec stop = cut_at(cuts, index + 1)
  claim every contents: List<u8> {
    if are_inside(index + 1, cuts, contents) {
      scan_range(scan_parts(index, cuts, contents), contents, start, stop)
        == scan_parts(index + 1, cuts, contents)
    }
  } by {
    joins_scans(Scan {}, contents, 0, start, stop)
  }
}

// Joining the part's counter and reading the part again both come to the same.
proof fn adds_a_part(progress: Progress, part: Part, cuts: Cuts) {
  spec start = cut_at(cuts, part.index)
  spec stop = cut_at(cuts, part.index + 1)
  spec before = progress.pass.counter.reading()
  claim every contents: List<u8> {
    if are_inside(part.index + 1, cuts, contents)
        and is_counted_alone(part, cuts, contents)
        and has_parts(progress, part.index, cuts, contents)
        and progress.scan().flaw is none {
      after = if part.pass is some(later) {
        before.joined(later.counter.reading())
      } else {
        read_range(before, contents, start, stop)
      }

      with_earlier(progress.manuscript.sections, after)
        == read_parts(part.index + 1, cuts, contents)
    }
  } by {
    joins_ranges(Reading {}, contents, 0, start, stop)
    reads_on_after_earlier(progress.manuscript.sections, before, contents[start..stop])
    model.a_part_counts_alone(before, contents[start..stop])
  }
}
