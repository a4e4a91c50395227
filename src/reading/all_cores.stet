// Shares a long file among the cores, and joins what they find in order.
part proofs/all_cores

import cores
import io
import ../batch
import ../checker { Checker, Scan }
import ../fast
import ../model { Reading, State }
import ./one_core { count_range, fill }
import ./progress {
  Pass, Progress, joins_ranges, joins_scans, read_range, reads_on_after_earlier, scan_range,
  with_earlier,
}
import ./verdict { Verdict, holds, is_at, is_verdict_on, no_read_failed }

pub type WholeBatches = Int where 0 < it <= 1 << 30 and it % batch.size == 0

// A file of over `max_on_one_core` bytes is cut into parts, which the cores share. Each part's
// counter begins by reading the `lead_in` bytes before it. Tests pass smaller sizes.
pub data Sharing {
  max_on_one_core: Int = 8 << 20,
  part: WholeBatches = 2 << 20,
  lead_in: WholeBatches = 8 << 10,
} where lead_in <= part

// How a file of this size is cut into parts.
data Cuts { size: Int, sharing: Sharing } where size >= 0

fn Cuts.start_of(self, index: Size) -> Int {
  claim result == cut_at(self, index)

  min(index * @sharing.part, @size)
}

// It has no pass if the lines are too long for it to be counted without the part before.
data Part { index: Size, pass: Pass? }

fn count_part(file: io.File, cuts: Cuts, index: Size) -> Part {
  claim if succeeds { no_read_failed() }
  claim if succeeds { result.index == index }
  claim every contents: List<u8> {
    if succeeds and holds(file.name, contents) { is_counted_alone(result, cuts, contents) }
  }

  start = cuts.start_of(index)
  var pass = Pass {}
  if index > 0 {
    var lead_in = List<u8>.filled(cuts.sharing.lead_in, 0)
    fill(file, start - lead_in.size, edit lead_in)
    counter = fast.Counter.after(lead_in) else return Part { index, pass: none }
    pass = Pass { checker: Checker.after(lead_in), counter }
    proof a_lead_in_gives_the_state(lead_in, start, pass.counter.reading().state)
    proof a_lead_in_gives_the_scan(lead_in, start, pass.checker.scan())
  }

  proof checks_alone(pass.checker.scan(), start, cut_at(cuts, index + 1))
  count_range(edit pass, file, start, cuts.start_of(index + 1))
  Part { index, pass }
}

fn add_part(edit so_far: Progress, file: io.File, cuts: Cuts, take part: Part) {
  claim if succeeds { no_read_failed() }
  claim every contents: List<u8> {
    if succeeds
        and holds(file.name, contents)
        and is_counted_alone(part, cuts, contents)
        and has_parts(old so_far, part.index, cuts, contents) {
      has_parts(so_far, part.index + 1, cuts, contents)
    }
  }

  (start, stop) = (cuts.start_of(part.index), cuts.start_of(part.index + 1))
  proof adds_a_part(so_far, part, cuts)
  proof checks_a_part(part.index, cuts)

  // Nothing after a fault is kept, since all of it may be one title.
  if so_far.pass.checker.has_fault() { return }
  match take part.pass {
    some(later) => {
      so_far.pass.checker.join(later.checker)
      so_far.pass.counter.join(later.counter)
    }
    none => count_range(edit so_far.pass, file, start, stop)
  }

  so_far.pack_finished()
}

fn count_parts(file: io.File, cuts: Cuts, count: Size) -> Progress {
  claim if succeeds { no_read_failed() }
  claim every contents: List<u8> {
    if succeeds and holds(file.name, contents) { has_parts(result, count, cuts, contents) }
  }

  cores.fold(
    List.filled_by(count, index => Size(index)),
    :in_order,
    Progress {},
    index => count_part(file, cuts, index),
    (edit so_far, take part) => add_part(edit so_far, file, cuts, part),
  )
}

pub fn read_on_all_cores(file: io.File, size: Int, sharing: Sharing) -> Verdict {
  claim if succeeds { no_read_failed() }
  claim every contents: List<u8> {
    if succeeds and holds(file.name, contents) and size == contents.size {
      is_verdict_on(contents, result)
    }
  }

  count_parts(file, Cuts { size, sharing }, size.ceil_div(sharing.part)).finish(file.name)
}
