// Reads manuscripts to their end, checks them and counts them.
part proofs/manuscript

import cli
import cores
import io
import system
import tasks
import ./batch
import ./book { Book }
import ./checker { Checker, Scan }
import ./counts { Tally }
import ./cutoff { Cutoff, Watch }
import ./encoding
import ./fast
import ./faults { fault_in, finding_of, is_sound }
import ./model { Reading, State, sections_of }
import ./plain
import ./refusals { Faulty, NotText }

// This stays in a core's own cache between being read and being counted.
const buffer_size = 32 * batch.size

type WholeBatches = Int where 0 < it <= 1 << 30 and it % batch.size == 0

// A file of over `max_on_one_core` bytes is cut into parts, which the cores share. Each part's
// counter begins by reading the `lead_in` bytes before it. Tests pass smaller sizes.
data Sharing {
  max_on_one_core: Int = 8 << 20,
  part: WholeBatches = 2 << 20,
  lead_in: WholeBatches = 8 << 10,
} where lead_in <= part

pub type Verdict = counted(Book) | refused(Faulty)

// Every read of the file so far has agreed with `contents`, and so has its size.
spec fn holds(name: Str, contents: [u8]) -> Bool {
  io.holds(name, contents) and every io.File.stat(file) returned stat {
    file.name != name or stat.kind != :file or stat.size == contents.size
  }
}

spec fn no_read_failed() -> Bool { not io.File.read_at failed and not io.Reader.fill failed }

// A sound manuscript gets the counts of all of its bytes, and any other gets its first fault.
spec fn is_verdict_on(contents: [u8], verdict: Verdict) -> Bool {
  match verdict {
    :counted(book) => is_sound(contents) and book.sections == sections_of(contents)
    :refused(refusal) => not is_sound(contents) and finding_of(refusal.fault) == fault_in(contents)
  }
}

// It needs at least `encoding.sample_size` bytes, if there are that many.
fn refuse_unless_text(name: Str, start: [u8]) {
  if encoding.unreadable_format(start) is some(format) { fail NotText { name, format } }
}

// A checker and a counter, which are given the same bytes.
data Pass { checker: Checker = Checker(), counter: fast.Counter = fast.Counter() }

fn Pass.add(edit self, piece: [u8]) {
  claim @checker.scan() == (old self).checker.scan().after(piece)
  claim @counter.reading() == (old self).counter.reading().after(piece)

  @checker.add(piece)
  @counter.add(piece)
}

// A pass, and the book of the sections that it has finished.
data Progress { pass: Pass = Pass {}, book: Book = Book() }

spec fn Progress.reading(self) -> Reading { with_earlier(@book.sections, @pass.counter.reading()) }
spec fn Progress.scan(self) -> Scan { @pass.checker.scan() }

fn Progress.pack_finished(edit self) {
  claim @reading() == (old self).reading(), @scan() == (old self).scan()

  @book.add(@pass.counter.take_finished())
}

fn Progress.finish(take self, name: Str) -> Verdict {
  claim every contents: List<u8> {
    if @has_read(contents, contents.size) { is_verdict_on(contents, result) }
  }

  proof judges_every_text()
  if @pass.checker.finish() is some(fault) { return :refused(Faulty { name, fault }) }
  @book.add(@pass.counter.finish())
  :counted(@book)
}

fn judge_plainly(name: Str, text: [u8]) -> Verdict {
  claim is_verdict_on(text, result)

  proof faults.only_a_sound_text_has_no_fault(text)
  if plain.first_fault(text) is some(fault) { return :refused(Faulty { name, fault }) }
  :counted(Book(plain.count(text)))
}

// This does what `read_all` does, whose result a proof can't tie to the file's contents.
fn read_whole(take reader: io.Reader) -> List<u8> {
  proved require reader.position() == 0, reader.end == system.no_limit
  claim if succeeds { no_read_failed() }
  claim every contents: List<u8> {
    if succeeds and io.holds(reader.name, contents) { result == contents }
  }

  spec name = reader.name
  var text = List<u8>()
  text.reserve(reader.size() else 0)
  while reader.fill(1) > 0 {
    invariant reader.name == name, reader.end == system.no_limit, reader.position() == text.size
    invariant every contents: List<u8> {
      if io.holds(name, contents) { is_at(contents, 0, text) }
    }

    text.extend(reader.buffered())
    reader.skip(reader.buffered().size)
  }

  text
}

fn read_stream(take reader: io.Reader, is_plain: Bool) -> Verdict {
  proved require reader.position() == 0, reader.end == system.no_limit
  claim if succeeds { no_read_failed() }
  claim every contents: List<u8> {
    if succeeds and io.holds(reader.name, contents) { is_verdict_on(contents, result) }
  }

  name = reader.name
  _ = reader.fill(encoding.sample_size)
  refuse_unless_text(name, reader.buffered())
  if is_plain { return judge_plainly(name, read_whole(reader)) }

  var progress = Progress {}
  while not progress.pass.checker.has_fault() and reader.fill(1) > 0 {
    invariant every contents: List<u8> {
      if io.holds(name, contents) {
        reader.position() <= contents.size and progress.has_read(contents, reader.position())
      }
    }

    proof reads_on_after_earlier(
      progress.book.sections,
      progress.pass.counter.reading(),
      reader.buffered(),
    )
    proof reads_a_piece(Reading {}, 0, reader.position(), reader.buffered())
    proof scans_a_piece(Scan {}, 0, reader.position(), reader.buffered())
    progress.pass.add(reader.buffered())
    reader.skip(reader.buffered().size)
    progress.pack_finished()
  }

  proof may_stop_at_a_fault(progress, reader.position())
  progress.finish(name)
}

// Fails as an `io.Reader` does if the file has become shorter since its size was taken.
fn fill(file: io.File, at: Int, edit buffer: [u8]) {
  claim if succeeds { no_read_failed() }
  claim every contents: List<u8> {
    if succeeds and buffer.size > 0 and holds(file.name, contents) { is_at(contents, at, buffer) }
  }

  if file.read_at(at, edit buffer) < buffer.size { fail file.error(:busy) }
}

fn count_range(edit pass: Pass, file: io.File, start: Int, stop: Int) {
  require 0 <= start <= stop
  claim if succeeds { no_read_failed() }
  claim every contents: List<u8> {
    if succeeds and holds(file.name, contents) { pass.goes_on(old pass, contents, start, stop) }
  }

  var buffer = List<u8>.filled(min(stop - start, buffer_size), 0), at = start
  while at < stop {
    // The pass has been given the file's bytes up to `at`, each once and in order.
    invariant every contents: List<u8> {
      if holds(file.name, contents) { pass.goes_on(old pass, contents, start, at) }
    }

    edit piece = buffer.first_items(stop - at)
    fill(file, at, edit piece)
    proof reads_a_piece((old pass).counter.reading(), start, at, piece)
    proof scans_a_piece((old pass).checker.scan(), start, at, piece)
    pass.add(piece)
    at += piece.size
  }
}

fn read_on_one_core(file: io.File, size: Int) -> Verdict {
  claim if succeeds { no_read_failed() }
  claim every contents: List<u8> {
    if succeeds and holds(file.name, contents) and size == contents.size {
      is_verdict_on(contents, result)
    }
  }

  var progress = Progress {}
  count_range(edit progress.pass, file, 0, size)
  var verdict = progress.finish(file.name)
  if edit verdict is :counted(book) { book.shrink_to_fit() }
  verdict
}

// How a file of this size is cut into parts.
data Cuts { size: Int, sharing: Sharing } where size >= 0

fn Cuts.start_of(self, index: Size) -> Int {
  claim result == cut_at(self, index)

  min(index * @sharing.part, @size)
}

// It has no pass if the lines are too long for it to be counted without the part before.
data Part { index: Size, pass: Pass? }

fn count_part(file: io.File, cuts: Cuts, index: Size) -> Part {
  claim if succeeds { no_read_failed() }
  claim if succeeds { result.index == index }
  claim every contents: List<u8> {
    if succeeds and holds(file.name, contents) { is_counted_alone(result, cuts, contents) }
  }

  start = cuts.start_of(index)
  var pass = Pass {}
  if index > 0 {
    var lead_in = List<u8>.filled(cuts.sharing.lead_in, 0)
    fill(file, start - lead_in.size, edit lead_in)
    counter = fast.Counter.after(lead_in) else return Part { index, pass: none }
    pass = Pass { checker: Checker.after(lead_in), counter }
    proof a_lead_in_gives_the_state(lead_in, start, pass.counter.reading().state)
    proof a_lead_in_gives_the_scan(lead_in, start, pass.checker.scan())
  }

  proof checks_alone(pass.checker.scan(), start, cut_at(cuts, index + 1))
  count_range(edit pass, file, start, cuts.start_of(index + 1))
  Part { index, pass }
}

fn Progress.add_part(edit self, file: io.File, cuts: Cuts, take part: Part) {
  claim if succeeds { no_read_failed() }
  claim every contents: List<u8> {
    if succeeds
        and holds(file.name, contents)
        and is_counted_alone(part, cuts, contents)
        and has_parts(old self, part.index, cuts, contents) {
      has_parts(self, part.index + 1, cuts, contents)
    }
  }

  (start, stop) = (cuts.start_of(part.index), cuts.start_of(part.index + 1))
  proof adds_a_part(self, part, cuts)
  proof checks_a_part(part.index, cuts)

  // Nothing after a fault is kept, since all of it may be one title.
  if @pass.checker.has_fault() { return }
  match take part.pass {
    some(later) => {
      @pass.checker.join(later.checker)
      @pass.counter.join(later.counter)
    }
    none => count_range(edit @pass, file, start, stop)
  }

  @pack_finished()
}

fn count_parts(file: io.File, cuts: Cuts, count: Size) -> Progress {
  claim if succeeds { no_read_failed() }
  claim every contents: List<u8> {
    if succeeds and holds(file.name, contents) { has_parts(result, count, cuts, contents) }
  }

  cores.fold(
    List.filled_by(count, index => Size(index)),
    :in_order,
    Progress {},
    index => count_part(file, cuts, index),
    (edit so_far, take part) => so_far.add_part(file, cuts, part),
  )
}

fn read_on_all_cores(file: io.File, size: Int, sharing: Sharing) -> Verdict {
  claim if succeeds { no_read_failed() }
  claim every contents: List<u8> {
    if succeeds and holds(file.name, contents) and size == contents.size {
      is_verdict_on(contents, result)
    }
  }

  count_parts(file, Cuts { size, sharing }, size.ceil_div(sharing.part)).finish(file.name)
}

type Way = plainly | as_stream | on_one_core | on_all_cores(Sharing)

// What a first look at a file shows. Only a real file can be read by its size.
data Look { stat: io.Stat, way: Way } where way is :plainly | :as_stream or stat.kind == :file

fn look_at(file: io.File, is_plain: Bool, sharing: Sharing = Sharing {}) -> Look {
  claim if succeeds { no_read_failed() }

  stat = file.stat()
  if is_plain { return Look { stat, way: :plainly } }

  // A pipe has no size, and the small files in /proc and /sys have a wrong one.
  if stat.kind != :file or stat.size <= buffer_size { return Look { stat, way: :as_stream } }

  var sample = [u8(0); encoding.sample_size]
  fill(file, 0, edit sample)
  refuse_unless_text(file.name, sample)
  is_long = stat.size > sharing.max_on_one_core
  Look { stat, way: if is_long { :on_all_cores(sharing) } else { :on_one_core } }
}

fn read_after(file: io.File, look: Look) -> Verdict {
  claim if succeeds { no_read_failed() }
  claim every contents: List<u8> {
    if succeeds and holds(file.name, contents) { is_verdict_on(contents, result) }
  }

  verdict = match look.way {
    :plainly | :as_stream => read_stream(file.reader(), look.way is :plainly)
    :on_one_core => read_on_one_core(file, look.stat.size)
    :on_all_cores(sharing) => read_on_all_cores(file, look.stat.size, sharing)
  }

  // A file is only read up to the size that it had at the start. If an editor was saving it, that
  // may be half of a manuscript, or parts of two drafts.
  if look.stat.kind == :file and file.stat() != look.stat { fail file.error(:changed) }
  verdict
}

// Reads a file while the cores have nothing else to do, so that even a fairly short one is shared.
fn read_alone(file: io.File, is_plain: Bool) -> Verdict {
  claim if succeeds { no_read_failed() }
  claim every contents: List<u8> {
    if succeeds and holds(file.name, contents) { is_verdict_on(contents, result) }
  }

  read_after(file, look_at(file, is_plain, Sharing { max_on_one_core: 0 }))
}

pub fn read_stdin(is_plain: Bool) -> Verdict {
  claim if succeeds { no_read_failed() }
  claim never uses files except [files.read]

  // The verdict is on all of the input, whether that's a file or a pipe.
  claim every contents: List<u8> {
    if succeeds
        and (every io.open_stdin returned opened {
          if opened is some(file) { holds(file.name, contents) }
        })
        and (every io.stdin returned reader { holds(reader.name, contents) }) {
      is_verdict_on(contents, result)
    }
  }

  file = io.open_stdin() else return read_stream(io.stdin(), is_plain)
  read_alone(file, is_plain)
}

spec fn is_verdict_on_file(file: cli.File, verdict: Verdict) -> Bool {
  every contents: List<u8> {
    if holds(file.path().display(), contents) { is_verdict_on(contents, verdict) }
  }
}

// What one core made of a file. A long one is put off until the cores can share it.
type Attempt = judged(Verdict) | put_off | unreadable(io.Error) | not_text(NotText)

fn Attempt.has_failed(self) -> Bool { self is :unreadable(_) | :not_text(_) }

fn attempt_on(named: cli.File, is_plain: Bool) -> Attempt {
  claim result.has_failed() or no_read_failed()
  claim if result is :judged(verdict) { is_verdict_on_file(named, verdict) }

  {
    file = io.open(named.path())
    look = look_at(file, is_plain)
    if look.way is :on_all_cores(_) { Attempt.put_off } else { :judged(read_after(file, look)) }
  } catch e {
    match e {
      io.Error(error) => :unreadable(error)
      NotText(refusal) => :not_text(refusal)
    }
  }
}

// Each core takes a file at a time. At the cutoff, the reads that are under way are canceled, so
// that a refusal doesn't wait for a later pipe, and the other files are put off.
fn attempt_side_by_side(files: [cli.File], is_plain: Bool) -> List<Attempt> {
  claim no_read_failed() or any attempt in result { attempt.has_failed() }
  claim result.size == files.size
  claim every i, attempt in result {
    if attempt is :judged(verdict) { is_verdict_on_file(files[i], verdict) }
  }

  positions = List.filled_by(files.size, at => Size(at))
  reached = tasks.Notify.new()
  with Cutoff = Watch(files.size, reached) {
    tasks.cancel_on_wake(reached, () => cores.map(positions, at => {
      if Cutoff.is_reached() { return Attempt.put_off }
      attempt = attempt_on(files[at], is_plain)
      Cutoff.record(at, attempt.has_failed())
      attempt
    }))
  }
}

// Of the files that can't be read or aren't plain text, it fails for the first.
pub fn read_files(files: [cli.File], is_plain: Bool) -> List<Verdict> {
  claim if succeeds { no_read_failed() }
  claim never uses files except [files.read]

  // Each file gets a verdict, in order, on all that it holds.
  claim if succeeds { result.size == files.size }
  claim if succeeds {
    every i, verdict in result { is_verdict_on_file(files[i], verdict) }
  }

  attempts = attempt_side_by_side(files, is_plain)
  var verdicts = List<Verdict>()
  for i, attempt in take attempts {
    invariant verdicts.size == i,
      every done in 0..i { is_verdict_on_file(files[done], verdicts[done]) }

    match take attempt {
      :judged(verdict) => verdicts.push(verdict)
      :put_off => verdicts.push(read_alone(io.open(files[i].path()), is_plain))
      :unreadable(error) => fail error
      :not_text(refusal) => fail refusal
    }
  }

  verdicts
}
