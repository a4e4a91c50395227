// Reads the files that were named, side by side where it can.
import cli
import cores
import io
import tasks
import ../refusals { NotText }
import ./cutoff { Cutoff, Watch }
import ./one_file { look_at, read_after, read_alone }
import ./verdict { Verdict, holds, is_verdict_on, no_read_failed }

spec fn is_verdict_on_file(file: cli.File, verdict: Verdict) -> Bool {
  every contents: List<u8> {
    if holds(file.path().display(), contents) { is_verdict_on(contents, verdict) }
  }
}

// What one core made of a file. A long one is put off until the cores can share it.
type Attempt = judged(Verdict) | put_off | unreadable(io.Error) | not_text(NotText)

fn Attempt.has_failed(self) -> Bool { self is :unreadable(_) | :not_text(_) }

fn attempt_on(named: cli.File, is_plain: Bool) -> Attempt {
  claim result.has_failed() or no_read_failed()
  claim if result is :judged(verdict) { is_verdict_on_file(named, verdict) }

  {
    file = io.open(named.path())
    look = look_at(file, is_plain)
    if look.way is :on_all_cores(_) { Attempt.put_off } else { :judged(read_after(file, look)) }
  } catch e {
    match e {
      io.Error(error) => :unreadable(error)
      NotText(refusal) => :not_text(refusal)
    }
  }
}

// Each core takes a file at a time. At the cutoff, the reads that are under way are canceled, so
// that a refusal doesn't wait for a later pipe, and the other files are put off.
fn attempt_side_by_side(files: [cli.File], is_plain: Bool) -> List<Attempt> {
  claim no_read_failed() or any attempt in result { attempt.has_failed() }
  claim result.size == files.size
  claim every i, attempt in result {
    if attempt is :judged(verdict) { is_verdict_on_file(files[i], verdict) }
  }

  positions = List.filled_by(files.size, at => Size(at))
  reached = tasks.Notify.new()
  with Cutoff = Watch(files.size, reached) {
    tasks.cancel_on_wake(reached, () => cores.map(positions, at => {
      if Cutoff.is_reached() { return Attempt.put_off }
      attempt = attempt_on(files[at], is_plain)
      Cutoff.record(at, attempt.has_failed())
      attempt
    }))
  }
}

// Of the files that can't be read or aren't plain text, it fails for the first.
pub fn read_files(files: [cli.File], is_plain: Bool) -> List<Verdict> {
  claim if succeeds { no_read_failed() }
  claim never uses files except [files.read]

  // Each file gets a verdict, in order, on all that it holds.
  claim if succeeds { result.size == files.size }
  claim if succeeds {
    every i, verdict in result { is_verdict_on_file(files[i], verdict) }
  }

  attempts = attempt_side_by_side(files, is_plain)
  var verdicts = List<Verdict>()
  for i, attempt in take attempts {
    invariant verdicts.size == i,
      every done in 0..i { is_verdict_on_file(files[done], verdicts[done]) }

    match take attempt {
      :judged(verdict) => verdicts.push(verdict)
      :put_off => verdicts.push(read_alone(io.open(files[i].path()), is_plain))
      :unreadable(error) => fail error
      :not_text(refusal) => fail refusal
    }
  }

  verdicts
}
