// Reads a manuscript from start to end without knowing its size, as a pipe has to be read.
import io
import system
import ../checker { Scan }
import ../encoding
import ../faults
import ../manuscript { Manuscript }
import ../model { Reading }
import ../plain
import ../refusals { Faulty, NotText }
import ./progress {
  Progress, may_stop_at_a_fault, reads_a_piece, reads_on_after_earlier, scans_a_piece,
}
import ./verdict { Verdict, is_at, is_verdict_on, no_read_failed }

// It needs at least `encoding.sample_size` bytes, if there are that many.
pub fn refuse_unless_text(name: Str, start: [u8]) {
  if encoding.unreadable_format(start) is some(format) { fail NotText { name, format } }
}

fn judge_plainly(name: Str, text: [u8]) -> Verdict {
  claim is_verdict_on(text, result)

  proof faults.only_a_sound_text_has_no_fault(text)
  if plain.first_fault(text) is some(fault) { return :refused(Faulty { name, fault }) }
  :counted(Manuscript(plain.count(text)))
}

// This does what `read_all` does, whose result a proof can't tie to the file's contents.
fn read_whole(take reader: io.Reader) -> List<u8> {
  proved require reader.position() == 0, reader.end == system.no_limit
  claim if succeeds { no_read_failed() }
  claim every contents: List<u8> {
    if succeeds and io.holds(reader.name, contents) { result == contents }
  }

  spec name = reader.name
  var text = List<u8>()
  text.reserve(reader.size() else 0)
  while reader.fill(1) > 0 {
    invariant reader.name == name, reader.end == system.no_limit, reader.position() == text.size
    invariant every contents: List<u8> {
      if io.holds(name, contents) { is_at(contents, 0, text) }
    }

    text.extend(reader.buffered())
    reader.skip(reader.buffered().size)
  }

  text
}

pub fn read_stream(take reader: io.Reader, is_plain: Bool) -> Verdict {
  proved require reader.position() == 0, reader.end == system.no_limit
  claim if succeeds { no_read_failed() }
  claim every contents: List<u8> {
    if succeeds and io.holds(reader.name, contents) { is_verdict_on(contents, result) }
  }

  name = reader.name
  _ = reader.fill(encoding.sample_size)
  refuse_unless_text(name, reader.buffered())
  if is_plain { return judge_plainly(name, read_whole(reader)) }

  var progress = Progress {}
  while not progress.pass.checker.has_fault() and reader.fill(1) > 0 {
    invariant every contents: List<u8> {
      if io.holds(name, contents) {
        reader.position() <= contents.size and progress.has_read(contents, reader.position())
      }
    }

    proof reads_on_after_earlier(
      progress.manuscript.sections,
      progress.pass.counter.reading(),
      reader.buffered(),
    )
    proof reads_a_piece(Reading {}, 0, reader.position(), reader.buffered())
    proof scans_a_piece(Scan {}, 0, reader.position(), reader.buffered())
    progress.pass.add(reader.buffered())
    reader.skip(reader.buffered().size)
    progress.pack_finished()
  }

  proof may_stop_at_a_fault(progress, reader.position())
  progress.finish(name)
}
