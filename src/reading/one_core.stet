// Reads a file whose size is known, or a range of one, on the current core.
import io
import ../batch
import ./progress { Pass, Progress, reads_a_piece, scans_a_piece }
import ./verdict { Verdict, holds, is_at, is_verdict_on, no_read_failed }

// This stays in a core's own cache between being read and being counted.
pub const buffer_size = 32 * batch.size

// Fails as an `io.Reader` does if the file has become shorter since its size was taken.
pub fn fill(file: io.File, at: Int, edit buffer: [u8]) {
  claim if succeeds { no_read_failed() }
  claim every contents: List<u8> {
    if succeeds and buffer.size > 0 and holds(file.name, contents) { is_at(contents, at, buffer) }
  }

  if file.read_at(at, edit buffer) < buffer.size { fail file.error(:busy) }
}

pub fn count_range(edit pass: Pass, file: io.File, start: Int, stop: Int) {
  require 0 <= start <= stop
  claim if succeeds { no_read_failed() }
  claim every contents: List<u8> {
    if succeeds and holds(file.name, contents) { pass.goes_on(old pass, contents, start, stop) }
  }

  var buffer = List<u8>.filled(min(stop - start, buffer_size), 0), at = start
  while at < stop {
    // The pass has been given the file's bytes up to `at`, each once and in order.
    invariant every contents: List<u8> {
      if holds(file.name, contents) { pass.goes_on(old pass, contents, start, at) }
    }

    edit piece = buffer.first_items(stop - at)
    fill(file, at, edit piece)
    proof reads_a_piece((old pass).counter.reading(), start, at, piece)
    proof scans_a_piece((old pass).checker.scan(), start, at, piece)
    pass.add(piece)
    at += piece.size
  }
}

pub fn read_on_one_core(file: io.File, size: Int) -> Verdict {
  claim if succeeds { no_read_failed() }
  claim every contents: List<u8> {
    if succeeds and holds(file.name, contents) and size == contents.size {
      is_verdict_on(contents, result)
    }
  }

  var progress = Progress {}
  count_range(edit progress.pass, file, 0, size)
  var verdict = progress.finish(file.name)
  if edit verdict is :counted(manuscript) { manuscript.shrink_to_fit() }
  verdict
}
