// What reading a manuscript to its end gives, and the terms in which claims say that it's right.
import io
import ../faults { fault_in, finding_of, is_sound }
import ../manuscript { Manuscript }
import ../model { sections_of }
import ../refusals { Faulty }

pub type Verdict = counted(Manuscript) | refused(Faulty)

// Every read of the file so far has agreed with `contents`, and so has its size.
pub spec fn holds(name: Str, contents: [u8]) -> Bool {
  io.holds(name, contents) and every io.File.stat(file) returned stat {
    file.name != name or stat.kind != :file or stat.size == contents.size
  }
}

pub spec fn no_read_failed() -> Bool { not io.File.read_at failed and not io.Reader.fill failed }

// A sound manuscript gets the counts of all of its bytes, and any other gets its first fault.
pub spec fn is_verdict_on(contents: [u8], verdict: Verdict) -> Bool {
  match verdict {
    :counted(manuscript) => is_sound(contents) and manuscript.sections == sections_of(contents)
    :refused(refusal) => not is_sound(contents) and finding_of(refusal.fault) == fault_in(contents)
  }
}

pub spec fn is_at(contents: [u8], at: Int, piece: [u8]) -> Bool {
  0 <= at and at + piece.size <= contents.size and contents[at..at + piece.size] == piece
}
