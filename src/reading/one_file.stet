// Reads one file, or standard input, in the way that suits it.
import io
import ../encoding
import ./all_cores { Sharing, read_on_all_cores }
import ./one_core { buffer_size, fill, read_on_one_core }
import ./stream { read_stream, refuse_unless_text }
import ./verdict { Verdict, holds, is_verdict_on, no_read_failed }

pub type Way = plainly | as_stream | on_one_core | on_all_cores(Sharing)

// What a first look at a file shows. Only a real file can be read by its size.
pub data Look { stat: io.Stat, way: Way } where way is :plainly | :as_stream or stat.kind == :file

pub fn look_at(file: io.File, is_plain: Bool, sharing: Sharing = Sharing {}) -> Look {
  claim if succeeds { no_read_failed() }

  stat = file.stat()
  if is_plain { return Look { stat, way: :plainly } }

  // A pipe has no size, and the small files in /proc and /sys have a wrong one.
  if stat.kind != :file or stat.size <= buffer_size { return Look { stat, way: :as_stream } }

  var sample = [u8(0); encoding.sample_size]
  fill(file, 0, edit sample)
  refuse_unless_text(file.name, sample)
  is_long = stat.size > sharing.max_on_one_core
  Look { stat, way: if is_long { :on_all_cores(sharing) } else { :on_one_core } }
}

pub fn read_after(file: io.File, look: Look) -> Verdict {
  claim if succeeds { no_read_failed() }
  claim every contents: List<u8> {
    if succeeds and holds(file.name, contents) { is_verdict_on(contents, result) }
  }

  verdict = match look.way {
    :plainly | :as_stream => read_stream(file.reader(), look.way is :plainly)
    :on_one_core => read_on_one_core(file, look.stat.size)
    :on_all_cores(sharing) => read_on_all_cores(file, look.stat.size, sharing)
  }

  // A file is only read up to the size that it had at the start. If an editor was saving it, that
  // may be half of a manuscript, or parts of two drafts.
  if look.stat.kind == :file and file.stat() != look.stat { fail file.error(:changed) }
  verdict
}

// Reads a file while the cores have nothing else to do, so that even a fairly short one is shared.
pub fn read_alone(file: io.File, is_plain: Bool) -> Verdict {
  claim if succeeds { no_read_failed() }
  claim every contents: List<u8> {
    if succeeds and holds(file.name, contents) { is_verdict_on(contents, result) }
  }

  read_after(file, look_at(file, is_plain, Sharing { max_on_one_core: 0 }))
}

pub fn read_stdin(is_plain: Bool) -> Verdict {
  claim if succeeds { no_read_failed() }
  claim never uses files except [files.read]

  // The verdict is on all of the input, whether that's a file or a pipe.
  claim every contents: List<u8> {
    if succeeds
        and (every io.open_stdin returned opened {
          if opened is some(file) { holds(file.name, contents) }
        })
        and (every io.stdin returned reader { holds(reader.name, contents) }) {
      is_verdict_on(contents, result)
    }
  }

  file = io.open_stdin() else return read_stream(io.stdin(), is_plain)
  read_alone(file, is_plain)
}
