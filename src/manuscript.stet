// Reads manuscripts to their end, and counts them.
import cli
import cores
import io
import ./batch
import ./book { Book }
import ./encoding
import ./fast
import ./plain

// This stays in a core's own cache between being read and being counted.
const buffer_size = 32 * batch.size

pub data NotText { name: Text, format: encoding.Unreadable }

pub NotText is Shown {
  fn text(self) -> LogLine {
    "{@name} is {@format.description}. Save it as plain text, in UTF-8."
  }
}

// Returns where the text begins, given at least `encoding.signature_size` bytes if there are any.
fn text_offset(name: Str, start: [u8]) -> Size {
  if encoding.unreadable_format(start) is some(format) { fail NotText { name, format } }
  encoding.text_offset(start)
}

fn read_stream(take reader: io.Reader, is_plain: Bool) -> Book {
  _ = reader.fill(encoding.signature_size)
  reader.skip(text_offset(reader.name, reader.buffered()))
  if is_plain { return Book(plain.count(reader.read_all())) }

  var counter = fast.Counter()
  while reader.fill(1) > 0 {
    counter.add(reader.buffered())
    reader.skip(reader.buffered().size)
  }

  Book(counter.finish())
}

// Fails as an `io.Reader` does if the file has become shorter since its size was taken.
fn fill(file: io.File, at: Int, edit buffer: [u8]) {
  if file.read_at(at, edit buffer) < buffer.size { fail file.error(:busy) }
}

fn count_range(edit counter: fast.Counter, file: io.File, start: Int, stop: Int) {
  var buffer = List<u8>.filled(min(stop - start, buffer_size), 0)
  for at in start..stop by buffer_size {
    edit piece = buffer.first_items(stop - at)
    fill(file, at, edit piece)
    counter.add(piece)
  }
}

fn read_file(take file: io.File, is_plain: Bool) -> Book {
  // Pipes have no size, and the small files in /proc and /sys have a wrong one.
  stat = file.stat()
  if is_plain or stat.kind != :file or stat.size <= buffer_size {
    return read_stream(file.into_reader(), is_plain)
  }

  var signature = [u8(0); encoding.signature_size], counter = fast.Counter()
  fill(file, 0, edit signature)
  count_range(edit counter, file, text_offset(file.name, signature), stat.size)
  Book(counter.finish())
}

pub fn read_stdin(is_plain: Bool) -> Book { read_stream(io.stdin(), is_plain) }

pub fn read_files(files: [cli.File], is_plain: Bool) -> List<Book> {
  cores.map(files, file => read_file(io.open(file.path()), is_plain))
}
