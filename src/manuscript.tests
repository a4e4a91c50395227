import system { FakeDisk, FakeStdin }

with Fs, Disk, FileInfo, FileControl = FakeDisk.new()

const chapter = "# The Storm\nIt rained—we left.\n\n“Why?” she asked.\n"

// Enough to fill the buffer, and then part of a batch.
fn long_text() -> Text { chapter.repeat(buffer_size / chapter.size + 2) }

fn open_draft(contents: [u8]) -> io.File {
  Fs.files["draft"] = copy contents
  io.open("draft")
}

test "a file that's longer than the buffer is counted from after its byte-order mark" {
  expect read_file(open_draft(concat([each("", "\u{feff}"), long_text()])), false)
    == Book(plain.count(long_text()))
}

test "a long file is refused if it isn't text" {
  expect read_file(open_draft(concat(["%PDF-", long_text()])), false) fails NotText {
    format: :pdf,
    ..,
  }
}

test "a file that has become shorter isn't taken for the whole manuscript" {
  var counter = fast.Counter()
  expect count_range(edit counter, open_draft(chapter), 0, chapter.size + 1) fails io.Error {
    reason: :busy,
    ..,
  }
}

test "a read that fails partway isn't taken for the end of the manuscript"
    with Stdin = FakeStdin.new("") {
  Stdin.read_into.answer_next(:ok(100))
  Stdin.read_into.answer_next(:failed(:denied))
  expect read_stream(io.stdin(), each(false, true)) fails io.Error { reason: :denied, .. }
}
