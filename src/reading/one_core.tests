import system { FakeDisk }
import ./helpers { chapter, open_draft }

with Fs, Disk, FileInfo, FileControl = FakeDisk.new()

test "a file that has become shorter isn't taken for the whole manuscript" {
  var pass = Pass {}
  expect count_range(edit pass, open_draft(chapter), 0, chapter.size + 1) fails io.Error {
    reason: :busy,
    ..,
  }
}
