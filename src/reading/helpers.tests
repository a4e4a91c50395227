// What the tests of reading share.
import io
import system { FakeDisk }
import ../batch
import ../faults { Fault, Flaw }
import ../manuscript { Manuscript }
import ../plain
import ./all_cores { Sharing }
import ./one_core { buffer_size }
import ./one_file { look_at, read_after }
import ./verdict { Verdict }

with Fs, Disk, FileInfo, FileControl = FakeDisk.new()

pub const chapter = "# The Storm\nIt rained—we left.\n\n“Why?” she asked.\n"
pub const small_parts = Sharing { max_on_one_core: 0, part: 2 * batch.size, lead_in: batch.size }

// Enough to fill the buffer, and then part of a batch.
pub fn long_text() -> Text { chapter.repeat(buffer_size / chapter.size + 2) }

pub fn open_draft(contents: [u8]) -> io.File {
  Fs.files["draft"] = copy contents
  io.open("draft")
}

pub fn read_with(file: io.File, sharing: Sharing) -> Verdict {
  read_after(file, look_at(file, false, sharing))
}

pub fn expect_counts_of(text: [u8], verdict: Verdict?) {
  expected = Manuscript(plain.count(text))
  expect verdict is some(:counted(found))
    and found.headings().list() == expected.headings().list()
    and found.total == expected.total
}

pub fn expect_fault(flaw: Flaw, line: Int, verdict: Verdict?) {
  expect verdict is some(:refused(refusal)) and refusal.fault == Fault { flaw, line }
}
