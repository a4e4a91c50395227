import system { FakeDisk }
import ./helpers {
  chapter, expect_counts_of, expect_fault, long_text, open_draft, read_with, small_parts,
}
import ./one_core { buffer_size }

with Fs, Disk, FileInfo, FileControl = FakeDisk.new()

test "the parts of a file add up, even where a line is longer than a part" {
  line = "It rained. We left ".repeat(3 * batch.size / 19)
  text = "{chapter}{line}\n# {line}\n{chapter.repeat(200)}".repeat(4)
  expect text.size > buffer_size
  expect_counts_of(text, read_with(open_draft(text), small_parts))
}

test "a part that can't be read isn't left out" {
  file = open_draft(long_text())
  Fs.failing_calls = [2]  // The first read is of the sample that shows it to be text.
  expect read_with(file, small_parts) fails io.Error { reason: :other, .. }
}

test "the parts add up in whatever order the cores finish them" {
  set_time_limit(120s)
  text = List.filled_by(40, i => "# {i}\n{"It rained. ".repeat(300 + i)}\n").join("")
  expect text.size > buffer_size
  file = open_draft(text)
  sharing = Sharing { max_on_one_core: 0, part: 8 * batch.size }
  simulate(only: [], () => expect_counts_of(text, read_with(file, sharing)))
}

// This one is short, so that many more orders are tried.
test "three small parts add up in whatever order the cores finish them" {
  text = "# 1\nIt\n{" ".repeat(batch.size - 20)}\nrained. We\n# 2\nleft".repeat(2)
  file = open_draft(text)
  cuts = Cuts { size: text.size, sharing: Sharing { part: batch.size, lead_in: batch.size } }
  simulate(only: [], () => expect_counts_of(text, count_parts(file, cuts, 3).finish("draft")))
}

test "the first fault is reported in whatever order the cores finish" {
  text = concat(["\n".repeat(2 * batch.size - 1), "\rA\n", [u8(0x97)]])
  file = open_draft(concat([text[..batch.size + 9], [u8(0x97)], text[batch.size + 10..]]))
  cuts = Cuts { size: text.size, sharing: Sharing { part: batch.size, lead_in: batch.size } }
  simulate(only: [], () => {
    expect_fault(:not_utf8, batch.size + 10, count_parts(file, cuts, 3).finish("draft"))
  })
}
