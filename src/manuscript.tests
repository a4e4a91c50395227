import system { FakeDisk, FakeStdin }
import tasks
import ./faults { Fault }

with Fs, Disk, FileInfo, FileControl = FakeDisk.new()

const chapter = "# The Storm\nIt rained—we left.\n\n“Why?” she asked.\n"
const small_parts = Sharing { max_on_one_core: 0, part: 2 * batch.size, lead_in: batch.size }

// Enough to fill the buffer, and then part of a batch.
fn long_text() -> Text { chapter.repeat(buffer_size / chapter.size + 2) }

fn open_draft(contents: [u8]) -> io.File {
  Fs.files["draft"] = copy contents
  io.open("draft")
}

fn read_with(file: io.File, sharing: Sharing) -> Verdict {
  read_after(file, look_at(file, false, sharing))
}

fn expect_counts_of(text: [u8], verdict: Verdict?) {
  expected = Book(plain.count(text))
  expect verdict is some(:counted(found))
    and found.chapters().list() == expected.chapters().list()
    and found.total == expected.total
}

fn expect_fault(flaw: faults.Flaw, line: Int, verdict: Verdict?) {
  expect verdict is some(:refused(refusal)) and refusal.fault == Fault { flaw, line }
}

test "a file that's longer than the buffer counts the same with a byte-order mark" {
  contents = concat([each("", "\u{feff}"), long_text()])
  expect_counts_of(long_text(), read_with(open_draft(contents), Sharing {}))
  expect_counts_of(long_text(), read_with(open_draft(contents), small_parts))
}

test "a long file is left for all the cores" {
  expect look_at(open_draft(long_text()), false, small_parts).way is :on_all_cores(_)
}

test "the parts of a file add up, even where a line is longer than a part" {
  line = "It rained. We left ".repeat(3 * batch.size / 19)
  text = "{chapter}{line}\n# {line}\n{chapter.repeat(200)}".repeat(4)
  expect text.size > buffer_size
  expect_counts_of(text, read_with(open_draft(text), small_parts))
}

test "a part that can't be read isn't left out" {
  file = open_draft(long_text())
  Fs.failing_calls = [2]  // The first read is of the sample that shows it to be text.
  expect read_with(file, small_parts) fails io.Error { reason: :other, .. }
}

test "a long file is refused if it isn't text" {
  expect look_at(open_draft(concat(["%PDF-", long_text()])), false, small_parts) fails NotText {
    format: :pdf,
    ..,
  }
}

test "a file is judged by its sample, however much more has been read" {
  method = each(Method.all)
  Fs.files["draft"] = concat([" ".repeat(encoding.sample_size - 1), "\u{0}", long_text()])
  expect read_draft(method) fails NotText { format: :binary, .. }

  text = concat([" ".repeat(encoding.sample_size), "\u{0}", each(copy chapter, long_text())])
  Fs.files["draft"] = copy text
  expect_fault(:zero_byte, 1, read_draft(method))
}

test "a file that has become shorter isn't taken for the whole manuscript" {
  var pass = Pass {}
  expect count_range(edit pass, open_draft(chapter), 0, chapter.size + 1) fails io.Error {
    reason: :busy,
    ..,
  }
}

test "a read that fails partway isn't taken for the end of the manuscript"
    with Stdin = FakeStdin.new("") {
  Stdin.read_into.answer_next(:ok(100))
  Stdin.read_into.answer_next(:failed(:denied))
  expect read_stream(io.stdin(), each(false, true)) fails io.Error { reason: :denied, .. }
}

type Method = plain | one_core | all_cores

fn read_draft(method: Method) -> Verdict {
  file = io.open("draft")
  match method {
    :plain => read_alone(file, is_plain: true)
    :one_core => read_with(file, Sharing {})
    :all_cores => read_with(file, small_parts)
  }
}

test "a file that grows or is saved over while it's read is refused" {
  text = each(copy chapter, long_text())
  method = each(Method.all)
  Fs.files["draft"] = copy text.bytes
  expect_counts_of(text, read_draft(method))

  // The editor writes just after the first look at the file.
  at_start = io.open("draft").stat()
  _ = tasks.sleep(1s)
  io.open_to_write("draft").write_at(each(text.size, 0), "# Epilogue\n")
  Disk.stat_file.answer_next(:ok(at_start))
  expect read_draft(method) fails io.Error { reason: :changed, .. }
}

test "there's a book only if every read succeeded" {
  method = each(Method.all)
  Fs.files["draft"] = long_text().into_bytes()

  // One core makes only three reads of this file, so it never meets the last two faults.
  Fs.failing_calls = [each(1..=5)]
  book: Verdict? = read_draft(method) catch io.Error { .. } { none }
  if Disk.read_at_yielding.calls.any(call => call.result is some(:failed(_))) {
    expect book is none
  } else {
    expect method is :one_core and Disk.stat_file.calls.all(call => call.result is some(:ok(_)))
    expect_counts_of(long_text(), book)
  }
}

test "the parts add up in whatever order the cores finish them" {
  set_time_limit(120s)
  text = List.filled_by(40, i => "# {i}\n{"It rained. ".repeat(300 + i)}\n").join("")
  expect text.size > buffer_size
  file = open_draft(text)
  sharing = Sharing { max_on_one_core: 0, part: 8 * batch.size }
  simulate(only: [], () => expect_counts_of(text, read_with(file, sharing)))
}

// This one is short, so that many more orders are tried.
test "three small parts add up in whatever order the cores finish them" {
  text = "# 1\nIt\n{" ".repeat(batch.size - 20)}\nrained. We\n# 2\nleft".repeat(2)
  file = open_draft(text)
  cuts = Cuts { size: text.size, sharing: Sharing { part: batch.size, lead_in: batch.size } }
  simulate(only: [], () => expect_counts_of(text, count_parts(file, cuts, 3).finish("draft")))
}

table Line | text: Str {
  heading  | "# The Storm"
  prose    | "It rained—we left. “Why?” she asked."
  russian  | "Шёл дождь."
  blank    | ""
}

table LineEnd     | text: Str {
  lf              | "\n"
  cr_lf           | "\r\n"
  converted_twice | "\r\r\n"
  cr              | "\r"
}

table Encoding | unit_size: Int | is_big_endian: Bool {
  utf8         | 1              | false
  utf16_little | 2              | false
  utf16_big    | 2              | true
  utf32_little | 4              | false
  utf32_big    | 4              | true
}

// In UTF-16, each character has to be below U+10000.
fn encoded(text: Str, saved_as: Encoding) -> List<u8> {
  if saved_as is :utf8 { return copy text.bytes }
  text.char_list().flat_map(char => {
    unit = copy u32(Int(char)).be_bytes()[4 - saved_as.unit_size..]
    if saved_as.is_big_endian { unit } else { unit.reversed() }
  })
}

test "however a manuscript was saved, it gets its own counts or none" (
  lines: List<Line>,
  saved_as: Encoding,
  has_mark: Bool,
  line_end: LineEnd,
  is_long: Bool,
  method: Method,
) {
  page = lines.first_items(20).map(line => "{line.text}\n").join("") + "The end.\n"
  saved_page = encoded(page.replace("\n", line_end.text), saved_as)
  copies = if is_long { buffer_size / saved_page.size + 1 } else { 1 }
  mark = encoded(if has_mark { "\u{feff}" } else { "" }, saved_as)
  Fs.files["draft"] = mark + saved_page.repeat(copies)

  text = page.repeat(copies)
  if saved_as is not :utf8 {
    expect read_draft(method) fails NotText { .. }
  } else if line_end is :cr and text != "The end.\n" {
    expect_fault(:lone_cr, 1, read_draft(method))
  } else {
    expect_counts_of(text, read_draft(method))
  }
}

test "chapters that were saved with different line ends get their own counts or none" (
  line_ends: List<LineEnd>,
  is_long: Bool,
  method: Method,
) {
  opening = if is_long { long_text() } else { "" }
  saved = line_ends.map(line_end => chapter.replace("\n", line_end.text))
  Fs.files["draft"] = concat([opening, saved.join("")])

  if line_ends.has(:cr) {
    line = line_with_lone_cr(Fs.files["draft"]) else panic("the chapter has several")
    expect_fault(:lone_cr, line, read_draft(method))
  } else {
    expect_counts_of(opening + chapter.repeat(line_ends.size), read_draft(method))
  }
}

// Whole characters, and bytes at the edges of the ranges that UTF-8 gives a meaning.
table Scrap  | bytes: [u8] {
  letter     | "a"
  newline    | "\n"
  accented   | "é"
  replaced   | "\u{fffd}"
  highest    | "\u{10ffff}"
  low_end    | [0x80]
  high_end   | [0xbf]
  overlong   | [0xc1]
  first_of_2 | [0xc2]
  first_of_3 | [0xe0]
  surrogate  | [0xed]
  first_of_4 | [0xf4]
  too_high   | [0xf5]
}

// The middle begins just before the end of the sample, of a part, or of the buffer.
fn draft_with(middle: [u8], place: u8, is_at_end: Bool) -> List<u8> {
  boundary = [encoding.sample_size, 3 * small_parts.part, buffer_size][place % 3]
  front = "It rained.\n".repeat(boundary / 11 + 1).first_bytes(boundary - place / 3 % 8)
  concat([front, middle, if is_at_end { "" } else { long_text() }])
}

test "a manuscript gets its counts just if all of it is UTF-8" (
  scraps: List<Scrap>,
  place: u8,
  is_at_end: Bool,
  method: Method,
) {
  text = draft_with(scraps.flat_map(scrap => copy scrap.bytes), place, is_at_end)
  Fs.files["draft"] = copy text
  verdict = read_draft(method)
  if text.find_invalid_utf8() is some(at) {
    expect_fault(:not_utf8, 1 + text[..at].count(byte => byte == '\n'), verdict)
  } else {
    expect_counts_of(text, verdict)
  }
}

// In any other line, all that follows a CR is more of them.
fn line_with_lone_cr(text: [u8]) -> Int? {
  lines = text.split('\n').list()
  1 + try lines.find_where(line => line[line.find_or_end('\r')..].any(byte => byte != '\r'))
}

test "a manuscript gets its counts just if no line of it ends with CR alone" (
  lines: List<(Line, LineEnd)>,
  place: u8,
  is_at_end: Bool,
  method: Method,
) {
  page = lines.map(((line, line_end)) => "{line.text}{line_end.text}").join("")
  text = draft_with(page, place, is_at_end)
  Fs.files["draft"] = copy text
  verdict = read_draft(method)
  if line_with_lone_cr(text) is some(line) {
    expect_fault(:lone_cr, line, verdict)
  } else {
    expect_counts_of(text, verdict)
  }
}

test "a file that's read halfway through a save is refused for that, and not for a cut character" {
  method = each(Method.all)
  at_start = open_draft(concat([each("", long_text()), [u8(0xe2)]])).stat()
  _ = tasks.sleep(1s)
  io.open_to_write("draft").write_at(0, "#")
  Disk.stat_file.answer_next(:ok(at_start))
  expect read_draft(method) fails io.Error { reason: :changed, .. }
}

test "the first fault is reported in whatever order the cores finish" {
  text = concat(["\n".repeat(2 * batch.size - 1), "\rA\n", [u8(0x97)]])
  file = open_draft(concat([text[..batch.size + 9], [u8(0x97)], text[batch.size + 10..]]))
  cuts = Cuts { size: text.size, sharing: Sharing { part: batch.size, lead_in: batch.size } }
  simulate(only: [], () => {
    expect_fault(:not_utf8, batch.size + 10, count_parts(file, cuts, 3).finish("draft"))
  })
}
