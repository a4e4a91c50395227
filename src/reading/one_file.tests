import system { FakeDisk }
import tasks
import ../refusals { NotText }
import ./helpers {
  chapter, expect_counts_of, expect_fault, long_text, open_draft, read_with, small_parts,
}

with Fs, Disk, FileInfo, FileControl = FakeDisk.new()

test "a file that's longer than the buffer counts the same with a byte-order mark" {
  contents = concat([each("", "\u{feff}"), long_text()])
  expect_counts_of(long_text(), read_with(open_draft(contents), Sharing {}))
  expect_counts_of(long_text(), read_with(open_draft(contents), small_parts))
}

test "a long file is left for all the cores" {
  expect look_at(open_draft(long_text()), false, small_parts).way is :on_all_cores(_)
}

test "a long file is refused if it isn't text" {
  expect look_at(open_draft(concat(["%PDF-", long_text()])), false, small_parts) fails NotText {
    format: :pdf,
    ..,
  }
}

test "a file is judged by its sample, however much more has been read" {
  method = each(Method.all)
  Fs.files["draft"] = concat([" ".repeat(encoding.sample_size - 1), "\u{0}", long_text()])
  expect read_draft(method) fails NotText { format: :binary, .. }

  text = concat([" ".repeat(encoding.sample_size), "\u{0}", each(copy chapter, long_text())])
  Fs.files["draft"] = copy text
  expect_fault(:zero_byte, 1, read_draft(method))
}

type Method = plain | one_core | all_cores

fn read_draft(method: Method) -> Verdict {
  file = io.open("draft")
  match method {
    :plain => read_alone(file, is_plain: true)
    :one_core => read_with(file, Sharing {})
    :all_cores => read_with(file, small_parts)
  }
}

test "a file that grows or is saved over while it's read is refused" {
  text = each(copy chapter, long_text())
  method = each(Method.all)
  Fs.files["draft"] = copy text.bytes
  expect_counts_of(text, read_draft(method))

  // The editor writes just after the first look at the file.
  at_start = io.open("draft").stat()
  _ = tasks.sleep(1s)
  io.open_to_write("draft").write_at(each(text.size, 0), "# Epilogue\n")
  Disk.stat_file.answer_next(:ok(at_start))
  expect read_draft(method) fails io.Error { reason: :changed, .. }
}

test "there's a verdict only if every read succeeded" {
  method = each(Method.all)
  Fs.files["draft"] = long_text().into_bytes()

  // One core makes only three reads of this file, so it never meets the last two faults.
  Fs.failing_calls = [each(1..=5)]
  verdict: Verdict? = read_draft(method) catch io.Error { .. } { none }
  if Disk.read_at_yielding.calls.any(call => call.result is some(:failed(_))) {
    expect verdict is none
  } else {
    expect method is :one_core and Disk.stat_file.calls.all(call => call.result is some(:ok(_)))
    expect_counts_of(long_text(), verdict)
  }
}

table Line | text: Str {
  heading  | "# The Storm"
  prose    | "It rained—we left. “Why?” she asked."
  russian  | "Шёл дождь."
  blank    | ""
}

table LineEnd     | text: Str {
  lf              | "\n"
  cr_lf           | "\r\n"
  converted_twice | "\r\r\n"
  cr              | "\r"
}

table Encoding | unit_size: Int | is_big_endian: Bool {
  utf8         | 1              | false
  utf16_little | 2              | false
  utf16_big    | 2              | true
  utf32_little | 4              | false
  utf32_big    | 4              | true
}

// In UTF-16, each character has to be below U+10000.
fn encoded(text: Str, saved_as: Encoding) -> List<u8> {
  if saved_as is :utf8 { return copy text.bytes }
  text.char_list().flat_map(char => {
    unit = copy u32(Int(char)).be_bytes()[4 - saved_as.unit_size..]
    if saved_as.is_big_endian { unit } else { unit.reversed() }
  })
}

test "however a manuscript was saved, it gets its own counts or none" (
  lines: List<Line>,
  saved_as: Encoding,
  has_mark: Bool,
  line_end: LineEnd,
  is_long: Bool,
  method: Method,
) {
  page = lines.first_items(20).map(line => "{line.text}\n").join("") + "The end.\n"
  saved_page = encoded(page.replace("\n", line_end.text), saved_as)
  copies = if is_long { buffer_size / saved_page.size + 1 } else { 1 }
  mark = encoded(if has_mark { "\u{feff}" } else { "" }, saved_as)
  Fs.files["draft"] = mark + saved_page.repeat(copies)

  text = page.repeat(copies)
  if saved_as is not :utf8 {
    expect read_draft(method) fails NotText { .. }
  } else if line_end is :cr and text != "The end.\n" {
    expect_fault(:lone_cr, 1, read_draft(method))
  } else {
    expect_counts_of(text, read_draft(method))
  }
}

test "chapters that were saved with different line ends get their own counts or none" (
  line_ends: List<LineEnd>,
  is_long: Bool,
  method: Method,
) {
  opening = if is_long { long_text() } else { "" }
  saved = line_ends.map(line_end => chapter.replace("\n", line_end.text))
  Fs.files["draft"] = concat([opening, saved.join("")])

  if line_ends.has(:cr) {
    line = line_with_lone_cr(Fs.files["draft"]) else panic("the chapter has several")
    expect_fault(:lone_cr, line, read_draft(method))
  } else {
    expect_counts_of(opening + chapter.repeat(line_ends.size), read_draft(method))
  }
}

// Whole characters, and bytes at the edges of the ranges that UTF-8 gives a meaning.
table Scrap  | bytes: [u8] {
  letter     | "a"
  newline    | "\n"
  accented   | "é"
  replaced   | "\u{fffd}"
  highest    | "\u{10ffff}"
  low_end    | [0x80]
  high_end   | [0xbf]
  overlong   | [0xc1]
  first_of_2 | [0xc2]
  first_of_3 | [0xe0]
  surrogate  | [0xed]
  first_of_4 | [0xf4]
  too_high   | [0xf5]
}

// The middle begins just before the end of the sample, of a part, or of the buffer.
fn draft_with(middle: [u8], place: u8, is_at_end: Bool) -> List<u8> {
  boundary = [encoding.sample_size, 3 * small_parts.part, buffer_size][place % 3]
  front = "It rained.\n".repeat(boundary / 11 + 1).first_bytes(boundary - place / 3 % 8)
  concat([front, middle, if is_at_end { "" } else { long_text() }])
}

test "a manuscript gets its counts just if all of it is UTF-8" (
  scraps: List<Scrap>,
  place: u8,
  is_at_end: Bool,
  method: Method,
) {
  text = draft_with(scraps.flat_map(scrap => copy scrap.bytes), place, is_at_end)
  Fs.files["draft"] = copy text
  verdict = read_draft(method)
  if text.find_invalid_utf8() is some(at) {
    expect_fault(:not_utf8, 1 + text[..at].count(byte => byte == '\n'), verdict)
  } else {
    expect_counts_of(text, verdict)
  }
}

// In any other line, all that follows a CR is more of them.
fn line_with_lone_cr(text: [u8]) -> Int? {
  lines = text.split('\n').list()
  1 + try lines.find_where(line => line[line.find_or_end('\r')..].any(byte => byte != '\r'))
}

test "a manuscript gets its counts just if no line of it ends with CR alone" (
  lines: List<(Line, LineEnd)>,
  place: u8,
  is_at_end: Bool,
  method: Method,
) {
  page = lines.map(((line, line_end)) => "{line.text}{line_end.text}").join("")
  text = draft_with(page, place, is_at_end)
  Fs.files["draft"] = copy text
  verdict = read_draft(method)
  if line_with_lone_cr(text) is some(line) {
    expect_fault(:lone_cr, line, verdict)
  } else {
    expect_counts_of(text, verdict)
  }
}

test "a file that's read halfway through a save is refused for that, and not for a cut character" {
  method = each(Method.all)
  at_start = open_draft(concat([each("", long_text()), [u8(0xe2)]])).stat()
  _ = tasks.sleep(1s)
  io.open_to_write("draft").write_at(0, "#")
  Disk.stat_file.answer_next(:ok(at_start))
  expect read_draft(method) fails io.Error { reason: :changed, .. }
}
