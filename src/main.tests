// Helpers that run the real main on a simulated machine. The tests are in tests/, in a file for
// each subject.
import server/scenarios { CommandResult }

pub const storm = "# The Storm\nIt rained. We left.\n\n“Why?” she asked.\n\n# Après\nVoilà.\n"

pub const storm_table = """
  Words  Sentences  Paragraphs  Length                     Chapter
      7          3           2  ████████████████  swollen  The Storm
      1          1           1  ███               thin     Après
      8          4           3                             Total (median chapter: 4)

  """

const caution = """
  Sentence counts are estimates. A sentence ends at . ! ? or … unless a small
  letter from a to z comes next, so abbreviations such as "Mr. Darcy" can fool
  the count.

  """

pub fn with_tool(scene: fn()) {
  files: List<(Str, [u8])> = [("storm.md", storm), ("note.txt", "No headings"), ("empty.md", "")]
  scenarios.run(main, autostart: false, files: files, scene)
}

// --plain has to give the same answer to every command line, so the tests try each both ways.
pub fn with_and_without_plain(arguments: Str) -> [Text; 2] { [arguments, "--plain {arguments}"] }

pub fn run(arguments: Str, input: [u8] = "") -> CommandResult {
  [fast, plain] = with_and_without_plain(arguments)
  ran = scenarios.run_command(fast, input: input)
  expect scenarios.run_command(plain, input: input) == ran
  ran
}

// The command prints these tables, and then the warning.
pub fn expect_report(arguments: Str, tables: Str, input: Str = "") {
  expect run(arguments, input) == CommandResult { stdout: "{tables}\n{caution}" }
}

// Each row of each table, without its bar and with one space between its cells, as in "2 1 1 One".
pub fn rows(arguments: Str, input: Str = "") -> List<Text> {
  var found = List<Text>(), is_in_table = false
  for line in run(arguments, input).stdout.lines() {
    row = line.replace("█", "").words().list().join(" ")
    if row.is_empty() { is_in_table = false }
    if is_in_table { found.push(row) }
    if row.starts_with("Words Sentences Paragraphs") { is_in_table = true }
  }

  found
}

// The words, sentences and paragraphs in each of those rows but the totals, and in the last total.
pub fn figures(arguments: Str) -> (List<List<Int>>, List<Int>) {
  var found = List<List<Int>>(), total = List<Int>()
  for row in rows(arguments) {
    numbers = row.replace(",", "").words().list()[..3].filter_map(cell => cell.to_int())
    if row.contains("Total") { total = numbers } else { found.push(numbers) }
  }

  (found, total)
}

// The command prints no counts, and only this message.
pub fn expect_refusal(arguments: Str, message: Str, input: [u8] = "") {
  expect run(arguments, input) == CommandResult { exit_code: 2, stderr: "chapters: {message}\n" }
}

// The manuscript is refused in the same words by itself, after a sound one and from a pipe.
pub fn expect_refusal_of(contents: [u8], message_about: fn(Str) -> Text) {
  scenarios.write_file("book.txt", contents)
  expect_refusal("book.txt", message_about("book.txt"))
  expect_refusal("storm.md book.txt", message_about("book.txt"))
  expect_refusal("", message_about("standard input"), input: contents)
}

pub fn repeat(name: Str, earliest: Str) -> Text { "\"{name}\" is the same file as \"{earliest}\"." }

pub fn missing(name: Str) -> Text { "\"{name}\": no such file or folder" }

pub fn not_text(name: Str, format: Str) -> Text {
  "\"{name}\" is {format}. Save it as plain text, in UTF-8."
}

pub fn not_utf8(name: Str, line: Int) -> Text {
  "\"{name}\" isn't UTF-8 in line {line}. Save it as plain text, in UTF-8."
}

pub fn lone_cr(name: Str, line: Int) -> Text {
  "\"{name}\" has a CR alone in line {line}. Save it with LF or CR LF."
}

pub fn zero_byte(name: Str, line: Int) -> Text {
  "\"{name}\" has a zero byte in line {line}. It may be damaged."
}

pub fn unknown_title(title: Str) -> Text { "no heading is titled \"{title}\"." }
