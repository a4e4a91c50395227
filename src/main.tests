// These tests run the real main on a simulated machine.
import file_details
import io
import tasks
import server/scenarios { CommandResult }

const storm = "# The Storm\nIt rained. We left.\n\n“Why?” she asked.\n\n# Après\nVoilà.\n"

const storm_table = """
  Words  Sentences  Paragraphs  Length                     Chapter
      7          3           2  ████████████████  swollen  The Storm
      1          1           1  ███               thin     Après
      8          4           3                             Total (median chapter: 4)

  """

const caution = """
  Sentence counts are estimates. A sentence ends at . ! ? or … unless a small
  letter from a to z comes next, so abbreviations such as "Mr. Darcy" can fool
  the count.

  """

fn with_tool(scene: fn()) {
  files: List<(Str, [u8])> = [("storm.md", storm), ("note.txt", "No headings"), ("empty.md", "")]
  scenarios.run(main, autostart: false, files: files, scene)
}

// --plain has to give the same answer to every command line, so the tests try each both ways.
fn with_and_without_plain(arguments: Str) -> [Text; 2] { [arguments, "--plain {arguments}"] }

fn run(arguments: Str, input: [u8] = "") -> CommandResult {
  [fast, plain] = with_and_without_plain(arguments)
  ran = scenarios.run_command(fast, input: input)
  expect scenarios.run_command(plain, input: input) == ran
  ran
}

// The command prints these tables, and then the warning.
fn expect_report(arguments: Str, tables: Str, input: Str = "") {
  expect run(arguments, input) == CommandResult { stdout: "{tables}\n{caution}" }
}

// Each row of each table, without its bar and with one space between its cells, as in "2 1 1 One".
fn rows(arguments: Str, input: Str = "") -> List<Text> {
  var found = List<Text>(), is_in_table = false
  for line in run(arguments, input).stdout.lines() {
    row = line.replace("█", "").words().list().join(" ")
    if row.is_empty() { is_in_table = false }
    if is_in_table { found.push(row) }
    if row.starts_with("Words Sentences Paragraphs") { is_in_table = true }
  }

  found
}

// The words, sentences and paragraphs in each of those rows but the totals, and in the last total.
fn figures(arguments: Str) -> (List<List<Int>>, List<Int>) {
  var found = List<List<Int>>(), total = List<Int>()
  for row in rows(arguments) {
    numbers = row.replace(",", "").words().list()[..3].filter_map(cell => cell.to_int())
    if row.contains("Total") { total = numbers } else { found.push(numbers) }
  }

  (found, total)
}

// The command prints no counts, and only this message.
fn expect_refusal(arguments: Str, message: Str, input: [u8] = "") {
  expect run(arguments, input) == CommandResult { exit_code: 2, stderr: "chapters: {message}\n" }
}

// The manuscript is refused in the same words by itself, after a sound one and from a pipe.
fn expect_refusal_of(contents: [u8], message_about: fn(Str) -> Text) {
  scenarios.write_file("book.txt", contents)
  expect_refusal("book.txt", message_about("book.txt"))
  expect_refusal("storm.md book.txt", message_about("book.txt"))
  expect_refusal("", message_about("standard input"), input: contents)
}

fn repeat(name: Str, earliest: Str) -> Text { "\"{name}\" is the same file as \"{earliest}\"." }

fn missing(name: Str) -> Text { "\"{name}\": no such file or folder" }

fn not_text(name: Str, format: Str) -> Text {
  "\"{name}\" is {format}. Save it as plain text, in UTF-8."
}

fn not_utf8(name: Str, line: Int) -> Text {
  "\"{name}\" isn't UTF-8 in line {line}. Save it as plain text, in UTF-8."
}

fn lone_cr(name: Str, line: Int) -> Text {
  "\"{name}\" has a CR alone in line {line}. Save it with LF or CR LF."
}

fn zero_byte(name: Str, line: Int) -> Text {
  "\"{name}\" has a zero byte in line {line}. It may be damaged."
}

fn unknown_title(title: Str) -> Text { "no heading is titled \"{title}\"." }

test "it reports on a file or standard input, and warns of abbreviations" with scenarios {
  with_tool(() => {
    expect_report("storm.md", storm_table)
    expect_report("", storm_table, input: storm)
  })
}

test "several manuscripts get a table each, and a total" with scenarios {
  rest = """
    note.txt
    Words  Sentences  Paragraphs  Length              Chapter
        2          1           1  ████████████████    (no heading)
        2          1           1                      Total

    empty.md
    Words  Sentences  Paragraphs  Length    Chapter
        0          0           0            Total

    Words  Sentences  Paragraphs
       10          5           4  Total of 3 manuscripts

    """

  with_tool(() => expect_report("storm.md note.txt empty.md", "storm.md\n{storm_table}\n{rest}"))
}

test "no counts are shown if a manuscript can't be read" with scenarios {
  with_tool(() => expect_refusal("storm.md x", missing("x")))
}

test "a byte-order mark doesn't hide the first heading" with scenarios {
  with_tool(() => expect_report("", storm_table, input: "\u{feff}{storm}"))
}

test "files that each begin with a byte-order mark keep their chapters when joined" with scenarios {
  joined = "\u{feff}{storm.replace("\n#", "\n\u{feff}#")}"
  with_tool(() => expect_report("", storm_table, input: joined))
}

table Signature | bytes: [u8]              | description: Str {
  docx          | "PK\u{3}\u{4}"           | "a .docx, .odt or other zip file"
  doc           | [0xd0, 0xcf, 0x11, 0xe0] | "a .doc file"
  rtf           | `{\rtf1`                 | "rich text"
  pdf           | "%PDF-1.7"               | "a PDF"
  little_endian | [0xff, 0xfe, 0x23, 0]    | "UTF-16"
  big_endian    | [0xfe, 0xff, 0, 0x23]    | "UTF-16"
}

test "a word processor's file is refused, and not miscounted" with scenarios {
  signature = each(Signature.all)
  with_tool(() => expect_refusal_of(signature.bytes, name => not_text(name, signature.description)))
}

test "UTF-16 is refused even if it has no byte-order mark" with scenarios {
  draft = "# One\nIt rained.\n".bytes.flat_map(byte => [byte, 0])
  with_tool(() => expect_refusal_of(draft, name => not_text(name, "UTF-16 or a binary file")))
}

test "a word processor's XML is refused" with scenarios {
  draft = `<?xml version="1.0"?><office:document><text:p>It rained.`
  with_tool(() => expect_refusal_of(draft, name => not_text(name, "a .fodt or other XML file")))
}

test "a manuscript whose lines end with CR alone isn't shown as empty" with scenarios {
  with_tool(() => expect_refusal_of(storm.replace("\n", "\r"), name => lone_cr(name, 1)))
}

test "a later chapter whose lines end with CR alone isn't shown as empty" with scenarios {
  with_tool(() => expect_refusal_of(storm + storm.replace("\n", "\r"), name => lone_cr(name, 8)))
}

test "the warning says which small letters carry a sentence on" with scenarios {
  with_tool(() => {
    lines = run("", input: "« Pourquoi ? » écrivit-elle.").stdout.lines()
    expect lines[1].words().list()[..3] == ["2", "2", "1"]
    expect lines.join(" ").contains("unless a small letter from a to z comes next")
  })
}

test "an ellipsis doesn't join two words" with scenarios {
  with_tool(() => {
    expect rows("", input: "# One\nWait...what? I…I don’t know.\n")
      == ["6 3 1 One", "6 3 1 Total (median chapter: 6)"]
  })
}

test "an ellipsis separates words in prose, and a title keeps its own" with scenarios {
  prose = "It was 3.14 a.m. in the U.S.A.\n...\n…and so..on\n\n# Two\n“No…”she said. Not.yet\n"
  with_tool(() => {
    expect rows("", input: "# Well…then...\n{prose}")
      == ["10 2 2 Well…then...", "4 2 1 Two", "14 4 3 Total (median chapter: 7)"]
  })
}

test "an ellipsis may straddle two blocks" with scenarios {
  with_tool(() => {
    expect rows("", input: "# Edge\n{"a".repeat(56)}..b {"c".repeat(59)}…D\n")
      == ["4 2 1 Edge", "4 2 1 Total (median chapter: 4)"]
  })
}

test "Windows-1252 is refused, and doesn't lose words" with scenarios {
  dash: [u8; 1] = [0x97]
  draft = concat(["# One\nShe ran", dash, "fast", dash, "home.\n"])
  with_tool(() => expect_refusal_of(draft, name => not_utf8(name, 2)))
}

test "a chapter after a lone CR doesn't vanish" with scenarios {
  draft = "# One\nIt rained.\r\r# Two\r\rIt snowed all day.\r"
  with_tool(() => expect_refusal_of(draft, name => lone_cr(name, 2)))
}

test "a lone CR among CR LFs is refused, in a line whose number has no commas" with scenarios {
  draft = "# Two\r\n\r\nIt snowed.\r\nWe left.\rThey stayed.\r\n"
  with_tool(() => {
    expect_refusal_of(draft, name => lone_cr(name, 4))
    expect_refusal_of("{"\n".repeat(12_344)}\r ", name => lone_cr(name, 12345))
  })
}

test "a CR may come before another, an LF or the end" with scenarios {
  text = "# One\r\nIt rained.\r\n\r\n# Two\r\r\nIt snowed\r\r\nall day.\r\r\n\r\r\nWe left.\r"
  with_tool(() => {
    expect rows("", input: text)
      == ["2 1 1 thin One", "6 2 2 swollen Two", "8 3 3 Total (median chapter: 4)"]
  })
}

test "the fault that begins first is reported, unless the file isn't plain text" with scenarios {
  cut: [u8; 2] = [0xe2, 0x80]
  with_tool(() => {
    expect_refusal_of(concat(["a\n\r", cut]), name => lone_cr(name, 2))
    expect_refusal_of(concat(["a\n", cut, "\rb"]), name => not_utf8(name, 2))
    binary = concat(["a\rb", cut, "\n\u{0}"])
    expect_refusal_of(binary, name => not_text(name, "UTF-16 or a binary file"))
  })
}

test "a manuscript whose second half is zero bytes gets no counts" with scenarios {
  half = "# One\n{"It rained. ".repeat(1800)}"
  with_tool(() => expect_refusal_of(half + "\u{0}".repeat(half.size), name => zero_byte(name, 2)))
}

test "a zero byte is a fault even in what's skipped" with scenarios {
  text =
    "# One\n{"It rained all day.\n".repeat(440)}# Notes\nFix th{"\u{0}".repeat(24)}\nand\rthis.\n"
  with_tool(() => {
    scenarios.write_file("book.md", text)
    expect_refusal("--skip Notes book.md", zero_byte("book.md", 443))
  })
}

test "a zero byte is reported only if no other fault begins before it" with scenarios {
  front = "{" ".repeat(8 << 10)}\n"
  cut: [u8; 2] = [0xe2, 0x80]
  with_tool(() => {
    expect_refusal_of(concat([front, "\u{0}\r", cut]), name => zero_byte(name, 2))
    expect_refusal_of(concat([front, "\r\u{0}"]), name => lone_cr(name, 2))
    expect_refusal_of(concat([front, cut, "\u{0}"]), name => not_utf8(name, 2))
  })
}

test "of several manuscripts with faults, the first is named" with scenarios {
  with_tool(() => {
    scenarios.write_file("long.md", "{storm.repeat(2000)}a\rb")
    scenarios.write_file("short.md", "a\rb")
    expect_refusal("storm.md long.md short.md", lone_cr("long.md", 14_001))
  })
}

test "the first file that can't be read as text is named, ahead of any fault" with scenarios {
  with_tool(() => {
    scenarios.write_file("bad.md", "It\rrained.\n")
    scenarios.write_file("good.md", "# One\nIt rained.\n")
    scenarios.write_file("draft.pdf", "%PDF-1.4\n")
    expect_refusal("bad.md good.md draft.pdf missing.md", not_text("draft.pdf", "a PDF"))
  })
}

// Of the files with the highest rank, the first is named.
table Kind | rank: Int {
  sound    | 0
  lone_cr  | 1
  zeroed   | 1
  pdf      | 2
  missing  | 2
  folder   | 2
}

fn Kind.refusal(self, path: Str) -> Text {
  match self {
    :sound => panic("it isn't refused")
    :lone_cr => lone_cr(path, 1)
    :zeroed => zero_byte(path, 1)
    :pdf => not_text(path, "a PDF")
    :missing => missing(path)
    :folder => "\"{path}\": it's a folder"
  }
}

fn Kind.write(self, path: Str) {
  match self {
    :sound => scenarios.write_file(path, storm)
    :lone_cr => scenarios.write_file(path, "a\rb")
    :zeroed => scenarios.write_file(path, "{" ".repeat(8 << 10)}\u{0}")
    :pdf => scenarios.write_file(path, "%PDF-1.4\n")
    :missing => {}
    :folder => scenarios.write_file("{path}/inside.md", storm)
  }
}

test "the same files get the same refusal, in whatever order the cores finish" (drawn: List<Kind>)
    with scenarios {
  kinds = drawn.first_items(6)
  worst = kinds.map(kind => kind.rank).max() else return
  if worst == 0 { return }
  named = kinds.find_where(kind => kind.rank == worst) else panic("one has that rank")
  files = List.filled_by(kinds.size, i => "{i}.md").join(" ")
  with_tool(() => {
    for i, kind in kinds { kind.write("{i}.md") }
    simulate(only: [], () => expect_refusal(files, kinds[named].refusal("{named}.md")))
  })
}

// The cores leave a file of over 8 MB until they've been through the others.
test "a file that keeps changing is named ahead of a later one, however long it is" with scenarios {
  size = each(100, 9 << 20)
  with_tool(() => {
    scenarios.write_file("book.md", " ".repeat(size))
    for arguments in with_and_without_plain("storm.md book.md missing.md") {
      command = scenarios.start_command(arguments)
      while command.exit_code() is none {
        io.open_to_write("book.md").add("\n")
        _ = tasks.sleep(1ms)
      }

      expect (command.exit_code(), command.stdout()) == (2, "")
      expect command.stderr() == "chapters: \"book.md\": it has changed since it was read\n"
    }
  })
}

test "a file that's named twice is refused, ahead of any other refusal" with scenarios {
  options = "{each("", "--book")} {each("", "bad.md", "missing.md")}"
  with_tool(() => {
    scenarios.write_file("bad.md", "It\rrained.\n")
    scenarios.write_file("01.md", "# One\nIt rained.\n")
    scenarios.write_file("02.md", "# Two\nWe left.\n")
    expect_refusal("{options} 01.md 02.md ./01.md 02.md", repeat("./01.md", "01.md"))
  })
}

// Names with the same number lead to one file. The files all have the same text.
table Alias  | path: Str         | file: Int {
  first      | "1.md"            | 1
  dotted     | "./1.md"          | 1
  hard_link  | "hard.md"         | 1
  second     | "2.md"            | 2
  soft_link  | "soft.md"         | 2
  third      | "old/1.md"        | 3
  roundabout | "old/../old/1.md" | 3
}

test "however files are named, each is counted once, or the first repeat is refused" (
  drawn: List<Alias>,
  is_book: Bool,
) with scenarios {
  names = drawn.first_items(4)
  if names.is_empty() { return }
  arguments = "{if is_book { "--book" } else { "" }} {names.map(name => name.path).join(" ")}"
  with_tool(() => {
    for path in ["1.md", "2.md", "old/1.md"] { scenarios.write_file(path, "Go.") }
    file_details.make_hard_link("1.md", "hard.md")
    file_details.make_symlink("2.md", "soft.md")

    for at, name in names {
      earliest = names[..at].first_where(other => other.file == name.file) else continue
      return expect_refusal(arguments, repeat(name.path, earliest.path))
    }

    expect figures(arguments).1 == [names.size, names.size, names.size]
  })
}

test "a file isn't counted twice, whichever call to the disk fails" with scenarios {
  failing = each(0..8)
  with_tool(() => {
    scenarios.main_host().edit_disk(disk => { disk.failing_calls = [failing] })
    ran = scenarios.run_command("storm.md ./storm.md")
    expect ran.exit_code == 2 and ran.stdout == ""
  })
}

test "a missing file that's named twice is refused for being missing" with scenarios {
  with_tool(() => {
    scenarios.write_file("good.md", "# One\nIt rained.\n")
    expect_refusal("{each("", "good.md")} x.md x.md", missing("x.md"))
  })
}

test "both names of a file that's named twice are escaped" with scenarios {
  (typed, shown) = ("é \"a\\b\u{1b}\u{202e}", `é \x22a\x5cb\x1b\xe2\x80\xae`)
  with_tool(() => {
    scenarios.write_file(typed, "Go.")
    expect_refusal("'{typed}' './{typed}'", repeat("./{shown}", shown))
  })
}

test "the characters at the edges of UTF-8 are counted" with scenarios {
  text = "\u{feff}# Après\nnaïve \u{800} \u{d7ff} \u{fffd} 😀 \u{10ffff}\n"
  with_tool(() => {
    expect rows("", input: text) == ["6 1 1 Après", "6 1 1 Total (median chapter: 6)"]
  })
}

test "a bare Chapter 1, an indent and a rare dash divide nothing" with scenarios {
  text = "# A long title here\nChapter 1\n\n« Pourquoi ? » écrivit-elle.\n\tHe ran―fast.\n"
  with_tool(() => {
    expect rows("", input: text) == ["6 4 2 A long title here", "6 4 2 Total (median chapter: 6)"]
  })
}

test "scenes with no row above them make one, and any number of #s is a scene" with scenarios {
  opening = "## Blank\n\n## Early\nIt rained.\n### Later\nWe left.\n"
  text = "{opening}\u{feff}# One\r\nShe ran home.\r\n####### Deep\r\nHe did not.\r\n#hashtag\r\n"
  expected = """
    Words  Sentences  Paragraphs  Length              Chapter
        4          2           2  ██████████          (no heading)
        7          2           2  ████████████████    One
       11          4           4                      Total (median chapter: 7)

    """

  with_tool(() => expect_report("{each("", "--book ")}--level 1", expected, input: text))
}

test "scenes with no words and no row above them make none" with scenarios {
  with_tool(() => {
    expect rows("--level 6", input: "####### Blank\n* * *\n###### One\nGo.")
      == ["1 1 1 One", "1 1 1 Total (median chapter: 1)"]
  })
}

test "a level that isn't from 1 to 6 is refused" with scenarios {
  with_tool(() => {
    ran = run("storm.md --level {each("0", "7", "-1", "2.0", "two", "257", "")}")
    expect ran.exit_code == 2 and ran.stdout == "" and ran.stderr.contains("--level")
  })
}

test "--level gives scenes no row, and a part its figures" with scenarios {
  text = """
    # The Harbor

    ## The Letter
    ### Dawn
    It came at dawn
    ### Noon
    and she burned it.

    ## The Crossing
    ### Aboard
    The ferry left late. Nobody spoke.

    # # #

    Rain fell all night.
    #### Below
    She slept among the ropes.

    ## Morning
    They landed.

    """

  expected = """
    Words  Sentences  Paragraphs  Length                     Chapter
        0          0           0                    part     The Harbor (3 chapters, 25 words)
        8          2           2  █████████                  The Letter
       15          4           3  ████████████████  swollen  The Crossing
        2          1           1  ███               thin     Morning
       25          7           6                             Total (median chapter: 8)

    """

  with_tool(() => {
    scenarios.write_file("book.md", text)
    expect_report("--level 2 book.md", expected)
  })
}

test "parts nest, and each has only its own prose in its row" with scenarios {
  text = """
    Draft two.
    # The Harbor
    ## Prologue
    Listen.
    ## Part One
    All ships come home.
    #### A note
    Some sink.
    ### One
    It rained all day.
    ### Two
    ## Part Two
    ### Three
    We left at dawn. They stayed.
    # Notes
    Check the tides before the next draft goes out to anyone.

    """

  expected = """
    Words  Sentences  Paragraphs  Length                   Chapter
        2          1           1  ███                      (no heading)
        0          0           0                    part   The Harbor (3 chapters, 17 words)
        1          1           1  ██                part   Prologue (0 chapters, 1 word)
        6          2           2  █████████         part   Part One (2 chapters, 10 words)
        4          1           1  ██████                   One
        0          0           0                    empty  Two
        0          0           0                    part   Part Two (1 chapter, 6 words)
        6          2           1  █████████                Three
       11          1           1  ████████████████  part   Notes (0 chapters, 11 words)
       30          8           7                           Total (median chapter: 5)

    """

  with_tool(() => {
    scenarios.write_file("book.md", text)
    expect_report("--level 3 book.md", expected)
  })
}

test "with --level, several manuscripts still get a table each" with scenarios {
  expected = """
    a.md
    Words  Sentences  Paragraphs  Length                  Chapter
        0          0           0                    part  First (1 chapter, 4 words)
        4          2           2  ████████████████        One
        4          2           2                          Total (median chapter: 4)

    b.md
    Words  Sentences  Paragraphs  Length                  Chapter
        2          1           1  ███████████             (no heading)
        3          1           1  ████████████████  part  Second (0 chapters, 3 words)
        5          2           2                          Total

    Words  Sentences  Paragraphs
        9          4           4  Total of 2 manuscripts

    """

  with_tool(() => {
    scenarios.write_file("a.md", "# First\n## One\nIt rained.\n### Later\nWe left.\n")
    scenarios.write_file("b.md", "### Dawn\nThey stayed.\n# Second\nNo chapters yet.\n")
    expect_report("--level 2 a.md b.md", expected)
  })
}

test "--book gives one table, in the order that the files were named" with scenarios {
  expected = """
    Words  Sentences  Paragraphs  Length                     Chapter
        4          1           1  ██████████                 One
        7          1           1  ████████████████  swollen  Two
        1          1           1  ███               thin     Three
        4          1           1  ██████████                 Four
       16          4           4                             Total (median chapter: 4)

    """

  with_tool(() => {
    scenarios.write_file("a.md", "# Two\nWe left at dawn and they stayed")
    scenarios.write_file("b.md", "# One\nIt rained all day")
    scenarios.write_file("c.md", "# Three\nGo.\n## Four\nShe never came back.\n")
    expect_report("--book b.md a.md c.md", expected)
  })
}

test "in a book, a file with no heading is a chapter, and an opening isn't" with scenarios {
  expected = """
    Words  Sentences  Paragraphs  Length                   Chapter
        4          1           1  ████████                 ch/01.txt
        4          2           2  ████████                 ch/02.txt
        9          1           1  ████████████████         (no heading in ch/03.md)
        3          1           1  ██████                   Three
        0          0           0                    empty  ch/04.txt
       20          5           5                           Total (median chapter: 4)

    """

  with_tool(() => {
    scenarios.write_file("ch/01.txt", "It rained all da")
    scenarios.write_file("ch/02.txt", "y long.\n\n# # #\n\nWe left.\n")
    scenarios.write_file(
      "ch/03.md",
      "Fix the dates in this one before sending it.\n# Three\nThey stayed behind.\n",
    )
    scenarios.write_file("ch/04.txt", "")
    expect_report("--book ch/01.txt ch/02.txt ch/03.md ch/04.txt", expected)
  })
}

test "parts and scenes run on from file to file" with scenarios {
  expected = """
    Words  Sentences  Paragraphs  Length                     Chapter
        0          0           0                    part     Part One (3 chapters, 16 words)
        5          2           2  █                          Storm
        3          1           1  █                          3.txt
        4          2           2  █                          (no heading in 4.md)
        4          1           1  █                          Calm
        0          0           0                    part     Part Two (1 chapter, 1,200 words)
    1,200        400           1  ████████████████  swollen  Home
    1,216        406           7                             Total (median chapter: 4)

    """

  with_tool(() => {
    scenarios.write_file("1.md", "# Part One\n## Storm\n### Dusk\nIt rained")
    scenarios.write_file("2.md", "### Night\nall night long.\n")
    scenarios.write_file("3.txt", "The wind dropped.\n")
    scenarios.write_file("4.md", "To do.\n### Maybe\nCut this.\n## Calm\nWe left at dawn.\n")
    scenarios.write_file("5.md", "# Part Two\n## Home\n{"We rowed on. ".repeat(400)}\n")
    expect_report("--level 2 --book 1.md 2.md 3.txt 4.md 5.md", expected)
  })
}

test "a single file is a book too, and standard input isn't changed" with scenarios {
  level = each("", "--level 1", "--level 6")
  with_tool(() => {
    expect rows("--book note.txt {level}") == ["2 1 1 note.txt", "2 1 1 Total (median chapter: 2)"]
    expect rows("--book empty.md {level}") == ["0 0 0 empty empty.md", "0 0 0 Total"]

    input = each("", "No headings", "For Ann\n## One\nGo.")
    expect run("--book {level}", input: input) == run(level, input: input)
  })
}

test "scenes from several files make one row, if there's none above them" with scenarios {
  with_tool(() => {
    scenarios.write_file("scene.md", "## Dusk\nIt rained")
    scenarios.write_file("copy.md", "## Dusk\nIt rained")
    expect rows("--book --level 1 scene.md copy.md") == ["4 2 2 (no heading)", "4 2 2 Total"]
  })
}

test "a file's name is shown in a row as it is above a table" with scenarios {
  name = each("#", "a\u{1b}[2J.md", "é\u{202e}.md")
  with_tool(() => {
    scenarios.write_file(name, "Go.")
    shown = run("{name} note.txt").stdout.lines()[0]
    expect not shown.chars.any(char => char.is_unsafe_to_print())
    expect rows("--book {name}")[0] == "1 1 1 {shown}"

    scenarios.write_file(name, "Go.\n# One")
    expect rows("--book {name}")[0] == "1 1 1 (no heading in {shown})"
  })
}

test "each file of a book is judged by itself" with scenarios {
  with_tool(() => {
    scenarios.write_file("bad.md", "a\nb\rc")
    expect_refusal("--book storm.md bad.md note.txt", lone_cr("bad.md", 2))

    // If the files were joined, this CR would be alone.
    scenarios.write_file("sound.md", "a\r")
    expect rows("--book sound.md note.txt")
      == ["1 1 1 sound.md", "2 1 1 swollen note.txt", "3 2 2 Total (median chapter: 1)"]
  })
}

test "--skip leaves chapters out of the total, the bars and the median" with scenarios {
  text = """
    # Dedication
    For Ann.

    # The Letter
    It came at dawn. She burned it.

    # Cut, for now
    The mate told a long story about a whale.

    * * *

    Nobody believed a word of it, and he sulked.

    # The Crossing
    The ferry left late. Nobody spoke.

    Rain fell on them all night.

    # Morning
    They landed early.

    """

  expected = """
    Words  Sentences  Paragraphs  Length                     Chapter
        7          2           1  ██████████                 The Letter
       12          3           2  ████████████████  swollen  The Crossing
        3          1           1  ████              thin     Morning
       22          6           4                             Total (median chapter: 7)

    """

  with_tool(() => {
    scenarios.write_file("book.md", text)
    expect_report("--skip Dedication --skip 'Cut, for now' book.md", expected)
  })
}

test "--skip takes every chapter with just that title, and may repeat it" with scenarios {
  text = """
    Draft two.
    #   Notes \u{20}
    Check the tides.
    # notes
    She hummed three of them.
    # Notes from Home
    Mother wrote every week.
    # Notes
    Fix the ending
    """

  expected = """
    Words  Sentences  Paragraphs  Length              Chapter
        2          1           1  ███████             (no heading)
        5          1           1  ████████████████    notes
        4          1           1  █████████████       Notes from Home
       11          3           3                      Total (median chapter: 4)

    """

  with_tool(() => {
    expect_report("--skip Notes --skip Notes", expected, input: text.replace("\n", "\r\n"))
  })
}

test "a chapter that's left out has no share in its part's figures" with scenarios {
  text = """
    # Part One
    All ships come home.
    ## One
    ### Dawn
    It rained.
    ### Noon
    It rained harder.
    ## À revoir
    Move the storm to the second part.
    # Part Two
    ## À revoir
    ## Two
    We left at dawn.
    ## Three
    They stayed.

    """

  expected = """
    Words  Sentences  Paragraphs  Length                  Chapter
        4          1           1  █████████████     part  Part One (1 chapter, 9 words)
        5          2           2  ████████████████        One
        0          0           0                    part  Part Two (2 chapters, 6 words)
        4          1           1  █████████████           Two
        2          1           1  ███████           thin  Three
       15          5           5                          Total (median chapter: 4)

    """

  with_tool(() => {
    scenarios.write_file("book.md", text)
    expect_report("--level 2 --skip 'À revoir' book.md", expected)
  })
}

test "in a book, a file whose chapters are all left out doesn't become one" with scenarios {
  expected = """
    Words  Sentences  Paragraphs  Length              Chapter
        4          1           1  ███████████         01.md
        6          2           1  ████████████████    The Crossing
        2          1           1  ██████              (no heading in 03.md)
       12          4           3                      Total (median chapter: 5)

    """

  with_tool(() => {
    scenarios.write_file("00.md", "# Dedication\nFor Ann.\n")
    scenarios.write_file("01.md", "It came at dawn.\n")
    scenarios.write_file("02.md", "# The Crossing\nThe ferry left late. Nobody spoke.\n")
    scenarios.write_file("03.md", "The end.\n# Thanks\nTo all who read it first.\n")
    expect_report("--book --skip Dedication --skip Thanks 00.md 01.md 02.md 03.md", expected)
  })
}

test "a file whose chapters are all left out still gets its table" with scenarios {
  expected = """
    a.md
    Words  Sentences  Paragraphs  Length              Chapter
        4          1           1  ████████████████    One
        4          1           1                      Total (median chapter: 4)

    b.md
    Words  Sentences  Paragraphs  Length    Chapter
        0          0           0            Total

    c.md
    Words  Sentences  Paragraphs  Length              Chapter
        5          2           1  ████████████████    Two
        5          2           1                      Total (median chapter: 5)

    Words  Sentences  Paragraphs
        9          3           2  Total of 3 manuscripts

    """

  with_tool(() => {
    scenarios.write_file("a.md", "# One\nIt rained all day.\n# Notes\nMore rain?\n")
    scenarios.write_file("b.md", "# Notes\nCheck the tides.\n")
    scenarios.write_file("c.md", "# Two\nWe left. They stayed behind.\n")
    expect_report("--skip Notes a.md b.md c.md", expected)
  })
}

test "--skip takes all that's below a heading, whatever the level" with scenarios {
  text = "# One\nA b c.\n# Notes\nx y.\n## Ideas\np q r s.\n# Two\nD e f.\n"
  expected = """
    Words  Sentences  Paragraphs  Length              Chapter
        3          1           1  ████████████████    One
        3          1           1  ████████████████    Two
        6          2           2                      Total (median chapter: 3)

    """

  with_tool(() => {
    expect_report("--skip Notes {each("", "--level 1")}", expected, input: text)
    expect rows("--skip Notes --level 2", input: text).last() == "6 2 2 Total"
  })
}

test "--skip takes a part with its chapters, and a scene off its row" with scenarios {
  text = """
    # Dedication
    For Ann.
    # Part One
    ## One
    It rained.
    ### Notes
    Fix this.
    #### Later
    And this too.
    ### Noon
    It cleared up.
    ## Two
    We left at dawn.
    # Notes
    Check the tides.
    ## Ideas
    Add a whale.
    # Part Two
    ## Three
    They stayed.

    """

  expected = """
    Words  Sentences  Paragraphs  Length                  Chapter
        0          0           0                    part  Part One (2 chapters, 9 words)
        5          2           2  ████████████████        One
        4          1           1  █████████████           Two
        0          0           0                    part  Part Two (1 chapter, 2 words)
        2          1           1  ███████           thin  Three
       11          4           4                          Total (median chapter: 4)

    """

  with_tool(() => {
    scenarios.write_file("book.md", text)
    expect_report("--level 2 --skip Dedication --skip Notes book.md", expected)
  })
}

test "what's skipped ends with its file, and parts have the rows that are left" with scenarios {
  expected = """
    Words  Sentences  Paragraphs  Length                  Chapter
        0          0           0                    part  Part One (3 chapters, 15 words)
        2          1           1  ██████                  One
        6          2           2  ████████████████        (no heading)
        3          1           1  ████████                Two
        4          1           1  ███████████             Three
       15          5           5                          Total (median chapter: 3)

    """

  with_tool(() => {
    scenarios.write_file("01.md", "# Part One\n## One\nIt rained.\n## Notes\nFix this.\n")
    scenarios.write_file(
      "02.md",
      "### Dawn\nWe left at dawn.\n### Noon\nWe ate.\n## Two\nThey stayed behind.\n"
        + "# Notes\nCheck the tides.\n",
    )
    scenarios.write_file("03.md", "## Three\nIt all ended well.\n")
    expect_report("--book --level 2 --skip Notes 01.md 02.md 03.md", expected)
  })
}

test "a later file's scenes stay, and never join a row that they weren't in" with scenarios {
  book = "--book --level 1 --skip Notes"
  with_tool(() => {
    scenarios.write_file("1.md", "# One\nGo.\n# Notes\nTo do.\n## Tides\nCheck them.\n")
    scenarios.write_file("2.md", "## Dawn\nWe all left.\n## Notes\nCut it.\n")
    scenarios.write_file("3.md", "For Ann.\n## Dusk\nIt rained.\n")
    scenarios.write_file("4.md", "## Noon\nStay.\n# Notes\n")
    scenarios.write_file("5.md", "## Blank\n## Notes\nCut it.\n")
    expect rows("{book} 1.md 5.md") == ["1 1 1 One", "1 1 1 Total (median chapter: 1)"]
    expect rows("{book} 1.md 5.md 2.md 4.md")
      == ["1 1 1 One", "4 2 2 (no heading)", "5 3 3 Total (median chapter: 1)"]
    expect rows("{book} 4.md 2.md") == ["1 1 1 (no heading)", "3 1 1 (no heading)", "4 2 2 Total"]
    expect rows("{book} 1.md 3.md")
      == ["1 1 1 One", "4 2 2 (no heading in 3.md)", "5 3 3 Total (median chapter: 1)"]
  })
}

test "--skip tells levels apart, however many #s they have" with scenarios {
  hashes = "#".repeat(each(6, 7, 8, 300))
  text = "# One\nGo.\n{hashes} Notes\nTo do.\n{hashes}# Ideas\nNone.\n{hashes} Dusk\nIt rained.\n"
  with_tool(() => {
    expect rows("--level 1 --skip Notes", input: text)
      == ["3 2 2 One", "3 2 2 Total (median chapter: 3)"]
  })
}

type Depth = Int where 1 <= it <= 4
data Draft { has_opening: Bool, headings: List<(Depth, Bool)> }

// Writes three files. Each stretch of prose has twice the words of the one before, so the bits of a
// number of words say which stretches are in it.
fn write_drafts(drafts: [Draft; 3]) {
  var words = 1
  for i, draft in drafts {
    var tops = draft.headings.first_items(3).map(((depth, is_notes)) => {
      "{"#".repeat(depth)} {if is_notes { "Notes" } else { "Story" }}\n"
    })

    if draft.has_opening { tops.insert(0, "") }
    var text = ""
    for top in tops {
      text.add("{top}{"Go. ".repeat(words)}\n")
      words *= 2
    }

    // Some heading has to have the title.
    scenarios.write_file("{i}.md", if i == 2 { "{text}# Notes\n" } else { text })
  }
}

test "with --skip, no grouping changes the total, and no words move to another row" (
  drafts: [Draft; 3],
  level: Depth?,
  is_book: Bool,
) with scenarios {
  files = "0.md 1.md 2.md"
  grouping = "{if is_book { "--book" } else { "" }} {level.map(n => "--level {n}") else ""}"
  with_tool(() => {
    write_drafts(drafts)
    (left, total) = figures("--skip Notes {grouping} {files}")
    expect total == figures("--skip Notes {files}").1
    expect total == List.filled_by(3, column => left.sum(row => row[column]))

    // Each row has just those of its own stretches that are still in the total.
    (whole, _) = figures("{grouping} {files}")
    expect left.map(row => row[0]).filter(words => words > 0)
      == whole.map(row => row[0] & total[0]).filter(words => words > 0)
  })
}

test "a heading of only #s, *s and spaces is a scene break, and doesn't end what's skipped"
    with scenarios {
  text = """
    # One
    It rained
    ### * * *
    all day.
    # Notes
    Fix this.

    # ***

    Add a whale.
    # *Storm*
    The mast broke.
    ## # * #
    We swam.
    # ?
    Nobody knew.

    """

  expected = """
    Words  Sentences  Paragraphs  Length                  Chapter
        4          2           2  █████████████           One
        5          2           2  ████████████████        *Storm*
        2          1           1  ███████           thin  ?
       11          5           5                          Total (median chapter: 4)

    """

  with_tool(() => {
    scenarios.write_file("book.md", text)
    expect_report("--skip Notes book.md", expected)
    expect_refusal("--skip '* * *' book.md", unknown_title("* * *"))
  })
}

test "files with only scene breaks are chapters, even if their text is the same" with scenarios {
  expected = """
    Words  Sentences  Paragraphs  Length              Chapter
        4          2           2  ████████████████    a.md
        4          2           2  ████████████████    b.md
        8          4           4                      Total (median chapter: 4)

    """

  with_tool(() => {
    for name in ["a.md", "b.md"] {
      scenarios.write_file(name, "It rained.\n# * * *\nWe left.\n")
    }

    expect_report("--book a.md b.md", expected)
  })
}

test "a row with no heading stays, even if a heading has the title that it shows" with scenarios {
  skips = "--skip note.txt --skip '(no heading)' --skip '(no heading in a.md)'"
  with_tool(() => {
    scenarios.write_file("a.md", "Go.\n# note.txt\nA\n# (no heading)\nB\n# (no heading in a.md)\nC")
    expect rows("{skips} a.md") == ["1 1 1 (no heading)", "1 1 1 Total"]
    expect rows("{skips} --book a.md note.txt")
      == ["1 1 1 (no heading in a.md)", "2 1 1 note.txt", "3 2 2 Total (median chapter: 2)"]
  })
}

test "any title can be skipped, as it was written" with scenarios {
  title = each("--Notes--", "Sonata in F#", "# Notes", "a\tb", "a\u{1b}[2J", "嵐")
  text = "\u{feff}##\t{title}\t\r\nCut.\n{storm}"
  with_tool(() => expect_report("--skip '{title}'", storm_table, input: text))
}

test "the first title that no heading has is refused" with scenarios {
  text = "# One\nIt rained.\n# Notes\nNotez\n"
  with_tool(() => {
    scenarios.write_file("book.md", text)
    file = each("book.md", "")
    expect_refusal(
      "--skip Notes --skip Notez --skip Index {file}",
      unknown_title("Notez"),
      input: text,
    )
  })
}

test "a file's name isn't a heading's title" with scenarios {
  with_tool(() => {
    scenarios.write_file("01.md", "# One\nIt rained.\n")
    scenarios.write_file("02.md", "We left.\n")
    expect_refusal("--book --skip 02.md 01.md 02.md", unknown_title("02.md"))
  })
}

test "an opening and a scene break have no title, and a title has to be exact" with scenarios {
  title = each("", "(no heading)", "(no heading in a.md)", "# #", "The", "the end", " The End")
  with_tool(() => {
    scenarios.write_file("a.md", "For Ann.\n# The End\nGo.\n# # #\nStay.\n")
    expect_refusal("{each("", "--book")} --skip '{title}' a.md", unknown_title(title))
  })
}

test "a mistyped title is escaped as a file's name is" with scenarios {
  (typed, shown) = ("é \"a\\b\u{1b}\u{202e}", `é \x22a\x5cb\x1b\xe2\x80\xae`)
  with_tool(() => {
    expect_refusal("'{typed}'", missing(shown))
    expect_refusal("--skip '{typed}' storm.md", unknown_title(shown))
  })
}

test "a fault is reported even in a skipped chapter, and ahead of a mistyped title" with scenarios {
  title = each("Notes", "Notez")
  with_tool(
    () => expect_refusal("--skip {title}", lone_cr("standard input", 2), input: "# Notes\na\rb")
  )
}

test "--help explains --skip" with scenarios {
  with_tool(() => {
    expect run("--help").stdout.contains("With --skip TITLE, every heading")
  })
}

test "the median of an even number of chapters is rounded down" with scenarios {
  text = """
    # One
    It rained hard.
    # Two
    We left at dawn.
    # Three
    The ferry was very late.
    # Four
    Nobody spoke. The rain fell on them all.
    # Five
    She slept among the ropes until it cleared.
    # Six
    They landed at noon, and nobody came for them.

    """

  expected = """
    Words  Sentences  Paragraphs  Length                     Chapter
        3          1           1  ██████            thin     One
        4          1           1  ████████                   Two
        5          1           1  █████████                  Three
        8          2           1  ███████████████            Four
        8          1           1  ███████████████            Five
        9          1           1  ████████████████  swollen  Six
       37          7           6                             Total (median chapter: 6)

    """

  with_tool(() => {
    scenarios.write_file("book.md", text)
    expect_report("book.md", expected)
  })
}

test "each skipped row gives later files' scenes a row of their own" with scenarios {
  expected = """
    Words  Sentences  Paragraphs  Length                  Chapter
        0          0           0                    part  Part One (2 chapters, 11 words)
        2          1           1  ████████                One
        3          1           1  ████████████            (no heading)
        4          1           1  ████████████████        (no heading)
        2          1           1  ████████                Two
       11          4           4                          Total (median chapter: 2)

    """

  with_tool(() => {
    scenarios.write_file("1.md", "# Part One\n## One\nIt rained.\n## Notes\nFix this.\n")
    scenarios.write_file("2.md", "### Dawn\nWe left early.\n## Notes\nAnd this.\n")
    scenarios.write_file("3.md", "### Dusk\nIt rained all day.\n## Notes\nCut it.\n")
    scenarios.write_file("4.md", "### Blank\n\n## Two\nThey stayed.\n")
    expect_report("--book --level 2 --skip Notes 1.md 2.md 3.md 4.md", expected)
  })
}

test "a skipped scene of seven #s takes one of eight, and not the next of seven" with scenarios {
  text = """
    # One
    It rained.
    ####### Notes
    Fix this.
    ######## Ideas
    Add a whale.
    ####### Dusk
    We left at last.

    """

  expected = """
    Words  Sentences  Paragraphs  Length              Chapter
        6          2           2  ████████████████    One
        6          2           2                      Total (median chapter: 6)

    """

  with_tool(() => expect_report("--level 1 --skip Notes", expected, input: text))
}

test "a tab and a closing # are part of a title, and so is a row of hyphens" with scenarios {
  text = """
    # One\tand all
    It rained.
    # Notes #
    She hummed them.
    # Notes
    Fix this.
    # To\tdo
    Add a whale.
    ### ---
    We left.

    """

  expected = """
    Words  Sentences  Paragraphs  Length                     Chapter
        2          1           1  ███████████                One�and all
        3          1           1  ████████████████  swollen  Notes #
        5          2           2                             Total (median chapter: 2)

    """

  with_tool(() => {
    scenarios.write_file("book.md", text)
    expect_report("--skip Notes --skip 'To\tdo' book.md", expected)
  })
}

test "empty input gets a table with only a total" with scenarios {
  expected = """
    Words  Sentences  Paragraphs  Length    Chapter
        0          0           0            Total

    """

  with_tool(() => expect_report("", expected))
}

test "a zero byte in the first 8 KB is named ahead of an earlier file's fault" with scenarios {
  with_tool(() => {
    scenarios.write_file("bad.md", "It\rrained.\n")
    scenarios.write_file("zero.md", "We\rleft.\n\u{0}\n")
    expect_refusal("bad.md zero.md", not_text("zero.md", "UTF-16 or a binary file"))
  })
}

test "a later file's fault is reported ahead of a mistyped title" with scenarios {
  with_tool(() => {
    scenarios.write_file("good.md", "# Notes\nFix this.\n")
    scenarios.write_file("bad.md", "# One\n\nIt\rrained.\n")
    expect_refusal("--skip Notez good.md bad.md", lone_cr("bad.md", 3))
  })
}
