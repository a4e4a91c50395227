// Which refusal is given when there could be several.
import io
import tasks
import server/scenarios
import ../main {
  expect_refusal, lone_cr, missing, not_text, repeat, storm, with_and_without_plain, with_tool,
  zero_byte,
}

test "a file that's named twice is refused, ahead of any other refusal" with scenarios {
  options = "{each("", "--book")} {each("", "bad.md", "missing.md")}"
  with_tool(() => {
    scenarios.write_file("bad.md", "It\rrained.\n")
    scenarios.write_file("01.md", "# One\nIt rained.\n")
    scenarios.write_file("02.md", "# Two\nWe left.\n")
    expect_refusal("{options} 01.md 02.md ./01.md 02.md", repeat("./01.md", "01.md"))
  })
}

test "the first file that can't be read as text is named, ahead of any fault" with scenarios {
  with_tool(() => {
    scenarios.write_file("bad.md", "It\rrained.\n")
    scenarios.write_file("good.md", "# One\nIt rained.\n")
    scenarios.write_file("draft.pdf", "%PDF-1.4\n")
    expect_refusal("bad.md good.md draft.pdf missing.md", not_text("draft.pdf", "a PDF"))
  })
}

test "a zero byte in the first 8 KB is named ahead of an earlier file's fault" with scenarios {
  with_tool(() => {
    scenarios.write_file("bad.md", "It\rrained.\n")
    scenarios.write_file("zero.md", "We\rleft.\n\u{0}\n")
    expect_refusal("bad.md zero.md", not_text("zero.md", "UTF-16 or a binary file"))
  })
}

// The cores leave a file of over 8 MB until they've been through the others.
test "a file that keeps changing is named ahead of a later one, however long it is" with scenarios {
  size = each(100, 9 << 20)
  with_tool(() => {
    scenarios.write_file("book.md", " ".repeat(size))
    for arguments in with_and_without_plain("storm.md book.md missing.md") {
      command = scenarios.start_command(arguments)
      while command.exit_code() is none {
        io.open_to_write("book.md").add("\n")
        _ = tasks.sleep(1ms)
      }

      expect (command.exit_code(), command.stdout()) == (2, "")
      expect command.stderr() == "chapters: \"book.md\": it has changed since it was read\n"
    }
  })
}

test "of several manuscripts with faults, the first is named" with scenarios {
  with_tool(() => {
    scenarios.write_file("long.md", "{storm.repeat(2000)}a\rb")
    scenarios.write_file("short.md", "a\rb")
    expect_refusal("storm.md long.md short.md", lone_cr("long.md", 14_001))
  })
}

// Of the files with the highest rank, the first is named.
table Kind | rank: Int {
  sound    | 0
  lone_cr  | 1
  zeroed   | 1
  pdf      | 2
  missing  | 2
  folder   | 2
}

fn Kind.refusal(self, path: Str) -> Text {
  match self {
    :sound => panic("it isn't refused")
    :lone_cr => lone_cr(path, 1)
    :zeroed => zero_byte(path, 1)
    :pdf => not_text(path, "a PDF")
    :missing => missing(path)
    :folder => "\"{path}\": it's a folder"
  }
}

fn Kind.write(self, path: Str) {
  match self {
    :sound => scenarios.write_file(path, storm)
    :lone_cr => scenarios.write_file(path, "a\rb")
    :zeroed => scenarios.write_file(path, "{" ".repeat(8 << 10)}\u{0}")
    :pdf => scenarios.write_file(path, "%PDF-1.4\n")
    :missing => {}
    :folder => scenarios.write_file("{path}/inside.md", storm)
  }
}

test "the same files get the same refusal, in whatever order the cores finish" (drawn: List<Kind>)
    with scenarios {
  kinds = drawn.first_items(6)
  worst = kinds.map(kind => kind.rank).max() else return
  if worst == 0 { return }
  named = kinds.find_where(kind => kind.rank == worst) else panic("one has that rank")
  files = List.filled_by(kinds.size, i => "{i}.md").join(" ")
  with_tool(() => {
    for i, kind in kinds { kind.write("{i}.md") }
    simulate(only: [], () => expect_refusal(files, kinds[named].refusal("{named}.md")))
  })
}

test "a fault is reported even in a skipped chapter, and ahead of a mistyped title" with scenarios {
  title = each("Notes", "Notez")
  with_tool(
    () => expect_refusal("--skip {title}", lone_cr("standard input", 2), input: "# Notes\na\rb")
  )
}

test "a later file's fault is reported ahead of a mistyped title" with scenarios {
  with_tool(() => {
    scenarios.write_file("good.md", "# Notes\nFix this.\n")
    scenarios.write_file("bad.md", "# One\n\nIt\rrained.\n")
    expect_refusal("--skip Notez good.md bad.md", lone_cr("bad.md", 3))
  })
}
