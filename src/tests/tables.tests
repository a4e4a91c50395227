// The tables that are printed for files and standard input, and the warning after them.
import server/scenarios
import ../main { expect_report, run, storm, storm_table, with_tool }

test "it reports on a file or standard input, and warns of abbreviations" with scenarios {
  with_tool(() => {
    expect_report("storm.md", storm_table)
    expect_report("", storm_table, input: storm)
  })
}

test "several manuscripts get a table each, and a total" with scenarios {
  rest = """
    note.txt
    Words  Sentences  Paragraphs  Length              Chapter
        2          1           1  ████████████████    (no heading)
        2          1           1                      Total

    empty.md
    Words  Sentences  Paragraphs  Length    Chapter
        0          0           0            Total

    Words  Sentences  Paragraphs
       10          5           4  Total of 3 manuscripts

    """

  with_tool(() => expect_report("storm.md note.txt empty.md", "storm.md\n{storm_table}\n{rest}"))
}

test "empty input gets a table with only a total" with scenarios {
  expected = """
    Words  Sentences  Paragraphs  Length    Chapter
        0          0           0            Total

    """

  with_tool(() => expect_report("", expected))
}

test "the median of an even number of chapters is rounded down" with scenarios {
  text = """
    # One
    It rained hard.
    # Two
    We left at dawn.
    # Three
    The ferry was very late.
    # Four
    Nobody spoke. The rain fell on them all.
    # Five
    She slept among the ropes until it cleared.
    # Six
    They landed at noon, and nobody came for them.

    """

  expected = """
    Words  Sentences  Paragraphs  Length                     Chapter
        3          1           1  ██████            thin     One
        4          1           1  ████████                   Two
        5          1           1  █████████                  Three
        8          2           1  ███████████████            Four
        8          1           1  ███████████████            Five
        9          1           1  ████████████████  swollen  Six
       37          7           6                             Total (median chapter: 6)

    """

  with_tool(() => {
    scenarios.write_file("book.md", text)
    expect_report("book.md", expected)
  })
}

test "the warning says which small letters carry a sentence on" with scenarios {
  with_tool(() => {
    lines = run("", input: "« Pourquoi ? » écrivit-elle.").stdout.lines()
    expect lines[1].words().list()[..3] == ["2", "2", "1"]
    expect lines.join(" ").contains("unless a small letter from a to z comes next")
  })
}
