// Several files as one book, with --book.
import server/scenarios
import ../main { expect_refusal, expect_report, lone_cr, rows, run, with_tool }

test "--book gives one table, in the order that the files were named" with scenarios {
  expected = """
    Words  Sentences  Paragraphs  Length                     Chapter
        4          1           1  ██████████                 One
        7          1           1  ████████████████  swollen  Two
        1          1           1  ███               thin     Three
        4          1           1  ██████████                 Four
       16          4           4                             Total (median chapter: 4)

    """

  with_tool(() => {
    scenarios.write_file("a.md", "# Two\nWe left at dawn and they stayed")
    scenarios.write_file("b.md", "# One\nIt rained all day")
    scenarios.write_file("c.md", "# Three\nGo.\n## Four\nShe never came back.\n")
    expect_report("--book b.md a.md c.md", expected)
  })
}

test "in a book, a file with no heading is a chapter, and an opening isn't" with scenarios {
  expected = """
    Words  Sentences  Paragraphs  Length                   Chapter
        4          1           1  ████████                 ch/01.txt
        4          2           2  ████████                 ch/02.txt
        9          1           1  ████████████████         (no heading in ch/03.md)
        3          1           1  ██████                   Three
        0          0           0                    empty  ch/04.txt
       20          5           5                           Total (median chapter: 4)

    """

  with_tool(() => {
    scenarios.write_file("ch/01.txt", "It rained all da")
    scenarios.write_file("ch/02.txt", "y long.\n\n# # #\n\nWe left.\n")
    scenarios.write_file(
      "ch/03.md",
      "Fix the dates in this one before sending it.\n# Three\nThey stayed behind.\n",
    )
    scenarios.write_file("ch/04.txt", "")
    expect_report("--book ch/01.txt ch/02.txt ch/03.md ch/04.txt", expected)
  })
}

test "files with only scene breaks are chapters, even if their text is the same" with scenarios {
  expected = """
    Words  Sentences  Paragraphs  Length              Chapter
        4          2           2  ████████████████    a.md
        4          2           2  ████████████████    b.md
        8          4           4                      Total (median chapter: 4)

    """

  with_tool(() => {
    for name in ["a.md", "b.md"] {
      scenarios.write_file(name, "It rained.\n# * * *\nWe left.\n")
    }

    expect_report("--book a.md b.md", expected)
  })
}

test "a single file is a book too, and standard input isn't changed" with scenarios {
  level = each("", "--level 1", "--level 6")
  with_tool(() => {
    expect rows("--book note.txt {level}") == ["2 1 1 note.txt", "2 1 1 Total (median chapter: 2)"]
    expect rows("--book empty.md {level}") == ["0 0 0 empty empty.md", "0 0 0 Total"]

    input = each("", "No headings", "For Ann\n## One\nGo.")
    expect run("--book {level}", input: input) == run(level, input: input)
  })
}

test "a file's name is shown in a row as it is above a table" with scenarios {
  name = each("#", "a\u{1b}[2J.md", "é\u{202e}.md")
  with_tool(() => {
    scenarios.write_file(name, "Go.")
    shown = run("{name} note.txt").stdout.lines()[0]
    expect not shown.chars.any(char => char.is_unsafe_to_print())
    expect rows("--book {name}")[0] == "1 1 1 {shown}"

    scenarios.write_file(name, "Go.\n# One")
    expect rows("--book {name}")[0] == "1 1 1 (no heading in {shown})"
  })
}

test "parts and scenes run on from file to file" with scenarios {
  expected = """
    Words  Sentences  Paragraphs  Length                     Chapter
        0          0           0                    part     Part One (3 chapters, 16 words)
        5          2           2  █                          Storm
        3          1           1  █                          3.txt
        4          2           2  █                          (no heading in 4.md)
        4          1           1  █                          Calm
        0          0           0                    part     Part Two (1 chapter, 1,200 words)
    1,200        400           1  ████████████████  swollen  Home
    1,216        406           7                             Total (median chapter: 4)

    """

  with_tool(() => {
    scenarios.write_file("1.md", "# Part One\n## Storm\n### Dusk\nIt rained")
    scenarios.write_file("2.md", "### Night\nall night long.\n")
    scenarios.write_file("3.txt", "The wind dropped.\n")
    scenarios.write_file("4.md", "To do.\n### Maybe\nCut this.\n## Calm\nWe left at dawn.\n")
    scenarios.write_file("5.md", "# Part Two\n## Home\n{"We rowed on. ".repeat(400)}\n")
    expect_report("--level 2 --book 1.md 2.md 3.txt 4.md 5.md", expected)
  })
}

test "scenes from several files make one row, if there's none above them" with scenarios {
  with_tool(() => {
    scenarios.write_file("scene.md", "## Dusk\nIt rained")
    scenarios.write_file("copy.md", "## Dusk\nIt rained")
    expect rows("--book --level 1 scene.md copy.md") == ["4 2 2 (no heading)", "4 2 2 Total"]
  })
}

test "each file of a book is judged by itself" with scenarios {
  with_tool(() => {
    scenarios.write_file("bad.md", "a\nb\rc")
    expect_refusal("--book storm.md bad.md note.txt", lone_cr("bad.md", 2))

    // If the files were joined, this CR would be alone.
    scenarios.write_file("sound.md", "a\r")
    expect rows("--book sound.md note.txt")
      == ["1 1 1 sound.md", "2 1 1 swollen note.txt", "3 2 2 Total (median chapter: 1)"]
  })
}
