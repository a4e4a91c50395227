// What --skip leaves of a book in several files.
import server/scenarios
import ../main { expect_report, figures, rows, with_tool }

test "in a book, a file whose chapters are all left out doesn't become one" with scenarios {
  expected = """
    Words  Sentences  Paragraphs  Length              Chapter
        4          1           1  ███████████         01.md
        6          2           1  ████████████████    The Crossing
        2          1           1  ██████              (no heading in 03.md)
       12          4           3                      Total (median chapter: 5)

    """

  with_tool(() => {
    scenarios.write_file("00.md", "# Dedication\nFor Ann.\n")
    scenarios.write_file("01.md", "It came at dawn.\n")
    scenarios.write_file("02.md", "# The Crossing\nThe ferry left late. Nobody spoke.\n")
    scenarios.write_file("03.md", "The end.\n# Thanks\nTo all who read it first.\n")
    expect_report("--book --skip Dedication --skip Thanks 00.md 01.md 02.md 03.md", expected)
  })
}

test "what's skipped ends with its file, and parts have the rows that are left" with scenarios {
  expected = """
    Words  Sentences  Paragraphs  Length                  Chapter
        0          0           0                    part  Part One (3 chapters, 15 words)
        2          1           1  ██████                  One
        6          2           2  ████████████████        (no heading)
        3          1           1  ████████                Two
        4          1           1  ███████████             Three
       15          5           5                          Total (median chapter: 3)

    """

  with_tool(() => {
    scenarios.write_file("01.md", "# Part One\n## One\nIt rained.\n## Notes\nFix this.\n")
    scenarios.write_file(
      "02.md",
      "### Dawn\nWe left at dawn.\n### Noon\nWe ate.\n## Two\nThey stayed behind.\n"
        + "# Notes\nCheck the tides.\n",
    )
    scenarios.write_file("03.md", "## Three\nIt all ended well.\n")
    expect_report("--book --level 2 --skip Notes 01.md 02.md 03.md", expected)
  })
}

test "a later file's scenes stay, and never join a row that they weren't in" with scenarios {
  book = "--book --level 1 --skip Notes"
  with_tool(() => {
    scenarios.write_file("1.md", "# One\nGo.\n# Notes\nTo do.\n## Tides\nCheck them.\n")
    scenarios.write_file("2.md", "## Dawn\nWe all left.\n## Notes\nCut it.\n")
    scenarios.write_file("3.md", "For Ann.\n## Dusk\nIt rained.\n")
    scenarios.write_file("4.md", "## Noon\nStay.\n# Notes\n")
    scenarios.write_file("5.md", "## Blank\n## Notes\nCut it.\n")
    expect rows("{book} 1.md 5.md") == ["1 1 1 One", "1 1 1 Total (median chapter: 1)"]
    expect rows("{book} 1.md 5.md 2.md 4.md")
      == ["1 1 1 One", "4 2 2 (no heading)", "5 3 3 Total (median chapter: 1)"]
    expect rows("{book} 4.md 2.md") == ["1 1 1 (no heading)", "3 1 1 (no heading)", "4 2 2 Total"]
    expect rows("{book} 1.md 3.md")
      == ["1 1 1 One", "4 2 2 (no heading in 3.md)", "5 3 3 Total (median chapter: 1)"]
  })
}

test "each skipped row gives later files' scenes a row of their own" with scenarios {
  expected = """
    Words  Sentences  Paragraphs  Length                  Chapter
        0          0           0                    part  Part One (2 chapters, 11 words)
        2          1           1  ████████                One
        3          1           1  ████████████            (no heading)
        4          1           1  ████████████████        (no heading)
        2          1           1  ████████                Two
       11          4           4                          Total (median chapter: 2)

    """

  with_tool(() => {
    scenarios.write_file("1.md", "# Part One\n## One\nIt rained.\n## Notes\nFix this.\n")
    scenarios.write_file("2.md", "### Dawn\nWe left early.\n## Notes\nAnd this.\n")
    scenarios.write_file("3.md", "### Dusk\nIt rained all day.\n## Notes\nCut it.\n")
    scenarios.write_file("4.md", "### Blank\n\n## Two\nThey stayed.\n")
    expect_report("--book --level 2 --skip Notes 1.md 2.md 3.md 4.md", expected)
  })
}

type Depth = Int where 1 <= it <= 4
data Draft { has_opening: Bool, headings: List<(Depth, Bool)> }

// Writes three files. Each stretch of prose has twice the words of the one before, so the bits of a
// number of words say which stretches are in it.
fn write_drafts(drafts: [Draft; 3]) {
  var words = 1
  for i, draft in drafts {
    var tops = draft.headings.first_items(3).map(((depth, is_notes)) => {
      "{"#".repeat(depth)} {if is_notes { "Notes" } else { "Story" }}\n"
    })

    if draft.has_opening { tops.insert(0, "") }
    var text = ""
    for top in tops {
      text.add("{top}{"Go. ".repeat(words)}\n")
      words *= 2
    }

    // Some heading has to have the title.
    scenarios.write_file("{i}.md", if i == 2 { "{text}# Notes\n" } else { text })
  }
}

test "with --skip, no grouping changes the total, and no words move to another row" (
  drafts: [Draft; 3],
  level: Depth?,
  is_book: Bool,
) with scenarios {
  files = "0.md 1.md 2.md"
  grouping = "{if is_book { "--book" } else { "" }} {level.map(n => "--level {n}") else ""}"
  with_tool(() => {
    write_drafts(drafts)
    (left, total) = figures("--skip Notes {grouping} {files}")
    expect total == figures("--skip Notes {files}").1
    expect total == List.filled_by(3, column => left.sum(row => row[column]))

    // Each row has just those of its own stretches that are still in the total.
    (whole, _) = figures("{grouping} {files}")
    expect left.map(row => row[0]).filter(words => words > 0)
      == whole.map(row => row[0] & total[0]).filter(words => words > 0)
  })
}
