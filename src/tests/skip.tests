// What --skip leaves out of one file, and which titles it matches.
import server/scenarios
import ../main { expect_report, rows, run, storm, storm_table, with_tool }

test "--skip leaves chapters out of the total, the bars and the median" with scenarios {
  text = """
    # Dedication
    For Ann.

    # The Letter
    It came at dawn. She burned it.

    # Cut, for now
    The mate told a long story about a whale.

    * * *

    Nobody believed a word of it, and he sulked.

    # The Crossing
    The ferry left late. Nobody spoke.

    Rain fell on them all night.

    # Morning
    They landed early.

    """

  expected = """
    Words  Sentences  Paragraphs  Length                     Chapter
        7          2           1  ██████████                 The Letter
       12          3           2  ████████████████  swollen  The Crossing
        3          1           1  ████              thin     Morning
       22          6           4                             Total (median chapter: 7)

    """

  with_tool(() => {
    scenarios.write_file("book.md", text)
    expect_report("--skip Dedication --skip 'Cut, for now' book.md", expected)
  })
}

test "--skip takes all that's below a heading, whatever the level" with scenarios {
  text = "# One\nA b c.\n# Notes\nx y.\n## Ideas\np q r s.\n# Two\nD e f.\n"
  expected = """
    Words  Sentences  Paragraphs  Length              Chapter
        3          1           1  ████████████████    One
        3          1           1  ████████████████    Two
        6          2           2                      Total (median chapter: 3)

    """

  with_tool(() => {
    expect_report("--skip Notes {each("", "--level 1")}", expected, input: text)
    expect rows("--skip Notes --level 2", input: text).last() == "6 2 2 Total"
  })
}

test "--skip tells levels apart, however many #s they have" with scenarios {
  hashes = "#".repeat(each(6, 7, 8, 300))
  text = "# One\nGo.\n{hashes} Notes\nTo do.\n{hashes}# Ideas\nNone.\n{hashes} Dusk\nIt rained.\n"
  with_tool(() => {
    expect rows("--level 1 --skip Notes", input: text)
      == ["3 2 2 One", "3 2 2 Total (median chapter: 3)"]
  })
}

test "a skipped scene of seven #s takes one of eight, and not the next of seven" with scenarios {
  text = """
    # One
    It rained.
    ####### Notes
    Fix this.
    ######## Ideas
    Add a whale.
    ####### Dusk
    We left at last.

    """

  expected = """
    Words  Sentences  Paragraphs  Length              Chapter
        6          2           2  ████████████████    One
        6          2           2                      Total (median chapter: 6)

    """

  with_tool(() => expect_report("--level 1 --skip Notes", expected, input: text))
}

test "--skip takes a part with its chapters, and a scene off its row" with scenarios {
  text = """
    # Dedication
    For Ann.
    # Part One
    ## One
    It rained.
    ### Notes
    Fix this.
    #### Later
    And this too.
    ### Noon
    It cleared up.
    ## Two
    We left at dawn.
    # Notes
    Check the tides.
    ## Ideas
    Add a whale.
    # Part Two
    ## Three
    They stayed.

    """

  expected = """
    Words  Sentences  Paragraphs  Length                  Chapter
        0          0           0                    part  Part One (2 chapters, 9 words)
        5          2           2  ████████████████        One
        4          1           1  █████████████           Two
        0          0           0                    part  Part Two (1 chapter, 2 words)
        2          1           1  ███████           thin  Three
       11          4           4                          Total (median chapter: 4)

    """

  with_tool(() => {
    scenarios.write_file("book.md", text)
    expect_report("--level 2 --skip Dedication --skip Notes book.md", expected)
  })
}

test "a chapter that's left out has no share in its part's figures" with scenarios {
  text = """
    # Part One
    All ships come home.
    ## One
    ### Dawn
    It rained.
    ### Noon
    It rained harder.
    ## À revoir
    Move the storm to the second part.
    # Part Two
    ## À revoir
    ## Two
    We left at dawn.
    ## Three
    They stayed.

    """

  expected = """
    Words  Sentences  Paragraphs  Length                  Chapter
        4          1           1  █████████████     part  Part One (1 chapter, 9 words)
        5          2           2  ████████████████        One
        0          0           0                    part  Part Two (2 chapters, 6 words)
        4          1           1  █████████████           Two
        2          1           1  ███████           thin  Three
       15          5           5                          Total (median chapter: 4)

    """

  with_tool(() => {
    scenarios.write_file("book.md", text)
    expect_report("--level 2 --skip 'À revoir' book.md", expected)
  })
}

test "a file whose chapters are all left out still gets its table" with scenarios {
  expected = """
    a.md
    Words  Sentences  Paragraphs  Length              Chapter
        4          1           1  ████████████████    One
        4          1           1                      Total (median chapter: 4)

    b.md
    Words  Sentences  Paragraphs  Length    Chapter
        0          0           0            Total

    c.md
    Words  Sentences  Paragraphs  Length              Chapter
        5          2           1  ████████████████    Two
        5          2           1                      Total (median chapter: 5)

    Words  Sentences  Paragraphs
        9          3           2  Total of 3 manuscripts

    """

  with_tool(() => {
    scenarios.write_file("a.md", "# One\nIt rained all day.\n# Notes\nMore rain?\n")
    scenarios.write_file("b.md", "# Notes\nCheck the tides.\n")
    scenarios.write_file("c.md", "# Two\nWe left. They stayed behind.\n")
    expect_report("--skip Notes a.md b.md c.md", expected)
  })
}

test "--skip takes every chapter with just that title, and may repeat it" with scenarios {
  text = """
    Draft two.
    #   Notes \u{20}
    Check the tides.
    # notes
    She hummed three of them.
    # Notes from Home
    Mother wrote every week.
    # Notes
    Fix the ending
    """

  expected = """
    Words  Sentences  Paragraphs  Length              Chapter
        2          1           1  ███████             (no heading)
        5          1           1  ████████████████    notes
        4          1           1  █████████████       Notes from Home
       11          3           3                      Total (median chapter: 4)

    """

  with_tool(() => {
    expect_report("--skip Notes --skip Notes", expected, input: text.replace("\n", "\r\n"))
  })
}

test "any title can be skipped, as it was written" with scenarios {
  title = each("--Notes--", "Sonata in F#", "# Notes", "a\tb", "a\u{1b}[2J", "嵐")
  text = "\u{feff}##\t{title}\t\r\nCut.\n{storm}"
  with_tool(() => expect_report("--skip '{title}'", storm_table, input: text))
}

test "a tab and a closing # are part of a title, and so is a row of hyphens" with scenarios {
  text = """
    # One\tand all
    It rained.
    # Notes #
    She hummed them.
    # Notes
    Fix this.
    # To\tdo
    Add a whale.
    ### ---
    We left.

    """

  expected = """
    Words  Sentences  Paragraphs  Length                     Chapter
        2          1           1  ███████████                One�and all
        3          1           1  ████████████████  swollen  Notes #
        5          2           2                             Total (median chapter: 2)

    """

  with_tool(() => {
    scenarios.write_file("book.md", text)
    expect_report("--skip Notes --skip 'To\tdo' book.md", expected)
  })
}

test "a row with no heading stays, even if a heading has the title that it shows" with scenarios {
  skips = "--skip note.txt --skip '(no heading)' --skip '(no heading in a.md)'"
  with_tool(() => {
    scenarios.write_file("a.md", "Go.\n# note.txt\nA\n# (no heading)\nB\n# (no heading in a.md)\nC")
    expect rows("{skips} a.md") == ["1 1 1 (no heading)", "1 1 1 Total"]
    expect rows("{skips} --book a.md note.txt")
      == ["1 1 1 (no heading in a.md)", "2 1 1 note.txt", "3 2 2 Total (median chapter: 2)"]
  })
}

test "--help explains --skip" with scenarios {
  with_tool(() => {
    expect run("--help").stdout.contains("With --skip TITLE, every heading")
  })
}
