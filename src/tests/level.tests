// Parts, chapters and scenes, with --level.
import server/scenarios
import ../main { expect_report, rows, run, with_tool }

test "--level gives scenes no row, and a part its figures" with scenarios {
  text = """
    # The Harbor

    ## The Letter
    ### Dawn
    It came at dawn
    ### Noon
    and she burned it.

    ## The Crossing
    ### Aboard
    The ferry left late. Nobody spoke.

    # # #

    Rain fell all night.
    #### Below
    She slept among the ropes.

    ## Morning
    They landed.

    """

  expected = """
    Words  Sentences  Paragraphs  Length                     Chapter
        0          0           0                    part     The Harbor (3 chapters, 25 words)
        8          2           2  █████████                  The Letter
       15          4           3  ████████████████  swollen  The Crossing
        2          1           1  ███               thin     Morning
       25          7           6                             Total (median chapter: 8)

    """

  with_tool(() => {
    scenarios.write_file("book.md", text)
    expect_report("--level 2 book.md", expected)
  })
}

test "parts nest, and each has only its own prose in its row" with scenarios {
  text = """
    Draft two.
    # The Harbor
    ## Prologue
    Listen.
    ## Part One
    All ships come home.
    #### A note
    Some sink.
    ### One
    It rained all day.
    ### Two
    ## Part Two
    ### Three
    We left at dawn. They stayed.
    # Notes
    Check the tides before the next draft goes out to anyone.

    """

  expected = """
    Words  Sentences  Paragraphs  Length                   Chapter
        2          1           1  ███                      (no heading)
        0          0           0                    part   The Harbor (3 chapters, 17 words)
        1          1           1  ██                part   Prologue (0 chapters, 1 word)
        6          2           2  █████████         part   Part One (2 chapters, 10 words)
        4          1           1  ██████                   One
        0          0           0                    empty  Two
        0          0           0                    part   Part Two (1 chapter, 6 words)
        6          2           1  █████████                Three
       11          1           1  ████████████████  part   Notes (0 chapters, 11 words)
       30          8           7                           Total (median chapter: 5)

    """

  with_tool(() => {
    scenarios.write_file("book.md", text)
    expect_report("--level 3 book.md", expected)
  })
}

test "scenes with no row above them make one, and any number of #s is a scene" with scenarios {
  opening = "## Blank\n\n## Early\nIt rained.\n### Later\nWe left.\n"
  text = "{opening}\u{feff}# One\r\nShe ran home.\r\n####### Deep\r\nHe did not.\r\n#hashtag\r\n"
  expected = """
    Words  Sentences  Paragraphs  Length              Chapter
        4          2           2  ██████████          (no heading)
        7          2           2  ████████████████    One
       11          4           4                      Total (median chapter: 7)

    """

  with_tool(() => expect_report("{each("", "--book ")}--level 1", expected, input: text))
}

test "scenes with no words and no row above them make none" with scenarios {
  with_tool(() => {
    expect rows("--level 6", input: "####### Blank\n* * *\n###### One\nGo.")
      == ["1 1 1 One", "1 1 1 Total (median chapter: 1)"]
  })
}

test "with --level, several manuscripts still get a table each" with scenarios {
  expected = """
    a.md
    Words  Sentences  Paragraphs  Length                  Chapter
        0          0           0                    part  First (1 chapter, 4 words)
        4          2           2  ████████████████        One
        4          2           2                          Total (median chapter: 4)

    b.md
    Words  Sentences  Paragraphs  Length                  Chapter
        2          1           1  ███████████             (no heading)
        3          1           1  ████████████████  part  Second (0 chapters, 3 words)
        5          2           2                          Total

    Words  Sentences  Paragraphs
        9          4           4  Total of 2 manuscripts

    """

  with_tool(() => {
    scenarios.write_file("a.md", "# First\n## One\nIt rained.\n### Later\nWe left.\n")
    scenarios.write_file("b.md", "### Dawn\nThey stayed.\n# Second\nNo chapters yet.\n")
    expect_report("--level 2 a.md b.md", expected)
  })
}

test "a level that isn't from 1 to 6 is refused" with scenarios {
  with_tool(() => {
    ran = run("storm.md --level {each("0", "7", "-1", "2.0", "two", "257", "")}")
    expect ran.exit_code == 2 and ran.stdout == "" and ran.stderr.contains("--level")
  })
}
