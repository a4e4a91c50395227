// What counts as a word, a paragraph, a heading and a scene break.
import server/scenarios
import ../main { expect_refusal, expect_report, rows, storm, storm_table, unknown_title, with_tool }

test "an ellipsis doesn't join two words" with scenarios {
  with_tool(() => {
    expect rows("", input: "# One\nWait...what? I…I don’t know.\n")
      == ["6 3 1 One", "6 3 1 Total (median chapter: 6)"]
  })
}

test "an ellipsis separates words in prose, and a title keeps its own" with scenarios {
  prose = "It was 3.14 a.m. in the U.S.A.\n...\n…and so..on\n\n# Two\n“No…”she said. Not.yet\n"
  with_tool(() => {
    expect rows("", input: "# Well…then...\n{prose}")
      == ["10 2 2 Well…then...", "4 2 1 Two", "14 4 3 Total (median chapter: 7)"]
  })
}

test "an ellipsis may straddle two blocks" with scenarios {
  with_tool(() => {
    expect rows("", input: "# Edge\n{"a".repeat(56)}..b {"c".repeat(59)}…D\n")
      == ["4 2 1 Edge", "4 2 1 Total (median chapter: 4)"]
  })
}

test "a bare Chapter 1, an indent and a rare dash divide nothing" with scenarios {
  text = "# A long title here\nChapter 1\n\n« Pourquoi ? » écrivit-elle.\n\tHe ran―fast.\n"
  with_tool(() => {
    expect rows("", input: text) == ["6 4 2 A long title here", "6 4 2 Total (median chapter: 6)"]
  })
}

test "the characters at the edges of UTF-8 are counted" with scenarios {
  text = "\u{feff}# Après\nnaïve \u{800} \u{d7ff} \u{fffd} 😀 \u{10ffff}\n"
  with_tool(() => {
    expect rows("", input: text) == ["6 1 1 Après", "6 1 1 Total (median chapter: 6)"]
  })
}

test "a CR may come before another, an LF or the end" with scenarios {
  text = "# One\r\nIt rained.\r\n\r\n# Two\r\r\nIt snowed\r\r\nall day.\r\r\n\r\r\nWe left.\r"
  with_tool(() => {
    expect rows("", input: text)
      == ["2 1 1 thin One", "6 2 2 swollen Two", "8 3 3 Total (median chapter: 4)"]
  })
}

test "a byte-order mark doesn't hide the first heading" with scenarios {
  with_tool(() => expect_report("", storm_table, input: "\u{feff}{storm}"))
}

test "files that each begin with a byte-order mark keep their chapters when joined" with scenarios {
  joined = "\u{feff}{storm.replace("\n#", "\n\u{feff}#")}"
  with_tool(() => expect_report("", storm_table, input: joined))
}

test "a heading of only #s, *s and spaces is a scene break, and doesn't end what's skipped"
    with scenarios {
  text = """
    # One
    It rained
    ### * * *
    all day.
    # Notes
    Fix this.

    # ***

    Add a whale.
    # *Storm*
    The mast broke.
    ## # * #
    We swam.
    # ?
    Nobody knew.

    """

  expected = """
    Words  Sentences  Paragraphs  Length                  Chapter
        4          2           2  █████████████           One
        5          2           2  ████████████████        *Storm*
        2          1           1  ███████           thin  ?
       11          5           5                          Total (median chapter: 4)

    """

  with_tool(() => {
    scenarios.write_file("book.md", text)
    expect_report("--skip Notes book.md", expected)
    expect_refusal("--skip '* * *' book.md", unknown_title("* * *"))
  })
}
