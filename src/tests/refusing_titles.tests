// A title to skip that no heading has is refused.
import server/scenarios
import ../main { expect_refusal, missing, unknown_title, with_tool }

test "the first title that no heading has is refused" with scenarios {
  text = "# One\nIt rained.\n# Notes\nNotez\n"
  with_tool(() => {
    scenarios.write_file("book.md", text)
    file = each("book.md", "")
    expect_refusal(
      "--skip Notes --skip Notez --skip Index {file}",
      unknown_title("Notez"),
      input: text,
    )
  })
}

test "a file's name isn't a heading's title" with scenarios {
  with_tool(() => {
    scenarios.write_file("01.md", "# One\nIt rained.\n")
    scenarios.write_file("02.md", "We left.\n")
    expect_refusal("--book --skip 02.md 01.md 02.md", unknown_title("02.md"))
  })
}

test "an opening and a scene break have no title, and a title has to be exact" with scenarios {
  title = each("", "(no heading)", "(no heading in a.md)", "# #", "The", "the end", " The End")
  with_tool(() => {
    scenarios.write_file("a.md", "For Ann.\n# The End\nGo.\n# # #\nStay.\n")
    expect_refusal("{each("", "--book")} --skip '{title}' a.md", unknown_title(title))
  })
}

test "a mistyped title is escaped as a file's name is" with scenarios {
  (typed, shown) = ("é \"a\\b\u{1b}\u{202e}", `é \x22a\x5cb\x1b\xe2\x80\xae`)
  with_tool(() => {
    expect_refusal("'{typed}'", missing(shown))
    expect_refusal("--skip '{typed}' storm.md", unknown_title(shown))
  })
}
