// A file that's named twice is refused.
import file_details
import server/scenarios
import ../main { expect_refusal, figures, missing, repeat, with_tool }

// Names with the same number lead to one file. The files all have the same text.
table Alias  | path: Str         | file: Int {
  first      | "1.md"            | 1
  dotted     | "./1.md"          | 1
  hard_link  | "hard.md"         | 1
  second     | "2.md"            | 2
  soft_link  | "soft.md"         | 2
  third      | "old/1.md"        | 3
  roundabout | "old/../old/1.md" | 3
}

test "however files are named, each is counted once, or the first repeat is refused" (
  drawn: List<Alias>,
  is_book: Bool,
) with scenarios {
  names = drawn.first_items(4)
  if names.is_empty() { return }
  arguments = "{if is_book { "--book" } else { "" }} {names.map(name => name.path).join(" ")}"
  with_tool(() => {
    for path in ["1.md", "2.md", "old/1.md"] { scenarios.write_file(path, "Go.") }
    file_details.make_hard_link("1.md", "hard.md")
    file_details.make_symlink("2.md", "soft.md")

    for at, name in names {
      earliest = names[..at].first_where(other => other.file == name.file) else continue
      return expect_refusal(arguments, repeat(name.path, earliest.path))
    }

    expect figures(arguments).1 == [names.size, names.size, names.size]
  })
}

test "a file isn't counted twice, whichever call to the disk fails" with scenarios {
  failing = each(0..8)
  with_tool(() => {
    scenarios.main_host().edit_disk(disk => { disk.failing_calls = [failing] })
    ran = scenarios.run_command("storm.md ./storm.md")
    expect ran.exit_code == 2 and ran.stdout == ""
  })
}

test "a missing file that's named twice is refused for being missing" with scenarios {
  with_tool(() => {
    scenarios.write_file("good.md", "# One\nIt rained.\n")
    expect_refusal("{each("", "good.md")} x.md x.md", missing("x.md"))
  })
}

test "both names of a file that's named twice are escaped" with scenarios {
  (typed, shown) = ("é \"a\\b\u{1b}\u{202e}", `é \x22a\x5cb\x1b\xe2\x80\xae`)
  with_tool(() => {
    scenarios.write_file(typed, "Go.")
    expect_refusal("'{typed}' './{typed}'", repeat("./{shown}", shown))
  })
}
