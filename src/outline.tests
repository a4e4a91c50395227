import ./plain

test "a file's row can be told from a heading's with the same title, even once it has a scene" {
  texts: List<Str> = ["Go.", "### Dusk\nIt rained.", "For Ann\n## 1.md\nWe left."]
  files = texts.map(text => Book(plain.count(text)))
  outline = Outline.joined(files, ["1.md", "2.md", "3.md"], 2, Set())
  expect outline.rows().map(row => (row.title.utf8_lossy(), Int(row.level), row.is_file))
    == [("1.md", 2, true), ("(no heading in 3.md)", 0, false), ("1.md", 2, false)]
}
