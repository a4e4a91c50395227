import ./plain

test "--skip tells a file's row from a heading's with the same title, even once it has a scene" {
  texts: List<Str> = ["Go.", "### Dusk\nIt rained.", "For Ann\n## 1.md\nWe left."]
  files = texts.map(text => Manuscript(plain.count(text)))
  plan = Plan { chapter_level: 2, skipped: Set.of([copy "1.md".bytes]) }
  outline = plan.outline_of_book(files, ["1.md", "2.md", "3.md"])
  expect outline.rows().map(row => (row.title.utf8_lossy(), Int(row.level), row.counts.words))
    == [("1.md", 2, 3), ("(no heading in 3.md)", 0, 2)]
}
