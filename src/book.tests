import ./plain

// Each chapter's title and number of words.
fn outline(text: [u8]) -> List<(Text, Int)> {
  Book(plain.count(text)).chapters.map(chapter => (chapter.title, chapter.counts.words))
}

expect outline("") == []
expect outline("#  One \r\na b\r\n## Sonata in F#\r\nc") == [("One", 2), ("Sonata in F#", 1)]

test "the opening is listed only if it has words" {
  expect outline("For Ann\n# One\na") == [("", 2), ("One", 1)]
  expect outline("\n***\n# One\na") == [("One", 1)]
}

test "an empty chapter is listed" {
  expect outline("# One\n# Two\na") == [("One", 0), ("Two", 1)]
}

test "a scene break stays inside its chapter" {
  mark = each("#", "# ", "# # #", "#\r", "* * *")
  expect Book(plain.count("# One\nShe left\n{mark}\nand so on")).chapters
    == [Chapter { title: "One", counts: Counts { words: 5, sentences: 2, paragraphs: 2 } }]
}

test "a title needn't be valid UTF-8" {
  expect outline(concat(["# Caf", [u8(0xe9)]])) == [("Caf\u{fffd}", 0)]
}
