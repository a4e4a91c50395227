// Why grouping keeps the counts.
part of outline

proof fn one_more_heading(headings: [Tally], heading: Tally, chapter_level: ChapterLevel?) {
  spec before = rows_of(headings, chapter_level)
  spec after = rows_of(headings + [heading], chapter_level)
  claim after
    == if is_scene(heading, chapter_level) {
      added_to_last(before, heading)
    } else {
      before + [heading]
    }

  claim after.sum(row => row.words) == before.sum(row => row.words) + heading.words
  claim after.sum(row => row.sentences) == before.sum(row => row.sentences) + heading.sentences
  claim after.sum(row => row.paragraphs) == before.sum(row => row.paragraphs) + heading.paragraphs
}

proof fn no_row_is_a_scene(headings: [Tally], chapter_level: ChapterLevel?) {
  claim every row in rows_of(headings, chapter_level) { not is_scene(row, chapter_level) }

  if headings.size > 0 {
    no_row_is_a_scene(headings[..headings.size - 1], chapter_level)
  }
}

proof fn only_scenes_are_folded(headings: [Tally], chapter_level: ChapterLevel?) {
  require every heading in headings { not is_scene(heading, chapter_level) }
  claim rows_of(headings, chapter_level) == headings

  if headings.size > 0 {
    only_scenes_are_folded(headings[..headings.size - 1], chapter_level)
  }
}
