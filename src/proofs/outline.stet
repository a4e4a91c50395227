// Why grouping keeps the counts.
part of outline

proof fn one_more_heading(headings: [Marked], next: Marked, chapter_level: ChapterLevel?) {
  claim total_of(rows_of(headings + [next], chapter_level))
    == total_of(rows_of(headings, chapter_level)).plus(total_of(kept_of([next])))
  claim kept_of(headings + [next]) == kept_of(headings) + kept_of([next])
}

proof fn only_scenes_are_folded(headings: [Tally], chapter_level: ChapterLevel?) {
  require every heading in headings { not is_scene(heading, chapter_level) }
  claim rows_of(all_kept(headings), chapter_level) == headings

  if headings.size > 0 {
    only_scenes_are_folded(headings[..headings.size - 1], chapter_level)
  }
}
