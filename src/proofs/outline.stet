// Why grouping keeps the counts.
part of outline

proof fn one_more_heading(headings: [Marked], next: Marked, chapter_level: ChapterLevel?) {
  claim total_of(rows_of(headings + [next], chapter_level))
    == total_of(rows_of(headings, chapter_level)).plus(total_of(kept_of([next])))
  claim kept_of(headings + [next]) == kept_of(headings) + kept_of([next])
}

proof fn keeps_in_pieces(front: [Marked], back: [Marked]) {
  claim kept_of(front + back) == kept_of(front) + kept_of(back)
}

proof fn only_scenes_are_folded(headings: [Tally], chapter_level: ChapterLevel?) {
  require every heading in headings { not is_scene(heading, chapter_level) }
  claim rows_of(all_kept(headings), chapter_level) == headings

  if headings.size > 0 {
    only_scenes_are_folded(headings[..headings.size - 1], chapter_level)
  }
}

proof fn naming_an_opening_keeps_the_total(headings: [Tally], name: Str, skipped: Titles) {
  spec named = headings.map(heading => in_file(heading, name))

  claim total_of(kept_of(marked_of(named, skipped)))
    == total_of(kept_of(marked_of(headings, skipped)))

  if headings.size > 0 {
    naming_an_opening_keeps_the_total(headings[..headings.size - 1], name, skipped)
    prove every top in 0..headings.size {
      skipping.skips_the_rest(named, top, skipped)
        == skipping.skips_the_rest(headings, top, skipped)
    }
  }
}
