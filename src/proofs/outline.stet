// Why grouping keeps the counts.
part of outline

proof fn one_more_heading(headings: [Tally], heading: Tally, chapter_level: ChapterLevel?) {
  spec before = rows_of(headings, chapter_level)
  spec after = rows_of(headings + [heading], chapter_level)
  claim after
    == if is_scene(heading, chapter_level) {
      added_to_last(before, heading)
    } else {
      before + [heading]
    }

  claim after.sum(row => row.words) == before.sum(row => row.words) + heading.words
  claim after.sum(row => row.sentences) == before.sum(row => row.sentences) + heading.sentences
  claim after.sum(row => row.paragraphs) == before.sum(row => row.paragraphs) + heading.paragraphs
}

proof fn no_row_is_a_scene(headings: [Tally], chapter_level: ChapterLevel?) {
  claim every row in rows_of(headings, chapter_level) { not is_scene(row, chapter_level) }

  if headings.size > 0 {
    no_row_is_a_scene(headings[..headings.size - 1], chapter_level)
  }
}

proof fn only_scenes_are_folded(headings: [Tally], chapter_level: ChapterLevel?) {
  require every heading in headings { not is_scene(heading, chapter_level) }
  claim rows_of(headings, chapter_level) == headings

  if headings.size > 0 {
    only_scenes_are_folded(headings[..headings.size - 1], chapter_level)
  }
}

proof fn gaps_have_no_counts(headings: [Tally], chapter_level: ChapterLevel?, skipped: Titles) {
  claim total_of(with_gaps(headings, chapter_level, skipped))
    == total_of(kept_of(headings, skipped))

  if headings.size > 0 {
    gaps_have_no_counts(headings[..headings.size - 1], chapter_level, skipped)
  }
}

proof fn naming_an_opening_keeps_the_total(headings: [Tally], name: Str, skipped: Titles) {
  spec named = headings.map(heading => in_file(heading, name))

  claim total_of(kept_of(named, skipped)) == total_of(kept_of(headings, skipped))

  if headings.size > 0 {
    naming_an_opening_keeps_the_total(headings[..headings.size - 1], name, skipped)
    prove every top in 0..headings.size {
      skipping.skips_the_rest(named, top, skipped)
        == skipping.skips_the_rest(headings, top, skipped)
    }
  }
}

proof fn only_gaps_are_hidden(rows: [Tally]) {
  claim total_of(shown_rows(rows)) == total_of(rows)

  if rows.size > 0 { only_gaps_are_hidden(rows[..rows.size - 1]) }
}

proof fn one_more_gap(seen: [Tally], next: Tally, chapter_level: ChapterLevel?, skipped: Titles) {
  claim with_gaps(seen + [next], chapter_level, skipped)
    == with_gaps(seen, chapter_level, skipped)
      + [if is_last_skipped(seen + [next], skipped) { gap_for(next, chapter_level) } else { next }]
}
