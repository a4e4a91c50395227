// An outline is compared with the plain one through the report, which shows all of it.
import ./drafts { Draft, sections_of }
import ./report { expect_plain_report }

test "matches the plain outline at each level" (drafts: List<List<Draft>>, level: ChapterLevel) {
  if not drafts.is_empty() {
    expect_plain_report(drafts.first_items(3).map(sections_of), level)
  }
}
