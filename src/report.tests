import ./counts { Section }
import ./drafts { Draft, section, sections_of }
import ./manuscript { Manuscript }
import ./outline { ChapterLevel }
import ./plain_manuscript
import ./plain_outline
import ./plain_report
import ./plan { Plan }

pub fn shelf_text(outlines: [Outline]) -> Text {
  var bytes = List<u8>()
  write_shelf(outlines, i => "book\t{i}", piece => bytes.extend(piece))
  bytes.into_text() else panic("the report isn't UTF-8")
}

fn table_of(sections: [Section]) -> Text {
  shelf_text([Plan {}.outline_of(Manuscript(sections))]).trim_suffix("\n{caution}")
}

fn median_of(sections: [Section]) -> Int? {
  outline = Plan {}.outline_of(Manuscript(sections))
  median_words(outline, survey_of(outline).written)
}

pub fn expect_plain_report(manuscripts: [List<Section>], level: ChapterLevel? = none) {
  named = List.filled_by(manuscripts.size, i => {
    ("book\t{i}", plain_outline.Outline(plain_manuscript.Manuscript(manuscripts[i]), level))
  })

  outlines =
    Plan { chapter_level: level }.outlines_of(manuscripts.map(sections => Manuscript(sections)))
  expect shelf_text(outlines) == plain_report.shelf(named)
}

test "the median is of titled chapters that have prose" {
  expect median_of([section("A", 90), section("A", 10), section("A", 20)]) == 20
  expect median_of([section("", 1), section("A", 0), section("A", 30), section("A", 10)]) == 20
  expect median_of([section("", 5), section("A", 0)]) is none
}

type Short = Int where 1 <= it <= 6

test "the median of many short chapters is still the middle one" (short: List<Short>, long: u8) {
  lengths = short.map(words => Int(words)).repeat(3) + [Int(long) + 1]
  sorted = lengths.sorted()
  expect median_of(lengths.map(words => section("A", words)))
    == (sorted[(sorted.size - 1) / 2] + sorted[sorted.size / 2]) / 2
}

test "a chapter is swollen from one and a half times the median, and thin up to half of it" {
  expect [0, 1, 50, 51, 149, 150].map(words => "{remark(:chapter, words, 100)}")
    == ["empty", "thin", "thin", "", "", "swollen"]
}

test "the table has a row for each chapter, and a total" {
  sections = [
    section("", 2, 1, 1),
    section("Arrival", 4000, 300, 90),
    section("The Ball", 8000, 1200, 210),
    section("Été", 1500, 80, 20),
    section("To write", 0, 0, 0),
  ]

  expect table_of(sections) == """
     Words  Sentences  Paragraphs  Length                     Chapter
         2          1           1  █                          (no heading)
     4,000        300          90  ████████                   Arrival
     8,000      1,200         210  ████████████████  swollen  The Ball
     1,500         80          20  ███               thin     Été
         0          0           0                    empty    To write
    13,502      1,581         321                             Total (median chapter: 4,000)

    """
}

test "a title can't send commands to the terminal" {
  expect not table_of([section("\u{1b}[2J", 1, 1, 1)]).contains("\u{1b}")
}

test "matches the plain report" (first: List<Draft>, others: List<List<Draft>>) {
  expect_plain_report([sections_of(first)])
  expect_plain_report(([first] + others.first_items(2)).map(sections_of))
}

test "matches the plain report on a title that's all invisible" {
  expect_plain_report([[section(each("\u{200e}", "a \u{200e}"), each(0, 1), 1, 1)]])
}

test "matches the plain report on a part whose title isn't safe to print" {
  title = each("\u{200e}", "a \u{200e}", "\u{1b}[2J", "a\tb")
  expect_plain_report([[section(title, 1, 1, 1)]], 2)
}

test "matches the plain report on a number that fills its column" {
  number = each(1000, 99_999, 1_000_000, 1_000_000_000)
  expect_plain_report([[section("A", number, number, number)]])
}

test "matches the plain report when it's written in several pieces" {
  expect_plain_report([List.filled_by(700, i => section("Chapter {i}", i * i % 1009, i, 1))])
}
