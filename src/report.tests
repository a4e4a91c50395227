import ./manuscript { Manuscript }
import ./counts { Section }
import ./outline { ChapterLevel }
import ./packed { Row }
import ./plain_manuscript
import ./plain_outline
import ./plain_report
import ./plan { Plan }

fn shelf_text(outlines: [Outline]) -> Text {
  var bytes = List<u8>()
  write_shelf(outlines, i => "book\t{i}", piece => bytes.extend(piece))
  bytes.into_text() else panic("the report isn't UTF-8")
}

fn table_of(manuscript: Manuscript) -> Text {
  shelf_text([Plan {}.outline_of(manuscript)]).trim_suffix("\n{caution}")
}

fn chapter_of(words: Int, title: Str = "A") -> Row {
  Row { level: 1, title, counts: Counts { words } }
}

fn section(title: Str, words: Int, sentences: Int, paragraphs: Int) -> Section {
  Section { level: 1, title: copy title.bytes, counts: Counts { words, sentences, paragraphs } }
}

fn median_of(chapters: [Row]) -> Int? {
  manuscript =
    Manuscript(chapters.map(c => Section { level: c.level, title: copy c.title, counts: c.counts }))
  outline = Plan {}.outline_of(manuscript)
  median_words(outline, survey_of(outline).written)
}

test "the median is of titled chapters that have prose" {
  expect median_of([chapter_of(90), chapter_of(10), chapter_of(20)]) == 20
  expect median_of([chapter_of(1, ""), chapter_of(0), chapter_of(30), chapter_of(10)]) == 20
  expect median_of([chapter_of(5, ""), chapter_of(0)]) is none
}

type Short = Int where 1 <= it <= 6

test "the median of many short chapters is still the middle one" (short: List<Short>, long: u8) {
  lengths = short.map(words => Int(words)).repeat(3) + [Int(long) + 1]
  sorted = lengths.sorted()
  expect median_of(lengths.map(words => chapter_of(words)))
    == (sorted[(sorted.size - 1) / 2] + sorted[sorted.size / 2]) / 2
}

test "a chapter is swollen from one and a half times the median, and thin up to half of it" {
  expect [0, 1, 50, 51, 149, 150].map(words => "{remark(:chapter, words, 100)}")
    == ["empty", "thin", "thin", "", "", "swollen"]
}

test "the table has a row for each chapter, and a total" {
  sections = [
    section("", 2, 1, 1),
    section("Arrival", 4000, 300, 90),
    section("The Ball", 8000, 1200, 210),
    section("Été", 1500, 80, 20),
    section("To write", 0, 0, 0),
  ]

  expect table_of(Manuscript(sections)) == """
     Words  Sentences  Paragraphs  Length                     Chapter
         2          1           1  █                          (no heading)
     4,000        300          90  ████████                   Arrival
     8,000      1,200         210  ████████████████  swollen  The Ball
     1,500         80          20  ███               thin     Été
         0          0           0                    empty    To write
    13,502      1,581         321                             Total (median chapter: 4,000)

    """
}

test "a title can't send commands to the terminal" {
  expect not table_of(Manuscript([section("\u{1b}[2J", 1, 1, 1)])).contains("\u{1b}")
}

// Among these are wide and invisible characters, and some that aren't safe to print.
table TitlePart | bytes: [u8] {
  word          | "Storm"
  space         | " "
  hash          | "#"
  star          | "*"
  accented      | "Été"
  wide          | "嵐"
  tab           | "\t"
  delete        | "\u{7f}"
  direction     | "\u{200e}"
  override      | "\u{202e}"
  invalid       | [0xe9]
}

type Digits = Int where 0 <= it <= 14
type HeadingLevel = Int where 1 <= it <= 8
data Draft { level: HeadingLevel, title: List<TitlePart>, counts: [(u64, Digits); 3] }

fn sections_of(drafts: [Draft]) -> List<Section> {
  drafts.map(draft => {
    numbers = draft.counts.map(((n, digits)) => Int(n % u64(10).pow(digits)))
    Section {
      level: draft.level,
      title: draft.title.first_items(3).flat_map(part => copy part.bytes),
      counts: Counts { words: numbers[0], sentences: numbers[1], paragraphs: numbers[2] },
    }
  })
}

fn expect_plain_report(manuscripts: [List<Section>], level: ChapterLevel? = none) {
  named = List.filled_by(manuscripts.size, i => {
    ("book\t{i}", plain_outline.Outline(plain_manuscript.Manuscript(manuscripts[i]), level))
  })

  outlines =
    Plan { chapter_level: level }.outlines_of(manuscripts.map(sections => Manuscript(sections)))
  expect shelf_text(outlines) == plain_report.shelf(named)
}

test "matches the plain report" (first: List<Draft>, others: List<List<Draft>>) {
  expect_plain_report([sections_of(first)])
  expect_plain_report(([first] + others.first_items(2)).map(sections_of))
}

test "matches the plain report at each level" (drafts: List<List<Draft>>, level: ChapterLevel) {
  if not drafts.is_empty() {
    expect_plain_report(drafts.first_items(3).map(sections_of), level)
  }
}

test "matches the plain report on a title that's all invisible" {
  expect_plain_report([[section(each("\u{200e}", "a \u{200e}"), each(0, 1), 1, 1)]])
}

test "matches the plain report on a part whose title isn't safe to print" {
  title = each("\u{200e}", "a \u{200e}", "\u{1b}[2J", "a\tb")
  expect_plain_report([[section(title, 1, 1, 1)]], 2)
}

test "matches the plain report on a number that fills its column" {
  number = each(1000, 99_999, 1_000_000, 1_000_000_000)
  expect_plain_report([[section("A", number, number, number)]])
}

test "matches the plain report when it's written in several pieces" {
  expect_plain_report([List.filled_by(700, i => section("Chapter {i}", i * i % 1009, i, 1))])
}

test "matches the plain report on files that are one book" (
  drafts: List<List<Draft>>,
  level: ChapterLevel?,
) {
  files = drafts.map(file => sections_of(file.first_items(file.size % 5)))
  names = List.filled_by(files.size, i => if i == 1 { "#" } else { " file\t{i}" })
  named = List.filled_by(files.size, i => (names[i], plain_manuscript.Manuscript(files[i])))
  plan = Plan { chapter_level: level }
  expect shelf_text([plan.outline_of_book(files.map(sections => Manuscript(sections)), names)])
    == plain_report.shelf([("", plain_outline.Outline.joined(named, level.map(n => Int(n))))])
}

// There are few of these, so that headings and files often share one.
table Name | text: Str {
  notes    | "Notes"
  small    | "notes"
  longer   | "Notes from Home"
  hash     | "#"
}

type Shallow = Int where 1 <= it <= 3
data NamedFile { name: Name, opening_words: Short?, headings: List<(Shallow, Name, u8)> }

fn NamedFile.sections(self) -> List<Section> {
  var sections: List<Section> = [Section { counts: Counts { words: @opening_words else 0 } }]
  for (level, title, words) in @headings.first_items(@headings.size % 5) {
    sections.push(Section { ..section(title.text, words, words / 2, words / 3), level })
  }

  sections
}

test "matches the plain report when chapters are left out" (
  files: List<NamedFile>,
  level: Shallow?,
  skipped: (Name, Name),
) {
  titles: List<Text> = [skipped.0.text, skipped.1.text]
  plan = Plan {
    chapter_level: level.map(n => ChapterLevel(n)),
    skipped: Set.of(titles.map(title => copy title.bytes)),
  }

  plain_level = level.map(n => Int(n))
  manuscripts = files.map(file => Manuscript(file.sections()))
  named = files.map(file => ("{file.name.text}", plain_manuscript.Manuscript(file.sections())))

  for i, manuscript in manuscripts {
    expect shelf_text([plan.outline_of(manuscript)])
      == plain_report.shelf([("", plain_outline.Outline(named[i].1, plain_level, titles))])
  }

  outline = plan.outline_of_book(manuscripts, named.map(((name, _)) => name))
  expect shelf_text([outline])
    == plain_report.shelf([("", plain_outline.Outline.joined(named, plain_level, titles))])
}
