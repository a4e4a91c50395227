// Tests of joining files and skipping headings. Most compare the outline with the plain one through
// the report, which shows all of it.
import ./counts { Section }
import ./drafts { Draft, section, sections_of }
import ./plain
import ./plain_manuscript
import ./plain_outline
import ./plain_report
import ./report { shelf_text }

test "matches the plain outline on files that are one book" (
  drafts: List<List<Draft>>,
  level: ChapterLevel?,
) {
  files = drafts.map(file => sections_of(file.first_items(file.size % 5)))
  names = List.filled_by(files.size, i => if i == 1 { "#" } else { " file\t{i}" })
  named = List.filled_by(files.size, i => (names[i], plain_manuscript.Manuscript(files[i])))
  plan = Plan { chapter_level: level }
  expect shelf_text([plan.outline_of_book(files.map(sections => Manuscript(sections)), names)])
    == plain_report.shelf([("", plain_outline.Outline.joined(named, level.map(n => Int(n))))])
}

// There are few of these, so that headings and files often share one.
table Name | text: Str {
  notes    | "Notes"
  small    | "notes"
  longer   | "Notes from Home"
  hash     | "#"
}

type Short = Int where 1 <= it <= 6
type Shallow = Int where 1 <= it <= 3
data NamedFile { name: Name, opening_words: Short?, headings: List<(Shallow, Name, u8)> }

fn NamedFile.sections(self) -> List<Section> {
  var sections: List<Section> = [section("", @opening_words else 0, level: 0)]
  for (level, title, words) in @headings.first_items(@headings.size % 5) {
    sections.push(section(title.text, words, words / 2, words / 3, level))
  }

  sections
}

test "matches the plain outline when chapters are left out" (
  files: List<NamedFile>,
  level: Shallow?,
  skipped: (Name, Name),
) {
  titles: List<Text> = [skipped.0.text, skipped.1.text]
  plan = Plan {
    chapter_level: level.map(n => ChapterLevel(n)),
    skipped: Set.of(titles.map(title => copy title.bytes)),
  }

  plain_level = level.map(n => Int(n))
  manuscripts = files.map(file => Manuscript(file.sections()))
  named = files.map(file => ("{file.name.text}", plain_manuscript.Manuscript(file.sections())))

  for i, manuscript in manuscripts {
    expect shelf_text([plan.outline_of(manuscript)])
      == plain_report.shelf([("", plain_outline.Outline(named[i].1, plain_level, titles))])
  }

  outline = plan.outline_of_book(manuscripts, named.map(((name, _)) => name))
  expect shelf_text([outline])
    == plain_report.shelf([("", plain_outline.Outline.joined(named, plain_level, titles))])
}

test "--skip tells a file's row from a heading's with the same title, even once it has a scene" {
  texts: List<Str> = ["Go.", "### Dusk\nIt rained.", "For Ann\n## 1.md\nWe left."]
  files = texts.map(text => Manuscript(plain.count(text)))
  plan = Plan { chapter_level: 2, skipped: Set.of([copy "1.md".bytes]) }
  outline = plan.outline_of_book(files, ["1.md", "2.md", "3.md"])
  expect outline.rows().map(row => (row.title.utf8_lossy(), Int(row.level), row.counts.words))
    == [("1.md", 2, 3), ("(no heading in 3.md)", 0, 2)]
}
