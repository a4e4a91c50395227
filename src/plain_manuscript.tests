// The plain manuscript, which keeps a list of headings. The packed one is tested against it.
import unicode
import ./counts { Counts, Level, Section }

// The title is empty only for the opening, which is the prose before the first heading.
pub data Heading { level: Level, title: Text, counts: Counts }

pub data Manuscript { headings: List<Heading>, total: Counts }

// Returns none for a heading such as "# # #" or "# * * *", which writers use to mark a scene break.
fn title_of(text: [u8]) -> Text? {
  if unicode.trim(text.utf8_lossy().replace("#", "").replace("*", "")).is_empty() { return none }
  text.trim().utf8_lossy()
}

pub fn Manuscript.new(sections: [Section]) -> Manuscript {
  var headings = List<Heading>(), total = Counts {}
  for section in sections {
    if title_of(section.title) is some(title) {
      headings.push(Heading { level: section.level, title, counts: section.counts })
    } else if not headings.is_empty() {
      headings[headings.size - 1].counts.add(section.counts)
    } else if section.counts != Counts {} {
      headings.push(Heading { level: 0, title: "", counts: section.counts })
    }

    total.add(section.counts)
  }

  Manuscript { headings, total }
}
