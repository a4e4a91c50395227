// The plain book, which keeps a list of chapters. The packed one is tested against it.
import unicode
import ./counts { Counts, Level, Section }

// The title is empty only for the opening, which is the prose before the first chapter's heading.
pub data Chapter { level: Level, title: Text, counts: Counts }

pub data Book { chapters: List<Chapter>, total: Counts }

// Returns none for a heading such as "# # #" or "# * * *", which writers use to mark a scene break.
fn title_of(text: [u8]) -> Text? {
  if unicode.trim(text.utf8_lossy().replace("#", "").replace("*", "")).is_empty() { return none }
  text.trim().utf8_lossy()
}

pub fn Book.new(sections: [Section]) -> Book {
  var chapters = List<Chapter>(), total = Counts {}
  for section in sections {
    if title_of(section.title) is some(title) {
      chapters.push(Chapter { level: section.level, title, counts: section.counts })
    } else if not chapters.is_empty() {
      chapters[chapters.size - 1].counts.add(section.counts)
    } else if section.counts != Counts {} {
      chapters.push(Chapter { level: 0, title: "", counts: section.counts })
    }

    total.add(section.counts)
  }

  Book { chapters, total }
}
