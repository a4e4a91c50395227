// Gathers a manuscript's sections into chapters, and totals them.
import ./counts { Counts, Section }

// The title is empty only for the opening, which is the prose before the first chapter's heading.
pub data Chapter { title: Text, counts: Counts }

pub type Book { pub readonly chapters: List<Chapter>, pub readonly total: Counts }
  // The chapters add up to the whole book.
  claim @total.words == @chapters.sum(chapter => chapter.counts.words)
  claim @total.sentences == @chapters.sum(chapter => chapter.counts.sentences)
  claim @total.paragraphs == @chapters.sum(chapter => chapter.counts.paragraphs)

// Returns none for a heading such as "# # #", which writers use to mark a scene break.
fn title_of(heading: [u8]) -> Text? {
  if heading.all(byte => byte == '#' or byte.is_space()) { return none }
  heading.trim().utf8_lossy()
}

pub fn Book.new(sections: [Section]) -> Book {
  // Nothing that was counted is lost, or counted twice.
  claim result.total.words == sections.sum(section => section.counts.words)
  claim result.total.sentences == sections.sum(section => section.counts.sentences)
  claim result.total.paragraphs == sections.sum(section => section.counts.paragraphs)

  var chapters = List<Chapter>(), total = Counts {}
  for section in sections {
    if title_of(section.heading) is some(title) {
      chapters.push(Chapter { title, counts: section.counts })
    } else if not chapters.is_empty() {
      chapters[chapters.size - 1].counts.add(section.counts)
    } else if section.counts != Counts {} {
      chapters.push(Chapter { title: "", counts: section.counts })
    }

    total.add(section.counts)
  }

  Book { chapters, total }
}
