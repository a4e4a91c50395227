// Works out how many chapters and words a part has, from its outline's rows.
import ./counts { Tally }
import ./outline { Outline }
import ./packed { Row, Rows }

pub data Figures { chapters: Int, words: Int }

// The rows that are in a part besides its own, of those that come after it.
pub spec fn rows_inside(part: Tally, later: [Tally]) -> [Tally] {
  later[..later.find_where(row => 0 < row.level <= part.level) else later.size]
}

pub spec fn are_figures_of(
  outline: Outline,
  part: Tally,
  later: [Tally],
  figures: Figures,
) -> Bool {
  figures.chapters == rows_inside(part, later).count(row => row.level == outline.chapter_level)
    and figures.words == part.words + rows_inside(part, later).sum(row => row.words)
}

// `later` reads the rows after the part's own. No row is in more than five parts, so reading ahead
// for each is cheap, and nothing has to be kept.
pub fn figures_of(outline: Outline, part: Row, later: Rows) -> Figures {
  require outline.role_of(part.level) is :part
  claim are_figures_of(outline, part.tally(), later.unread, result)

  var figures = Figures { chapters: 0, words: part.counts.words }
  for row in copy later {
    spec read = later.unread[..later.unread.size - _rest.unread.size]

    invariant _rest.unread.size <= later.unread.size, later.unread == read + _rest.unread
    invariant every other in read { not 0 < other.level <= part.level }
    invariant figures.chapters == read.count(other => other.level == outline.chapter_level)
    invariant figures.words == part.counts.words + read.sum(other => other.words)

    role = outline.role_of(row.level)
    if role is :part and row.level <= part.level { break }
    figures.chapters += Int(role is :chapter)
    figures.words += row.counts.words
  }

  figures
}
