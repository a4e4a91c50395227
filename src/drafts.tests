// Makes up sections, for the tests of what comes after counting.
import ./counts { Counts, Level, Section }

pub fn section(
  title: [u8],
  words: Int,
  sentences: Int = 0,
  paragraphs: Int = 0,
  level: Level = 1,
) -> Section {
  Section { level, title: copy title, counts: Counts { words, sentences, paragraphs } }
}

// Among these are wide and invisible characters, and some that aren't safe to print.
pub table TitlePart | bytes: [u8] {
  word              | "Storm"
  space             | " "
  hash              | "#"
  star              | "*"
  accented          | "Été"
  wide              | "嵐"
  tab               | "\t"
  delete            | "\u{7f}"
  direction         | "\u{200e}"
  override          | "\u{202e}"
}

pub type Digits = Int where 0 <= it <= 14
pub type HeadingLevel = Int where 1 <= it <= 8
pub data Draft { level: HeadingLevel, title: List<TitlePart>, counts: [(u64, Digits); 3] }

pub fn sections_of(drafts: [Draft]) -> List<Section> {
  drafts.map(draft => {
    title = draft.title.first_items(3).flat_map(part => copy part.bytes)
    numbers = draft.counts.map(((n, digits)) => Int(n % u64(10).pow(digits)))
    section(title, numbers[0], numbers[1], numbers[2], draft.level)
  })
}
