// The plain report, which builds every cell and leaves the layout to a library. The real one is
// tested against it, so they share no code.
import printf
import unicode
import ./counts { Counts }
import ./plain_book { Book, Chapter }

const longest_bar = 16

const caution = """
  Sentence counts are estimates. A sentence ends at . ! ? or … unless a small
  letter from a to z comes next, so abbreviations such as "Mr. Darcy" can fool
  the count.

  """

// The median of the chapters' words. It leaves out the opening, and headings with no prose, such as
// the book's title, since those would make ordinary chapters look swollen.
fn median_words(chapters: [Chapter]) -> Int? {
  written = chapters
    .filter_map(chapter => {
      if chapter.title.is_empty() or chapter.counts.words == 0 {
        none
      } else {
        chapter.counts.words
      }
    })
    .sorted()

  if written.is_empty() { return none }
  (written[(written.size - 1) / 2] + written[written.size / 2]) / 2
}

fn remark(chapter: Chapter, median: Int?) -> Str {
  words = chapter.counts.words
  if words == 0 { return "empty" }
  if chapter.title.is_empty() { return "" }
  usual = median else return ""
  if 2 * words >= 3 * usual { "swollen" } else if 2 * words <= usual { "thin" } else { "" }
}

// Rounds up, so that any prose at all has a bar.
fn bar(words: Int, most_words: Int) -> Text {
  if words == 0 { "" } else { "█".repeat((words * longest_bar).ceil_div(most_words)) }
}

fn number_cells(counts: Counts) -> List<Text> {
  [counts.words.with_commas(), counts.sentences.with_commas(), counts.paragraphs.with_commas()]
}

// The titles come last, so that a long one doesn't push the numbers off the screen.
fn book_table(book: Book) -> Text {
  median = median_words(book.chapters)
  most_words = book.chapters.map(chapter => chapter.counts.words).max() else 0

  var rows: List<List<Text>> = [["Words", "Sentences", "Paragraphs", "Length", "", "Chapter"]]
  for chapter in book.chapters {
    var row = number_cells(chapter.counts)
    row.push(bar(chapter.counts.words, most_words))
    row.push(remark(chapter, median))
    row.push(if chapter.title.is_empty() { "(no heading)" } else { chapter.title })
    rows.push(row)
  }

  label = if median is some(words) {
    "Total (median chapter: {words.with_commas()})"
  } else {
    "Total"
  }

  rows.push(number_cells(book.total) + ["", "", label])
  unicode.format_table(rows, [:right, :right, :right])
}

// The whole report, for books and their file names. The names are only shown if there are several.
pub fn shelf(books: [(Text, Book)]) -> Text {
  if books is [(_, only)] { return "{book_table(only)}\n{caution}" }

  var text = "", total = Counts {}
  for (name, book) in books {
    text.add("{printf.replace_control_chars(name)}\n{book_table(book)}\n")
    total.add(book.total)
  }

  rows: List<List<Text>> = [
    ["Words", "Sentences", "Paragraphs"],
    number_cells(total) + ["Total of {books.size.with_commas()} manuscripts"],
  ]

  text.add("{unicode.format_table(rows, [:right, :right, :right])}\n{caution}")
  text
}
