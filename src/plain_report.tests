// The plain report, which builds every cell and leaves the layout to a library. The real one is
// tested against it, so they share no code.
import printf
import unicode
import ./counts { Counts }
import ./plain_outline { Outline, Row }

const longest_bar = 16

const caution = """
  Sentence counts are estimates. A sentence ends at . ! ? or … unless a small
  letter from a to z comes next, so abbreviations such as "Mr. Darcy" can fool
  the count.

  """

// The median of the chapters' words. It leaves out the other rows, and headings with no prose, such
// as the book's title, since those would make ordinary chapters look swollen.
fn median_words(rows: [Row]) -> Int? {
  written = rows
    .filter(row => row.kind is :chapter and row.counts.words > 0)
    .map(row => row.counts.words)
    .sorted()

  if written.is_empty() { return none }
  (written[(written.size - 1) / 2] + written[written.size / 2]) / 2
}

fn remark(row: Row, median: Int?) -> Str {
  if row.kind is :part { return "part" }
  if row.kind is :other { return "" }
  words = row.counts.words
  if words == 0 { return "empty" }
  usual = median else return ""
  if 2 * words >= 3 * usual { "swollen" } else if 2 * words <= usual { "thin" } else { "" }
}

// Rounds up, so that any prose at all has a bar.
fn bar(words: Int, most_words: Int) -> Text {
  if words == 0 { "" } else { "█".repeat((words * longest_bar).ceil_div(most_words)) }
}

fn number_cells(counts: Counts) -> List<Text> {
  [counts.words.with_commas(), counts.sentences.with_commas(), counts.paragraphs.with_commas()]
}

// The titles come last, so that a long one doesn't push the numbers off the screen.
fn table_of(outline: Outline) -> Text {
  median = median_words(outline.rows)
  most_words = outline.rows.map(row => row.counts.words).max() else 0

  var rows: List<List<Text>> = [["Words", "Sentences", "Paragraphs", "Length", "", "Chapter"]]
  for row in outline.rows {
    var cells = number_cells(row.counts)
    cells.push(bar(row.counts.words, most_words))
    cells.push(remark(row, median))
    cells.push(row.title)
    rows.push(cells)
  }

  label = if median is some(words) {
    "Total (median chapter: {words.with_commas()})"
  } else {
    "Total"
  }

  rows.push(number_cells(outline.total) + ["", "", label])
  unicode.format_table(rows, [:right, :right, :right])
}

// The whole report, for outlines and their file names. The names are only shown if there are
// several.
pub fn shelf(outlines: [(Text, Outline)]) -> Text {
  if outlines is [(_, only)] { return "{table_of(only)}\n{caution}" }

  var text = "", total = Counts {}
  for (name, outline) in outlines {
    text.add("{printf.replace_control_chars(name)}\n{table_of(outline)}\n")
    total.add(outline.total)
  }

  rows: List<List<Text>> = [
    ["Words", "Sentences", "Paragraphs"],
    number_cells(total) + ["Total of {outlines.size.with_commas()} manuscripts"],
  ]

  text.add("{unicode.format_table(rows, [:right, :right, :right])}\n{caution}")
  text
}
