// Lays out the counts for the writer.
import printf
import unicode
import ./counts { Counts, Tally, tally_of }
import ./figures { Figures, are_figures_of, figures_of }
import ./outline { Outline, Role, rows_of }

const longest_bar = 16
const block = "█"
const full_bar: List<u8> = block.repeat(longest_bar).into_bytes()
const spacing = 2  // This is between columns.
const printable = ascii_set_where(c => c is ' '..='~')
const piece_size = 32 << 10

// From ",000" to ",999".
const digit_groups: List<[u8; 4]> = List.filled_by(1000, n => {
  [',', '0' + u8(n / 100), '0' + u8(n / 10 % 10), '0' + u8(n % 10)]
})

const caution = """
  Sentence counts are estimates. A sentence ends at . ! ? or … unless a small
  letter from a to z comes next, so abbreviations such as "Mr. Darcy" can fool
  the count.

  """

// The median leaves out openings, parts, and headings with no prose, such as the book's title,
// since those would make ordinary chapters look swollen.
inline fn is_written(role: Role, words: Int) -> Bool { role is :chapter and words > 0 }

// What one pass finds out about an outline's rows. The shortest and longest are written chapters.
data Survey {
  written: Int = 0,
  shortest: Int = Int.max_value(),
  longest: Int = 0,
  most_words: Int = 0,
  has_empty: Bool = false,
  has_part: Bool = false,
}

fn survey_of(outline: Outline) -> Survey {
  var survey = Survey {}
  for row in outline.rows() {
    (role, words) = (outline.role_of(row.level), row.counts.words)
    survey.most_words = max(survey.most_words, words)
    survey.has_empty |= role is :chapter and words == 0
    survey.has_part |= role is :part
    if is_written(role, words) {
      survey.written += 1
      survey.shortest = min(survey.shortest, words)
      survey.longest = max(survey.longest, words)
    }
  }

  survey
}

inline fn each_written_length(outline: Outline, visit: fn(Int)) {
  for row in outline.rows() {
    if is_written(outline.role_of(row.level), row.counts.words) { visit(row.counts.words) }
  }
}

// `count` is the number of written chapters.
fn median_words(outline: Outline, count: Int) -> Int? {
  if count == 0 { return none }
  (low, high) = ((count - 1) / 2, count / 2)

  // Fewer than half of the chapters can be longer than twice the mean. So if there are very many,
  // a tally of each length up to that is smaller than a list of them, and needs no sorting.
  twice_mean = 2 * outline.total.words / count
  if count > twice_mean {
    var tally = List.filled(twice_mean + 1, 0)
    each_written_length(outline, words => if words <= twice_mean { tally[words] += 1 })
    for words in 1..tally.size { tally[words] += tally[words - 1] }
    return (tally.partition_point(n => n <= low) + tally.partition_point(n => n <= high)) / 2
  }

  var lengths = List<Int>()
  each_written_length(outline, words => lengths.push(words))
  lengths.sort()
  (lengths[low] + lengths[high]) / 2
}

inline fn length_remark(words: Int, median: Int) -> Str {
  if 2 * words >= 3 * median { "swollen" } else if 2 * words <= median { "thin" } else { "" }
}

inline fn remark(role: Role, words: Int, median: Int?) -> Str {
  if role is :part { return "part" }
  if role is :chapter and words == 0 { return "empty" }
  if is_written(role, words) and median is some(usual) { length_remark(words, usual) } else { "" }
}

// Rounds up, so that any prose at all has a bar.
fn bar_length(words: Int, most_words: Int) -> Int {
  if words == 0 { 0 } else { (words * longest_bar).ceil_div(most_words) }
}

// The columns' widths. No row's number is longer than the total, so these are known before any
// row is written, and no row has to be kept.
data Widths { words: Int, sentences: Int, paragraphs: Int, bar: Int, remark: Int }

fn widths_for(total: Counts, survey: Survey, median: Int?) -> Widths {
  var remark_width = if survey.has_empty {
    "empty".size
  } else if survey.has_part {
    "part".size
  } else {
    0
  }

  if median is some(usual) {
    for words in [survey.shortest, survey.longest] {
      remark_width = max(remark_width, length_remark(words, usual).size)
    }
  }

  Widths {
    words: max("Words".size, total.words.with_commas().size),
    sentences: max("Sentences".size, total.sentences.with_commas().size),
    paragraphs: max("Paragraphs".size, total.paragraphs.with_commas().size),
    bar: if total.words == 0 { "Length".size } else { longest_bar },
    remark: remark_width,
  }
}

// Writes a number with commas over the spaces before `end`.
inline fn write_number(edit out: [u8], end: Int, number: Int) {
  var rest = u64(number), at = end
  while rest >= 1000 {
    out[at - 4..at].copy_from(digit_groups[Int(rest % 1000)])
    (rest, at) = (rest / 1000, at - 4)
  }

  digits = digit_groups[Int(rest)]
  out[at - 1] = digits[3]
  if rest >= 10 { out[at - 2] = digits[2] }
  if rest >= 100 { out[at - 3] = digits[1] }
}

// Adds all of a row but its title.
fn add_cells(edit out: List<u8>, widths: Widths, counts: Counts, blocks: Int, note: Str) {
  words_end = out.size + widths.words
  sentences_end = words_end + spacing + widths.sentences
  paragraphs_end = sentences_end + spacing + widths.paragraphs
  bar_start = paragraphs_end + spacing
  bar = full_bar[..blocks * block.size]
  note_start = bar_start + bar.size + (widths.bar - blocks) + spacing

  out.grow_to(note_start + widths.remark + spacing, ' ')
  write_number(edit out, words_end, counts.words)
  write_number(edit out, sentences_end, counts.sentences)
  write_number(edit out, paragraphs_end, counts.paragraphs)
  out[bar_start..bar_start + bar.size].copy_from(bar)
  out[note_start..note_start + note.size].copy_from(note)
}

fn text_of(title: [u8]) -> Str {
  title.utf8() else panic("a manuscript that isn't UTF-8 should have been refused")
}

fn is_safe_to_print(title: [u8]) -> Bool {
  title.skip(0, printable) == title.size
    or not text_of(title).chars.any(c => c.is_unsafe_to_print())
}

// Ends a row with a title, which mustn't be able to send commands to the terminal.
fn add_title(edit out: List<u8>, title: [u8]) {
  if is_safe_to_print(title) {
    out.extend(title)
    return out.push('\n')
  }

  // A title of only invisible marks is left out, along with the padding before it.
  line = unicode.format_table([[text_of(title)]], [])
  if line == "\n" { out.truncate(out.trim_end().size) }
  out.extend(line)
}

fn part_title(title: [u8], figures: Figures) -> List<u8> {
  concat([title, " ({figures.chapters.with_noun("chapter")}, {figures.words.with_noun("word")})"])
}

// The titles come last, so that a long one doesn't push the numbers off the screen.
fn write_table<E>(outline: Outline, edit out: List<u8>, write: fn([u8]) fails E) {
  spec all_rows = rows_of(outline.headings, outline.chapter_level)

  // Each row's counts are laid out once, in order, and then the total.
  claim before add_cells(_, _, counts, _, _) {
    if all_rows.get(add_cells.calls.size) is some(row) {
      Tally {}.plus(row) == tally_of([], counts)
    } else {
      counts == outline.total
    }
  }

  claim if succeeds { add_cells.calls.size == all_rows.size + 1 }

  // A part's figures are those of the row that was just laid out, and of the others in that part.
  claim before part_title(_, figures) {
    0 < add_cells.calls.size <= all_rows.size
      and are_figures_of(
        outline,
        all_rows[add_cells.calls.size - 1],
        all_rows[add_cells.calls.size..],
        figures,
      )
  }

  survey = survey_of(outline)
  median = median_words(outline, survey.written)
  widths = widths_for(outline.total, survey, median)

  out.extend("{"Words".pad_start(widths.words)}  {"Sentences".pad_start(widths.sentences)}  ")
  out.extend("{"Paragraphs".pad_start(widths.paragraphs)}  {"Length".pad_end(widths.bar)}  ")
  out.extend("{" ".repeat(widths.remark)}  Chapter\n")

  var rows = outline.rows()
  while rows.next() is some(row) {
    invariant add_cells.calls.size <= all_rows.size, rows.unread == all_rows[add_cells.calls.size..]

    role = outline.role_of(row.level)
    blocks = bar_length(row.counts.words, survey.most_words)
    add_cells(edit out, widths, row.counts, blocks, remark(role, row.counts.words, median))
    if role is :part {
      add_title(edit out, part_title(row.title, figures_of(outline, row, rows)))
    } else {
      add_title(edit out, if row.title.is_empty() { "(no heading)" } else { row.title })
    }

    write_if_full(edit out, write)
  }

  add_cells(edit out, widths, outline.total, 0, "")
  out.extend("Total")
  if median is some(words) { out.extend(" (median chapter: {words.with_commas()})") }
  out.extend("\n\n")
  write_if_full(edit out, write)
}

inline fn write_if_full<E>(edit out: List<u8>, write: fn([u8]) fails E) {
  if out.size < piece_size { return }
  write(out)
  out.clear()
}

spec fn is_grand_total_of(outlines: [Outline], total: Counts) -> Bool {
  total.words == outlines.sum(outline => outline.total.words)
    and total.sentences == outlines.sum(outline => outline.total.sentences)
    and total.paragraphs == outlines.sum(outline => outline.total.paragraphs)
}

fn add_grand_total(edit out: List<u8>, total: Counts, count: Int) {
  numbers = [total.words, total.sentences, total.paragraphs].map(n => n.with_commas())
  rows: List<List<Text>> = [
    ["Words", "Sentences", "Paragraphs"],
    numbers + ["Total of {count.with_commas()} manuscripts"],
  ]

  out.extend("{unicode.format_table(rows, [:right, :right, :right])}\n")
}

// A claim can't name the calls of `write` itself.
fn write_last_piece<E>(piece: [u8], write: fn([u8]) fails E) { write(piece) }

// Passes the whole report to `write`, a piece at a time. The manuscripts' names are only shown if
// there are several.
pub fn write_shelf<E>(outlines: [Outline], name_of: fn(Int) -> Text, write: fn([u8]) fails E) {
  // Each outline gets one table, in order.
  claim before write_table(outline, _, _) {
    write_table.calls.size < outlines.size and outline == outlines[write_table.calls.size]
  }

  claim if succeeds { write_table.calls.size == outlines.size }

  // Several tables get a grand total, which is the sum of theirs.
  claim before add_grand_total(_, total, count) {
    is_grand_total_of(outlines, total) and count == outlines.size
  }

  claim if succeeds { add_grand_total.calls.size == Int(outlines.size > 1) }

  // Every report ends with the warning about abbreviations.
  claim if succeeds {
    any write_last_piece(piece, _) returned _ { piece.ends_with(caution) }
  }

  var out = List<u8>(), total = Counts {}
  for i, outline in outlines {
    if outlines.size > 1 { out.extend("{printf.replace_control_chars(name_of(i))}\n") }
    write_table(outline, edit out, write)
    total.add(outline.total)
  }

  if outlines.size > 1 { add_grand_total(edit out, total, outlines.size) }
  out.extend(caution)
  write_last_piece(out, write)
}
