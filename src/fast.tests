import random
import ./counts { Counts }
import ./manuscript { Manuscript }

// Everything that the rules mention, and parts of characters that a damaged file could hold.
table Token    | bytes: [u8] {
  small        | "so"
  capital      | "Ann"
  digit        | "7"
  accented     | "à"
  space        | " "
  newline      | "\n"
  blank_line   | "\r\n\r\n"
  stop         | "."
  sentence_end | "?” "
  ellipsis     | "…"
  hyphen       | "-"
  em_dash      | "—"
  no_break     | "\u{a0}"
  soft_break   | "\u{2028}"
  comma        | ","
  hash         | "#"
  dollar       | "$"
  heading      | "\n# "
  mark         | "\u{feff}"
  ligature     | "ﬁ"
  cut_mark     | [0xef, 0xbb]
  cut_dash     | [0xe2, 0x80]
  stray_ending | [0x94]
}

// A long run of one token can fill whole blocks and batches.
type RunLength = Int where 0 <= it <= batch.size + 100
type Part = one(Token) | run(Token, RunLength) | byte(u8)

fn text_of(parts: [Part]) -> List<u8> {
  var text = List<u8>()
  for part in parts {
    match part {
      :one(token) => text.extend(token.bytes)
      :run(token, length) => for _ in 0..length / token.bytes.size { text.extend(token.bytes) }
      :byte(byte) => text.push(byte)
    }
  }

  text
}

fn total(text: [u8]) -> Counts { Manuscript(count(text, [])).total }

test "matches the plain counter, however the text is cut" (parts: List<Part>, sizes: List<u16>) {
  text = text_of(parts)
  expect count(text, sizes) == plain.count(text)
}

test "matches the plain counter on dense text of several batches" (seed: u64) {
  var rng = random.new(seed), text = List<u8>()
  while text.size < 3 * batch.size { text.extend(Token.all[rng.below(Token.all.size)].bytes) }
  expect count(text, [u16(rng.below(text.size))]) == plain.count(text)
}

test "matches the plain counter where most blocks have no letter" (seed: u64) {
  var rng = random.new(seed), text = List<u8>()
  while text.size < 2 * batch.size {
    text.extend(Token.all[rng.below(Token.all.size)].bytes)
    if rng.below(2) == 0 { text.grow_by(rng.below(3 * batch.block_size), ',') }
  }

  expect count(text, []) == plain.count(text)
}

const sample = "Été—a--b…” Next.\r\n \r\n## Two #2\r\n“Why?” she\u{a0}said.\n#\n#1 fan\n# End"
  + "\n\u{feff}\u{feff}# Joined\n\u{fefb}# ﬁ\nso..On…and.on"

test "matches the plain counter with a boundary at each byte of a sample" {
  boundary = each(3 * batch.block_size, batch.size)
  text = concat([" ".repeat(boundary - each(0..=sample.size)), sample])
  expect count(text, []) == plain.count(text)
}

// Counts the text from `cut` on with a counter of its own, if the batch before has a whole line.
fn count_in_two_parts(text: [u8], cut: Size) -> List<Section>? {
  var earlier = Counter(), later = try Counter.after(text[cut - batch.size..cut])
  earlier.add(text[..cut])
  later.add(text[cut..])
  earlier.join(later)
  earlier.finish()
}

test "two parts match the plain counter, whatever came before the lead-in" (
  before: List<Token>,
  lines: (List<Token>, List<Token>, List<Token>),
  after: List<Token>,
) {
  [head, first, second, third, tail] = [before, lines.0, lines.1, lines.2, after].map(
    tokens => text_of(tokens.first_items(100).map(token => Part.one(token)))
  ) else panic("there are five")

  // Commas have no class, so they only move the lead-in's ends to where the tokens are.
  ending = concat(["\n", second, "\n", third])
  filler = ",".repeat(batch.size - first.size - ending.size)
  text = concat([",".repeat(batch.size - head.size - 1), "\n", head, first, filler, ending, tail])
  expect count_in_two_parts(text, 2 * batch.size) == plain.count(text)
}

test "two parts match the plain counter with the cut at each byte of a sample" {
  text = concat(["a\nb\n".pad_end(batch.size - each(0..=sample.size)), sample])
  expect count_in_two_parts(text, batch.size) == plain.count(text)
}

test "a heading keeps its level when its #s straddle two batches or two parts" {
  hashes = "#".repeat(each(1..=9))
  text = "{"a\nb".pad_end(batch.size - each(1..=11))}\n{hashes} Title\n{" ".repeat(9)}"
  expect count(text, []) == plain.count(text)
  expect count_in_two_parts(text, batch.size) == plain.count(text)
}

test "a part isn't counted alone without a whole line before it" {
  expect Counter.after(each("", "\n", "a\nb").pad_end(batch.size)) is none
}

test "a word, a paragraph break or a heading may be longer than a batch" {
  long = 2 * batch.size + 5
  expect total("é".repeat(long)) == Counts { words: 1, sentences: 1, paragraphs: 1 }
  expect total("a\n{" ".repeat(long)}\nb") == Counts { words: 2, sentences: 2, paragraphs: 2 }
  expect count("{"#".repeat(long)} {"T".repeat(long)}\n", [])
    == [Section {}, Section { level: long, title: copy "T".repeat(long).bytes }]
}

test "an accented letter never splits a word, even across two batches" {
  // Some of their bytes are also the last byte of a no-break space, a dash or an ellipsis.
  letter = each("à", "Å", "Ó", "Ô", "æ", "Ā", "Š", "e\u{300}", "ệ", "Ạ", "ἀ")
  expect total("{" ".repeat(batch.size - each(1..=4))}a{letter}B")
    == Counts { words: 1, sentences: 1, paragraphs: 1 }
}

// No chapter depends on its neighbors, and the book counts the same with its headings taken out.
test "the chapters add up to the whole book" (drafts: List<List<Token>>) {
  var with_headings = List<u8>(), without_headings = List<u8>(), expected = List<Counts>()
  for tokens in drafts {
    prose = text_of(tokens.filter(token => token is not :heading | :hash).map(t => Part.one(t)))
    with_headings.extend(concat(["# Title\n", prose, "\n"]))
    without_headings.extend(concat([prose, "\n\n"]))
    expected.push(total(prose))
  }

  manuscript = Manuscript(count(with_headings, []))
  expect manuscript.headings().map(chapter => chapter.counts) == expected
  expect manuscript.total == total(without_headings)
}
