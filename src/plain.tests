import ./counts { Counts }

// The words, sentences and paragraphs of a text that has no headings.
fn tally(text: [u8]) -> (Int, Int, Int) {
  [only] = count(text) else panic("the text has a heading")
  (only.counts.words, only.counts.sentences, only.counts.paragraphs)
}

fn words(text: [u8]) -> Int { tally(text).0 }
fn sentences(text: [u8]) -> Int { tally(text).1 }
fn paragraphs(text: [u8]) -> Int { tally(text).2 }

test "spaces and dashes separate words" {
  gap = each(" ", "\t", "\n", "\r\n", "  ", "--", "—", "–", " - ", "\u{a0}", "\u{2009}")
  expect words("one{gap}two") == 2
}

test "each of Unicode's spaces separates words, and isn't one" {
  // Each of these would cost the fast counter more masks. The owner chose to leave them out.
  left_out = "\u{85}\u{1680}\u{205f}\u{3000}".char_list()
  for code in 0..0x10000 {
    if Char.of(u32(code)) is some(space) and space.is_space() and not left_out.has(space) {
      expect (code, words("one{space}two {space}")) == (code, 2)
    }
  }
}

test "other punctuation doesn't split a word" {
  expect words(each("don't", "don’t", "mother-in-law", "3.14", "a.m.", "1,000", "“Oh!”", "*very*"))
    == 1
}

test "punctuation alone isn't a word" {
  expect tally(each("", "\n\n", "* * *", "…", "« »", "— “?”", "#")) == (0, 0, 0)
}

test "a word may be made of accented or foreign letters alone" {
  expect words("voilà à Åsa, naïve cafe\u{301}s, Ελλάδα и Việt") == 8
}

test "a stop ends a sentence, even inside quotes" {
  stop = each(".", "!", "?", "…", "...", "?!", ".”", "!\")", " ? »")
  expect sentences("It rained{stop} “We left.”") == 2
}

test "an ellipsis counts as it would with a space after it" {
  sides = ["", "so", "Ann", "7", "é", "”she", ".", "-", "-x", " ", "\n", "\n#", "# x", "\u{feff}"]
  (front, back) = (each(sides), each(sides))
  ellipsis = each("…", "..", "...", "....")
  expect tally("It{front}{ellipsis}{back}") == tally("It{front}{ellipsis} {back}")
}

test "a sentence goes on if a small letter follows the stop" {
  expect sentences("“Why?” she asked, at 5 p.m. or... so.") == 1
}

expect sentences("It cost 3.50 in York.") == 1
expect sentences("Dear Ann,\n\nno stop here") == 2

// The report warns of these.
expect sentences("Mr. Darcy bowed.") == 2
expect sentences("“Why?” Ann asked.") == 2

test "a line with no words ends a paragraph" {
  separator = each("\n\n", "\r\n\r\n", "\n \t\n", "\n\n\n\n", "\n* * *\n", "\n#\n")
  expect paragraphs("One{separator}Two") == 2
}

expect paragraphs("\n\nA wrapped\nline.\n\n\n") == 1

test "a heading begins a section, and isn't counted" {
  expect count("Before\n# One. Two\nIt rained. We left.\n### Last") == [
    Section { counts: Counts { words: 1, sentences: 1, paragraphs: 1 } },
    Section {
      level: 1,
      title: copy "One. Two".bytes,
      counts: Counts { words: 4, sentences: 2, paragraphs: 1 },
    },
    Section { level: 3, title: copy "Last".bytes },
  ]
}

test "a heading's level is its number of leading #s, however many" {
  hashes = each(1, 2, 6, 7, 8, 257)
  text = "###x\n{each("", "\u{feff}")}{"#".repeat(hashes)} ## Title #\n# Next"
  expect count(text).map(section => Int(section.level)) == [0, hashes, 1]
}

test "a byte-order mark isn't a word, doesn't split one, and doesn't hide a heading" {
  marks = "\u{feff}".repeat(each(1, 2))
  expect tally("{marks} sto{marks}rm {marks}") == (1, 1, 1)
  expect count("a\n{marks}# Two\nb") == count("a\n# Two\nb")
  expect count("a {marks}# Two").size == 1
}

test "the characters that begin as a byte-order mark does are still letters" {
  expect words("{each("ﬁ", "\u{fefb}", "\u{feff}\u{fefb}")}# a") == 2
}

test "a # marks a heading only at the start of a line, and before a space" {
  expect count(each("#1 fan", "Room # 4", " # indented", "#\nNext")).size == 1
}

// Some editors write a line break inside a paragraph as U+2028.
expect words("roses are red\u{2028}violets are blue") == 6
expect words("M.\u{202f}Dupont") == 2

table Damage      | bytes: [u8] {
  windows_dash    | [0x97]
  windows_accent  | [0xe9]
  overlong_2      | [0xc1, 0xbf]
  overlong_3      | [0xe0, 0x9f, 0xbf]
  overlong_4      | [0xf0, 0x8f, 0xbf, 0xbf]
  first_surrogate | [0xed, 0xa0, 0x80]
  last_surrogate  | [0xed, 0xbf, 0xbf]
  above_unicode   | [0xf4, 0x90, 0x80, 0x80]
  far_above       | [0xf5, 0x80, 0x80, 0x80]
  cut_2           | [0xc3]
  cut_3           | [0xe2, 0x80]
  cut_4           | [0xf0, 0x9f, 0x98]
  too_long        | [0xc3, 0xa9, 0xa9]
}

test "bytes that aren't UTF-8 are a fault of the line that they begin in" {
  text = concat(["# Après\n\nvoilà", each(Damage.all).bytes, each("", "\n", "a\n")])
  expect first_fault(text) == Fault { flaw: :not_utf8, line: 3 }
}

expect first_fault("") is none
expect first_fault("\u{feff}naïve \u{800} \u{d7ff} \u{e000} \u{fffd} 😀 \u{10ffff}") is none
