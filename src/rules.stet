// The rules that compare one manuscript with another. They're about `model.sections_of`, which both
// counters are proved to give.
part proofs/rules

import ./counts { Tally }
import ./model { Reading, reads_in_pieces, reads_one_byte, sections_of }

// Accented Latin, Greek and Cyrillic, the combining accents and the other scripts.
pub spec fn is_accented(letter: Char) -> Bool {
  Int(letter) >= 0xc0 and not 0x2000 <= Int(letter) <= 0x2fff
}

// Each section's words, sentences and paragraphs, without its heading.
pub spec fn counts_of(text: [u8]) -> List<Tally> { without_headings(sections_of(text)) }

pub spec fn without_headings(sections: [Tally]) -> List<Tally> {
  sections.map(section => Tally { ..section, heading: [] })
}

// Anywhere in any text, an accented letter counts just as an X would.
pub proof fn an_accented_letter_is_a_letter(front: [u8], letter: Char, back: [u8]) {
  require is_accented(letter)
  claim counts_of(front + "{letter}".bytes + back) == counts_of(front + ['X'] + back)

  before = Reading {}.after(front)
  reads_like_x(before, letter)
  differ_only_in_a_heading(front, "{letter}".bytes, ['X'], back)
}

// Putting one into a word, after any of its letters, changes no count.
pub proof fn an_accent_never_splits_a_word(front: [u8], last: u8, letter: Char, back: [u8]) {
  require last is 'a'..='z' | 'A'..='Z' | '0'..='9', is_accented(letter)
  claim counts_of(front + [last] + "{letter}".bytes + back) == counts_of(front + [last] + back)

  reads_in_pieces(Reading {}, front, [last])
  reads_one_byte(Reading {}.after(front), last)
  before = Reading {}.after(front + [last])
  reads_like_x(before, letter)
  unfold before.next('X')
  differ_only_in_a_heading(front + [last], "{letter}".bytes, [], back)
}
