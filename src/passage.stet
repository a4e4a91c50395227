// Says what a batch's masks stand for, in the model's terms. None of this is compiled.
import ./batch { Mask, block_size }
import ./counts { Tally }
import ./model { State }

// A batch's text, and the state that the text before it left.
pub spec data Passage { from: State, text: List<u8> } where text.size == batch.size

pub spec fn Passage.byte(self, at: Int) -> u8 { @text.get(at) else 0 }

// The state just before a byte.
pub spec fn Passage.state(self, at: Int) -> State {
  opaque

  claim if at == 0 { result == @from }

  @from.after(@text[..at.clamp(0, batch.size)])
}

pub proof fn steps_at(passage: Passage, at: Int) {
  require 0 <= at < batch.size
  claim passage.state(at + 1) == passage.state(at).next(passage.byte(at))
}

// What a mask's bits can stand for.
pub spec type Mark =
  | letter(titles_cleared_to: Int)
  | small
  | gap
  | stop
  | newline
  | opener
  | word
  | sentence
  | paragraph

pub spec fn Passage.has(self, mark: Mark, at: Int) -> Bool {
  state = @state(at)
  byte = @byte(at)
  match mark {
    :letter(cleared) => state.is_letter(byte) and not (at < cleared and state.in_heading)
    :small => 'a' <= byte <= 0x7f
    :gap => state.ends_gap(byte)
    :stop => state.ends_stop(byte)
    :newline => byte == '\n'
    :opener => state.at_line_start and byte is '#' | '$' | 0x93 | 0x94 | 0xef
    :word => state.starts_word(byte)
    :sentence => state.starts_sentence(byte)
    :paragraph => state.starts_paragraph(byte)
  }
}

// The position in the batch of a block's byte k.
pub spec fn position(item: Int, k: Int) -> Int { (item - batch.first) * block_size + k }

pub spec fn Passage.is_block(self, bits: u64, mark: Mark, item: Int) -> Bool {
  opaque

  every k in 0..block_size { has_bit(bits, k) == @has(mark, position(item, k)) }
}

pub spec fn Passage.is_mask(self, mask: Mask, mark: Mark) -> Bool {
  every item in batch.first..batch.end { @is_block(mask[item], mark, item) }
}

// How many of the bytes before `at` have this mark.
pub spec fn Passage.count(self, mark: Mark, at: Int) -> Int {
  opaque

  if at <= 0 { 0 } else { @count(mark, at - 1) + Int(@has(mark, at - 1)) }
}

// The words, sentences and paragraphs that start in a range of bytes.
pub spec fn Passage.tally(self, start: Int, stop: Int) -> Tally {
  Tally {
    words: @count(:word, stop) - @count(:word, start),
    sentences: @count(:sentence, stop) - @count(:sentence, start),
    paragraphs: @count(:paragraph, stop) - @count(:paragraph, start),
  }
}
