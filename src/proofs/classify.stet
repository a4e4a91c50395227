// Why the masks are right: each formula is, for one byte, and it treats every bit alike.
part of classify

spec fn traits_in(traits: Traits<Mask>, item: Int) -> Traits<u64> {
  require 0 <= item < batch.end

  Traits {
    like_letter: traits.like_letter[item],
    like_space: traits.like_space[item],
    like_stop: traits.like_stop[item],
    trailing: traits.trailing[item],
    hyphen: traits.hyphen[item],
    dot: traits.dot[item],
    c2: traits.c2[item],
    e2: traits.e2[item],
    a6: traits.a6[item],
    separator: traits.separator[item],
    ef: traits.ef[item],
    bb: traits.bb[item],
    bf: traits.bf[item],
  }
}

spec fn bit_of(traits: Traits<u64>, k: Int) -> Traits<Bool> {
  Traits {
    like_letter: has_bit(traits.like_letter, k),
    like_space: has_bit(traits.like_space, k),
    like_stop: has_bit(traits.like_stop, k),
    trailing: has_bit(traits.trailing, k),
    hyphen: has_bit(traits.hyphen, k),
    dot: has_bit(traits.dot, k),
    c2: has_bit(traits.c2, k),
    e2: has_bit(traits.e2, k),
    a6: has_bit(traits.a6, k),
    separator: has_bit(traits.separator, k),
    ef: has_bit(traits.ef, k),
    bb: has_bit(traits.bb, k),
    bf: has_bit(traits.bf, k),
  }
}

// What the two tables are meant to give.
spec fn are_traits_of(traits: Traits<Bool>, byte: u8) -> Bool {
  is_both = byte is '#' | '$' | 0x93 | 0x94
  traits.like_letter
      == (is_both or byte is 'a'..='z' | 'A'..='Z' | '0'..='9' | 0x80..=0x8a | 0xc0..=0xff)
    and traits.like_space == (byte is ' ' | 0x09..=0x0d | 0x80 | 0xa0)
    and traits.like_stop == (is_both or byte is '.' | '!' | '?')
    and traits.trailing == (byte is 0x80..=0xbf)
    and traits.hyphen == (byte == '-')
    and traits.dot == (byte == '.')
    and traits.c2 == (byte == 0xc2)
    and traits.e2 == (byte == 0xe2)
    and traits.a6 == (byte == 0xa6)
    and traits.separator == (byte is 0xa8 | 0xa9 | 0xaf)
    and traits.ef == (byte == 0xef)
    and traits.bb == (byte == 0xbb)
    and traits.bf == (byte == 0xbf)
}

spec fn are_block_traits(traits: Traits<u64>, passage: Passage, item: Int) -> Bool {
  opaque

  every k in 0..64 {
    are_traits_of(bit_of(traits, k), passage.byte(position(item, k)))
  }
}

spec fn ends_in(traits: Traits<u64>, state: State) -> Bool {
  is_in_context(bit_of(traits, 62), bit_of(traits, 63), state.at_line_start, state)
}

spec fn is_in_context(
  two_back: Traits<Bool>,
  one_back: Traits<Bool>,
  at_line_start: Bool,
  state: State,
) -> Bool {
  state.at_line_start == at_line_start
    and state.after_hyphen == one_back.hyphen
    and state.after_dot == one_back.dot
    and state.after_c2 == one_back.c2
    and state.after_e2 == one_back.e2
    and state.after_e2_80 == (two_back.e2 and one_back.like_letter and one_back.like_space)
    and state.after_ef == one_back.ef
    and state.after_ef_bb == (two_back.ef and one_back.bb)
}

spec fn Classifier.has_looked_up(self, passage: Passage, item: Item) -> Bool {
  are_block_traits(traits_in(@traits, item), passage, item)
    and passage.is_block(@classes.small[item], :small, item)
    and passage.is_block(@classes.newlines[item], :newline, item)
}

spec fn Classifier.has_combined(self, passage: Passage, item: Item) -> Bool {
  passage.is_block(@classes.letters[item], :letter(0), item)
    and passage.is_block(@classes.gaps[item], :gap, item)
    and passage.is_block(@classes.stops[item], :stop, item)
    and passage.is_block(@classes.openers[item], :opener, item)
}

proof fn a_block_ends_in_its_state(classifier: Classifier, passage: Passage, item: Item) {
  spec state = passage.state(position(item, 64))

  require classifier.has_looked_up(passage, item)

  claim ends_in(traits_in(classifier.traits, item), state)
  claim has_bit(classifier.classes.newlines[item], 63) == state.at_line_start

  steps_at(passage, position(item, 62))
  steps_at(passage, position(item, 63))
}

spec fn bit_behind(traits: Traits<Mask>, item: Item, k: Int, distance: Int) -> Traits<Bool> {
  if k >= distance {
    bit_of(traits_in(traits, item), k - distance)
  } else {
    bit_of(traits_in(traits, item - 1), 64 + k - distance)
  }
}

proof fn looks_back(classifier: Classifier, passage: Passage, item: Item, k: Int) {
  spec state = passage.state(position(item, 0))
  spec newlines = classifier.classes.newlines

  require classifier.has_looked_up(passage, item),
    ends_in(traits_in(classifier.traits, item - 1), state)
  require has_bit(newlines[item - 1], 63) == state.at_line_start, 0 <= k < 64

  claim is_in_context(
    bit_behind(classifier.traits, item, k, 2),
    bit_behind(classifier.traits, item, k, 1),
    if k > 0 { has_bit(newlines[item], k - 1) } else { has_bit(newlines[item - 1], 63) },
    passage.state(position(item, k)),
  )

  if k >= 1 { steps_at(passage, position(item, k - 1)) }
  if k >= 2 { steps_at(passage, position(item, k - 2)) }
}

proof fn combines_right(
  two_back: Traits<u64>,
  one_back: Traits<u64>,
  byte: Traits<u64>,
  line_starts: u64,
  passage: Passage,
  item: Item,
) {
  require are_block_traits(byte, passage, item)
  require every k in 0..64 {
    is_in_context(
      bit_of(two_back, k),
      bit_of(one_back, k),
      has_bit(line_starts, k),
      passage.state(position(item, k)),
    )
  }

  claim passage.is_block(letters(two_back, one_back, byte), :letter(0), item)
  claim passage.is_block(gaps(two_back, one_back, byte), :gap, item)
  claim passage.is_block(stops(two_back, one_back, byte), :stop, item)
  claim passage.is_block(line_starts & hashes_and_marks(byte), :opener, item)
}
