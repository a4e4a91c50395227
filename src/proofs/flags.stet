// Why the flags follow the model's state through a block, and from one block to the next.
part of starts

spec fn Since.matches(self, state: State) -> Bool {
  @gap == not state.in_word
    and @newline == not state.line_has_word
    and @two_newlines == not state.in_paragraph
    and (@stop or @two_newlines) == not state.in_sentence
}

// What `flags_before` needs: no byte turns a flag both on and off.
spec fn are_apart(block: Block) -> Bool {
  (block.gaps & block.letters) == 0
    and (block.stops & block.letters) == 0
    and (block.newlines & block.letters) == 0
}

spec fn describes(block: Block, passage: Passage, item: Int) -> Bool {
  passage.is_block(block.letters, :letter(batch.size), item)
    and passage.is_block(block.gaps, :gap, item)
    and passage.is_block(block.stops, :stop, item)
    and passage.is_block(block.newlines, :newline, item)
}

spec fn wordless_lines_in(block: Block, after_newline: Bool) -> u64 {
  block.newlines & flags_before(block.newlines, block.letters, after_newline)
}

// The flags before byte k, given those before the block.
spec fn since_at(block: Block, first: Since, k: Int) -> Since {
  opaque

  Since {
    gap: flag_at(block.gaps, block.letters, first.gap, k),
    stop: flag_at(block.stops, block.letters, first.stop, k),
    newline: flag_at(block.newlines, block.letters, first.newline, k),
    two_newlines: flag_at(
      wordless_lines_in(block, first.newline),
      block.letters,
      first.two_newlines,
      k,
    ),
  }
}

// The flags that the next block reads from this one.
spec fn passed_on(block: Block) -> Since {
  opaque

  Since {
    gap: block.gaps > block.letters,
    stop: block.stops > block.letters,
    newline: block.newlines > block.letters,
    two_newlines: wordless_lines_in(block, false) > block.letters,
  }
}

// A block with no letters, once it has been marked with the flags before it.
spec fn carried(block: Block, first: Since) -> Block {
  opaque

  claim result.letters == 0, has_bit(result.newlines, 63) == has_bit(block.newlines, 63)

  has_two = first.two_newlines or (first.newline and block.newlines != 0)
  Block {
    letters: 0,
    gaps: block.gaps | u64(first.gap),
    stops: block.stops | u64(first.stop),
    newlines: block.newlines | u64(first.newline) | (u64(has_two) <<% 1),
  }
}

proof fn a_letter_has_no_other_class(block: Block, passage: Passage, item: Item) {
  require describes(block, passage, item)
  claim are_apart(block)

  share_no_bit(block.gaps, block.letters)
  share_no_bit(block.stops, block.letters)
}

proof fn share_no_bit(a: u64, b: u64) {
  require every k in 0..64 { not (has_bit(a, k) and has_bit(b, k)) }
  claim (a & b) == 0 by bits
}

proof fn the_flags_follow(block: Block, first: Since, passage: Passage, item: Item, k: Int) {
  require describes(block, passage, item), first.matches(passage.state(position(item, 0)))
  require 0 <= k <= 64
  decreases k
  claim since_at(block, first, k).matches(passage.state(position(item, k)))

  a_letter_has_no_other_class(block, passage, item)
  if k == 0 {
    // A block begins with the flags that it's given.
    prove since_at(block, first, 0) == first
  } else {
    the_flags_follow(block, first, passage, item, k - 1)
    steps_at(passage, position(item, k - 1))
    the_flags_step(block, first, k - 1)
  }
}

proof fn the_flags_step(block: Block, first: Since, k: Int) {
  spec was = since_at(block, first, k)
  spec now = since_at(block, first, k + 1)
  spec is_letter = has_bit(block.letters, k)

  require are_apart(block), 0 <= k < 64

  claim now.gap == (has_bit(block.gaps, k) or (was.gap and not is_letter))
  claim now.stop == (has_bit(block.stops, k) or (was.stop and not is_letter))
  claim now.newline == (has_bit(block.newlines, k) or (was.newline and not is_letter))
  claim now.two_newlines
    == ((has_bit(block.newlines, k) and was.newline) or (was.two_newlines and not is_letter))

  a_flag_steps(block.gaps, block.letters, first.gap, k)
  a_flag_steps(block.stops, block.letters, first.stop, k)
  a_flag_steps(block.newlines, block.letters, first.newline, k)
  a_flag_steps(wordless_lines_in(block, first.newline), block.letters, first.two_newlines, k)
}

// The next block finds the right flags in this one, whether or not this one has a letter.
proof fn a_block_passes_its_flags_on(block: Block, first: Since, passage: Passage, item: Item) {
  spec state = passage.state(position(item, 64))

  require describes(block, passage, item), first.matches(passage.state(position(item, 0)))

  claim if block.letters != 0 { passed_on(block).matches(state) }
  claim if block.letters == 0 { passed_on(carried(block, first)).matches(state) }

  a_letter_has_no_other_class(block, passage, item)
  the_flags_follow(block, first, passage, item, 64)
  the_last_flags(block, first)
}

proof fn the_last_flags(block: Block, first: Since) {
  require are_apart(block), first.newline or not first.two_newlines
  claim if block.letters != 0 { passed_on(block) == since_at(block, first, 64) } by bits
  claim if block.letters == 0 {
    passed_on(carried(block, first)) == since_at(block, first, 64)
  } by {
    unfold since_at(block, first, 64)
  }
}

spec fn is_carried(before: Classes, after: Classes, item: Item) -> Bool {
  block = before.block(item)
  after.block(item)
    == if block.letters != 0 { block } else { carried(block, passed_on(after.block(item - 1))) }
}

// Only a block with no letters is changed, and nothing starts in one.
spec fn can_count(classes: Classes, passage: Passage, item: Item) -> Bool {
  leaves(classes.block(item - 1), passage.state(position(item, 0)))
    and passage.is_block(classes.letters[item], :letter(batch.size), item)
    and passage.is_block(classes.small[item], :small, item)
    and (classes.letters[item] == 0 or describes(classes.block(item), passage, item))
}

// Every block begins with the right flags, and so does the next batch.
pub proof fn the_flags_reach_every_block(before: Classes, after: Classes, passage: Passage) {
  require before.describe(passage, batch.size), leaves(before.block(batch.first - 1), passage.from)
  require are_carried(before, after) or (after == before and before.has_letters_throughout())
  claim are_ready(after, passage), leaves(after.block(batch.end - 1), passage.state(batch.size))

  prove every item in batch.first..batch.end { can_count(after, passage, item) } by {
    the_flags_reach(before, after, passage, item)
  }

  the_flags_reach(before, after, passage, batch.end)
}

proof fn the_flags_reach(before: Classes, after: Classes, passage: Passage, item: Int) {
  require before.describe(passage, batch.size), leaves(before.block(batch.first - 1), passage.from)
  require are_carried(before, after), batch.first <= item <= batch.end
  decreases item
  claim leaves(after.block(item - 1), passage.state(position(item, 0)))

  if item > batch.first {
    the_flags_reach(before, after, passage, item - 1)
    a_block_passes_its_flags_on(
      before.block(item - 1),
      passed_on(after.block(item - 2)),
      passage,
      item - 1,
    )
  }
}
