part of rules

// They're the same but for the text of the current heading.
spec fn are_alike(a: Reading, b: Reading) -> Bool {
  a.state == b.state
    and a.finished == b.finished
    and Tally {}.plus(a.current) == Tally {}.plus(b.current)
}

spec fn is_long_letter(bytes: [u8]) -> Bool {
  bytes.size > 0
    and bytes[0] >= 0xc3
    and bytes[0] != 0xe2
    and every i in 1..bytes.size { 0x80 <= bytes[i] <= 0xbf }
}

proof fn reads_like_x(before: Reading, letter: Char) {
  require is_accented(letter)
  claim are_alike(before.after("{letter}".bytes), before.next('X'))
  claim before.after(['X']) == before.next('X')

  prove is_long_letter("{letter}".bytes)

  bytes_read_like_x(before, "{letter}".bytes)
  reads_one_byte(before, 'X')
}

proof fn bytes_read_like_x(before: Reading, bytes: [u8]) {
  require is_long_letter(bytes)
  claim are_alike(before.after(bytes), before.next('X'))

  front = bytes[..bytes.size - 1]
  if bytes.size > 1 { bytes_read_like_x(before, front) }
  unfold before.next('X')
  unfold before.after(front).next(bytes[bytes.size - 1])
}

proof fn differ_only_in_a_heading(front: [u8], one: [u8], other: [u8], back: [u8]) {
  require are_alike(Reading {}.after(front).after(one), Reading {}.after(front).after(other))
  claim counts_of(front + one + back) == counts_of(front + other + back)

  reads_in_pieces(Reading {}, front, one)
  reads_in_pieces(Reading {}, front, other)
  reads_in_pieces(Reading {}, front + one, back)
  reads_in_pieces(Reading {}, front + other, back)
  model.a_part_counts_alone(Reading {}.after(front + one), back)
  model.a_part_counts_alone(Reading {}.after(front + other), back)
}
