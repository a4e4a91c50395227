import ./plain

// Checks a text that arrives in pieces of these sizes, and then one piece with the rest.
fn check(text: [u8], piece_sizes: [u8] = []) -> Fault? {
  var checker = Checker(), rest = text
  for size in piece_sizes {
    piece = rest.first_items(size)
    checker.add(piece)
    rest = rest[piece.size..]
  }

  checker.add(rest)
  checker.finish()
}

// Checks the text from `cut` on with a checker of its own.
fn check_in_two_parts(text: [u8], cut: Int) -> Fault? {
  var earlier = Checker(), later = Checker.after(text[..cut])
  earlier.add(text[..cut])
  later.add(text[cut..])
  earlier.join(later)
  earlier.finish()
}

// Each end of every range of bytes that the rules tell apart.
const edges: List<u8> = [
  0, 1, '\n', '\r', 0x7f, 0x80, 0x8f, 0x90, 0x9f, 0xa0, 0xbf, 0xc0, 0xc1, 0xc2, 0xdf, 0xe0, 0xe1,
  0xec, 0xed, 0xee, 0xef, 0xf0, 0xf1, 0xf3, 0xf4, 0xf5, 0xff,
]

type Part = lines(u8) | char(Char) | edge(u8)

test "matches the plain checker, however the text is cut" (parts: List<Part>, sizes: List<u8>) {
  var text = copy "One\n".bytes
  for part in parts {
    match part {
      :lines(count) => text.extend("é\n".repeat(count))
      :char(char) => text.extend("{char}")
      :edge(index) => text.push(edges[index % edges.size])
    }
  }

  expected = plain.first_fault(text)
  expect check(text, sizes) == expected
  for size in sizes {
    expect check_in_two_parts(text, max(size % text.size, look_back)) == expected
  }
}

test "matches the plain checker on every four bytes from the edges" {
  (a, b) = (each(edges), each(edges))
  for c in edges {
    for d in edges {
      expect (c, d, check([a, b, c, d])) == (c, d, plain.first_fault([a, b, c, d]))
    }
  }
}

test "a fault has the same line at each place in a block" {
  line = 1 + each(0..2 * block_size + 8)
  text = concat(["\n".repeat(line - 1), [u8(0xf0), 0x9f, 0x98], "\n".repeat(each(0, 100))])
  expect check(text) == Fault { flaw: :not_utf8, line }
}

test "a zero byte is found at each place in a block" {
  line = 1 + each(0..2 * block_size + 8)
  text = "{"\n".repeat(line - 1)}\u{0}{"\n".repeat(each(0, 100))}"
  expect check(text) == Fault { flaw: :zero_byte, line }
}

test "every character but U+0000 is accepted" {
  var text = ""
  for code in 1..=0x10ffff {
    if Char.of(u32(code)) is some(char) { text.push_char(char) }
    if code == 0x0d { text.push('\n') }  // Before U+000E, it would be alone.
  }

  expect check(text) is none
}
