// A manuscript that isn't UTF-8, or has a CR alone or a zero byte, is refused for its first fault.
import server/scenarios
import ../main {
  expect_refusal, expect_refusal_of, lone_cr, not_text, not_utf8, storm, with_tool, zero_byte,
}

test "Windows-1252 is refused, and doesn't lose words" with scenarios {
  dash: [u8; 1] = [0x97]
  draft = concat(["# One\nShe ran", dash, "fast", dash, "home.\n"])
  with_tool(() => expect_refusal_of(draft, name => not_utf8(name, 2)))
}

test "a title that isn't UTF-8 is refused, and never reaches the report" with scenarios {
  draft = concat(["# One\nGo.\n# ", each("Caf", ""), [u8(0xe9)], each("", "\nStay.\n# Two\n")])
  with_tool(() => expect_refusal_of(draft, name => not_utf8(name, 3)))
}

test "a manuscript whose lines end with CR alone isn't shown as empty" with scenarios {
  with_tool(() => expect_refusal_of(storm.replace("\n", "\r"), name => lone_cr(name, 1)))
}

test "a later chapter whose lines end with CR alone isn't shown as empty" with scenarios {
  with_tool(() => expect_refusal_of(storm + storm.replace("\n", "\r"), name => lone_cr(name, 8)))
}

test "a chapter after a lone CR doesn't vanish" with scenarios {
  draft = "# One\nIt rained.\r\r# Two\r\rIt snowed all day.\r"
  with_tool(() => expect_refusal_of(draft, name => lone_cr(name, 2)))
}

test "a lone CR among CR LFs is refused, in a line whose number has no commas" with scenarios {
  draft = "# Two\r\n\r\nIt snowed.\r\nWe left.\rThey stayed.\r\n"
  with_tool(() => {
    expect_refusal_of(draft, name => lone_cr(name, 4))
    expect_refusal_of("{"\n".repeat(12_344)}\r ", name => lone_cr(name, 12345))
  })
}

test "a manuscript whose second half is zero bytes gets no counts" with scenarios {
  half = "# One\n{"It rained. ".repeat(1800)}"
  with_tool(() => expect_refusal_of(half + "\u{0}".repeat(half.size), name => zero_byte(name, 2)))
}

test "a zero byte is a fault even in what's skipped" with scenarios {
  text =
    "# One\n{"It rained all day.\n".repeat(440)}# Notes\nFix th{"\u{0}".repeat(24)}\nand\rthis.\n"
  with_tool(() => {
    scenarios.write_file("book.md", text)
    expect_refusal("--skip Notes book.md", zero_byte("book.md", 443))
  })
}

test "the fault that begins first is reported, unless the file isn't plain text" with scenarios {
  cut: [u8; 2] = [0xe2, 0x80]
  with_tool(() => {
    expect_refusal_of(concat(["a\n\r", cut]), name => lone_cr(name, 2))
    expect_refusal_of(concat(["a\n", cut, "\rb"]), name => not_utf8(name, 2))
    binary = concat(["a\rb", cut, "\n\u{0}"])
    expect_refusal_of(binary, name => not_text(name, "UTF-16 or a binary file"))
  })
}

test "a zero byte is reported only if no other fault begins before it" with scenarios {
  front = "{" ".repeat(8 << 10)}\n"
  cut: [u8; 2] = [0xe2, 0x80]
  with_tool(() => {
    expect_refusal_of(concat([front, "\u{0}\r", cut]), name => zero_byte(name, 2))
    expect_refusal_of(concat([front, "\r\u{0}"]), name => lone_cr(name, 2))
    expect_refusal_of(concat([front, cut, "\u{0}"]), name => not_utf8(name, 2))
  })
}
