// A file that can't be read or isn't plain text is refused.
import server/scenarios
import ../main { expect_refusal, expect_refusal_of, missing, not_text, with_tool }

test "no counts are shown if a manuscript can't be read" with scenarios {
  with_tool(() => expect_refusal("storm.md x", missing("x")))
}

table Signature | bytes: [u8]              | description: Str {
  docx          | "PK\u{3}\u{4}"           | "a .docx, .odt or other zip file"
  doc           | [0xd0, 0xcf, 0x11, 0xe0] | "a .doc file"
  rtf           | `{\rtf1`                 | "rich text"
  pdf           | "%PDF-1.7"               | "a PDF"
  little_endian | [0xff, 0xfe, 0x23, 0]    | "UTF-16"
  big_endian    | [0xfe, 0xff, 0, 0x23]    | "UTF-16"
}

test "a word processor's file is refused, and not miscounted" with scenarios {
  signature = each(Signature.all)
  with_tool(() => expect_refusal_of(signature.bytes, name => not_text(name, signature.description)))
}

test "a word processor's XML is refused" with scenarios {
  draft = `<?xml version="1.0"?><office:document><text:p>It rained.`
  with_tool(() => expect_refusal_of(draft, name => not_text(name, "a .fodt or other XML file")))
}

test "UTF-16 is refused even if it has no byte-order mark" with scenarios {
  draft = "# One\nIt rained.\n".bytes.flat_map(byte => [byte, 0])
  with_tool(() => expect_refusal_of(draft, name => not_text(name, "UTF-16 or a binary file")))
}
