// Tells from a file's first bytes whether it's text that the counters can read.

const byte_order_mark = "\u{feff}"

// A file is judged by this many bytes, however many more a pipe has delivered.
pub const sample_size = 8 << 10

// Writers are likely to have these, and their counts would look real but mean nothing.
pub table Unreadable | description: LogLine {
  zip                | "is a .docx, .odt or other zip file"
  old_word           | "is a .doc file"
  rich_text          | "is rich text"
  xml                | "is a .fodt or other XML file"
  pdf                | "is a PDF"
  utf16              | "is UTF-16"
  binary             | "is UTF-16 or a binary file"
}

pub fn unreadable_format(start: [u8]) -> Unreadable? {
  first_bytes = start.first_items(sample_size)
  sample = first_bytes.strip_prefix(byte_order_mark) else first_bytes
  if sample.starts_with("PK\u{3}\u{4}") { return :zip }
  if sample.starts_with([0xd0, 0xcf, 0x11, 0xe0]) { return :old_word }
  if sample.starts_with(`{\rtf`) { return :rich_text }
  if sample.starts_with("<?xml") { return :xml }
  if sample.starts_with("%PDF-") { return :pdf }
  if sample.starts_with([0xff, 0xfe]) or sample.starts_with([0xfe, 0xff]) { return :utf16 }

  // Prose in UTF-8 has no zero bytes, and in UTF-16 or UTF-32 every space and line end has one.
  if sample.has(0) { return :binary }
  none
}
