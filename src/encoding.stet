// Tells from a file's first bytes whether it's text that the counters can read.

const byte_order_mark = "\u{feff}"

pub const signature_size = 5

// Writers are likely to have these, and their counts would look real but mean nothing.
pub table Unreadable | description: LogLine {
  zip                | "a .docx, .odt or other zip file"
  old_word           | "a .doc file"
  rich_text          | "rich text"
  pdf                | "a PDF"
  utf16              | "UTF-16"
}

pub fn unreadable_format(start: [u8]) -> Unreadable? {
  if start.starts_with("PK\u{3}\u{4}") { return :zip }
  if start.starts_with([0xd0, 0xcf, 0x11, 0xe0]) { return :old_word }
  if start.starts_with(`{\rtf`) { return :rich_text }
  if start.starts_with("%PDF-") { return :pdf }
  if start.starts_with([0xff, 0xfe]) or start.starts_with([0xfe, 0xff]) { return :utf16 }
  none
}

// Some editors begin a file with an invisible mark, which would hide a heading on its first line.
pub fn text_offset(start: [u8]) -> Size {
  if start.starts_with(byte_order_mark) { byte_order_mark.size } else { 0 }
}
