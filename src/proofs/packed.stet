// How rows are packed, and why they read back.
part of packed

spec fn fits_number(number: Int) -> Bool { 0 <= number <= Int.max_value() }

spec fn fits(row: Tally) -> Bool {
  fits_number(row.title.size)
    and fits_number(row.words)
    and fits_number(row.sentences)
    and fits_number(row.paragraphs)
}

spec fn packed_number(number: Int) -> List<u8> {
  opaque

  claim result.size > 0

  leb128.encoding(max(number, 0))
}

spec fn packed_heading(row: Tally) -> List<u8> {
  packed_number(row.level) + packed_number(row.title.size) + row.title
}

spec fn packed_counts(row: Tally) -> List<u8> {
  packed_number(row.words) + packed_number(row.sentences) + packed_number(row.paragraphs)
}

spec fn packed_rows(rows: [Tally]) -> List<u8> {
  claim result.is_empty() == rows.is_empty()

  first = rows.first() else return []
  packed_heading(first) + packed_counts(first) + packed_rows(rows[1..])
}

proof fn last_row_is_packed_last(rows: [Tally]) {
  claim if rows.last() is some(last) {
    packed_rows(rows)
      == packed_rows(rows[..rows.size - 1]) + packed_heading(last) + packed_counts(last)
  }

  if rows.size > 1 { last_row_is_packed_last(rows[1..]) }
}

spec fn number_at(bytes: [u8], at: Int) -> Int {
  opaque
  if 0 <= at <= bytes.size { Int(leb128.first(bytes[at..])) } else { 0 }
}

spec fn number_end(bytes: [u8], at: Int) -> Int {
  opaque
  if 0 <= at <= bytes.size { at + leb128.end(bytes[at..], 0) } else { at }
}

proof fn number_reads_back(bytes: [u8], at: Int, number: Int, rest: [u8]) {
  require fits_number(number), 0 <= at <= bytes.size, bytes[at..] == packed_number(number) + rest
  claim number_at(bytes, at) == number
  claim at < number_end(bytes, at) <= bytes.size and bytes[number_end(bytes, at)..] == rest

  // std proves this of its own format.
  leb128.reads_back(bytes[at..], u64(number))
}

proof fn first_row_reads_back(bytes: [u8], at: Int, rows: [Tally]) {
  spec size_at = number_end(bytes, at)
  spec title_at = number_end(bytes, size_at)
  spec words_at = title_at + number_at(bytes, size_at)
  spec sentences_at = number_end(bytes, words_at)
  spec paragraphs_at = number_end(bytes, sentences_at)
  spec end = number_end(bytes, paragraphs_at)

  require 0 <= at < bytes.size, bytes[at..] == packed_rows(rows)
  require rows.size > 0, fits(rows[0])

  claim at < size_at < title_at <= words_at < sentences_at < paragraphs_at < end <= bytes.size
  claim rows[0].level == number_at(bytes, at)
  claim rows[0] == Tally {
    level: rows[0].level,
    title: bytes[title_at..words_at],
    words: number_at(bytes, words_at),
    sentences: number_at(bytes, sentences_at),
    paragraphs: number_at(bytes, paragraphs_at),
  }

  claim bytes[end..] == packed_rows(rows[1..])

  first = rows[0]
  rest = packed_rows(rows[1..])
  after_sentences = packed_number(first.paragraphs) + rest
  after_words = packed_number(first.sentences) + after_sentences
  after_title = packed_number(first.words) + after_words
  after_level = packed_number(first.title.size) + first.title + after_title

  // Each of the five numbers reads back, and leaves the rest.
  number_reads_back(bytes, at, first.level, after_level)
  number_reads_back(bytes, size_at, first.title.size, first.title + after_title)
  number_reads_back(bytes, words_at, first.words, after_words)
  number_reads_back(bytes, sentences_at, first.sentences, after_sentences)
  number_reads_back(bytes, paragraphs_at, first.paragraphs, rest)
}
