// A list of rows. They're nearly all of the program's memory, so they're packed. Each is its level,
// its title's size, its title and its three counts, and a number takes only the bytes that it
// needs.
part proofs/packed

import leb128
import ./counts { Counts, Level, Tally, tally_of }

// A manuscript's heading or an outline's row. The title is bytes, since a piece's headings are
// packed before its manuscript can be refused for not being UTF-8.
pub data Row { level: Level, title: [u8], counts: Counts }

pub spec fn Row.tally(self) -> Tally { Tally { ..tally_of(@title, @counts), level: @level } }

pub type Packed {
  bytes: List<u8> = [],
  last_counts: Counts = Counts {},
  last_counts_at: Size = 0,
  pub readonly tallies: ProofOnly<List<Tally>> = proof_only([]),
}
  // It holds those rows, which `rows` reads back.
  claim @bytes == packed_rows(@tallies), every row in @tallies { fits(row) }
  claim if @tallies.last() is some(last) {
    Tally {}.plus(last) == tally_of([], @last_counts)
      and @last_counts_at + packed_counts(last).size == @bytes.size
  }

pub fn Packed.new() -> Packed {
  claim result.tallies == []

  Packed {}
}

pub fn Packed.shrink_to_fit(edit self) {
  claim @tallies == old @tallies

  @bytes.shrink_to_fit()
}

pub fn Packed.push(edit self, row: Row) {
  claim @tallies == old @tallies + [row.tally()]

  put_number(edit @bytes, row.level)
  put_number(edit @bytes, row.title.size)
  @bytes.extend(row.title)
  @last_counts = row.counts
  @last_counts_at = @bytes.size
  put_counts(edit @bytes, row.counts)
  @tallies = proof_only(@tallies + [row.tally()])
  proof last_row_is_packed_last(@tallies)
}

// If there's no row yet, prose begins one that has no title.
pub spec fn added_to_last(rows: [Tally], more: Tally) -> List<Tally> {
  if rows.size > 0 {
    rows[..rows.size - 1] + [rows[rows.size - 1].plus(more)]
  } else if Tally {}.plus(more) == Tally {} {
    []
  } else {
    [Tally {}.plus(more)]
  }
}

pub fn Packed.add_to_last(edit self, counts: Counts) {
  claim @tallies == added_to_last(old @tallies, tally_of([], counts))

  if @bytes.is_empty() {
    if counts != Counts {} { @push(Row { level: 0, title: "", counts }) }
    return
  }

  proof last_row_is_packed_last(@tallies)
  @last_counts.add(counts)
  @bytes.truncate(@last_counts_at)
  put_counts(edit @bytes, @last_counts)
  @tallies = proof_only(added_to_last(@tallies, tally_of([], counts)))
}

inline fn put_counts(edit bytes: List<u8>, counts: Counts) {
  claim fits(tally_of([], counts)) and bytes == old bytes + packed_counts(tally_of([], counts))

  put_number(edit bytes, counts.words)
  put_number(edit bytes, counts.sentences)
  put_number(edit bytes, counts.paragraphs)
}

inline fn put_number(edit bytes: List<u8>, number: Int) {
  claim number >= 0 and bytes == old bytes + packed_number(number)

  leb128.put(edit bytes, u64(number))
}

pub type Rows { packed: [u8], at: Int = 0, pub readonly unread: ProofOnly<List<Tally>> }
  claim 0 <= @at <= @packed.size and @packed[@at..] == packed_rows(@unread)
  claim every row in @unread { fits(row) }

pub fn Packed.rows(self) -> Rows {
  claim result.unread == @tallies

  Rows { packed: @bytes, unread: @tallies }
}

inline fn read_number(packed: [u8], edit at: Int) -> Int {
  proved require 0 <= at <= packed.size
  claim result == number_at(packed, old at) and at == number_end(packed, old at)

  Int(leb128.read(packed, edit at) else panic("a row is cut short"))
}

pub Rows is Iterator {
  inline fn next(edit self) -> Row? {
    // Each row is read back as it was packed, and none is left out.
    claim if result is some(row) {
      old @unread == [row.tally()] + @unread
    } else {
      (old @unread).is_empty() and @unread.is_empty()
    }

    claim never panics

    if @at == @packed.size { return none }
    proof first_row_reads_back(@packed, @at, @unread)
    level = Level(read_number(@packed, edit @at))
    size = read_number(@packed, edit @at)
    title = @packed[@at..@at + size]
    @at += size
    words = read_number(@packed, edit @at)
    sentences = read_number(@packed, edit @at)
    paragraphs = read_number(@packed, edit @at)
    @unread = proof_only(@unread[1..])
    Row { level, title, counts: Counts { words, sentences, paragraphs } }
  }
}
