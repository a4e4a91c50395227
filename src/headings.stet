// Finds the headings in a batch. They're rare, so it goes through the lines that may be one.
import ./batch { Mask, Position }

const spaces = ascii_set(" \t\u{b}\u{c}\r")

// The part of a heading's text that's in this batch. It isn't new if it began in an earlier one.
pub data Title { start: Position, stop: Position, is_new: Bool } where start <= stop

// Where the last batch ended.
type Place = in_prose | in_hashes | in_title

pub type Finder { place: Place = :in_prose, pub readonly titles: List<Title> = [] }

pub fn Finder.new() -> Finder { Finder {} }

pub inline fn Finder.is_midway(self) -> Bool { @place is not :in_prose }

// Sets `titles` to those of the text's next batch. A batch with no openers can be left out, unless
// the finder is midway through a line.
pub inline fn Finder.find(edit self, text: [u8], openers: Mask) {
  require text.size == batch.size

  @titles.clear()
  match @place {
    :in_prose => {}
    :in_hashes => @follow_hashes(text, 0)
    :in_title => @follow_title(text, 0, false)
  }

  batch.each_position(openers, at => {
    if text[at] == '#' { @follow_hashes(text, at) }
  })
}

fn Finder.follow_hashes(edit self, text: [u8], from: Position) {
  require text.size == batch.size

  at = text.skip(from, "#")
  if at == batch.size {
    @place = :in_hashes
  } else if spaces.has(text[at]) {
    @follow_title(text, at + 1, true)
  } else {
    @place = :in_prose
  }
}

fn Finder.follow_title(edit self, text: [u8], start: Position, is_new: Bool) {
  require text.size == batch.size

  stop = start + text[start..].find_or_end('\n')
  @titles.push(Title { start, stop, is_new })
  @place = if stop == batch.size { :in_title } else { :in_prose }
}
