// Says which of a file's headings --skip leaves out. It knows nothing of --level and --book, so
// they can't change that.
import ./counts { Level, Tally }
import ./packed { Row }

pub type Titles = Set<List<u8>>

// The heading at `top` has one of the titles, and all those after it have more #s.
pub spec fn skips_the_rest(headings: [Tally], top: Int, titles: Titles) -> Bool {
  0 <= top < headings.size
    and headings[top].level > 0
    and titles.has(headings[top].title)
    and every at in top + 1..headings.size { headings[at].level > headings[top].level }
}

// The headings are a file's, from its start up to the one that's asked about.
pub spec fn is_last_skipped(headings: [Tally], titles: Titles) -> Bool {
  any top in 0..headings.size { skips_the_rest(headings, top, titles) }
}

// A heading, and whether it's left out.
pub spec data Marked { heading: Tally, is_skipped: Bool = false }

pub spec fn all_kept(headings: [Tally]) -> List<Marked> {
  claim kept_of(result) == headings

  headings.map(heading => Marked { heading })
}

pub spec fn marked_of(headings: [Tally], titles: Titles) -> List<Marked> {
  claim if titles.is_empty() or every heading in headings { heading.level == 0 } {
    result == all_kept(headings)
  }

  last = headings.last() else return []
  marked_of(headings[..headings.size - 1], titles)
    + [Marked { heading: last, is_skipped: is_last_skipped(headings, titles) }]
}

pub spec fn kept_of(headings: [Marked]) -> List<Tally> {
  headings.filter(marked => not marked.is_skipped).map(marked => marked.heading)
}

// Follows one file's headings.
pub type Skipper {
  pub readonly titles: read Titles,
  top_level: Level? = none,  // That of the outermost heading that's being skipped.
  pub readonly seen: ProofOnly<List<Tally>> = proof_only([]),
}
  claim every top in 0..@seen.size {
    if skips_the_rest(@seen, top, @titles) {
      @top_level is some(level) and level <= @seen[top].level
    }
  }
  claim if @top_level is some(level) {
    any top in 0..@seen.size {
      skips_the_rest(@seen, top, @titles) and @seen[top].level == level
    }
  }

pub fn Skipper.new(titles: Titles) -> Skipper {
  claim identical(result.titles, titles), result.seen == []

  Skipper { titles }
}

// It has to be given each heading in turn.
pub fn Skipper.skips(edit self, heading: Row) -> Bool {
  claim identical(@titles, old @titles), @seen == old @seen + [heading.tally()]
  claim result == is_last_skipped(@seen, @titles)

  @seen = proof_only(@seen + [heading.tally()])
  if @top_level is some(level) and heading.level > level { return true }
  is_named = heading.level > 0 and @titles.has(heading.title)
  @top_level = if is_named { heading.level } else { none }
  is_named
}
