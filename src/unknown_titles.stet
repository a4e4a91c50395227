// Catches a title to skip that no heading has, which the writer has probably mistyped.
import ./manuscript { Manuscript, headings_of }
import ./refusals { UnknownTitle }

spec fn has_heading_titled(manuscript: Manuscript, title: [u8]) -> Bool {
  any heading in headings_of(manuscript.sections) { heading.level > 0 and heading.title == title }
}

pub spec fn is_known(title: [u8], manuscripts: [Manuscript]) -> Bool {
  any manuscript in manuscripts { has_heading_titled(manuscript, title) }
}

// It goes by the manuscripts and not their outlines, in which a scene has lost its title.
pub fn refuse_first(titles: [List<u8>], manuscripts: [Manuscript]) {
  claim succeeds == every title in titles { is_known(title, manuscripts) }
  claim if fails UnknownTitle { title: named } {
    titles.first_where(title => not is_known(title, manuscripts)) == named
  }

  var unseen = Set.of(titles)
  for at, manuscript in manuscripts {
    invariant every title in titles { unseen.has(title) == not is_known(title, manuscripts[..at]) }

    cross_off(edit unseen, manuscript)
  }

  for title in titles {
    if unseen.has(title) { fail UnknownTitle { title } }
  }
}

fn cross_off(edit unseen: Set<List<u8>>, manuscript: Manuscript) {
  claim every title: List<u8> {
    unseen.has(title) == ((old unseen).has(title) and not has_heading_titled(manuscript, title))
  }

  spec headings = headings_of(manuscript.sections)
  for heading in manuscript.headings() {
    spec read = headings[..headings.size - _rest.unread.size]

    invariant _rest.unread.size <= headings.size, headings == read + _rest.unread
    invariant every title: List<u8> {
      unseen.has(title)
        == ((old unseen).has(title)
          and not any other in read { other.level > 0 and other.title == title })
    }

    if unseen.is_empty() { return }
    if heading.level > 0 { unseen.swap_remove(heading.title) }
  }
}
