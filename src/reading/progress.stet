// Checks and counts a manuscript a piece at a time, wherever the pieces come from.
part proofs/progress

import ../checker { Checker, Scan }
import ../counts { Tally }
import ../fast
import ../faults { fault_in, is_sound }
import ../manuscript { Manuscript }
import ../model { Reading }
import ../refusals { Faulty }
import ./verdict { Verdict, is_at, is_verdict_on }

// A checker and a counter, which are given the same bytes.
pub data Pass { checker: Checker = Checker(), counter: fast.Counter = fast.Counter() }

pub fn Pass.add(edit self, piece: [u8]) {
  claim @checker.scan() == (old self).checker.scan().after(piece)
  claim @counter.reading() == (old self).counter.reading().after(piece)

  @checker.add(piece)
  @counter.add(piece)
}

// A pass, and the sections that it has finished.
pub data Progress { pass: Pass = Pass {}, manuscript: Manuscript = Manuscript() }

spec fn Progress.reading(self) -> Reading {
  with_earlier(@manuscript.sections, @pass.counter.reading())
}

pub spec fn Progress.scan(self) -> Scan { @pass.checker.scan() }

pub fn Progress.pack_finished(edit self) {
  claim @reading() == (old self).reading(), @scan() == (old self).scan()

  @manuscript.add(@pass.counter.take_finished())
}

pub fn Progress.finish(take self, name: Str) -> Verdict {
  claim every contents: List<u8> {
    if @has_read(contents, contents.size) { is_verdict_on(contents, result) }
  }

  proof judges_every_text()
  if @pass.checker.finish() is some(fault) { return :refused(Faulty { name, fault }) }
  @manuscript.add(@pass.counter.finish())
  :counted(@manuscript)
}
