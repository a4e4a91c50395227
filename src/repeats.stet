// Catches a file that the writer has named twice.
import cli
import io
import ./refusals { Repeat }

// It's the same for every path and link to a file or a pipe.
data Identity { device: Int, inode: Int }

fn identity_of(file: cli.File) -> Identity {
  stat = io.stat(file.path()) else fail io.error(file.path(), :missing)
  Identity { device: stat.device, inode: stat.inode }
}

spec fn has_no_repeat(identities: [Identity?]) -> Bool {
  every at in 0..identities.size {
    every earlier in 0..at {
      identities[at] is none or identities[at] != identities[earlier]
    }
  }
}

// Returns the first position that repeats another, and then that other.
fn first_repeat(identities: [Identity?]) -> (Int, Int)? {
  claim (result is none) == has_no_repeat(identities)
  claim if result is some((at, earliest)) {
    0 <= earliest < at < identities.size
      and identities[at] is not none
      and identities[at] == identities[earliest]
      and has_no_repeat(identities[..at])
  }

  var positions = Map<Identity, Int>()
  positions.reserve(identities.size)
  for at, maybe in identities {
    // Nothing has been repeated so far, and `positions` says where each of those files is.
    invariant has_no_repeat(identities[..at])
    invariant every known, position in positions {
      0 <= position < at and identities[position] == known
    }

    invariant every earlier in 0..at {
      if identities[earlier] is some(known) { positions.has(known) }
    }

    identity = maybe else continue
    if positions.get(identity) is some(earliest) { return (at, earliest) }
    positions[identity] = at
  }

  none
}

// What was found for each name. One that couldn't be looked up has no identity.
pub type Lookups { identities: List<Identity?> = [], first_failure: io.Error? = none }
  claim @first_failure is not none or every identity in @identities { identity is not none }

// It has an identity for each of this many files, and no two are alike.
pub spec fn Lookups.are_distinct(self, count: Int) -> Bool {
  @identities.size == count
    and has_no_repeat(@identities)
    and every identity in @identities { identity is not none }
}

// It opens nothing, so it never waits for a pipe. It goes on past a name that can't be looked up,
// since a later repeat has to be refused ahead of that.
pub fn look_up(files: [cli.File]) -> Lookups {
  claim result.identities.size == files.size

  var identities = List<Identity?>(), first_failure: io.Error? = none
  for file in files {
    identities.push(identity_of(file) catch e {
      if first_failure is none { first_failure = e }
      none
    })
  }

  Lookups { identities, first_failure }
}

pub fn Lookups.refuse_repeat(self, files: [cli.File]) {
  claim succeeds == has_no_repeat(@identities)

  if first_repeat(@identities) is some((at, earliest)) {
    fail Repeat {
      name: files[at].path().display(),
      earliest_name: files[earliest].path().display(),
    }
  }
}

// A file with no identity may be a repeat, so it gets no counts even if it can be read.
pub fn Lookups.refuse_failure(self) {
  claim if succeeds {
    every identity in @identities { identity is not none }
  }

  if @first_failure is some(error) { fail error }
}
