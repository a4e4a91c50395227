// Catches a file that the writer has named twice.
import cli
import io

pub data Repeat { name: Text, earliest_name: Text }

pub Repeat is Shown {
  fn text(self) -> LogLine {
    "{quoted_line(@name)} is the same file as {quoted_line(@earliest_name)}."
  }
}

// It's the same for every path and link to a file or a pipe.
data Identity { device: Int, inode: Int }

fn identity_of(file: cli.File) -> Identity {
  stat = io.stat(file.path()) else fail io.error(file.path(), :missing)
  Identity { device: stat.device, inode: stat.inode }
}

spec fn has_no_repeat(identities: [Identity?]) -> Bool {
  every at in 0..identities.size {
    every earlier in 0..at {
      identities[at] is none or identities[at] != identities[earlier]
    }
  }
}

// Returns the first position that repeats another, and then that other.
fn first_repeat(identities: [Identity?]) -> (Int, Int)? {
  claim (result is none) == has_no_repeat(identities)
  claim if result is some((at, earliest)) {
    0 <= earliest < at < identities.size
      and identities[at] is not none
      and identities[at] == identities[earliest]
      and has_no_repeat(identities[..at])
  }

  var positions = Map<Identity, Int>()
  for at, maybe in identities {
    // Nothing has been repeated so far, and `positions` says where each of those files is.
    invariant has_no_repeat(identities[..at])
    invariant every known, position in positions {
      0 <= position < at and identities[position] == known
    }

    invariant every earlier in 0..at {
      if identities[earlier] is some(known) { positions.has(known) }
    }

    identity = maybe else continue
    if positions.get(identity) is some(earliest) { return (at, earliest) }
    positions[identity] = at
  }

  none
}

// It opens nothing, so it never waits for a pipe. If some file couldn't be looked up, it returns
// why, since a later repeat has to be refused ahead of that.
pub fn refuse_repeats(files: [cli.File]) -> io.Error? {
  // Unless it refuses or returns a failure, it has an identity for each file, and no two are alike.
  claim if succeeds and result is none {
    any first_repeat(identities) returned _ {
      identities.size == files.size
        and has_no_repeat(identities)
        and every identity in identities { identity is not none }
    }
  }

  var identities = List<Identity?>(), failure: io.Error? = none
  for file in files {
    invariant failure is not none or every identity in identities { identity is not none }

    identities.push(identity_of(file) catch e {
      if failure is none { failure = e }
      none
    })
  }

  if first_repeat(identities) is some((at, earliest)) {
    fail Repeat {
      name: files[at].path().display(),
      earliest_name: files[earliest].path().display(),
    }
  }

  failure
}
