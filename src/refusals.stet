// The words of each refusal, apart from those of an `io.Error`. `read_accepted`, in main.stet, says
// which comes first.
import system
import ./encoding
import ./faults { Fault }

pub data Repeat { name: Text, earliest_name: Text }

pub Repeat is Shown {
  fn text(self) -> LogLine {
    "{quoted_line(@name)} is the same file as {quoted_line(@earliest_name)}."
  }
}

pub data NotText { name: Text, format: encoding.Unreadable }

pub NotText is Shown {
  fn text(self) -> LogLine {
    "{@name} {@format.description}. Save it as plain text, in UTF-8."
  }
}

pub data Faulty { name: Text, fault: Fault }

pub Faulty is Shown {
  fn text(self) -> LogLine {
    "{@name} {@fault.flaw.description} in line {@fault.line}. {@fault.flaw.advice}"
  }
}

pub data UnknownTitle { title: List<u8> }

pub UnknownTitle is Shown {
  fn text(self) -> LogLine {
    "no heading is titled {quoted_line(system.decode_file_name(@title))}."
  }
}
