// chapters [FILE]...
import cli
import io
import ./book { Book }
import ./manuscript
import ./report

// Shows the word, sentence and paragraph counts of each chapter in a manuscript. A chapter begins
// at a line such as "# The Storm". With no FILE, it reads standard input.
data Options {
  files: List<cli.File>,
  plain: Bool,  // count one byte at a time, which is slower and gives the same report
}

Options is cli.Cli { files as "FILE" }

fn read_books(options: Options) -> List<Book> {
  // These are the books of all the files that were named, and no failure is passed over.
  claim if succeeds and options.files.is_empty() {
    any manuscript.read_stdin returned found { result == [found] }
  }

  claim if succeeds and not options.files.is_empty() {
    any manuscript.read_files(files, _) returned found {
      files == options.files and result == found
    }
  }

  if options.files.is_empty() { return [manuscript.read_stdin(options.plain)] }
  manuscript.read_files(options.files, options.plain)
}

fn main() -> u8 {
  // Nothing is printed until every manuscript has been read.
  claim before io.with_stdout { read_books returned _ }
  claim never uses Stdout except [io.with_stdout, cli.read, cli.report]

  // The report is of the books that were read.
  claim before report.write_shelf(shown, _, _) {
    any read_books returned found { found == shown }
  }

  // Apart from --help, it exits with 0 only if the whole report was written.
  claim if result == 0 {
    after cli.read returned _ { report.write_shelf returned _ and io.with_stdout returned _ }
  }

  options = cli.read<Options>("chapters") catch e { return cli.report(e) }
  books = read_books(options) catch e { return io.report(2, "chapters: {e}") }
  io.with_stdout(add => report.write_shelf(books, i => "{options.files[i]}", add)) catch e {
    return io.report(3, "chapters: output was lost: {e}")
  }

  0
}
