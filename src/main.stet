// chapters [--level N] [--book] [--skip TITLE]... [FILE]...
import cli
import io
import system
import ./manuscript { Manuscript }
import ./outline { ChapterLevel, Outline }
import ./plan { Plan }
import ./reading/many_files
import ./reading/one_file
import ./reading/verdict { Verdict }
import ./repeats
import ./report
import ./unknown_titles

// Shows the word, sentence and paragraph counts of each chapter in a manuscript. A chapter begins
// at a line such as "# The Storm", but one of only #s, *s and spaces is a scene break. With no
// FILE, it reads standard input.
//
// It prints no counts if a file is named twice, even by another path or a link. Failing that, it
// refuses the first file that can't be read or isn't plain text, and then the first that isn't
// UTF-8, or has a CR alone or a zero byte.
//
// With --level N, only a heading with N #s begins a chapter. One with more begins a scene, which is
// added to the row above. One with fewer begins a part, which is left out of the median, and shows
// how many chapters and words it has up to the next heading with as many #s or fewer.
//
// With --book, the files share one table, in the order that you name them. A file with no heading
// is one chapter, titled with its name, and parts and scenes run on from file to file.
//
// With --skip TITLE, every heading with that title is left out, whatever its level. So is all
// that's below it, up to the next heading with as many #s or fewer, or the end of its file, so a
// book's or a part's title takes the chapters under it. TITLE is all that follows a heading's #s,
// capitals included, and one that no heading has is refused.
data Options {
  files: List<cli.File>,
  level: ChapterLevel?,     // the number of #s in a chapter's heading
  book: Bool,               // count the files as one book
  skip: List<cli.AnyText>,  // leave out the headings with this title, and what's below them
  plain: Bool,              // count one byte at a time, which is slower and gives the same report
}

Options is cli.Cli {
  files as "FILE", level as "--level N", skip as "--skip TITLE"
}

// Returns the manuscripts, unless there's something to refuse. Each step fails for the first that
// the writer gave of its kind, so this is the whole order of refusals.
fn read_accepted(options: Options) -> List<Manuscript> {
  // Each file was looked up, and none is a repeat.
  claim if succeeds {
    any repeats.look_up(files) returned lookups {
      files == options.files and lookups.are_distinct(files.size)
    }
  }

  // 1. A file that's named twice.
  lookups = repeats.look_up(options.files)
  lookups.refuse_repeat(options.files)

  // 2. A file that can't be read, changes while it's read or isn't plain text. One that couldn't be
  // looked up nearly always fails to be read too, in its turn.
  verdicts = read_verdicts(options)
  lookups.refuse_failure()

  // 3. A file with a fault.
  manuscripts = refuse_faults(verdicts)

  // 4. A title to skip that no heading has.
  unknown_titles.refuse_first(options.skipped(), manuscripts)
  manuscripts
}

fn read_verdicts(options: Options) -> List<Verdict> {
  // These are the verdicts on all the files that were named, and no failure is passed over.
  claim if succeeds and options.files.is_empty() {
    any one_file.read_stdin returned found { result == [found] }
  }

  claim if succeeds and not options.files.is_empty() {
    any many_files.read_files(files, _) returned found {
      files == options.files and result == found
    }
  }

  if options.files.is_empty() { return [one_file.read_stdin(options.plain)] }
  many_files.read_files(options.files, options.plain)
}

// Every manuscript has been read by now, so the cores' timing can't change which one is named.
fn refuse_faults(take verdicts: List<Verdict>) -> List<Manuscript> {
  claim if succeeds { are_counted_as(verdicts, result) }
  claim fails == any verdict in verdicts { verdict is :refused(_) }

  var manuscripts = List<Manuscript>()
  for verdict in take verdicts {
    match take verdict {
      :counted(manuscript) => manuscripts.push(manuscript)
      :refused(refusal) => fail refusal
    }
  }

  manuscripts
}

spec fn are_counted_as(verdicts: [Verdict], manuscripts: [Manuscript]) -> Bool {
  manuscripts.size == verdicts.size
    and every i, verdict in verdicts { verdict is :counted(found) and found == manuscripts[i] }
}

fn tables_of(take manuscripts: List<Manuscript>, options: Options) -> List<Outline> {
  claim are_tables_of(manuscripts, options, result)

  plan = Plan { chapter_level: options.level, skipped: Set.of(options.skipped()) }
  if not options.book or options.files.is_empty() { return plan.outlines_of(manuscripts) }
  [plan.outline_of_book(manuscripts, names_of(options.files))]
}

fn names_of(files: [cli.File]) -> List<Text> { files.map(file => "{file}") }

spec fn are_tables_of(manuscripts: [Manuscript], options: Options, tables: [Outline]) -> Bool {
  plan = Plan { chapter_level: options.level, skipped: Set.of(options.skipped()) }
  if options.book and options.files.size > 0 {
    tables is [only] and plan.is_outline_of_book(manuscripts, names_of(options.files), only)
  } else {
    plan.are_outlines_of(manuscripts, tables)
  }
}

fn Options.skipped(self) -> List<List<u8>> {
  @skip.map(title => system.raw_name_bytes(title.text()))
}

fn main() -> u8 {
  // Nothing is printed until every manuscript has been read, and none has been refused.
  claim before io.with_stdout {
    read_accepted returned _ and read_verdicts returned _ and refuse_faults returned _
  }

  claim never uses Stdout except [io.with_stdout, cli.read, cli.report]

  // The report is of the manuscripts that were read, less what --skip leaves out.
  claim before report.write_shelf(shown, _, _) {
    any read_verdicts(options) returned found {
      any refuse_faults returned manuscripts {
        are_counted_as(found, manuscripts) and are_tables_of(manuscripts, options, shown)
      }
    }
  }

  // Nothing is printed if a title was mistyped.
  claim before io.with_stdout {
    any read_verdicts(options) returned _ {
      any refuse_faults returned manuscripts {
        every title in options.skipped() { unknown_titles.is_known(title, manuscripts) }
      }
    }
  }

  // Apart from --help, it exits with 0 only if the whole report was written.
  claim if result == 0 {
    after cli.read returned _ { report.write_shelf returned _ and io.with_stdout returned _ }
  }

  options = cli.read<Options>("chapters") catch e { return cli.report(e) }
  manuscripts = read_accepted(options) catch e { return io.report(2, "chapters: {e}") }
  tables = tables_of(manuscripts, options)
  io.with_stdout(add => report.write_shelf(tables, i => "{options.files[i]}", add)) catch e {
    return io.report(3, "chapters: output was lost: {e}")
  }

  0
}
