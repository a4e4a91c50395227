import ./counts { Section }

fn chapter_of(words: Int, title: Str = "A") -> Chapter {
  Chapter { title, counts: Counts { words } }
}

fn section(heading: Str, words: Int, sentences: Int, paragraphs: Int) -> Section {
  Section { heading: copy heading.bytes, counts: Counts { words, sentences, paragraphs } }
}

test "the median is of titled chapters that have prose" {
  expect median_words([chapter_of(90), chapter_of(10), chapter_of(20)]) == 20
  expect median_words([chapter_of(1, ""), chapter_of(0), chapter_of(30), chapter_of(10)]) == 20
  expect median_words([chapter_of(5, ""), chapter_of(0)]) is none
}

test "a chapter is swollen from one and a half times the median, and thin up to half of it" {
  expect [0, 1, 50, 51, 149, 150].map(words => "{remark(chapter_of(words), 100)}")
    == ["empty", "thin", "thin", "", "", "swollen"]
}

test "the table has a row for each chapter, and a total" {
  sections = [
    section("", 2, 1, 1),
    section("Arrival", 4000, 300, 90),
    section("The Ball", 8000, 1200, 210),
    section("Été", 1500, 80, 20),
    section("To write", 0, 0, 0),
  ]

  expect book_table(Book(sections)) == """
     Words  Sentences  Paragraphs  Length                     Chapter
         2          1           1  █                          (no heading)
     4,000        300          90  ████████                   Arrival
     8,000      1,200         210  ████████████████  swollen  The Ball
     1,500         80          20  ███               thin     Été
         0          0           0                    empty    To write
    13,502      1,581         321                             Total (median chapter: 4,000)

    """
}

test "a title can't send commands to the terminal" {
  expect not book_table(Book([section("\u{1b}[2J", 1, 1, 1)])).contains("\u{1b}")
}
