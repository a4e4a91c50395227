#!/usr/bin/env python3
"""Runs the built program on a made-up shelf of 200 MB, and checks every chapter's counts."""
import os
import re
import subprocess
import sys
import time
from pathlib import Path

sys.dont_write_bytecode = True
from make_shelf import make_shelf

PROGRAM = os.environ["PROGRAM"]
ROW = re.compile(r"^ *([\d,]+) +([\d,]+) +([\d,]+)[ █]+(?:swollen|thin|part)? *(.*)$", re.MULTILINE)
AS_BOOK = ["--book", "--level", "2"]

NOT_UTF8 = "isn't UTF-8 in line {}. Save it as plain text, in UTF-8."
LONE_CR = "has a CR alone in line {}. Save it with LF or CR LF."
ZERO_BYTE = "has a zero byte in line {}. It may be damaged."


def run(label, arguments, piped=b""):
    start = time.monotonic()
    report = subprocess.run([PROGRAM, *arguments], input=piped, stdout=subprocess.PIPE, check=True).stdout
    print(f"{label}: {time.monotonic() - start:.2f} s")
    return report.decode()


def run_both_ways(label, arguments):
    report = run(label, arguments)
    assert run("the same, a byte at a time", ["--plain", *arguments]) == report
    return report


def check_rows(report, expected):
    """Each expected row is a title, and its words, sentences and paragraphs."""
    rows = [(title, *(int(n.replace(",", "")) for n in counts)) for *counts, title in ROW.findall(report)]
    assert [row for row in rows if not row[0].startswith("Total")] == expected
    assert rows[-1][1:] == tuple(sum(row[i] for row in expected) for i in (1, 2, 3))


def rows_of(chapters):
    return [(chapter.title, *chapter.counts) for chapter in chapters]


def all_chapters(shelf):
    return [chapter for novel in shelf.values() for chapter in novel]


def second_titles(shelf):
    return {novel[1].title for novel in shelf.values()}


def skip_options(titles):
    return [f"--skip={title}" for title in sorted(titles)]


def test_a_file_for_each_novel(shelf):
    check_rows(run_both_ways("a file for each novel", shelf), rows_of(all_chapters(shelf)))


def test_the_novels_joined(shelf, text):
    report = run("all through one pipe", [], text)
    check_rows(report, rows_of(all_chapters(shelf)))
    assert run("the files as one book", ["--book", *shelf]) == report

    Path("joined.md").write_bytes(text)
    assert run("all in one file", ["joined.md"]) == report
    with open("joined.md", "rb") as file:
        assert subprocess.check_output([PROGRAM], stdin=file).decode() == report


def test_skipping_chapters(shelf):
    titles = second_titles(shelf)
    kept = [chapter for chapter in all_chapters(shelf) if chapter.title not in titles]
    check_rows(run("with chapters left out", [*skip_options(titles), *shelf]), rows_of(kept))


def write_as_parts(shelf):
    """Makes each novel a part, and each `* * *` a scene's heading. Returns two files for each novel,
    of which the second begins with its first scene."""
    halves = []
    for path in shelf:
        chaptered = path.read_bytes().replace(b"# Chapter", b"## Chapter")
        front, scene, back = chaptered.replace(b"* * *", b"### Scene").partition(b"### Scene")
        for suffix, half in (".1", f"# {path.stem}\n".encode() + front), (".2", scene + back):
            halves.append(path.with_suffix(suffix))
            halves[-1].write_bytes(half)
    return halves


def with_parts(shelf, rows_in):
    """Returns the rows that `rows_in` gives each novel, below a row for its part."""
    table = []
    for path, novel in shelf.items():
        rows = rows_in(novel)
        count, words = sum(row[0] != "(no heading)" for row in rows), sum(row[1] for row in rows)
        table += [(f"{path.stem} ({count} chapters, {words:,} words)", 0, 0, 0), *rows]
    return table


def test_parts_and_scenes(shelf, halves):
    report = run_both_ways("as one book, with parts and scenes", [*AS_BOOK, *halves])
    check_rows(report, with_parts(shelf, rows_of))
    Path("joined.md").write_bytes(b"".join(path.read_bytes() for path in halves))
    assert run("the same in one file", ["--level", "2", "joined.md"]) == report


def test_skipping_chapters_in_a_book(shelf, halves):
    def rows_left(novel):
        first, second, *rest = novel
        # If the second file begins in the chapter that's left out, its scene stays.
        is_cut_there = second.after_stars and not first.after_stars
        stray = [("(no heading)", *second.after_stars)] if is_cut_there else []
        return rows_of([first]) + stray + rows_of(rest)

    report = run("as one book, with chapters left out", [*AS_BOOK, *skip_options(second_titles(shelf)), *halves])
    check_rows(report, with_parts(shelf, rows_left))


def test_skipping_scenes_in_a_book(shelf, halves):
    def row_left(chapter):
        scene = chapter.after_stars or (0, 0, 0)
        return (chapter.title, *(whole - cut for whole, cut in zip(chapter.counts, scene)))

    report = run("as one book, with scenes left out", [*AS_BOOK, "--skip", "Scene", *halves])
    check_rows(report, with_parts(shelf, lambda novel: [row_left(chapter) for chapter in novel]))


def first_lines(text, size):
    return text[:text.index(b"\n", size) + 1]


def as_one_line(text):
    return text.replace(b"\r", b" ").replace(b"\n", b" ")


def test_a_long_line(shelf, short, long):
    """Some parts of this file can't be counted alone, and its neighbors are too short to be cut up."""
    Path("lines.md").write_bytes(short + as_one_line(long) + short)
    run_both_ways("a line of 9 MB", [min(shelf), "lines.md", max(shelf)])


def test_faults(shelf, text, short, long):
    def check_refusal(sound, rest, complaint):
        """It has to be the same from a file and a pipe, and come before a later file's."""
        contents, line = sound + rest, sound.count(b"\n") + 1
        Path("bad.md").write_bytes(contents)
        Path("later.md").write_bytes(b"a\rb")
        sources = [("bad.md", [min(shelf), "bad.md", "later.md"], b""), ("standard input", [], contents)]
        for option in [], ["--plain"]:
            for name, files, piped in sources:
                ran = subprocess.run([PROGRAM, *option, *files], input=piped, capture_output=True)
                message = f'chapters: "{name}" {complaint.format(line)}\n'
                assert (ran.returncode, ran.stdout, ran.stderr.decode()) == (2, b"", message), ran

    check_refusal(text, b"\x97", NOT_UTF8)
    check_refusal(long, b"\xe2", NOT_UTF8)
    check_refusal(long, b"\r#" + short + b"\x97", LONE_CR)
    check_refusal(long, bytes(len(short)) + b"\x97", ZERO_BYTE)

    # The fault is in a part that can't be counted alone.
    check_refusal(short + as_one_line(long), b"\r" + as_one_line(long), LONE_CR)


def main():
    shelf = make_shelf(Path("shelf"))
    text = b"".join(path.read_bytes() for path in shelf)
    test_a_file_for_each_novel(shelf)
    test_the_novels_joined(shelf, text)
    test_skipping_chapters(shelf)

    halves = write_as_parts(shelf)
    test_parts_and_scenes(shelf, halves)
    test_skipping_chapters_in_a_book(shelf, halves)
    test_skipping_scenes_in_a_book(shelf, halves)

    # The cores share only a file of over 8 MB.
    short, long = first_lines(text, 5_000_000), first_lines(text, 9_000_000)
    test_a_long_line(shelf, short, long)
    test_faults(shelf, text, short, long)


main()
