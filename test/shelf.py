#!/usr/bin/env python3
"""Runs the built program on a made-up shelf of 200 MB, and checks every chapter's counts."""
import os
import re
import subprocess
import sys
import time
from pathlib import Path

sys.dont_write_bytecode = True
from make_shelf import make_shelf

ROW = re.compile(r"^ *([\d,]+) +([\d,]+) +([\d,]+)[ █]+(?:swollen|thin|part)? *(.*)$", re.MULTILINE)


def run(label, arguments, piped=b""):
    start = time.monotonic()
    command = [os.environ["PROGRAM"], *arguments]
    report = subprocess.run(command, input=piped, stdout=subprocess.PIPE, check=True).stdout
    print(f"{label}: {time.monotonic() - start:.2f} s")
    return report.decode()


def check(report, chapters):
    rows = [(title, *(int(n.replace(",", "")) for n in counts)) for *counts, title in ROW.findall(report)]
    assert [row for row in rows if not row[0].startswith("Total")] == chapters
    assert rows[-1][1:] == tuple(sum(chapter[i] for chapter in chapters) for i in (1, 2, 3))


shelf = make_shelf(Path("shelf"))
chapters = [chapter for novel in shelf.values() for chapter in novel]

report = run("a file for each novel", shelf)
check(report, chapters)
assert run("the same, a byte at a time", ["--plain", *shelf]) == report

text = b"".join(path.read_bytes() for path in shelf)
joined = run("all through one pipe", [], text)
check(joined, chapters)
Path("joined.md").write_bytes(text)
assert run("all in one file", ["joined.md"]) == joined
with open("joined.md", "rb") as file:
    assert subprocess.check_output([os.environ["PROGRAM"]], stdin=file).decode() == joined

assert run("the files as one book", ["--book", *shelf]) == joined

# Every novel's second chapter is left out.
skipped = {novel[1][0] for novel in shelf.values()}
skips = [f"--skip={title}" for title in sorted(skipped)]
check(run("with chapters left out", [*skips, *shelf]), [row for row in chapters if row[0] not in skipped])


def part_rows(path, novel):
    count, words = sum(row[0] != "(no heading)" for row in novel), sum(row[1] for row in novel)
    return [(f"{path.stem} ({count} chapters, {words:,} words)", 0, 0, 0), *novel]


# Each novel becomes a part, and is kept in two files. The second begins with a scene.
halves, rows, kept_rows, sceneless_rows = [], [], [], []
for path, novel in shelf.items():
    chaptered = path.read_bytes().replace(b"# Chapter", b"## Chapter")
    front, scene, back = chaptered.replace(b"* * *", b"### Scene").partition(b"### Scene")
    for suffix, half in (".1", f"# {path.stem}\n".encode() + front), (".2", scene + back):
        halves.append(path.with_suffix(suffix))
        halves[-1].write_bytes(half)
    rows += part_rows(path, novel)
    # If the second file begins in the chapter that's left out, its scene stays.
    is_cut_there = novel[1].after_stars and not novel[0].after_stars
    stray = [("(no heading)", *novel[1].after_stars)] if is_cut_there else []
    kept_rows += part_rows(path, novel[:1] + stray + novel[2:])
    sceneless = [(row[0], *(n - cut for n, cut in zip(row[1:], row.after_stars or (0, 0, 0)))) for row in novel]
    sceneless_rows += part_rows(path, sceneless)

grouped = run("as one book, with parts and scenes", ["--book", "--level", "2", *halves])
check(grouped, rows)
assert run("the same, a byte at a time", ["--plain", "--book", "--level", "2", *halves]) == grouped
Path("joined.md").write_bytes(b"".join(path.read_bytes() for path in halves))
assert run("the same in one file", ["--level", "2", "joined.md"]) == grouped
check(run("as one book, with chapters left out", ["--book", "--level", "2", *skips, *halves]), kept_rows)
check(run("as one book, with scenes left out", ["--book", "--level", "2", "--skip", "Scene", *halves]), sceneless_rows)

# Some parts of this file can't be counted alone, and its neighbors are too short to be cut up.
short, long = (text[:text.index(b"\n", size) + 1] for size in (5_000_000, 9_000_000))
Path("lines.md").write_bytes(short + long.replace(b"\r", b" ").replace(b"\n", b" ") + short)
mixed = [min(shelf), "lines.md", max(shelf)]
assert run("a line of 9 MB", mixed) == run("the same, a byte at a time", ["--plain", *mixed])


def check_refusal(contents, complaint):
    """It has to be the same from a file and a pipe, and come before a later file's."""
    Path("bad.md").write_bytes(contents)
    Path("later.md").write_bytes(b"a\rb")
    for option in [], ["--plain"]:
        for name, files, piped in ("bad.md", [min(shelf), "bad.md", "later.md"], b""), ("standard input", [], contents):
            ran = subprocess.run([os.environ["PROGRAM"], *option, *files], input=piped, capture_output=True)
            assert (ran.returncode, ran.stdout, ran.stderr.decode()) == (2, b"", f'chapters: "{name}" {complaint}\n'), ran


NOT_UTF8 = "isn't UTF-8 in line {}. Save it as plain text, in UTF-8."
LONE_CR = "has a CR alone in line {}. Save it with LF or CR LF."
ZERO_BYTE = "has a zero byte in line {}. It may be damaged."

check_refusal(text + b"\x97", NOT_UTF8.format(text.count(b"\n") + 1))
check_refusal(long + b"\xe2", NOT_UTF8.format(long.count(b"\n") + 1))
check_refusal(long + b"\r#" + short + b"\x97", LONE_CR.format(long.count(b"\n") + 1))
check_refusal(long + bytes(len(short)) + b"\x97", ZERO_BYTE.format(long.count(b"\n") + 1))

# The fault is in a part that can't be counted alone.
one_line = long.replace(b"\r", b" ").replace(b"\n", b" ")
check_refusal(short + one_line + b"\r" + one_line, LONE_CR.format(short.count(b"\n") + 1))
