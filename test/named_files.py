#!/usr/bin/env python3
"""Checks which of its files the built program refuses, when they're real links and pipes."""
import os
import subprocess
from pathlib import Path

PROGRAM = os.environ["PROGRAM"]
STORY = b"# One\nIt rained.\n"


def check_refusal(arguments, complaint, **options):
    for option in [], ["--plain"], ["--book"]:
        ran = subprocess.run([PROGRAM, *option, *arguments], capture_output=True, timeout=20, **options)
        assert (ran.returncode, ran.stdout, ran.stderr.decode()) == (2, b"", f"chapters: {complaint}\n"), ran


def check_repeat(first, second, **options):
    check_refusal(["missing.md", first, second], f'"{second}" is the same file as "{first}".', **options)


Path("01.md").write_bytes(STORY)
os.link("01.md", "hard.md")
os.symlink("01.md", "soft.md")
os.symlink(".", "here")
for name in "01.md", "hard.md", "soft.md", "here/01.md", os.path.abspath("01.md"):
    check_repeat("01.md", name)

with open("01.md", "rb") as file:
    check_repeat("01.md", "/dev/stdin", stdin=file)

# Nobody writes to this pipe, so it has to be refused before it's read.
os.mkfifo("idle")
check_repeat("idle", "./idle")
check_repeat("/dev/stdin", "/dev/stdin", input=STORY)
check_repeat("/dev/stdin", "/dev/fd/0", input=STORY)

# Two pipes with the same text are two manuscripts.
ran = subprocess.run(["bash", "-c", '"$0" --book <(cat 01.md) <(cat 01.md)', PROGRAM], capture_output=True, timeout=20)
assert ran.returncode == 0 and ran.stdout.count(b" One\n") == 2, ran
