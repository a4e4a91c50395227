#!/usr/bin/env python3
"""Checks which of its files the built program refuses, when they're real links and pipes."""
import os
import subprocess
import time
from pathlib import Path

PROGRAM = os.environ["PROGRAM"]
STORY = b"# One\nIt rained.\n"


def check_refusal(arguments, complaint, **options):
    for option in [], ["--plain"], ["--book"]:
        ran = subprocess.run([PROGRAM, *option, *arguments], capture_output=True, timeout=20, **options)
        assert (ran.returncode, ran.stdout, ran.stderr.decode()) == (2, b"", f"chapters: {complaint}\n"), ran


def check_repeat(first, second, **options):
    check_refusal(["missing.md", first, second], f'"{second}" is the same file as "{first}".', **options)


Path("01.md").write_bytes(STORY)
os.link("01.md", "hard.md")
os.symlink("01.md", "soft.md")
os.symlink(".", "here")
for name in "01.md", "hard.md", "soft.md", "here/01.md", os.path.abspath("01.md"):
    check_repeat("01.md", name)

with open("01.md", "rb") as file:
    check_repeat("01.md", "/dev/stdin", stdin=file)

# Nobody writes to this pipe, so it has to be refused before it's read.
os.mkfifo("idle")
check_repeat("idle", "./idle")
check_repeat("/dev/stdin", "/dev/stdin", input=STORY)
check_repeat("/dev/stdin", "/dev/fd/0", input=STORY)

# Two pipes with the same text are two manuscripts.
ran = subprocess.run(["bash", "-c", '"$0" --book <(cat 01.md) <(cat 01.md)', PROGRAM], capture_output=True, timeout=20)
assert ran.returncode == 0 and ran.stdout.count(b" One\n") == 2, ran


def check_slow_pipe(sent, later, complaint):
    """Standard input is named first, and sends nothing until the later files have been tried."""
    for option in [], ["--plain"]:
        pipes = dict(stdin=subprocess.PIPE, stdout=subprocess.PIPE, stderr=subprocess.PIPE)
        with subprocess.Popen([PROGRAM, *option, "/dev/stdin", *later], **pipes) as program:
            time.sleep(0.3)
            out, error = program.communicate(sent, timeout=20)
        assert (program.returncode, out, error.decode()) == (2, b"", f"chapters: {complaint}\n"), error


IS_PDF = "is a PDF. Save it as plain text, in UTF-8."
check_slow_pipe(b"%PDF-1.4\n", ["missing.md"], f'"/dev/stdin" {IS_PDF}')
check_slow_pipe(b"a\rb", ["missing.md"], '"missing.md": no such file or folder')

# Once the refusal is certain, it doesn't wait for a later pipe.
Path("draft.pdf").write_bytes(b"%PDF-1.4\n")
check_refusal(["01.md", "draft.pdf", "idle"], f'"draft.pdf" {IS_PDF}')
