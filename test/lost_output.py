#!/usr/bin/env python3
"""Checks that the built program never exits with 0 when its report was lost."""
import os
import signal
import subprocess
from pathlib import Path

PROGRAM = os.environ["PROGRAM"]

# A short report is only lost at the last flush, and a long one partway through.
Path("short.md").write_text("# One\nIt rained.\n")
Path("long.md").write_text("# One\nIt rained.\n" * 100_000)

for name in ["short.md", "long.md"]:
    with open("/dev/full", "wb") as full:
        run = subprocess.run([PROGRAM, name], stdout=full, stderr=subprocess.PIPE, text=True)
    assert run.returncode == 3, run
    assert run.stderr == 'chapters: output was lost: "standard output": the disk is full\n', run

    # As after `| head`, nobody is reading. A shell shows this as 141.
    read_end, write_end = os.pipe()
    os.close(read_end)
    run = subprocess.run([PROGRAM, name], stdout=write_end, stderr=subprocess.PIPE, text=True)
    os.close(write_end)
    assert (run.returncode, run.stderr) == (-signal.SIGPIPE, ""), run
