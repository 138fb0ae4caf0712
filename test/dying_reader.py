#!/usr/bin/env python3
"""Runs the built program's `compare` while the Python reader's process dies."""

import os
import subprocess
from pathlib import Path

sample = (Path(__file__).resolve().parent.parent / "sample" / "season.txt").read_text()
first = sample.split("\n\n")[0] + "\n"
Path("many.txt").write_text("".join(first.replace("202607", f"{storm:06}") for storm in range(20_000)))


def start(limit):
    command = ["sh", "-c", f'ulimit {limit}; exec "$0" compare many.txt', os.environ["PROGRAM"]]
    return subprocess.Popen(command, stdout=subprocess.PIPE, stderr=subprocess.PIPE, text=True)


def expect_failure(program):
    out, err = program.communicate()
    assert (program.returncode, out) == (2, ""), (program.returncode, out, err)
    assert err.splitlines()[-1].startswith("cyclone: the Python reader failed: "), err


# The reader needs several times this much processor time.
expect_failure(start("-t 2"))
