#!/usr/bin/env python3
"""Runs the built program's `compare` while the Python reader's process dies."""

import os
import signal
import subprocess
import time
from pathlib import Path

sample = (Path(__file__).resolve().parent.parent / "sample" / "season.txt").read_text()
first = sample.split("\n\n")[0] + "\n"
Path("many.txt").write_text("".join(first.replace("202607", f"{storm:06}") for storm in range(20_000)))


def start(limit):
    command = ["sh", "-c", f'ulimit {limit}; exec "$0" compare many.txt', os.environ["PROGRAM"]]
    return subprocess.Popen(command, stdout=subprocess.PIPE, stderr=subprocess.PIPE, text=True)


def expect_failure(program):
    out, err = program.communicate()
    assert (program.returncode, out) == (2, ""), (program.returncode, out, err)
    assert err.splitlines()[-1].startswith("cyclone: the Python reader failed: "), err


def busy_reader(program):
    """Waits until a process below the program has worked for a second, and returns its id."""
    while program.poll() is None:
        listing = subprocess.check_output(["ps", "-A", "-o", "pid=", "-o", "ppid=", "-o", "time="], text=True)
        rows = [line.split() for line in listing.splitlines()]
        below = [row for row in rows if row[1] == str(program.pid)]
        for pid, _, worked in below:
            if float(worked.split(":")[-1]) >= 1:
                return int(pid)
            below += [row for row in rows if row[1] == pid]
        time.sleep(0.05)
    raise AssertionError(f"the reader was never at work: {program.communicate()}")


# The reader needs several times this much processor time.
expect_failure(start("-t 2"))

for cause in [signal.SIGKILL, signal.SIGSEGV, signal.SIGABRT, signal.SIGXCPU]:
    running = start("-c 0")
    os.kill(busy_reader(running), cause)
    expect_failure(running)
