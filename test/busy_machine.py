#!/usr/bin/env python3
"""Looks at shells that have jobs and are never at their `read`, while every core is busy.

None may be said to be waiting there. To search further, give the seconds for each.
"""
import itertools
import os
import subprocess
import sys
import time

sys.dont_write_bytecode = True
from held_job import SHELLS, Job, for_each

SECONDS = float(sys.argv[1]) if sys.argv[1:] else 2
ROUNDS = ["for p in 1 2; do sleep 0.001 & done; wait $!", "env true", "env true | env true"]
ROUNDS += ["name=$(basename plot.dwg)"]


def check(shell, commands):
    lines = ["main() {", "for p in $(seq 20); do render $p & done"]
    lines += ["while :; do", commands, "done", "read -r _", "}", "main"]
    with Job(shell, "\n".join(lines)) as job:
        while "render 20" not in job.processes().values():
            time.sleep(0.01)
        deadline = time.monotonic() + SECONDS
        while time.monotonic() < deadline:
            report = job.look()

            # The shell does read from a `$(…)`, which looks like a job until it has its program.
            is_forking = "$(" in commands and "busy by itself" in report
            assert is_forking or "waiting to read or write" not in report, report


command = ["timeout", str(SECONDS + 60), "yes"]
spinners = [subprocess.Popen(command, stdout=subprocess.DEVNULL) for _ in os.sched_getaffinity(0)]
try:
    for_each(check, itertools.product(SHELLS, ROUNDS), workers=8)
finally:
    for spinner in spinners:
        spinner.terminate()
        spinner.wait()
