#!/usr/bin/env python3
"""Stops each set of a job's processes, wherever its shell is waiting, under real shells.

The report has to be the one from before, except that it says which of them are stopped. They have
to stay stopped, and once they've been continued the report has to be as it was.
"""
import itertools
import os
import re
import signal
import subprocess
import sys

sys.dont_write_bytecode = True
from held_job import SHELLS, Job, for_each, session_of

# The script has every kind of step on either side, so that a wrong guess shows.
OTHERS = "echo\nwait\nread -r _ < /dev/null\nenv true\n"
WAITS = ["sleep 600", "sleep 600 | cat", "x=$(sleep 600; :)", "(sleep 600; :)", "read -r _"]
WAITS += ["read -r _ < never", "echo > never", "cat | { read -r _; }", "sleep 600 &\nwait"]
WAITS += ["sleep 600 &\nread -r _", "sleep 600 &\nsleep 700", "(\nsleep 600 &\nwait\n)"]


def report_without_ages(job):
    return re.sub(r"(\(pid \d+), \w+", r"\1", job.report())


def with_stops(report, stopped):
    for pid in stopped:
        report = report.replace(f"waiting to read or write (pid {pid})", f"stopped (pid {pid})")
        report = report.replace(f"(pid {pid})", f"(pid {pid}, stopped)")
    return report


def check(shell, commands):
    with Job(shell, f"{OTHERS}echo ready\n{commands}\n{OTHERS}", stdin=subprocess.PIPE) as job:
        pids = [*job.await_rest()]
        assert pids, "the script has ended"
        before = report_without_ages(job)
        for choices in itertools.product([True, False], repeat=len(pids)):
            stopped = [*itertools.compress(pids, choices)]
            for pid in pids:
                os.kill(pid, signal.SIGSTOP if pid in stopped else signal.SIGCONT)
            job.await_rest(stopped)
            report, expected = report_without_ages(job), with_stops(before, stopped)
            assert report == expected, f"expected\n{expected}but got\n{report}"
            assert all(session_of(job.pid)[pid][0] == "T" for pid in stopped), "it was continued"


for_each(check, itertools.product(SHELLS, WAITS))
