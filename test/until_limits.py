#!/usr/bin/env python3
"""Answers of --until that may come as a surprise, and that README.md warns of."""
import os
import sys
import time

sys.dont_write_bytecode = True
from held_job import SHELLS, Job, for_each, marks_of

FAILING = """if ! render a; then
  mailout failed
  exit 1
fi
upload z
"""

EDITED = "Note: the script may have been edited since it started, so the shell may have other text."


def check_failed_run(shell):
    """A script that's on its way to `exit 1` is past all its other lines."""
    with Job(shell, FAILING) as job:
        job.held()
        tool = job.until(5).expect_silence()
        job.release("render a", fails=True)
        report, _ = tool.expect(0, "\nAt line 2: mailout failed\n")
        assert (marks_of(report)[3], marks_of(report)[5]) == ("+", ""), report


def check_new_mode(shell):
    """That can't be told from an edit."""
    command = ["sh", "-c", f"chmod 644 job.sh; exec {shell} job.sh"]
    with Job(shell, "render a\nupload z\n", command=command) as job:
        job.held()
        tool = job.until(2).expect_silence()
        time.sleep(2)
        os.chmod(f"{job.folder}/job.sh", 0o700)
        assert tool.expect(2) == ("", "whatline: --until 2: the script has been edited\n")
        report = job.look()
        assert "\nAt line 1: render a\n" in report and f"\n{EDITED}\n" in report, report


for check in [check_failed_run, check_new_mode]:
    for_each(check, [(shell,) for shell in SHELLS])
