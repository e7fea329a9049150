#!/usr/bin/env python3
"""What's left out of a long summary, and what happens when the output can't be written."""
import sys

sys.dont_write_bytecode = True
from held_job import SHELLS, Job, for_each, marks_of


def check_many_candidates(shell):
    with Job(shell, "{\n" + "render a\n" * 8 + "}\n") as job:
        job.held()
        report = job.look()
        assert "\nAt line 2 or 3 or 4 or 5 or 6 or 7 or 2 more: render a\n" in report, report
        assert [marks_of(report)[line] for line in range(2, 10)] == ["=?"] * 8, report


def check_long_command(shell):
    """This `render` is `cat` on a named pipe, so that it has no interpreter in its arguments."""
    word = "x" * 150
    files = {"bin/render": '#!/bin/bash\nexec -a render cat "$1"\n'}
    command = ["sh", "-c", f"mkfifo {word}; exec {shell} job.sh"]
    with Job(shell, f"render {word}\nupload z\n", files, command) as job:
        job.held()
        report, _ = job.start_tool().communicate(timeout=30)
        assert f"\nAt line 1: render {'x' * 113}... (pid " in report, report
        assert f"\n=> 1  render {word}\n" in report, report


def check_full_disk(shell):
    with Job(shell, "render a\nupload z\n") as job, open("/dev/full", "w") as full:
        job.held()
        for options in [[], ["--follow"], ["--until", "1"]]:
            _, errors = job.start_tool(*options, output=full).expect(3)
            assert "output was lost" in errors, errors


for check in [check_many_candidates, check_long_command, check_full_disk]:
    for_each(check, [(shell,) for shell in SHELLS])
