#!/usr/bin/env python3
"""Process substitutions that are given to a program, under bash."""
import sys

sys.dont_write_bytecode = True
from held_job import Job, for_each, marks_of

SCRIPT = "stamp_all() {\n  stamp a\n  stamp b\n}\nCOMMAND\nupload z\n"


def check_shown(command):
    with Job("bash", SCRIPT.replace("COMMAND", command)) as job:
        job.held()
        report = job.look()
        assert "\nIn the background at line 2 (called from 5): stamp a\n" in report, report
        assert marks_of(report) == {1: "", 2: "&", 3: "+", 4: "", 5: "=>", 6: "+"}, report

        tool = job.until(3).expect_silence()
        job.release("stamp a")
        tool.expect(0, "\nIn the background at line 3 (called from 5): stamp b\n")


COMMANDS = ["sort < <(stamp_all)", "render a > >(stamp_all)"]
COMMANDS += ["render a | tee >(stamp_all) > all.pdf"]
for_each(check_shown, [(command,) for command in COMMANDS])
