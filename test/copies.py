#!/usr/bin/env python3
"""Scripts that run themselves again, under real shells."""
import itertools
import sys

sys.dont_write_bytecode = True
from held_job import SHELLS, Job, for_each, marks_of
from random_marks import await_rest

LOGGED = """#!SHELL
if [ -z "$AGAIN" ]; then
  AGAIN=1 COMMAND
  exit
fi
render a
upload z
"""

IN_PARTS = """#!SHELL
if [ "$1" = one ]; then
  render a
  exit
fi
"$0" one
upload z
"""


def note_for(pid):
    return f"\nNote: the script is running itself again, as pid {pid}.\n"


def shell_of(job, command):
    pid = job.held()[command]
    return await_rest(job.pid)[pid]


def expect_refusal(job, line, pid):
    output, errors = job.until(line).expect(2)
    assert output == "" and f"--until {line}" in errors and f"pid {pid}" in errors, errors


def check_logged(shell, command):
    with Job(shell, LOGGED.replace("COMMAND", command), command=["./job.sh"]) as job:
        inner = shell_of(job, "render a")
        report = job.look()
        assert note_for(inner) in report and marks_of(report)[6] == "", report
        expect_refusal(job, 7, inner)
        job.until(3).expect(0, note_for(inner))

        tool = job.until(7, inner).expect_silence()
        job.release("render a")
        assert "Note" not in tool.expect(0, "At line 7: upload z")[0]


def check_in_parts(shell):
    with Job(shell, IN_PARTS, command=["./job.sh"]) as job:
        inner = shell_of(job, "render a")
        assert note_for(inner) in job.look()
        expect_refusal(job, 3, inner)
        tool = job.until(7).expect_silence()
        job.release("render a")
        assert "Note" not in tool.expect(0, "At line 7: upload z")[0]

    script = IN_PARTS.replace('"$0" one', "./other.sh one")
    with Job(shell, script, {"other.sh": script}, ["./job.sh"]) as job:
        job.held()
        assert "Note" not in job.until(3).expect(0)[0]


COMMANDS = ['"$0" "$@" 2>&1 | tee log', 'flock lock "$0" "$@"']
for_each(check_logged, itertools.product(SHELLS, COMMANDS))
for_each(check_in_parts, [(shell,) for shell in SHELLS])
