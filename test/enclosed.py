#!/usr/bin/env python3
"""A background job inside a pipeline or a subshell, under real shells."""
import itertools
import sys

sys.dont_write_bytecode = True
from held_job import SHELLS, Job, for_each, marks_of

WAITING = """plots() {
  dwg2pdf a
  stamp a
}
main() {
  plots &
  render b
  wait
  upload z
}
"""

READING = """main() {
  { n=$(dwg2pdf a); echo "$n"; } &
  render b
  while read -r p; do stamp "$p"; done < list
}
"""


def check_waiting(shell, call):
    with Job(shell, WAITING + call) as job:
        job.held()
        report = job.look()
        assert "\nIn the background at line 2 (called from 6, from 11): dwg2pdf a\n" in report, report
        assert "\nAt line 7 (called from 11): render b\n" in report, report
        assert "line 8" not in report and marks_of(report)[8] == "+", report

        stamp, wait = job.until(3).expect_silence(), job.until(8).expect_silence()
        job.release("dwg2pdf a")
        stamp.expect(0, "In the background at line 3 (called from 6, from 11): stamp a")
        wait.expect_silence()
        job.release("render b")
        wait.expect(0, "At line 8 (called from 11): the shell is waiting for its jobs")


def check_reading(shell):
    with Job(shell, READING + "main | tee log") as job:
        job.held()
        report = job.look()
        assert "line 4" not in report and marks_of(report)[4] == "+", report
        tool = job.until(4).expect_silence()
        job.release("render b")
        tool.expect(0, "At line 4 (called from 6): stamp 1")


for_each(check_waiting, itertools.product(SHELLS, ["main | tee log", "( main )"]))
for_each(check_reading, [(shell,) for shell in SHELLS])
