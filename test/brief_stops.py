#!/usr/bin/env python3
"""Stops jobs in loops of brief commands, under real shells, while --until waits for a later line."""
import signal
import sys

sys.dont_write_bytecode = True
from held_job import SHELLS, Job, for_each, marks_of

SCRIPT = """main() {
  until [ -e go ]; do
    echo waiting > log
  done
  pdfmerge all.pdf
  while read -r f; do upload "$f"; done < list
}
main
"""


def check_ticket(shell):
    with Job(shell, SCRIPT) as job:
        job.await_file("log")
        tool = job.until(5).expect_silence()
        job.send(signal.SIGSTOP)
        tool.expect_silence()
        report = job.look()
        assert "+" in marks_of(report)[5], report

        job.send(signal.SIGCONT)
        job.write("go", "")
        tool.expect(0, "At line 5 (called from 8): pdfmerge all.pdf")


for_each(check_ticket, [(shell,) for shell in SHELLS] * 20, workers=8)
