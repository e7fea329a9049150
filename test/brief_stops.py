#!/usr/bin/env python3
"""Stops jobs in loops of brief commands, under real shells, while --until waits for a later line.

To search further, give the first seed and how often to stop each job.
"""
import contextlib
import itertools
import os
import random
import signal
import sys
import time

sys.dont_write_bytecode = True
from held_job import SHELLS, Job, for_each, marks_of

SCRIPT = """main() {
  until [ -e go ]; do
    echo waiting > log
  done
  pdfmerge all.pdf
  while read -r f; do upload "$f"; done < list
}
main
"""


def check_whole_job(shell):
    """The job is stopped in a loop that comes before a `read`."""
    with Job(shell, SCRIPT) as job:
        job.await_file("log")
        tool = job.until(5).expect_silence()
        job.send(signal.SIGSTOP)
        tool.expect_silence()
        report = job.look()
        assert "+" in marks_of(report)[5], report

        job.send(signal.SIGCONT)
        job.write("go", "")
        tool.expect(0, "At line 5 (called from 8): pdfmerge all.pdf")


# Between them, these make each kind of system call that a shell can also wait in.
ROUNDS = ["echo waiting", "read -r _ < list", ". ./empty", "echo * > /dev/stderr", "env true"]
ROUNDS += ["name=$(basename a.dwg)", "env true | env true", "(:; :)", "env true &"]
ROUNDS += ["eval read _ < list"]
CALLS = ["main", "main | tee /dev/null", "render a & main", "main & wait"]
CALLS += ["(render a & main) | cat"]


def check_drawn(shell, commands, call, seed):
    """Stops the whole job or some of its processes, wherever they are."""
    lines = ["main() {", ": > ready", "until [ -e go ]; do", commands, "done", "pdfmerge all.pdf"]
    lines += ["read -r _ < list", "wait", "}", call]
    rng = random.Random(seed)
    with Job(shell, "\n".join(lines), {"empty": ":"}) as job:
        job.await_file("ready")
        tools = [job.until(line) for line in [6, 7, 8]]
        for _ in range(STOPS):
            time.sleep(0.01 + rng.random() / 100)
            job.send(signal.SIGSTOP)
            if rng.random() < 0.5:
                for pid in job.processes():
                    if rng.random() < 0.5:
                        with contextlib.suppress(ProcessLookupError):
                            os.kill(pid, signal.SIGCONT)
            else:
                report = job.look()
                assert all(marks_of(report)[line] not in ["", "?"] for line in [6, 7, 8]), report

            tools[0].expect_silence()
            answers = [tool.communicate() for tool in tools if tool.poll() is not None]
            assert not answers, answers
            job.send(signal.SIGCONT)

        job.write("go", "")
        tools[0].expect(0, "pdfmerge all.pdf")


def check_stopped_reader(shell):
    """The shell that fills the pipe isn't stopped, but it's no nearer its `read`."""
    script = SCRIPT.replace(" > log", "").replace("}\nmain", "}\nmain | tee log > /dev/null")
    with Job(shell, script) as job:
        job.await_file("log")
        [tee] = [pid for pid, command in job.processes().items() if command == "tee log"]
        os.kill(tee, signal.SIGSTOP)
        job.until(5).expect_silence().expect_silence()


def check_ended_child(shell, command):
    """The shell alone is stopped, and then its command ends."""
    with Job(shell, f"{command}\nstamp b | cat\nupload z\n") as job:
        render = job.held()["render a"]
        tools = [job.until(line).expect_silence() for line in [2, 3]]
        job.shell.send_signal(signal.SIGSTOP)
        os.kill(render, signal.SIGUSR2)
        tools += [job.until(line) for line in [2, 3]]
        for tool in tools:
            tool.expect_silence()
        report = job.look()
        assert "Not found" not in report and marks_of(report)[3] != "=>", report


first_seed, STOPS = map(int, sys.argv[1:] or [0, 3])
for_each(check_whole_job, [(shell,) for shell in SHELLS] * 20, workers=8)
cases = enumerate(itertools.product(ROUNDS, SHELLS), first_seed)
cases = [(shell, text, CALLS[seed % len(CALLS)], seed) for seed, (text, shell) in cases]
for_each(check_drawn, cases, workers=8)
for_each(check_stopped_reader, [(shell,) for shell in SHELLS])
commands = ["render a | cat", "(render a; :)", "x=$(render a)"]
for_each(check_ended_child, itertools.product(SHELLS, commands))
