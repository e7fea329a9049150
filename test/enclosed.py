#!/usr/bin/env python3
"""A background job inside a pipeline or a subshell, under real shells."""
import itertools
import random
import re
import sys

sys.dont_write_bytecode = True
from held_job import SHELLS, Job, for_each, marks_of

WAITING = """plots() {
  dwg2pdf a
  stamp a
}
main() {
  plots &
  render b
  wait
  upload z
}
"""

READING = """main() {
  { n=$(dwg2pdf a); echo "$n"; } &
  render b
  while read -r p; do stamp "$p"; done < list
}
"""


def check_waiting(shell, call):
    with Job(shell, WAITING + call) as job:
        job.held()
        report = job.look()
        assert "In the background at line 2 (called from 6, from 11): dwg2pdf a\n" in report, report
        assert "\nAt line 7 (called from 11): render b\n" in report, report
        assert "line 8" not in report and marks_of(report)[8] == "+", report

        stamp, wait = job.until(3).expect_silence(), job.until(8).expect_silence()
        job.release("dwg2pdf a")
        stamp.expect(0, "In the background at line 3 (called from 6, from 11): stamp a")
        wait.expect_silence()
        job.release("render b")
        wait.expect(0, "At line 8 (called from 11): the shell is waiting for its jobs")


def check_reading(shell):
    with Job(shell, READING + "main | tee log") as job:
        job.held()
        report = job.look()
        assert "line 4" not in report and marks_of(report)[4] == "+", report
        tool = job.until(4).expect_silence()
        job.release("render b")
        tool.expect(0, "At line 4 (called from 6): stamp 1")


def check_last_command(shell):
    """dash turns the subshell into `render b`, which then has the job as its child."""
    with Job(shell, "( {\ndwg2pdf a\nstamp a\n} &\nrender b\n) | tee log") as job:
        job.held()
        tool = job.until(3).expect_silence()
        job.release_unseen("dwg2pdf a", tool)
        tool.expect(0, "In the background at line 3: stamp a")


# Each has jobs, and steps of the same kinds inside and outside them. Its commands end in any order.
BODIES = [
    "plots &\nrender b\nwait\nupload z",
    "{ n=$(dwg2pdf a); stamp a; :; } &\nrender b\nwait\nread -r _ < never",
    "plots &\nrender b\nread -r _ < never\nwait",
    "{ dwg2pdf a; read -r _ < never; } &\nrender b\nread -r _ < never\nupload z",
    "{\nplots &\nwait\nupload z\n} &\nrender b\nwait\nmailout c",
    "(\nplots &\nrender b\nwait\n)\nwait\nupload z",
    "render b\nrender $b b &\nstamp a\nwait",
    "plots | cat &\nfor p in 1 2; do stamp $p & done\nwait\nupload z",
]

CALLS = ["main | tee log", "(main)", "(main) 2>&1 | tee log", "{ main; } 2>&1 | tee log | cat -u"]
CALLS += ["{ (main); } | tee log", "{ (main); } 2>&1 | tee log", "(cd . && (main))", "((main); :)"]
CALLS += ["( (main) )", "(main | tee log)", "x=$(main)", "x=$( (main) )", "apart | tee log"]
CALLS += ["(if :; then (main); fi)", "(case a in a) (main); esac)", "! main | tee log", ": | main"]
CALLS += ["x=$(main) 2> /dev/null"]
ORDERS = 3

# The script's own shell mustn't be put at these while it waits for the call.
REST = "\nwait\nread -r _ < /dev/null"

# The lines of a summary that can name the call's own programs.
OUTER = r": (tee log|cat -u)$|less likely"


def answers(shell, body, call, seed):
    """What's said of the functions' lines, as each command ends."""
    text = f"plots() {{\ndwg2pdf a\nstamp a\n}}\nmain() {{\n{body}\n:\n}}\n"
    last, rng, found = text.count("\n"), random.Random(seed), []
    with Job(shell, f"{text}apart() (main)\n{call}\n") as job:
        while held := job.held():
            report = job.look()
            marks = [mark for line, mark in marks_of(report).items() if line <= last]
            summary = re.sub(r" \(called from .*?\)", "", report.split("\n\n")[0])
            said = [line for line in summary.split("\n")[1:] if not re.search(OUTER, line)]
            found.append((marks, sorted(said)))
            job.release(rng.choice(sorted(held)))
        return found


def check_like_outside(shell, body):
    plain = [answers(shell, body, "main", seed) for seed in range(ORDERS)]
    for at, call in enumerate(CALLS):
        found = answers(shell, body, call + REST, at % ORDERS)
        for outside, inside in itertools.zip_longest(plain[at % ORDERS], found):
            assert inside == outside, f"{shell}: {call}\n{body}\nexpected {outside}\ngot {inside}"


for_each(check_waiting, itertools.product(SHELLS, ["main | tee log", "( main )"]))
for_each(check_reading, [(shell,) for shell in SHELLS])
for_each(check_last_command, [(shell,) for shell in SHELLS])
for_each(check_like_outside, itertools.product(SHELLS, BODIES))
