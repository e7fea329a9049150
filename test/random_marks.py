#!/usr/bin/env python3
"""Holds random scripts at each command under real shells, and checks the whole listing's marks.

The commands that are held have to be marked as running, and all that run later as remaining. Each
seed also gives a script that has some of its text in sourced files. To search further, give the
first seed and the number of scripts.
"""
import itertools
import random
import re
import sys

sys.dont_write_bytecode = True
from drawn_job import DrawnJob
from drawn_script import draw_files, draw_script
from held_job import SHELLS, for_each, marks_of

MAX_LOOKS = 40


def look(job):
    """Returns the mark of each file's lines, and the report."""
    report, marks = job.look(), {}
    for section in report.split("\n\n")[1:-1]:
        heading = re.match(r"(\S+):\n", section)
        for line, mark in marks_of(section).items():
            marks[heading[1] if heading else "job.sh", line] = mark
    return marks, re.sub("#+", "#", report)


def run(job, rng):
    """Lets one held command end at a time. Returns the looks on the way."""
    looks = []
    while held := job.held_lines():
        if len(looks) < MAX_LOOKS and job.is_all_in_sight():
            looks.append((set(held.values()), len(job.lines_run()), *look(job)))
        job.release_any(held, rng)
    return looks


def watch(seed, shell, is_split):
    """Returns how many marks it checked."""
    name = f"seed {seed} under {shell}{', in several files' * is_split}"
    files, homes = draw_files(seed, "job.sh") if is_split else ({"job.sh": draw_script(seed)}, None)
    with DrawnJob(shell, files) as job:
        looks = run(job, random.Random(seed))
        ran = job.lines_run()

    def place(line):
        return homes[line - 1] if is_split else "job.sh", line

    checked = 0
    for running, count, marks, output in looks:
        for line in running:
            mark = marks.get(place(line))
            assert mark in ("=>", "=?", "&"), f"{name}: line {line} was running in\n{output}"

        later = set(ran[count:])
        for line in later:
            mark = marks.get(place(line), "")
            assert mark not in ("", "?"), f"{name}: line {line} ran after\n{output}"
        assert not (is_split and "Note:" in output), output
        checked += len(running) + len(later)
    return checked


first_seed, count = map(int, sys.argv[1:] or [0, 40])
seeds = range(first_seed, first_seed + count)
total = sum(for_each(watch, itertools.product(seeds, SHELLS, [False, True])))
print(f"checked {total} marks")
assert total >= 40 * count
