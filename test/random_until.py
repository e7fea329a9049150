#!/usr/bin/env python3
"""Waits for lines of random scripts under real shells, which are held at each command.

An answer has to come while its line is running, or once it has run for the last time. To search
further, give the first seed and the number of scripts.
"""
import itertools
import random
import re
import sys
import time

sys.dont_write_bytecode = True
from drawn_job import DrawnJob
from drawn_script import draw_script
from held_job import SHELLS, for_each, read

MAX_HOLDS = 12
WAITERS = 6


def wait_for(job, lines, rng):
    """Returns each answer with what was running then, and how many commands had started."""
    answers, waiters = [], {}
    for _ in range(MAX_HOLDS):
        held = job.held_lines()
        if not job.is_all_in_sight():
            break
        count = len(job.lines_run())
        while lines and len(waiters) < WAITERS:
            line = lines.pop()

            # A report can be more than a pipe holds.
            with open(f"{job.folder}/answer{line}", "w") as output:
                waiters[line] = job.start_tool("--until", str(line), output=output)

        time.sleep(0.3)
        for line, tool in list(waiters.items()):
            if tool.poll() is not None:
                printed = read(f"{job.folder}/answer{line}") + tool.stderr.read()
                answers.append((line, tool.returncode, printed, set(held.values()), count))
                del waiters[line]
        job.release_any(held, rng)

    for tool in waiters.values():
        tool.kill()
    return answers


def check(seed, shell):
    """Returns how many answers it checked."""
    rng, script = random.Random(seed), draw_script(seed)
    lines = [at + 1 for at, text in enumerate(script) if "./step" in text]
    rng.shuffle(lines)
    with DrawnJob(shell, {"job.sh": script}) as job:
        answers = wait_for(job, lines, rng)
        while held := job.held_lines():
            job.release_any(held, rng)
        ran = job.lines_run()

    for line, code, printed, running, count in answers:
        output = f"seed {seed} under {shell}: --until {line} exited with {code} after\n{printed}"
        if code == 2:
            assert line not in ran, output
        else:
            # A slow tool may have seen the line running during an earlier hold.
            was_seen = line in running or line in ran[:count] and is_marked_running(line, output)
            assert code == 0 and (was_seen or line not in ran[count:]), output
    return sum(code == 0 for _, code, *_ in answers)


def is_marked_running(line, output):
    return re.search(rf"^(=>|=\?| &) +{line}  ", output, re.M) is not None


first_seed, count = map(int, sys.argv[1:] or [0, 16])
total = sum(for_each(check, itertools.product(range(first_seed, first_seed + count), SHELLS)))
print(f"checked {total} answers")
assert total >= count
