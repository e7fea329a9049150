#!/usr/bin/env python3
"""Watches random scripts under real shells, and checks that each command's true line is marked.

The scripts run freely, so the order counts, and looks land wherever they happen to.
To search further, give the first seed and the number of scripts as arguments.
"""
import re
import subprocess
import sys
from concurrent.futures import ThreadPoolExecutor

sys.dont_write_bytecode = True
from drawn_script import draw_script, needed_files
from held_job import PROGRAM, write


def check(output, name):
    """Returns how many sightings it checked."""
    sightings = re.findall(r"^(?:\[\w+\] )?([A-Z].*?): .*step [a-d] (\d+)", output, re.M)
    checked = 0
    for place, truth in sightings:
        problem = f"{name}: line {truth} was placed as '{place}' in\n{output[:3000]}"
        assert place.startswith(("At line", "In the background at line")), problem
        if re.search(r"\b(line|or) " + truth + r"\b(?! more)", place):
            checked += 1
        else:
            # The summary only names the first few joint candidates.
            assert place.endswith(" more"), problem
    return checked


def watch(seed, shell):
    name = f"{shell} {seed}.sh"
    pipe = subprocess.PIPE
    options = dict(stdin=pipe, stdout=pipe, text=True, start_new_session=True)
    with subprocess.Popen(name.split(), **options) as job:
        job.stdout.readline()
        command = [PROGRAM, str(job.pid)]
        with subprocess.Popen(command + ["--follow"], stdout=pipe, text=True) as follower:
            first = follower.stdout.readline()
            job.stdin.close()
            checked = 0
            while job.poll() is None:
                glance = subprocess.run(command + ["-w", "0s"], capture_output=True, text=True)
                assert glance.returncode in (0, 1), glance.stderr  # 1 once the script has ended
                checked += check(glance.stdout, name)
            followed = first + follower.stdout.read()
        job.stdout.read()  # until any jobs that it left behind have ended
        assert follower.returncode == 0 and followed.endswith("The script has ended.\n"), name
    assert job.returncode == 0, name
    return checked + check(followed, name)


# `step a` mostly passes unseen.
for path, text in needed_files('[ "$1" = a ] || sleep 0.06').items():
    write(path, text)

first_seed, count = map(int, sys.argv[1:] or [0, 12])
seeds = range(first_seed, first_seed + count)
for seed in seeds:
    write(f"{seed}.sh", "\n".join(draw_script(seed) + [""]))
with ThreadPoolExecutor(4) as pool:
    total = sum(pool.map(watch, [*seeds, *seeds], ["bash"] * count + ["dash"] * count))
print(f"checked {total} sightings")
assert total >= count
