#!/usr/bin/env python3
"""Watches random scripts under real shells, and checks that each command's true line is marked.

Each command passes its own line number as an expansion, which the tool sees only as a wildcard.
To search further, give the first seed and the number of scripts as arguments.
"""
import os
import random
import re
import subprocess
import sys
from concurrent.futures import ThreadPoolExecutor

PROGRAM = os.environ["PROGRAM"]

# An opening line, then the line after each block of commands.
SHAPES = [
    ["if false; then", "else", "fi"],
    ["case a in a)", ";; b)", "esac"],
    ["for x in 1 2; do", "done"],
    ["(", ")"],
    ["{", "} | {", "}"],
    ["{", "} &", "wait"],
    ["x=$(", ")"],
    ["{", "} > /dev/null && {", "}"],
    ["echo 1 | while read -r x; do", "done"],
    [": <<END\n$(", ")\nEND"],
]


def add_block(lines, rng, depth, can_call):
    for _ in range(rng.randint(1, 2 if depth else 4)):
        if depth < 2 and rng.random() < 0.5:
            first, *rest = rng.choice(SHAPES if depth == 0 else SHAPES[:-1])
            lines += first.split("\n")
            for closer in rest:
                add_block(lines, rng, depth + 1, can_call)
                lines += closer.split("\n")
        elif can_call and rng.random() < 0.15:
            lines.append("f")
        else:
            ending = rng.choice(["", "", "", " &", " 2> /dev/null"])
            lines.append(f'./step {rng.choice("abc")} "$(({len(lines) + 1}))"{ending}')


def write_script(seed):
    rng = random.Random(seed)
    lines = ["echo ready; read -r _", "f() {"]
    add_block(lines, rng, 2, can_call=False)
    lines.append("}")
    for _ in range(2):
        add_block(lines, rng, 0, can_call=True)
        lines.append("#" * rng.choice([1, 8000, 9000]))  # around the size of a shell's buffer
    with open(f"{seed}.sh", "w") as script:
        script.write("\n".join(lines + ["wait", ""]))


def check(output, name):
    """Returns how many sightings it checked."""
    sightings = re.findall(r"^(?:\[\w+\] )?([A-Z].*?): .*step [abc] (\d+)", output, re.M)
    checked = 0
    for place, truth in sightings:
        problem = f"{name}: line {truth} was placed as '{place}' in\n{output[:3000]}"
        assert place.startswith(("At line", "In the background at line")), problem
        if re.search(r"\b(line|or) " + truth + r"\b(?! more)", place):
            checked += 1
        else:
            # The summary only names the first few joint candidates.
            assert place.endswith(" more"), problem
    return checked


def watch(seed, shell):
    name = f"{shell} {seed}.sh"
    pipe = subprocess.PIPE
    with subprocess.Popen(name.split(), stdin=pipe, stdout=pipe, text=True) as job:
        job.stdout.readline()
        command = [PROGRAM, str(job.pid)]
        with subprocess.Popen(command + ["--follow"], stdout=pipe, text=True) as follower:
            first = follower.stdout.readline()
            job.stdin.close()
            checked = 0
            while job.poll() is None:
                glance = subprocess.run(command + ["-w", "0s"], capture_output=True, text=True)
                assert glance.returncode in (0, 1), glance.stderr  # 1 once the script has ended
                checked += check(glance.stdout, name)
            followed = first + follower.stdout.read()
        assert follower.returncode == 0 and followed.endswith("The script has ended.\n"), name
    assert job.returncode == 0, name
    return checked + check(followed, name)


with open("step", "w") as step:
    step.write('#!/bin/sh\n[ "$1" = a ] || sleep 0.06\n')  # so `step a` mostly passes unseen
os.chmod("step", 0o755)

first_seed, count = map(int, sys.argv[1:] or [0, 12])
seeds = range(first_seed, first_seed + count)
for seed in seeds:
    write_script(seed)
with ThreadPoolExecutor(4) as pool:
    total = sum(pool.map(watch, [*seeds, *seeds], ["bash"] * count + ["dash"] * count))
print(f"checked {total} sightings")
assert total >= count
