#!/usr/bin/env python3
"""Runs random loops under real shells, and checks that the true item is always named.

Each command uses the loop's variable, by itself or in the text of other variables, and no list has
more than six items, so there's always something to name. To search further, give the first seed
and the number of scripts.
"""
import itertools
import random
import re
import sys

sys.dont_write_bytecode = True
from held_job import HOLD, SHELLS, Job, Link, for_each, read

ITEMS = ["1", "7", "11", "17", "7-11", "7 11", " 7", "7,11", "é", "a/7", "./a/11", "a/", "link/7"]
ITEMS += ["a/1*", "a/../7"]
VALUES = ["", "11", "2027-11-7", "7 1", "a/11-", "/7/"]
ITEM_USES = ['"$p"', '"${p}"', "${p}"]
OTHER_BITS = ["-", "-", "/", "1", '"$x"', '"$y"', "${x}", "${y}", "{1,7}", "*", "''"]
SETTINGS = ["", "", "", "IFS=,", "IFS=", "shopt -s nullglob 2> /dev/null"]
FILES = ['> "$p.log"', '> "./$p-$day.log"', '> "$PWD/a/../$p.$day"', '< "$p.dwg"']

# Each sets the variable v to TEXT.
ASSIGNMENTS = [
    "v=TEXT",
    "w=TEXT; v=$w",
    "v=$x; [ -n \"$day\" ] && v=TEXT || v=cover",
    "v=$x; case $day in '') v=cover;; *) v=TEXT;; esac",
    "v=TEXT; (v=$y); v=$y | :",
    "w=TEXT; copy -q \"$w\"",
]
COPY = 'copy() { shift; local w="$1"; v=$w; }'


def words_of(rng):
    words = [rng.choices(OTHER_BITS, k=rng.randint(1, 3)) for _ in range(rng.randint(1, 3))]
    file = rng.choice(FILES + [""] * 8)
    for _ in range(rng.randint(0 if file else 1, 2)):
        word = rng.choice(words)
        word.insert(rng.randint(0, len(word)), rng.choice(ITEM_USES))
    return [*map("".join, words)], file


def direct_body(rng, loop):
    words, file = words_of(rng)
    return f"truth=$p ./step loop{loop} {' '.join(words)} {file}"


def indirect_body(rng, loop):
    words, file = words_of(rng)
    commands = []
    for at, word in enumerate(words):
        commands.append(rng.choice(ASSIGNMENTS).replace("TEXT", word) + f"; word{at}=$v")
        words[at] = rng.choice([f'"$word{at}"', f"$word{at}"])
    if file:
        commands.append(f"file={file[2:]}")
        file = f'{file[0]} "$file"'
    step = f"truth=$p ./step loop{loop}"
    runner = rng.choice([step, f'run{loop}() {{ {step} "$@"; }}; run{loop}'])
    return "; ".join([*commands, f"{runner} {' '.join(words)} {file}"])


def watch(seed, shell):
    rng = random.Random(seed)
    setting = rng.choice(SETTINGS)
    lines = ["day=2027-11-7", setting, COPY]
    bodies = [direct_body] * 4 + [indirect_body] * 4
    for loop, body_of in enumerate(bodies):
        items = " ".join(f"'{item}'" for item in rng.sample(ITEMS, 6))
        lines.append(f"x='{rng.choice(VALUES)}' y='{rng.choice(VALUES)}'")
        lines.append(f"for p in {items}; do {body_of(rng, loop)}; done")

    files = {"step": HOLD, "a/b/7.dwg": "", "link": Link("a/b"), "17.dwg": Link("11.dwg")}
    files.update({f"{item}.dwg": "" for item in ITEMS if item != "17"})
    rounds = 0
    with Job(shell, "\n".join(lines + [""]), files) as job:
        for pid in job.each_held():
            truth = re.search("(?:^|\0)truth=([^\0]*)", read(f"/proc/{pid}/environ"))[1]
            output = job.look()
            named = re.search(r"^  loop at line \d+, likely item [^:]+ of 6: (.*)", output, re.M)
            problem = f"seed {seed} under {shell}: the item was '{truth}' in\n{output}"
            if named:
                assert truth in named[1].split(" or "), problem
            else:
                # With nullglob, the only word that has the item may have vanished.
                assert "nullglob" in setting and "likely item" not in output, problem
            rounds += 1
        assert (job.shell.wait(60), rounds) == (0, len(bodies) * 6), f"seed {seed}"


first_seed, count = map(int, sys.argv[1:] or [0, 12])
for_each(watch, itertools.product(range(first_seed, first_seed + count), SHELLS))
