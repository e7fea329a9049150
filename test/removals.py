#!/usr/bin/env python3
"""Runs loops that do all sorts of things to their files, by each route, under real shells.

The folder says which of them take their files away. Those have to be given the true count of items
after the current one, and the others their true number and total.
"""
import itertools
import os
import re
import sys

sys.dont_write_bytecode = True
from held_job import HOLD, SHELLS, Job, for_each

COUNT = 3

# ITEM is a word that has the item.
ACTIONS = ["mv ITEM done/", "mv -f -- new ITEM done", "mv -t done ITEM", "mv -ftdone ITEM"]
ACTIONS += ["mv --target-directory=done ITEM", "mv --target done ITEM", "/bin/rm -f new ITEM"]
ACTIONS += ["rm ./ITEM", "rm -- ITEM", "mv ITEM ITEM.old"]
ACTIONS += ["mv new ITEM", "mv -f -- new ITEM", "mv new ITEM -f", "mv new ITEM -S .bak"]
ACTIONS += ["rm -f ITEM.tmp", "cp ITEM done/", "echo rm ITEM > log", "./note rm ITEM"]

# Each runs ACTION, with the item in the word that follows it.
ROUTES = [
    ("ACTION", '"$f"'),
    ("ACTION", "${f}"),
    ("ACTION", '"${f:?}"'),
    ("v=$f; w=$v; ACTION", '"$w"'),
    ('v=x; [ -z "$f" ] || v=$f; (ACTION) & wait', '"$v"'),
    ('[ -z "$last" ] || ACTION; last=$f', '"$last"'),
    ('for v in "$f"; do ACTION; done', '"$v"'),
    ('g() { ACTION; }; g x "$f"', '"$2"'),
    ('g() { shift; local v="${1:-}"; ACTION; }; g x "$f"', '"$v"'),
    ('g() { for v; do ACTION; done; }; g "$f"', '"$v"'),
    ('g() { ACTION; }; eval "g $f"', '"$1"'),
    ('g() { ACTION; }; . ./helpers; retry g "$f"', '"$1"'),
    ('g() { if [ $# = 2 ]; then g "$2"; else ACTION; fi; }; g x "$f"', '"$1"'),
    ('run() { "$@"; }; run ACTION', '"$f"'),
    ('run() { c=$1; shift; "$c" "$@"; }; run ACTION', '"$f"'),
    ("command ACTION", '"$f"'),
    ("$unset ACTION", '"$f"'),
    ("env A=1 timeout 60 ACTION", '"$f"'),
    ("eval 'ACTION'", '"$f"'),
    ('c="ACTION"; eval "$c"', "$f"),
    ('g() { ACTION; }; . ${unset-./helpers}; retry g "$f"', '"$1"'),
    (". ./helpers; retry ACTION", '"$f"'),
    (". ${unset-./helpers}; retry ACTION", '"$f"'),
]

# What can't be told from a removal: any launcher may run the `rm` among its arguments.
LAUNCHERS = ("$unset", "env", ". ${unset-./helpers}; retry")

FILES = {f"inbox/{number}.dwg": "" for number in range(1, COUNT + 1)}
FILES.update({"done/earlier": "", "step": HOLD, "note": "#!/bin/sh\n"})
FILES["helpers"] = 'retry() { "$@"; }\n'


def watch(shell, body):
    """Returns what was said in each round, and whether any file left the inbox."""
    script, answers = f'for f in inbox/*.dwg; do ./step "$f"; touch new; {body}; done\n', []
    with Job(shell, script, FILES) as job:
        for _ in job.each_held():
            answers += re.findall(r"^  loop at line 1, likely (.*)", job.look(), re.M)
        assert job.shell.wait(60) == 0, body
    return answers, not os.path.exists(f"{job.folder}/inbox/1.dwg")


def check(shell, action, way):
    route, item = way
    body = route.replace("ACTION", action.replace("ITEM", item))
    answers, has_removed = watch(shell, body)
    seems_to_remove = " rm " in action and route.startswith(LAUNCHERS)
    if has_removed or seems_to_remove:
        truth = [f"item: inbox/{n}.dwg ({COUNT - n} more after it)" for n in range(1, COUNT + 1)]
    else:
        truth = [f"item {n} of {COUNT}: inbox/{n}.dwg" for n in range(1, COUNT + 1)]
    if answers != truth:
        return f"{shell}: {body}: {answers}"


cases = list(itertools.product(SHELLS, ACTIONS, ROUTES))
problems = [problem for problem in for_each(check, cases) if problem]
assert not problems, "\n".join([f"{len(problems)} of {len(cases)} loops:", *problems])
