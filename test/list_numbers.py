#!/usr/bin/env python3
"""Runs each kind of list under real shells, with each thing that can change what it holds.

If the tool gives an item a number and a count, they have to be the shell's own. Where nothing is
in the way, it has to give them.
"""
import itertools
import os
import re
import sys

sys.dont_write_bytecode = True
from held_job import HOLD, Job, for_each

FILES = ["a.dwg", "b c.dwg", "D.DWG", ".e.dwg", "work/a.dwg", "work/f.dwg", "work/g.dwg"]
FILES += ["p/1/a.dwg", "p/1/b.dwg", "p/1-x/a.dwg", "p/2/a.dwg"]
TEXTS = {"names": "7\n8\n9\n", "lines": "7\nplot 8\n9,10\n", "globs": "7\n*.dwg\n"}
TEXTS["work/names"] = "7\n"
ARGUMENTS = ["7", "8 9", "10"]

NUMBERED = ['7 "8 9"', '"$@"', "*.dwg", "p/*/*.dwg", '"$d"/1/*.dwg', "$(seq -w 8 10)"]
NUMBERED += ["$(cat names)", "$(cat lines)", '$(cat "names")', "`cat 'names'`", '$(seq "2")']
BASH_NUMBERED = ["{7,8}", "plot{08..10}", "$(< names)", '$(<"names")', "{A..C}", "{e..a..2}"]
BASH_NUMBERED += ["{1..2}{a,b}", "{a,b}-{1..2}", "{x,y{1..2}}", "{-01..1}", "'{'{1..2}"]
BASH_NUMBERED += ["read -u 4 p", "read -u4 p", "read -rt9 -u4 p", "read -ru 4 -- p", "read p <&4"]
OTHERS = ["$@", '6 "$*"', '"$d"/*/*.dwg', '"$d"/{1,2}/*.dwg', "**/*.dwg", "$(cat globs)"]

SETTINGS = ["", 'set -- 6 "$@"', "shift", "IFS='\n'", "IFS=',\n'"]
BASH_SETTINGS = ["shopt -s globstar", "shopt -s dotglob", "shopt -s nocaseglob", "GLOBIGNORE=a*"]

# These leave the loop's shell where it is, and the others move it.
STAYING = ["STEP", "(cd work; STEP; true)"]
MOVING = ["cd work; STEP; cd ..", "away; STEP; cd ..", "(cd work; STEP; true) & wait"]


def watch(shell, setting, words, body):
    """Returns the number and the count that were given in each round, if any."""
    body = body.replace("STEP", '"$top/step" "$p"')
    loop = f"for p in {words}; do {body}; done"
    if words.startswith("read"):
        loop = f"while {words}; do {body}; done 4< names"
    script = f"d=p top=$PWD; away() {{ cd work; }}\n{setting}\n{loop}"

    files, places = {**dict.fromkeys(FILES, ""), **TEXTS, "step": HOLD}, []
    with Job(shell, script, files, [shell, "job.sh", *ARGUMENTS]) as job:
        for _ in job.each_held():
            found = re.search(r"^  loop at line \d+, likely item (\d+) of (\d+):", job.look(), re.M)
            places.append(found and (int(found[1]), int(found[2])))
    assert places, "the loop had no rounds"
    return places


def check(*case):
    _, setting, words, body = case
    places = watch(*case)
    needs_number = not setting and words not in OTHERS and body in STAYING
    for number, place in enumerate(places, 1):
        truth = (number, len(places))
        if place != truth and (place or needs_number):
            return f"{case}: item {truth} was given as {place}"


os.environ["LC_ALL"] = "C"

cases = []
for shell, settings, lists in [
    ("dash", SETTINGS, NUMBERED + OTHERS),
    ("bash", SETTINGS + BASH_SETTINGS, NUMBERED + BASH_NUMBERED + OTHERS),
]:
    cases += itertools.product([shell], settings, lists, STAYING[:1])
    cases += itertools.product([shell], [""], lists, STAYING[1:] + MOVING)
problems = [problem for problem in for_each(check, cases) if problem]
assert not problems, "\n".join([f"{len(problems)} of {len(cases)} loops:", *problems])
