#!/usr/bin/env python3
"""Draws ways to name a sourced file and to start the job, and asks real shells which file that is.

Every folder has a lib.sh, so a wrong path finds a wrong file. The tool has to show the shell's own
file, or else give a note. If each part is one that it should follow, it has to show the file. To
search further, give the first seed and the number of scripts.
"""
import itertools
import random
import re
import subprocess
import sys

sys.dont_write_bytecode = True
from held_job import HOLD, SHELLS, Job, Link, for_each

FOLDERS = ["", "/site", "/site/sub", "/other", "/other/sub", "/other/sub/sub", "/home", "/a b"]

# Those that are marked with a ? needn't be followed.
VALUES = ['"$(dirname "$0")"', "${0%/*}", '$(cd "$(dirname "$0")" && pwd)', "~", "$TOOLS", "sub"]
VALUES += ["$(cd link && pwd)/..", "$(dirname $(cd link && pwd -P))", "`cd sub && pwd`", "$PWD"]
VALUES += [".", "'TOP/a b'", "?$(echo sub)", "?${BASH_SOURCE%/*}", "?${UNSET:-sub}", "?$1"]
MOVES = ["cd sub", "cd link", "cd link; cd ..", "cd -P link; cd ..", "cd", "cd TOP/other", ":"]
MOVES += ["(cd sub)", "cd sub | :", "go() { cd TOP/other; }; go", ". TOP/move", ":", ":", ":"]
MOVES += ["?[ -d gone ] || cd sub", "?[ -d gone ] && cd sub", "?for i in 1 2; do cd sub; done"]
MOVES += ['?cd "$1"', "?eval $MOVE", "?$MOVE; : cd", "?. $(echo TOP/move)", "?cd sub; cd -"]
MOVES += ["?set -P; cd link; cd ..", "?export CDPATH=TOP/other; cd sub", "?pushd sub"]
CHANGES = [":"] * 12 + ["?D=sub", "?[ -d gone ] || D=sub", "?. TOP/set", "?. $(echo TOP/set)"]
CHANGES += ["?eval $SET", "?export $SET", "?for D in sub; do :; done", "?TOOLS=sub", "?HOME=TOP"]
CHANGES += ["?read D < TOP/name", "?g() { local D=sub; }; g", "?D=sub :", "?unset D", "?IFS=u"]
USES = ['. "$D/lib.sh"', '. "$D/lib.sh"', 'cd "$D"; . ./lib.sh', ". ./lib.sh", ". ../lib.sh"]
USES += [". lib.sh", 'PATH=$D:$PATH; . lib.sh', ". ~/lib.sh", '. "$TOOLS/lib.sh"', "?. $D/lib.sh"]
USES += ['load() { . "$D/lib.sh"; }; load', "?for i in 1 2; do . ./lib.sh; cd sub; done"]

# The folder that the job starts in, and the name that it's run by.
STARTS = [("/site", "./run.sh"), ("", "site/run.sh"), ("/other", "./run.sh"), ("/site", "run.sh")]
STARTS += [("/other", "../site/run.sh"), ("/other", "TOP/site/run.sh")]
STARTS += [("/site/link", "TOP/site/run.sh")]
LAUNCHERS = ["shell", "shell", "?stale", "?bare"]

FILES = {"hold": HOLD, "move": "cd TOP/other\n", "set": "D=sub\n", "name": "sub\n"}
for folder in FOLDERS:
    FILES[f".{folder}/lib.sh"] = f"work() {{ TOP/hold 'TOP{folder}/lib.sh'; }}\n"
    FILES[f".{folder}/link"] = Link("TOP/other/sub")


def start(shell, script, folder, name, launcher, has_link):
    files = {**FILES, "site/run.sh": script}
    if has_link:
        files["other/run.sh"] = Link("../site/run.sh")

    variables = {"PATH": "/usr/bin:/bin:TOP/home", "HOME": "TOP/home"}
    variables.update(TOOLS="TOP/other", MOVE="cd TOP/other", SET="D=sub")
    command = [shell, name, "sub"]
    if launcher == "shell":
        command = ["sh", "-c", '"$@"; :', "sh", *command]
        variables["PWD"] = f"TOP{folder}"
    elif launcher == "stale":
        variables["PWD"] = "TOP/home"
    options = dict(stdout=subprocess.PIPE, stderr=subprocess.STDOUT)
    return Job(shell, script, files, command, f"TOP{folder}", variables, **options)


def check(seed, shell):
    """Returns whether the file was shown, or None if the script doesn't work."""
    rng = random.Random(seed)
    drawn = [rng.choice(parts) for parts in [MOVES, VALUES, CHANGES, MOVES, USES, MOVES, LAUNCHERS]]
    first, value, change, second, use, last, launcher = [part.lstrip("?") for part in drawn]
    lines = ["echo $$", first, f"D={value}", change, second, use, last, "work", "exit"]
    folder, name = rng.choice(STARTS)
    script = "\n".join(lines + [""])

    # README.md gives this limit: with no PWD to go by, unseen text that takes the shell to a link
    # to the script makes it look just like a job that was started there.
    is_misled = launcher != "shell" and re.search(r"MOVE|echo TOP/move", script)
    has_link = not is_misled or folder == "/other"

    with start(shell, script, folder, name, launcher, has_link) as job:
        held = job.held()
        if not held:
            return None
        pid, *printed = job.shell.stdout.read1().decode().splitlines()
        output = job.report(pid=pid)

    [command] = held
    truth = command.partition("/hold ")[2].removeprefix(f"{job.folder}/site/")
    shown = re.findall(r"^(.*lib\.sh):$", output, re.M)
    problem = f"{shell} {name} in {folder or '/'} by {launcher}: it sourced {truth}, in\n{output}"
    if shown:
        assert shown == [truth] and f"\nAt {truth}:1 (called from 8): " in output, problem
    else:
        is_sure = not printed and not any(part.startswith("?") for part in drawn)
        assert not is_sure and "sourced at line 6 wasn't read" in output, problem
    return bool(shown)


first_seed, count = map(int, sys.argv[1:] or [0, 1500])
results = for_each(check, itertools.product(range(first_seed, first_seed + count), SHELLS))
print(f"{results.count(True)} files were shown, and {results.count(False)} weren't")
assert results.count(True) >= count // 4
