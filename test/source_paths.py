#!/usr/bin/env python3
"""Draws ways to name a sourced file and to start the job, and asks real shells which file that is.

Every folder has a lib.sh, so a wrong path finds a wrong file. The tool has to show the shell's own
file, or else give a note. If each part is one that it should follow, it has to show the file. To
search further, give the first seed and the number of scripts.
"""
import os
import random
import re
import subprocess
import sys
from concurrent.futures import ThreadPoolExecutor

PROGRAM = os.environ["PROGRAM"]
TOP = os.path.realpath("top")
FOLDERS = ["", "/site", "/site/sub", "/other", "/other/sub", "/other/sub/sub", "/home", "/a b"]

# Those that are marked with a ? needn't be followed.
VALUES = ['"$(dirname "$0")"', "${0%/*}", '$(cd "$(dirname "$0")" && pwd)', "~", "$TOOLS", "sub"]
VALUES += ["$(cd link && pwd)/..", "$(dirname $(cd link && pwd -P))", "`cd sub && pwd`", "$PWD"]
VALUES += [".", "'TOP/a b'", "?$(echo sub)", "?${BASH_SOURCE%/*}", "?${UNSET:-sub}", "?$1"]
MOVES = ["cd sub", "cd link", "cd link; cd ..", "cd -P link; cd ..", "cd", "cd TOP/other", ":"]
MOVES += ["(cd sub)", "cd sub | :", "go() { cd TOP/other; }; go", ". TOP/move", ":", ":", ":"]
MOVES += ["?[ -d gone ] || cd sub", "?[ -d gone ] && cd sub", "?for i in 1 2; do cd sub; done"]
MOVES += ['?cd "$1"', "?eval $MOVE", "?$MOVE; : cd", "?. $(echo TOP/move)", "?cd sub; cd -"]
MOVES += ["?set -P; cd link; cd ..", "?export CDPATH=TOP/other; cd sub", "?pushd sub"]
CHANGES = [":"] * 12 + ["?D=sub", "?[ -d gone ] || D=sub", "?. TOP/set", "?. $(echo TOP/set)"]
CHANGES += ["?eval $SET", "?export $SET", "?for D in sub; do :; done", "?TOOLS=sub", "?HOME=TOP"]
CHANGES += ["?read D < TOP/name", "?g() { local D=sub; }; g", "?D=sub :", "?unset D", "?IFS=u"]
USES = ['. "$D/lib.sh"', '. "$D/lib.sh"', 'cd "$D"; . ./lib.sh', ". ./lib.sh", ". ../lib.sh"]
USES += [". lib.sh", 'PATH=$D:$PATH; . lib.sh', ". ~/lib.sh", '. "$TOOLS/lib.sh"', "?. $D/lib.sh"]
USES += ['load() { . "$D/lib.sh"; }; load', "?for i in 1 2; do . ./lib.sh; cd sub; done"]

# The folder that the job starts in, and the name that it's run by.
STARTS = [("/site", "./NAME"), ("", "site/NAME"), ("/other", "./NAME"), ("/site", "NAME")]
STARTS += [("/other", "../site/NAME"), ("/other", "TOP/site/NAME"), ("/site/link", "TOP/site/NAME")]
LAUNCHERS = ["shell", "shell", "?stale", "?bare"]


def write(path, text):
    with open(path, "w") as file:
        file.write(text.replace("TOP", TOP) + "\n")


def make_folders():
    for folder in FOLDERS:
        os.makedirs(TOP + folder)
        write(f"{TOP}{folder}/lib.sh", f"work() {{ TOP/hold 'TOP{folder}/lib.sh'; }}")
        os.symlink(f"{TOP}/other/sub", f"{TOP}{folder}/link")
    write(f"{TOP}/hold", '#!/bin/sh\necho "held $1"; read -r _')
    os.chmod(f"{TOP}/hold", 0o755)
    for name, text in [("move", "cd TOP/other"), ("set", "D=sub"), ("name", "sub")]:
        write(f"{TOP}/{name}", text)


def start(shell, folder, name, launcher):
    variables = {"PATH": f"/usr/bin:/bin:{TOP}/home", "HOME": f"{TOP}/home"}
    variables.update(TOOLS=f"{TOP}/other", MOVE=f"cd {TOP}/other", SET="D=sub")
    command = []
    if launcher == "shell":
        command = ["sh", "-c", '"$@"; :', "sh"]
        variables["PWD"] = folder
    elif launcher == "stale":
        variables["PWD"] = f"{TOP}/home"
    pipe = subprocess.PIPE
    options = dict(stdin=pipe, stdout=pipe, stderr=subprocess.STDOUT, text=True, env=variables)
    return subprocess.Popen([*command, shell, name, "sub"], cwd=folder, **options)


def check(seed, shell):
    """Returns whether the file was shown, or None if the script doesn't work."""
    rng = random.Random(seed)
    drawn = [rng.choice(parts) for parts in [MOVES, VALUES, CHANGES, MOVES, USES, MOVES, LAUNCHERS]]
    first, value, change, second, use, last, launcher = [part.lstrip("?") for part in drawn]
    lines = ["echo $$", first, f"D={value}", change, second, use, last, "work", "exit"]
    folder, name = rng.choice(STARTS)
    script = f"{shell}{seed}.sh"
    write(f"{TOP}/site/{script}", "\n".join(lines))

    # README.md gives this limit: with no PWD to go by, unseen text that takes the shell to a link
    # to the script makes it look just like a job that was started there.
    is_misled = launcher != "shell" and re.search(r"MOVE|echo TOP/move", "\n".join(lines))
    if not is_misled or folder == "/other":
        os.symlink(f"../site/{script}", f"{TOP}/other/{script}")
    name = name.replace("NAME", script).replace("TOP", TOP)

    with start(shell, TOP + folder, name, launcher) as job:
        pid, printed = job.stdout.readline().strip(), []
        while (line := job.stdout.readline()) and not line.startswith("held "):
            printed.append(line)
        if not line:
            return None
        output = subprocess.check_output([PROGRAM, pid, "-w", "0s"], text=True)

    truth = line[len("held ") :].strip().removeprefix(f"{TOP}/site/")
    shown = re.findall(r"^(.*lib\.sh):$", output, re.M)
    problem = f"{shell} {name} in {folder or '/'} by {launcher}: it sourced {truth}, in\n{output}"
    if shown:
        assert shown == [truth] and f"\nAt {truth}:1 (called from 8): " in output, problem
    else:
        is_sure = not printed and not any(part.startswith("?") for part in drawn)
        assert not is_sure and "sourced at line 6 wasn't read" in output, problem
    return bool(shown)


make_folders()
first_seed, count = map(int, sys.argv[1:] or [0, 1500])
seeds = [*range(first_seed, first_seed + count)]
with ThreadPoolExecutor(4) as pool:
    results = [*pool.map(check, seeds * 2, ["bash"] * count + ["dash"] * count)]
print(f"{results.count(True)} files were shown, and {results.count(False)} weren't")
assert results.count(True) >= count // 4
