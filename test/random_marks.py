#!/usr/bin/env python3
"""Holds random scripts at each command under real shells, and checks the whole listing's marks.

The commands that are held have to be marked as running, and all that run later as remaining. Each
seed also gives a script that has some of its text in sourced files. To search further, give the
first seed and the number of scripts.
"""
import contextlib
import itertools
import os
import random
import re
import signal
import subprocess
import sys
import time
from concurrent.futures import ProcessPoolExecutor

sys.dont_write_bytecode = True
from drawn_script import draw_files, draw_script, write_files

PROGRAM = os.environ["PROGRAM"]
MAX_LOOKS = 40


def read(path):
    try:
        with open(path, errors="replace") as file:
            return file.read()
    except OSError:
        return ""  # The process has ended.


def session_of(leader):
    """Each living process's state and parent, and how often it has been switched out."""
    found = {}
    for pid in filter(str.isdigit, os.listdir("/proc")):
        fields = read(f"/proc/{pid}/stat").rpartition(")")[2].split()
        if fields and int(fields[3]) == leader and fields[0] != "Z":
            switches = re.findall(r"ctxt_switches:.*", read(f"/proc/{pid}/status"))
            found[int(pid)] = (fields[0], int(fields[1]), switches)
    return found


def await_rest(leader):
    """Returns each process's parent, once all of them are asleep."""
    deadline, scans = time.monotonic() + 60, []
    while time.monotonic() < deadline:
        # Two scans can both miss a brief child, and read its parent before that wakes.
        now = session_of(leader)
        scans = scans[-3:] + [now]
        if scans == [now] * 4 and all(state == "S" for state, _, _ in now.values()):
            return {pid: parent for pid, (_, parent, _) in now.items()}
        time.sleep(0.001)
    raise TimeoutError(scans)


def end_session(leader):
    while left := session_of(leader):
        for pid in left:
            with contextlib.suppress(ProcessLookupError):
                os.kill(pid, signal.SIGKILL)


def is_all_in_sight(leader, parents):
    """False if a job has outlived its subshell, which may have ended or become a program."""
    if leader not in parents:
        return False

    # That's the script's name for a shell, and the line for a step or its `timeout`.
    last = {pid: read(f"/proc/{pid}/cmdline").split("\0")[-2] for pid in parents}
    others = [pid for pid in parents if pid != leader]
    return all(last.get(parents[pid]) in (last[leader], last[pid]) for pid in others)


def look(leader):
    output = subprocess.check_output([PROGRAM, str(leader), "-w", "0s"], text=True)
    marks = {}
    for section in output.split("\n\n")[1:-1]:
        heading = re.match(r"(\S+):\n", section)
        for mark, line in re.findall(r"^([ ?+~&=>-]{2}) +(\d+)  ", section, re.M):
            marks[heading and heading[1], int(line)] = mark.strip()
    return marks, re.sub("#+", "#", output)


def run(leader, log, rng):
    """Lets one held command end at a time. Returns the lines that ran, and the looks on the way."""
    looks = []
    while parents := await_rest(leader):
        started = [tuple(map(int, entry.split())) for entry in read(log).splitlines()]
        held = {pid: line for pid, line in started if pid in parents}
        assert held, "the script is stuck"

        if len(looks) < MAX_LOOKS and is_all_in_sight(leader, parents):
            looks.append((set(held.values()), len(started), *look(leader)))
        os.kill(rng.choice(list(held)), signal.SIGUSR2)
    return [int(entry.split()[1]) for entry in read(log).splitlines()], looks


def watch(case):
    """Returns how many marks it checked."""
    seed, shell, is_split = case
    name = f"{shell}{seed}{'s' * is_split}"
    script = f"{name}.sh"
    files, homes = draw_files(seed, script) if is_split else ({script: draw_script(seed)}, None)
    for path, lines in files.items():
        with open(path, "w") as file:
            file.write("\n".join(lines + [""]))

    def place(line):
        return homes[line - 1] if is_split and homes[line - 1] != script else None, line

    null, variables = subprocess.DEVNULL, {**os.environ, "LOG": f"{name}.log"}
    options = dict(stdin=null, stdout=null, stderr=null, env=variables, start_new_session=True)
    with subprocess.Popen([shell, script], **options) as job:
        try:
            ran, looks = run(job.pid, f"{name}.log", random.Random(seed))
        finally:
            end_session(job.pid)

    checked = 0
    for running, count, marks, output in looks:
        for line in running:
            mark = marks.get(place(line))
            assert mark in ("=>", "=?", "&"), f"{name}: line {line} was running in\n{output}"

        later = set(ran[count:])
        for line in later:
            mark = marks.get(place(line), "")
            assert mark not in ("", "?"), f"{name}: line {line} ran after\n{output}"
        assert not (is_split and "Note:" in output), output
        checked += len(running) + len(later)
    return checked


if __name__ == "__main__":
    os.mkfifo("never")
    write_files('trap "exit 0" USR2\necho $$ $2 >> "$LOG"\nread -r _ < never')

    first_seed, count = map(int, sys.argv[1:] or [0, 40])
    seeds = range(first_seed, first_seed + count)
    cases = itertools.product(seeds, ["bash", "dash"], [False, True])
    with ProcessPoolExecutor(4) as pool:
        total = sum(pool.map(watch, cases))
    print(f"checked {total} marks")
    assert total >= 40 * count
