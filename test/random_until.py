#!/usr/bin/env python3
"""Waits for lines of random scripts under real shells, which are held at each command.

An answer has to come while its line is running, or once it has run for the last time. To search
further, give the first seed and the number of scripts.
"""
import itertools
import os
import random
import re
import signal
import subprocess
import sys
import time
from concurrent.futures import ProcessPoolExecutor

sys.dont_write_bytecode = True
from drawn_script import draw_script, write_files
from random_marks import PROGRAM, await_rest, end_session, is_all_in_sight, read

MAX_HOLDS = 12
WAITERS = 6


def wait_for(leader, log, lines, rng):
    """Returns each answer with what was running then, and how many commands had started."""
    answers, waiters = [], {}
    try:
        for _ in range(MAX_HOLDS):
            parents = await_rest(leader)
            if not is_all_in_sight(leader, parents):
                break
            started = [tuple(map(int, entry.split())) for entry in read(log).splitlines()]
            held = {pid: line for pid, line in started if pid in parents}
            while lines and len(waiters) < WAITERS:
                command = [PROGRAM, str(leader), "--until", str(line := lines.pop())]
                output = open(f"{log}.{line}", "w")
                with output:
                    waiters[line] = subprocess.Popen(command, stdout=output, stderr=output)

            time.sleep(0.3)
            for line, tool in list(waiters.items()):
                if tool.poll() is not None:
                    answers.append((line, tool.returncode, set(held.values()), len(started)))
                    del waiters[line]
            os.kill(rng.choice(list(held)), signal.SIGUSR2)
    finally:
        for tool in waiters.values():
            tool.kill()
            tool.wait()
    return answers


def finish(leader, log, rng):
    """Returns the line of every command that the script has run."""
    while parents := await_rest(leader):
        pids = [int(entry.split()[0]) for entry in read(log).splitlines()]
        os.kill(rng.choice([pid for pid in pids if pid in parents]), signal.SIGUSR2)
    return [int(entry.split()[1]) for entry in read(log).splitlines()]


def check(case):
    """Returns how many answers it checked."""
    seed, shell = case
    name, rng, script = f"{shell}{seed}", random.Random(seed), draw_script(seed)
    with open(f"{name}.sh", "w") as file:
        file.write("\n".join(script + [""]))
    lines = [at + 1 for at, text in enumerate(script) if "./step" in text]
    rng.shuffle(lines)

    log, null = f"{name}.log", subprocess.DEVNULL
    options = dict(stdin=null, stdout=null, stderr=null, start_new_session=True)
    with subprocess.Popen([shell, f"{name}.sh"], env={**os.environ, "LOG": log}, **options) as job:
        try:
            answers = wait_for(job.pid, log, lines, rng)
            ran = finish(job.pid, log, rng)
        finally:
            end_session(job.pid)

    for line, code, running, count in answers:
        output = f"{name}: --until {line} exited with {code} after\n" + read(f"{log}.{line}")
        if code == 2:
            assert line not in ran, output
        else:
            # A slow tool may have seen the line running during an earlier hold.
            was_seen = line in running or line in ran[:count] and is_marked_running(line, output)
            assert code == 0 and (was_seen or line not in ran[count:]), output
    return sum(code == 0 for _, code, _, _ in answers)


def is_marked_running(line, output):
    return re.search(rf"^(=>|=\?| &) +{line}  ", output, re.M) is not None


if __name__ == "__main__":
    os.mkfifo("never")
    write_files('trap "exit 0" USR2\necho $$ $2 >> "$LOG"\nread -r _ < never')

    first_seed, count = map(int, sys.argv[1:] or [0, 16])
    cases = itertools.product(range(first_seed, first_seed + count), ["bash", "dash"])
    with ProcessPoolExecutor(4) as pool:
        total = sum(pool.map(check, cases))
    print(f"checked {total} answers")
    assert total >= count
