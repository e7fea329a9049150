#!/usr/bin/env python3
"""Stops each set of a job's processes, wherever its shell is waiting, under real shells.

The report has to be the one from before, except that it says which of them are stopped. They have
to stay stopped, and once they've been continued the report has to be as it was.
"""
import itertools
import os
import re
import signal
import subprocess
import time
from concurrent.futures import ThreadPoolExecutor

PROGRAM = os.environ["PROGRAM"]

# The script has every kind of step on either side, so that a wrong guess shows.
OTHERS = "echo\nwait\nread -r _ < /dev/null\nenv true\n"
WAITS = ["sleep 600", "sleep 600 | cat", "x=$(sleep 600; :)", "(sleep 600; :)", "read -r _"]
WAITS += ["read -r _ < never", "echo > never", "cat | { read -r _; }", "sleep 600 &\nwait"]
WAITS += ["sleep 600 &\nread -r _", "sleep 600 &\nsleep 700", "(\nsleep 600 &\nwait\n)"]


def read(path):
    with open(path) as file:
        return file.read()


def state_of(pid):
    return read(f"/proc/{pid}/stat").rpartition(")")[2].split()[0]


def family(pid):
    children = map(int, read(f"/proc/{pid}/task/{pid}/children").split())
    return [pid] + [member for child in children for member in family(child)]


def await_rest(leader, stopped):
    """Returns the job's processes, once those in `stopped` are, and the others are asleep."""
    deadline, scans = time.monotonic() + 60, []
    while time.monotonic() < deadline:
        now = {pid: state_of(pid) for pid in family(leader)}
        scans = scans[-3:] + [now]
        if scans == [{pid: "T" if pid in stopped else "S" for pid in now}] * 4:
            return [*now]
        time.sleep(0.002)
    raise TimeoutError(scans)


def look(leader):
    output = subprocess.check_output([PROGRAM, str(leader), "-w", "0s"], text=True)
    return re.sub(r"(\(pid \d+), \w+", r"\1", output)


def with_stops(report, stopped):
    for pid in stopped:
        report = report.replace(f"waiting to read or write (pid {pid})", f"stopped (pid {pid})")
        report = report.replace(f"(pid {pid})", f"(pid {pid}, stopped)")
    return report


def check(at, case):
    shell, commands = case
    os.mkfifo(f"never{at}")
    commands = commands.replace("never", f"never{at}")
    with open(f"{at}.sh", "w") as script:
        script.write(f"{OTHERS}echo ready\n{commands}\n{OTHERS}")

    pipe = subprocess.PIPE
    options = dict(stdin=pipe, stdout=pipe, start_new_session=True)
    with subprocess.Popen([shell, f"{at}.sh"], **options) as job:
        try:
            while job.stdout.readline() != b"ready\n":
                pass
            pids = await_rest(job.pid, [])
            before = look(job.pid)
            for choices in itertools.product([True, False], repeat=len(pids)):
                stopped = [*itertools.compress(pids, choices)]
                for pid in pids:
                    os.kill(pid, signal.SIGSTOP if pid in stopped else signal.SIGCONT)
                await_rest(job.pid, stopped)
                report, expected = look(job.pid), with_stops(before, stopped)
                assert report == expected, f"{case}: expected\n{expected}but got\n{report}"
                assert all(state_of(pid) == "T" for pid in stopped), case
        finally:
            os.killpg(job.pid, signal.SIGKILL)


cases = list(itertools.product(["bash", "dash"], WAITS))
with ThreadPoolExecutor(4) as pool:
    list(pool.map(check, itertools.count(), cases))
