#!/usr/bin/env python3
"""--until, while a trap runs under a real shell."""
import signal
import sys

sys.dont_write_bytecode = True
from held_job import SHELLS, Job, for_each

ENDED = ("The script has ended.\n", "")


def script_with(trap):
    return f"set -e\n{trap}\nrender a\nupload z\n"


def check_failure(shell, trap, is_killed):
    with Job(shell, script_with(trap)) as job:
        job.held()
        early = job.until(4).expect_silence()
        job.send(signal.SIGTERM) if is_killed else job.release("render a", fails=True)
        assert [*job.held()] == ["mailout log"]
        tools = [tool.expect_silence() for tool in [early, job.until(3), job.until(4)]]
        job.release("mailout log")
        assert [tool.expect(4) for tool in tools] == [ENDED] * 3


def check_good_run(shell):
    with Job(shell, script_with("trap 'mailout log' EXIT")) as job:
        job.held()
        upload, trap = job.until(4).expect_silence(), job.until(2)
        job.release("render a")
        upload.expect(0, "At line 4: upload z")
        trap.expect_silence()
        job.release("upload z")
        trap.expect(0, "At line 2: mailout log")
        late = job.until(4).expect_silence()
        job.release("mailout log")
        assert late.expect(4) == ENDED


def check_any_trap(shell, text):
    """Whatever the trap is doing, it's the end for lines that ran and for those that didn't."""
    script = f"set -e\ntrap ': > begun; {text}' EXIT\nstamp a\nrender a\nupload z\n"
    with Job(shell, script, {"bin/launch": "#!/bin/sh\nexec mailout $1\n"}) as job:
        job.release("stamp a")
        job.held()
        tools = [job.until(5).expect_silence()]
        job.release("render a", fails=True)
        job.await_file("begun")
        for tool in tools + [job.until(line) for line in [3, 4, 5]]:
            tool.expect_silence()


def check_signal(shell):
    with Job(shell, script_with("trap 'mailout log' USR1")) as job:
        job.held()
        tool = job.until(4).expect_silence()
        job.shell.send_signal(signal.SIGUSR1)
        job.release("render a")
        assert [*job.held()] == ["mailout log"]
        tool.expect_silence()
        job.release("mailout log")
        tool.expect(0, "At line 4: upload z")


def check_lookalike(shell):
    """The last `wait` could be the trap's, so even a good run gives 4."""
    with Job(shell, "trap wait EXIT\nstamp a\nrender a &\nwait\n") as job:
        job.held()
        tool = job.until(4).expect_silence()
        job.release("stamp a")
        assert [*job.held()] == ["render a"]
        tool.expect_silence()
        job.release("render a")
        assert tool.expect(4) == ENDED


FAILURES = [("trap 'mailout log' EXIT", False), ("trap 'mailout log; exit 1' TERM", True)]
for_each(check_failure, [(shell, *failure) for shell in SHELLS for failure in FAILURES])
for_each(check_good_run, [(shell,) for shell in SHELLS])
for_each(check_signal, [(shell,) for shell in SHELLS])
for_each(check_lookalike, [(shell,) for shell in SHELLS])
TRAPS = ["launch log", "mailout log | cat", "(mailout log; :)", "mailout log & wait"]
TRAPS += ["read -r _ < never", "until [ -e go ]; do :; done", "until [ -e go ]; do env true; done"]
for_each(check_any_trap, [(shell, text) for shell in SHELLS for text in TRAPS])
