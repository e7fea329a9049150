"""A held job for a script from drawn_script.py. Its commands log the lines that they're on."""
import os
import signal

from drawn_script import needed_files
from held_job import Job, read, session_of

STEP = 'trap "exit 0" USR2\necho $$ $2 >> log\nread -r _ < never'


class DrawnJob(Job):
    """`files` has the lines of job.sh, and of any files that it sources."""

    def __init__(self, shell, files):
        texts = {path: "\n".join(lines + [""]) for path, lines in files.items()}
        super().__init__(shell, texts.pop("job.sh"), {**needed_files(STEP), **texts})

    def started(self):
        """The pid and the line of each command so far, in order."""
        return [tuple(map(int, entry.split())) for entry in read(f"{self.folder}/log").splitlines()]

    def lines_run(self):
        return [line for _, line in self.started()]

    def held_lines(self):
        """The line of each held command's pid, once the job is at rest."""
        parents = self.await_rest()
        held = {pid: line for pid, line in self.started() if pid in parents}
        assert held or not parents, "the script is stuck"
        return held

    def release_any(self, held, rng):
        os.kill(rng.choice(list(held)), signal.SIGUSR2)

    def is_all_in_sight(self):
        """False if a job has outlived its subshell, which may have ended or become a program."""
        parents = {pid: parent for pid, (_, parent, _) in session_of(self.pid).items()}
        if self.pid not in parents:
            return False

        # That's the script's name for a shell, and the line for a step or its `timeout`.
        last = {pid: read(f"/proc/{pid}/cmdline").split("\0")[-2] for pid in parents}
        others = [pid for pid in parents if pid != self.pid]
        return all(last.get(parents[pid]) in (last[self.pid], last[pid]) for pid in others)
