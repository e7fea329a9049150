"""Runs a script under a real shell, where each of its programs is held until it's released."""
import contextlib
import os
import re
import select
import signal
import subprocess
import tempfile
import time
from concurrent.futures import ProcessPoolExecutor

PROGRAM = os.environ["PROGRAM"]
SHELLS = ["bash", "dash"]

# Each job has these on its PATH. Any other file whose text is HOLD is held too.
NAMES = ["dwg2pdf", "mailout", "pdfmerge", "render", "stamp", "upload"]

# It waits to open the pipe, so its own descriptors stay as the script gave them.
HOLD = '#!/bin/sh\ntrap "exit 0" USR2\ntrap "exit 1" ALRM\nread -r _ < "TOP/never"\n'


class Link(str):
    """Stands for a symbolic link to that path, in place of a file's text."""


def for_each(check, cases, workers=4):
    """Returns what `check` returns for each case. A case is a tuple of its arguments."""
    with ProcessPoolExecutor(workers) as pool:
        return list(pool.map(check, *zip(*cases)))


def read(path):
    try:
        with open(path, errors="replace") as file:
            return file.read()
    except OSError:
        return ""  # The process has ended.


def write(path, text):
    """Writes a file that can be run."""
    os.makedirs(os.path.dirname(path) or ".", exist_ok=True)
    with open(path, "w") as file:
        file.write(text)
    os.chmod(path, 0o755)


def session_of(leader):
    """Each living process's state and parent, and how often it has been switched out."""
    found = {}
    for pid in map(int, filter(str.isdigit, os.listdir("/proc"))):
        try:
            if os.getsid(pid) != leader:
                continue
        except ProcessLookupError:
            continue

        fields = read(f"/proc/{pid}/stat").rpartition(")")[2].split()
        if fields and fields[0] != "Z":
            switches = re.findall(r"ctxt_switches:.*", read(f"/proc/{pid}/status"))
            found[pid] = (fields[0], int(fields[1]), switches)
    return found


def marks_of(report):
    found = re.findall(r"^([ ?+~&=>-]{2}) +(\d+)  ", report, re.M)
    return {int(line): mark.strip() for mark, line in found}


def tidied(report):
    """Takes out each held program's interpreter and folder, and each process's brackets."""
    return re.sub(r"/bin/sh \S*/bin/| \(pid \d+, [^)]*\)", "", report)


class Job:
    """A script that's running as job.sh, in a folder and a session of its own.

    `files` are written beside it, and can all be run. `options` are for `subprocess.Popen`. In the
    files, the command, `cwd` and `env`, SHELL is the shell's path and TOP is the job's folder.
    """

    def __init__(self, shell, script, files={}, command=None, cwd="TOP", env=None, **options):
        self.name = f"under {shell}:\n{script}\n"
        self.folder = os.path.realpath(tempfile.mkdtemp(dir="."))
        self.tools = []

        def filled(text):
            return re.sub(r"\bTOP\b", self.folder, text.replace("SHELL", f"/bin/{shell}"))

        os.mkfifo(f"{self.folder}/never")
        programs = {f"bin/{name}": HOLD for name in NAMES}
        files = {**programs, "job.sh": script, "list": "1\n", **files}
        self.held_names = NAMES + [os.path.basename(path) for path in files if files[path] == HOLD]
        for path, text in files.items():
            if isinstance(text, Link):
                os.symlink(filled(text), f"{self.folder}/{path}")
            else:
                self.write(path, filled(text))

        env = env or {**os.environ, "PATH": f"TOP/bin:{os.environ['PATH']}"}
        null = subprocess.DEVNULL
        self.shell = subprocess.Popen(
            [*map(filled, command or [shell, "job.sh"])],
            cwd=filled(cwd),
            env={name: filled(value) for name, value in env.items()},
            start_new_session=True,
            **{"stdin": null, "stdout": null, "stderr": null, **options},
        )
        self.pid = self.shell.pid

    def __enter__(self):
        return self

    def __exit__(self, _, failure, __):
        if failure:
            print(self.name)
        while left := session_of(self.pid):
            for pid in left:
                with contextlib.suppress(ProcessLookupError):
                    os.kill(pid, signal.SIGKILL)
        for process in [self.shell, *self.tools]:
            with process:
                process.kill()

    def write(self, path, text):
        write(f"{self.folder}/{path}", text)

    def await_file(self, path):
        deadline = time.monotonic() + 60
        while not os.path.exists(f"{self.folder}/{path}"):
            assert time.monotonic() < deadline, f"there's still no {path}"
            time.sleep(0.01)

    def await_rest(self, stopped=()):
        """Returns each process's parent, once those in `stopped` are, and the others are asleep."""
        deadline, scans = time.monotonic() + 60, []
        while time.monotonic() < deadline:
            # Two scans can both miss a brief child, and read its parent before that wakes.
            now = session_of(self.pid)
            scans = scans[-3:] + [now]
            is_still = all(now[pid][0] == ("T" if pid in stopped else "S") for pid in now)
            if is_still and scans == [now] * 4:
                return {pid: parent for pid, (_, parent, _) in now.items()}
            time.sleep(0.001)
        raise TimeoutError(scans)

    def processes(self):
        """Each process's command, without a held program's interpreter and folder."""
        commands = {pid: read(f"/proc/{pid}/cmdline") for pid in sorted(session_of(self.pid))}
        return {pid: tidied(text.replace("\0", " ").strip()) for pid, text in commands.items()}

    def held(self):
        """The pid of each command that's held, once the job is at rest."""
        self.await_rest()

        def is_held(command):
            program = command.removeprefix("/bin/sh ").partition(" ")[0]
            return os.path.basename(program) in self.held_names

        return {command: pid for pid, command in self.processes().items() if is_held(command)}

    def release(self, command, fails=False):
        os.kill(self.held()[command], signal.SIGALRM if fails else signal.SIGUSR2)

    def release_unseen(self, command, tool):
        """Gets to the next rest between two of the tool's looks.

        A job whose parent isn't a shell is lost if it turns into its last command during a look.
        README.md gives that limit.
        """
        with tool.between_looks():
            self.release(command)
            self.await_rest()

    def each_held(self):
        """For a script that runs one command at a time. Gives each pid, and then releases it."""
        while held := self.held():
            [pid] = held.values()
            yield pid
            os.kill(pid, signal.SIGUSR2)

    def send(self, number):
        """Signals the whole job."""
        os.killpg(self.pid, number)

    def report(self, *options, pid=None):
        """What a plain run prints at once."""
        command = [PROGRAM, str(pid or self.pid), "--watch", "0s", *options]
        return subprocess.check_output(command, text=True, timeout=60)

    def look(self, *options):
        return tidied(self.report(*options))

    def start_tool(self, *options, pid=None, output=subprocess.PIPE):
        command = [PROGRAM, str(pid or self.pid), *options]
        self.tools.append(Tool(command, stdout=output, stderr=subprocess.PIPE, text=True))
        return self.tools[-1]

    def until(self, line, pid=None):
        return self.start_tool("--until", str(line), pid=pid)


class Tool(subprocess.Popen):
    def sleep_count(self):
        with contextlib.suppress(OSError):
            tasks = os.listdir(f"/proc/{self.pid}/task")
            text = "".join(read(f"/proc/{self.pid}/task/{task}/status") for task in tasks)
            return sum(map(int, re.findall(r"^voluntary\S*\s*(\d+)", text, re.M)))
        return 0

    def has_answered(self):
        """Lets the tool take some looks, however slow the machine is."""
        enough = self.sleep_count() + 8
        for _ in range(150):
            with contextlib.suppress(subprocess.TimeoutExpired):
                self.wait(0.4)
                return True
            if self.sleep_count() >= enough:
                return False
        raise TimeoutError("the tool isn't looking")

    def has_state(self, state):
        tasks = os.listdir(f"/proc/{self.pid}/task")
        return all(f") {state} " in read(f"/proc/{self.pid}/task/{task}/stat") for task in tasks)

    @contextlib.contextmanager
    def between_looks(self):
        """Keeps the tool stopped, where it was asleep and has read nothing since."""
        deadline = time.monotonic() + 60
        while True:
            assert time.monotonic() < deadline, "the tool never rests"
            reads = read(f"/proc/{self.pid}/io")
            if self.has_state("S"):
                self.send_signal(signal.SIGSTOP)
                os.waitid(os.P_PID, self.pid, os.WSTOPPED | os.WEXITED | os.WNOWAIT)
                if read(f"/proc/{self.pid}/io") == reads:
                    break
                self.send_signal(signal.SIGCONT)
            time.sleep(0.001)
        yield
        self.send_signal(signal.SIGCONT)

    def expect_silence(self):
        assert not self.has_answered(), f"{self.args[2:]} answered too soon: {self.communicate()}"
        return self

    def read_to(self, text):
        """Returns what it prints, as far as the end of the next line that has the text."""
        printed = b""
        while not (printed.endswith(b"\n") and text in tidied(printed.decode())):
            is_ready = select.select([self.stdout], [], [], 30)[0]
            byte = is_ready and os.read(self.stdout.fileno(), 1)
            assert byte, f"expected '{text}' after\n{printed.decode()}"
            printed += byte
        return tidied(printed.decode())

    def expect(self, code, text=""):
        """Returns what it printed, and its errors."""
        output, errors = self.communicate(timeout=30)
        output = output or ""
        message = f"{self.args[2:]} exited with {self.returncode} after\n{output}{errors}"
        assert self.returncode == code and text in tidied(output), message
        return tidied(output), errors
