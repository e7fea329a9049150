#!/usr/bin/env python3
"""Scripts that run themselves again, under real shells."""
import itertools
import sys
import time

sys.dont_write_bytecode = True
from held_job import SHELLS, Job, for_each, marks_of

LOGGED = """#!SHELL
if [ -z "$AGAIN" ]; then
  AGAIN=1 COMMAND
  exit
fi
render a
upload z
"""

IN_PARTS = """#!SHELL
if [ "$1" = one ]; then
  render a
  exit
fi
"$0" one
upload z
"""

TWICE = """#!SHELL
if [ "$1" ]; then
  render "$1"
  exit
fi
"$0" a &
stamp x
"$0" b
upload z
"""


def note_for(pid):
    return f"\nNote: the script is running itself again, as pid {pid}.\n"


def shell_of(job, command):
    pid = job.held()[command]
    return job.await_rest()[pid]


def expect_refusal(job, line, pid):
    output, errors = job.until(line).expect(2)
    assert output == "" and f"--until {line}" in errors and f"pid {pid}" in errors, errors


def check_logged(shell, command):
    with Job(shell, LOGGED.replace("COMMAND", command), command=["./job.sh"]) as job:
        inner = shell_of(job, "render a")
        report = job.look()
        assert note_for(inner) in report and marks_of(report)[6] == "", report
        expect_refusal(job, 7, inner)
        job.until(3).expect(0, note_for(inner))

        tool = job.until(7, inner).expect_silence()
        job.release("render a")
        assert "Note" not in tool.expect(0, "At line 7: upload z")[0]


def check_in_parts(shell):
    with Job(shell, IN_PARTS, command=["./job.sh"]) as job:
        inner = shell_of(job, "render a")
        assert note_for(inner) in job.look()
        expect_refusal(job, 3, inner)
        tool = job.until(7).expect_silence()
        job.release("render a")
        assert "Note" not in tool.expect(0, "At line 7: upload z")[0]

    script = IN_PARTS.replace('"$0" one', "./other.sh one")
    with Job(shell, script, {"other.sh": script}, ["./job.sh"]) as job:
        job.held()
        assert "Note" not in job.until(3).expect(0)[0]


def check_started(shell, first_line, command, is_copy):
    """However the inner shell is started, it's a copy just if it's new and on the same file."""
    script = LOGGED.replace("#!SHELL", first_line).replace("COMMAND", f"; export AGAIN; {command}")
    files = {"other.sh": script, "thread.py": THREAD, "plain.sh": ". ./job.sh"}
    with Job(shell, script, files, [shell, "./job.sh", "a"]) as job:
        inner = shell_of(job, "render a")
        report = job.look()
        assert note_for(inner) in report if is_copy else "itself again" not in report, report
        if is_copy:
            expect_refusal(job, 6, inner)
            job.until(3).expect(0, note_for(inner))

            # The copy could be a launcher at line 6, for all that dash's position shows.
            if (shell, command) == ("dash", '"$0" "$@"'):
                job.until(7).expect_silence()
            else:
                expect_refusal(job, 7, inner)


def check_oldest(shell):
    script = IN_PARTS.replace("render a", "render $2")
    script = script.replace('"$0" one', 'timeout 600 "$0" one a & read -r _ < next; "$0" one b')
    with Job(shell, script, command=["sh", "-c", "mkfifo next; exec ./job.sh"]) as job:
        first = shell_of(job, "render a")
        job.write("next", "\n")
        second = shell_of(job, "render b")
        assert note_for(first) in job.look()
        job.release("render a")
        job.held()
        assert note_for(second) in job.look()


def check_followed(shell):
    """--follow notes each copy once, when it's the oldest."""
    with Job(shell, TWICE, command=["./job.sh"]) as job:
        first = shell_of(job, "render a")
        tool = job.start_tool("--follow")
        printed = tool.read_to(note_for(first).strip())
        job.release("stamp x")
        second = shell_of(job, "render b")

        # The tool searches for copies twice a second.
        time.sleep(1)
        job.release("render a")
        printed += tool.read_to(note_for(second).strip())
        job.release("render b")
        printed += tool.read_to("At line 9: upload z")
        job.release("upload z")
        printed += tool.read_to("The script has ended.")
        assert printed.count("itself again") == 2 and tool.expect(0) == ("", ""), printed


def check_exec(shell, command):
    """The shell is replaced during the wait, and isn't past what its copy has to run."""
    script = f'#!SHELL\n[ "$1" ] || {{ stamp a; exec {command}; }}\nrender a\nupload z\n'
    with Job(shell, script, command=["./job.sh"]) as job:
        job.held()
        tool = job.until(4).expect_silence()
        job.release("stamp a")
        assert f"pid {shell_of(job, 'render a')}" in tool.expect(2)[1]


THREAD = """import subprocess, sys, threading
threading.Thread(target=subprocess.run, args=[sys.argv[1:]]).start()
"""
COPIES = ['"$0" "$@"', 'bash "$0"', 'dash -e "$PWD/job.sh" & wait', '(cd bin; sh ../job.sh; :)']
COPIES += ['x=$(timeout 600 nice "$0")', """sh -c '"$0"; :' "$0\"""", 'sh < "$0"']
COPIES += ['python3 thread.py sh "$0"']
COPIES += ["ln -s job.sh link; ./link", "ln job.sh link; ./link", 'echo a | xargs "$0"']
OTHERS = ["./other.sh", '(. "$0"; :)', "sh plain.sh", "./other.sh < job.sh"]
OTHERS += ["""sh -c '. ./job.sh; :' "$0\""""]
WAYS = [(way, True) for way in COPIES] + [(way, False) for way in OTHERS]

COMMANDS = ['"$0" "$@" 2>&1 | tee log', 'flock lock "$0" "$@"']
for_each(check_logged, itertools.product(SHELLS, COMMANDS))
for_each(check_in_parts, [(shell,) for shell in SHELLS])
for_each(check_oldest, [(shell,) for shell in SHELLS])
for_each(check_followed, [(shell,) for shell in SHELLS])
for_each(check_exec, itertools.product(SHELLS, ['"$0" again', 'flock lock "$0" again']))
cases = itertools.product(SHELLS, ["#!SHELL", "# There's no interpreter."], WAYS)
for_each(check_started, [(shell, first_line, *way) for shell, first_line, way in cases])
