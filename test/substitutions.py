#!/usr/bin/env python3
"""Process substitutions that are given to a program, under bash."""
import sys

sys.dont_write_bytecode = True
from held_job import Job, for_each, marks_of

SCRIPT = "stamp_all() {\n  stamp a\n  stamp b\n}\nCOMMAND\nupload z\n"


def check_shown(command):
    with Job("bash", SCRIPT.replace("COMMAND", command)) as job:
        job.held()
        report = job.look()
        assert "\nIn the background at line 2 (called from 5): stamp a\n" in report, report
        assert marks_of(report) == {1: "", 2: "&", 3: "+", 4: "", 5: "=>", 6: "+"}, report

        tool = job.until(3).expect_silence()
        job.release("stamp a")
        tool.expect(0, "\nIn the background at line 3 (called from 5): stamp b\n")


def answers(command, body):
    """What's said of the function's lines at each of its commands, and which are reached."""
    found = []
    with Job("bash", f"f() {{\n{body}\n}}\n{command}\nupload z\n") as job:
        for name in ["stamp a", "stamp b"]:
            job.held()
            report, tools = job.look(), [job.until(line) for line in [2, 3]]
            said = [line for line in report.split("\n") if name in line and "line" in line]
            marks = [marks_of(report)[line] for line in [2, 3]]

            # A tool that was slow to start may still be confirming its answer the first time.
            reached = [tool.has_answered() or tool.has_answered() for tool in tools]
            found.append((said, marks, reached))
            job.release(name)
    return found


def check_same(command, body, expected):
    found = answers(command, body)
    assert found == expected, f"{command}: expected\n{expected}\nbut got\n{found}"


def check_like_an_argument(body, plain, ways):
    expected = answers(plain, body)
    assert expected[0][2] == [True, False], expected
    for_each(check_same, [(command, body, expected) for command in ways], workers=6)


def check_outliving(command):
    with Job("bash", SCRIPT.replace("COMMAND", command)) as job:
        job.held()
        tool = job.until(3).expect_silence()
        job.release("render a")
        assert sorted(job.held()) == ["stamp a", "upload z"]
        tool.expect_silence()
        job.release_unseen("stamp a", tool)
        tool.expect(0, "\nIn the background at line 3 (called from 5): stamp b\n")


def check_own_children(text):
    """What a program starts is still no part of the script, however much it looks like it."""
    script = SCRIPT.replace("COMMAND", "./inner < <(stamp_all)")
    with Job("bash", script, {"inner": f"#!/bin/bash\n{text}\n:\n"}) as job:
        job.held()
        report = job.look()
        assert report.split("\n\n")[0].count("\n") == 2 and marks_of(report)[3] == "+", report
        job.until(3).expect_silence()


COMMANDS = ["sort < <(stamp_all)", "render a > >(stamp_all)"]
COMMANDS += ["render a | tee >(stamp_all) > all.pdf"]
for_each(check_shown, [(command,) for command in COMMANDS])

WAYS = ["render < <(f)", "render 3< <(f)", "render 2> >(f)", "render <(f) | cat"]
WAYS += ["render <(f) & wait"]
WAYS += ["timeout 600 render > >(f)", "x=$(render <(f))", "(render <(f))", "(render; :) < <(f)"]
WAYS += ["render < <(cat < <(f))"]
for body in ["stamp a\nstamp b", "stamp a\nstamp b; :"]:
    check_like_an_argument(body, "render <(f)", WAYS)
check_like_an_argument(body, "render <(cat never) <(f)", ["render < <(cat never) > >(f)"])
check_like_an_argument(body, "render | { dwg2pdf <(f); :; }", ["render | tee >(f) | cat"])

for_each(check_outliving, [(command,) for command in COMMANDS[1:]])
OWN = ["stamp b", "(stamp b; :)", "x=$(render)", "exec > >(render); read -r _ < never"]
for_each(check_own_children, [(text,) for text in OWN])
