#!/usr/bin/env python3
"""Whatever a real shell makes of a path with globs and variables in it, its line is recognized."""
import itertools
import sys

sys.dont_write_bytecode = True
from held_job import SHELLS, Job, for_each

FOLDERS = ["*", "[a]", "a", "$any", '"$folder"?', "none*"]
JOINTS = ["/", "//", "///", '"//"', "/./", "/$slash"]
ENDS = ["", "*", "b//1.dwg", '"$name"//*', "*// none*//"]
WORDS = ["".join(parts) for parts in itertools.product(FOLDERS, JOINTS, ENDS)]
WORDS += ['*/"$empty"/b', "*/$empty/", 'a/"$empty"/*//', "{a,*}//", "~/../*//"]


def check(shell, words):
    lines = ["any='*' folder= empty= slash=/ name=b"]
    lines += [f"render {at} {word}" for at, word in enumerate(words, 2)]
    with Job(shell, "\n".join(lines), {"a/b/1.dwg": ""}) as job:
        for line in range(2, len(lines) + 1):
            [command] = job.held()
            report = job.look("--context", "0")
            assert f"\nAt line {line}: render {line} " in report, report
            job.release(command)


for_each(check, itertools.product(SHELLS, [WORDS[0::2], WORDS[1::2]]))
