# Reviews

## 2027-01-09, at db991b4
Four bugs. In each, `--until` exits with 0 before its line has run, so `&& print-plots` goes ahead.

Tried under bash 5.2 and dash 0.5.12: about 50 scripts with jobs, pipes, traps, wrappers, launchers,
`exec` and stops, with `--until` timed against the commands. These showed nothing wrong: outlining
650 of Debian's shell scripts, odd values for the options, 20,000 calls, and eight minutes of brief
commands (memory stayed at 3 MB). With 1,500 jobs at once, the answer came 1.6 s late. Loop items
and sourced paths were only tried lightly.

### Bugs
Each script is job.sh. The tool is started during its first command.

**1. A background job inside a pipeline or a subshell ends the wait too soon.** Both shells, every
time:

     1  plots() {
     2    sleep 3
     3    sleep 2
     4  }
     5  main() {
     6    plots &
     7    sleep 4
     8    wait
     9    sleep 1
    10  }
    11  main | tee log

`--until 3` should answer after 3 s and `--until 8` after 4 s, when those lines start (rule 14 in
NOTES.md). Both exit with 0 at once, with "In the background at line 2 …: sleep 3" and "At line 8 …:
the shell is waiting for its jobs". No shell is at line 8, but a plain run marks it `=>` too, beside
line 7. The job's own line is also answered early with `( … )` in place of the pipe.

It can skip far ahead in the foreground too. Here `--until 4` exits with 0 at once, with "At line 4
…: the shell is waiting to read or write", while line 3 has 4 s to go:

    1  main() {
    2    { n=$(sleep 3); echo "$n"; } &
    3    sleep 4
    4    while read -r p; do sleep 1; done < job.sh
    5  }
    6  main | tee log

**2. A shell that's stopped during a pipeline is put at a later line.** Under dash, and under bash
if it's all in a `main()`, every time:

    1  for p in 1 2 3; do
    2    sleep 1 | gzip > "$p.gz"
    3  done
    4  sleep 9

Run `--until 4`, and send `kill -STOP` to the shell alone during the first round. The tool should
keep waiting: "A stopped job is waited for", and two rounds are left. Once the pipeline has ended,
it exits with 0 and "At line 4: the shell is stopped". The wait also ends early if line 2 is
`( … )` or `pages=$(…)`.

A plain run is wrong too. Under dash it has `=>` on line 4, and no mark at all on line 2. Under bash,
with the two lines `sleep 1 | gzip > a.gz` and `sleep 9`, it says "Not found in the script" and marks
nothing. README.md says "Stopping changes no line, mark, item or exit code".

**3. Stopping the whole job among brief commands can end the wait.**

    1  for n in $(seq 1000000); do
    2    echo "plot$n.dwg" >> list
    3  done
    4  pdfmerge all.pdf
    5  while read -r f; do
    6    upload "$f"
    7  done < list

Run `--until 4`, and send SIGSTOP to the process group during the first loop. It should keep
waiting, as it does while the job runs (the ticket's case 5). It exits with 0 and "At line 5: the
shell is stopped". That happened in 20 of 30 tries under dash, and in 11 of 30 under bash with it
all in a `main()`. A loop that runs `name=$(basename …)` did the like in 7 of 30 under dash.

**4. A program that's only "Perhaps at" a later background line ends the wait.** Both shells, every
time. `plot` is a launcher on the PATH, whose text is `#!/bin/sh` and `exec timeout -v 9 sleep "$1"`:

    1  main() {
    2    plot "$1"
    3    sleep 2
    4    gzip -v all.pdf &
    5    wait
    6  }
    7  main 3

`--until 3` should answer after 3 s. NOTES.md says that for `--until`, a program that's only "Perhaps
at" a line "may be at any that the order and the read position allow", and line 2 is one. It exits
with 0 at once, with "Perhaps at line 4", "less likely at line 2 or 3" and "At line 5 …: the shell is
waiting for its jobs".

### Known gaps, for the owner to decide
README.md or NOTES.md allows each of these. All were seen under both shells, unless one is named.

- **A failed or killed job gives 0 if its trap takes a moment.** With `trap 'notify stopped; exit 1'
  TERM`, killing the job gives exit code 0 during `notify`, where the ticket's case 5 gives 4. So
  does a failure under `set -e` with an EXIT trap. The plots that were never made get printed.
- **The wait trusts a guess when the true line is "less likely".** Should it wait for those too? Each
  of these exits with 0 at once for a line between the two commands:
  - In a function, `for p in ground roof; do export_plot "$p"; done`, and later `export_plot ground`.
  - In a function, `render > "$log"`, and later `render > plots.log`, where that's the same file.
  - Under dash, `./plot.sh` (with `#!/usr/bin/env bash`), and later `bash "$f"`. So too `$R a`, and
    later `render "$x"`.
  - An `echo` that's blocked on a full pipe or a named one, and any later `read`.
- **A script that restarts itself counts as past all its lines.** `exec sh "$0" again` on line 2
  gives 0 for lines 3 and 4, which then run.
- **A detached job's lines count as past.** With `( ( a; b ) & )`, waiting for `b` gives 0 during `a`.
- **The wait is refused, with 2, though no text has changed.** A `chmod` of the script, or a hard link
  to it, gives "the script has been edited". Under bash, a script's `cp -a template/. .` got
  `lib/common.sh:2` refused, once the folder above had gained a file. The note then says that the
  sourced file "has changed since the script started".
- **A `trap … EXIT` line with a brief command is waited for until the script ends,** and gives 4.
