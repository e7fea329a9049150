# Reviews

## 2027-01-09, at db991b4
Four bugs. In each, `--until` exits with 0 before its line has run, so `&& print-plots` goes ahead.

Tried under bash 5.2 and dash 0.5.12: about 50 scripts with jobs, pipes, traps, wrappers, launchers,
`exec` and stops, with `--until` timed against the commands. These showed nothing wrong: outlining
650 of Debian's shell scripts, odd values for the options, 20,000 calls, and eight minutes of brief
commands (memory stayed at 3 MB). With 1,500 jobs at once, the answer came 1.6 s late. Loop items
and sourced paths were only tried lightly.

### Bugs
Each script is job.sh. The tool is started during its first command.

**1. A background job inside a pipeline or a subshell ends the wait too soon.** Both shells, every
time:

     1  plots() {
     2    sleep 3
     3    sleep 2
     4  }
     5  main() {
     6    plots &
     7    sleep 4
     8    wait
     9    sleep 1
    10  }
    11  main | tee log

`--until 3` should answer after 3 s and `--until 8` after 4 s, when those lines start (rule 14 in
NOTES.md). Both exit with 0 at once, with "In the background at line 2 …: sleep 3" and "At line 8 …:
the shell is waiting for its jobs". No shell is at line 8, but a plain run marks it `=>` too, beside
line 7. The job's own line is also answered early with `( … )` in place of the pipe.

It can skip far ahead in the foreground too. Here `--until 4` exits with 0 at once, with "At line 4
…: the shell is waiting to read or write", while line 3 has 4 s to go:

    1  main() {
    2    { n=$(sleep 3); echo "$n"; } &
    3    sleep 4
    4    while read -r p; do sleep 1; done < job.sh
    5  }
    6  main | tee log

**2. A shell that's stopped during a pipeline is put at a later line.** Under dash, and under bash
if it's all in a `main()`, every time:

    1  for p in 1 2 3; do
    2    sleep 1 | gzip > "$p.gz"
    3  done
    4  sleep 9

Run `--until 4`, and send `kill -STOP` to the shell alone during the first round. The tool should
keep waiting: "A stopped job is waited for", and two rounds are left. Once the pipeline has ended,
it exits with 0 and "At line 4: the shell is stopped". The wait also ends early if line 2 is
`( … )` or `pages=$(…)`.

A plain run is wrong too. Under dash it has `=>` on line 4, and no mark at all on line 2. Under bash,
with the two lines `sleep 1 | gzip > a.gz` and `sleep 9`, it says "Not found in the script" and marks
nothing. README.md says "Stopping changes no line, mark, item or exit code".

**3. Stopping the whole job among brief commands can end the wait.**

    1  for n in $(seq 1000000); do
    2    echo "plot$n.dwg" >> list
    3  done
    4  pdfmerge all.pdf
    5  while read -r f; do
    6    upload "$f"
    7  done < list

Run `--until 4`, and send SIGSTOP to the process group during the first loop. It should keep
waiting, as it does while the job runs (the ticket's case 5). It exits with 0 and "At line 5: the
shell is stopped". That happened in 20 of 30 tries under dash, and in 11 of 30 under bash with it
all in a `main()`. A loop that runs `name=$(basename …)` did the like in 7 of 30 under dash.

**4. A program that's only "Perhaps at" a later background line ends the wait.** Both shells, every
time. `plot` is a launcher on the PATH, whose text is `#!/bin/sh` and `exec timeout -v 9 sleep "$1"`:

    1  main() {
    2    plot "$1"
    3    sleep 2
    4    gzip -v all.pdf &
    5    wait
    6  }
    7  main 3

`--until 3` should answer after 3 s. NOTES.md says that for `--until`, a program that's only "Perhaps
at" a line "may be at any that the order and the read position allow", and line 2 is one. It exits
with 0 at once, with "Perhaps at line 4", "less likely at line 2 or 3" and "At line 5 …: the shell is
waiting for its jobs".

### Known gaps, for the owner to decide
README.md or NOTES.md allows each of these. All were seen under both shells, unless one is named.

- **A failed or killed job gives 0 if its trap takes a moment.** With `trap 'notify stopped; exit 1'
  TERM`, killing the job gives exit code 0 during `notify`, where the ticket's case 5 gives 4. So
  does a failure under `set -e` with an EXIT trap. The plots that were never made get printed.
- **The wait trusts a guess when the true line is "less likely".** Should it wait for those too? Each
  of these exits with 0 at once for a line between the two commands:
  - In a function, `for p in ground roof; do export_plot "$p"; done`, and later `export_plot ground`.
  - In a function, `render > "$log"`, and later `render > plots.log`, where that's the same file.
  - Under dash, `./plot.sh` (with `#!/usr/bin/env bash`), and later `bash "$f"`. So too `$R a`, and
    later `render "$x"`.
  - An `echo` that's blocked on a full pipe or a named one, and any later `read`.
- **A script that restarts itself counts as past all its lines.** `exec sh "$0" again` on line 2
  gives 0 for lines 3 and 4, which then run.
- **A detached job's lines count as past.** With `( ( a; b ) & )`, waiting for `b` gives 0 during `a`.
- **The wait is refused, with 2, though no text has changed.** A `chmod` of the script, or a hard link
  to it, gives "the script has been edited". Under bash, a script's `cp -a template/. .` got
  `lib/common.sh:2` refused, once the folder above had gained a file. The note then says that the
  sourced file "has changed since the script started".
- **A `trap … EXIT` line with a brief command is waited for until the script ends,** and gives 4.

## 2027-01-09, at 30395f8
Five more bugs. In the first four, `--until` exits with 0 before its line has run. The fifth gives
wrong item numbers. The code is as it was for the review above, whose findings aren't repeated.

Tried about 160 scripts, most under both bash 5.2 and dash 0.5.12, with `--follow` and `--until` timed
against the commands. They were about loop lists and items, sourced files, process substitution, ways
to start the job, and odd syntax. No run showed a wrong sourced file, named a wrong item or crashed.
Latin-1 text, 30,000 arguments, a list of five million lines and 20,000 identical commands were
fine. The slowest answer took 5 s, for 64 jobs from a glob of 30,000 files. Not tried: another user's
job, a locale that sorts differently, and other shells.

### Bugs
Each script is job.sh. The tool is started half a second or a second after it.

**1. A process substitution that's given to a program is missed.** Under bash, every time:

    1  stamp_all() {
    2    sleep 3
    3    sleep 2
    4  }
    5  sleep 4 | tee >(stamp_all) > all.pdf
    6  sleep 9

`--until 3` should answer after 3 s, when that line starts (rule 14 in NOTES.md). It exits with 0 at
once, and its own listing marks line 3 as `+`, still to come. Line 2 is running, but has `+` too.

With `sort < <(stamp_all)` as line 5, it also answers at once, and lines 2 and 3 have no mark at all
(rule 5). `program > >(stamp_all)` ends the wait early too. `done < <(…)`, `mapfile < <(…)` and
`diff <(…) file` were right.

**2. A script that runs itself again, to log its output, counts as past all its work.** Both shells,
every time. It's started as `./job.sh &`, and the tool is given `$!`:

    1  #!/bin/sh
    2  if [ -z "$LOGGED" ]; then
    3    LOGGED=1 "$0" "$@" 2>&1 | tee log
    4    exit
    5  fi
    6  sleep 4
    7  sleep 2

`--until 7` should answer after 4 s, as it does for the inner shell's pid, or at least not give 0.
It exits with 0 at once, with "Perhaps at line 3: /bin/dash ./job.sh" and no note. Lines 6 and 7 have
no mark, though 6 is running. The first review has a gap for a restart by `exec`, which NOTES.md
allows. Nothing there or in README.md allows this.

**3. With many background jobs, a loop of brief commands is put at a later `read`.** Under dash, and
under bash if it's all in a `main()`:

    1  for p in $(seq 40); do sleep 600 & done
    2  for n in $(seq 100000); do
    3    name=$(basename "plot$n.dwg")
    4  done
    5  sync
    6  while read -r p; do echo "$p"; done < list

A plain run during the loop should mark line 3 as running, and line 5 as still to come. It says "At
line 6: the shell is waiting to read or write", and gives lines 2, 3 and 5 only a `?`. That was 44
of 50 runs under dash, and 45 of 50 under bash. With 8 jobs it was 6 of 50 under dash, and with one
job under 1 in 100. No such answer came in 1,400 runs of a like loop without a job.

With 150 jobs, `--until 5` exited with 0 during the loop, after 0.8 s under dash and 12 s under bash
(one try each). With 40, it was still waiting after 20 s.

**4. The `tee` of whoever started the job is taken for one of the script's commands.** Both shells,
every time. From bash, start the job as `sh job.sh > >(tee log) 2>&1 &`:

    1  main() {
    2    sleep 4
    3    echo ready | tee "$1"
    4  }
    5  main status

`--until 3` shouldn't answer for 4 s, and it doesn't if the job is started with `> log`. It exits with
0 at once, with "At line 3 …: tee log" beside "At line 2 …: sleep 4". Both lines have `=>`, though
they can't run together. README.md only allows a lookalike from an `eval`, an unread file or a
launcher.

The script needn't have a `tee`. With the lines `read -r answer < pipe` and `sleep 2`, where nothing
writes to that named pipe, `--until 2` exits with 0 at once, with "Perhaps at line 2: tee log".

**5. An item's number can be wrong while the files stay as they were** (rule 10). Each should be
true or left out. Both shells, unless one is named:

| Loop | Setting | Running | True | Shown |
|-|-|-|-|-|
| `for p in *.dwg` | a.dwg, c.dwg, and b.dwg as a broken link | c.dwg | 3 of 3 | 2 of 2 |
| `for p in *.dwg` | 1.dwg and 2.dwg. The body has `run cd out` and later `run cd ..`, with `run() { "$@"; }`, or the same by `eval`. out/ has 0.dwg, 1.dwg and 2.dwg | 1.dwg | 1 of 2 | 2 of 3 |
| `for p in $sites/*.dwg` | `sites='*'`, with a/1.dwg, a/2.dwg and b/1.dwg | b/1.dwg | 3 of 3 | 1 of 1 |
| `for p in "$@" index` | arguments `a b`, by `sh -c`, or under bash with no `#!` line | index | 3 of 3 | 1 of 1 |
| `for p in .*` | dash, which lists `.` and `..` too, with .a and .b | .a | 3 of 4 | 1 of 2 |

A list with `*.dwg` under `set -f`, or with `{1..2}` under dash, also misnumbers its other items.

### Known gaps, for the owner to decide
README.md or NOTES.md allows each of these. All were seen under both shells, unless one is named.

- **Editing a library during the wait can give 0 for a line of the script.** The script defines `hook`,
  has `[ -e rush ] && hook`, and later calls a function in lib.sh that calls `hook`. `--until` on a
  line of `hook` waits properly, but exits with 0 as soon as lib.sh gains a comment. Should it be
  refused instead? Under dash, an edit also ended the wait for a plain line, since the library's
  `stamp a` was then taken for a later `stamp "$x"`.
- **A function whose name comes from outside the script isn't followed, if the call has a fixed
  argument.** With `while read -r s; do "$s" x; done < steps`, a line of such a function is refused
  as never run. If an earlier branch names the function too, the wait exits with 0 too soon.
  `"$1" --fast` is refused likewise, and so is a function that's run by `xargs bash -c`.
- **A list that the loop uses up always shows item 1.** `for f in *.dwg; do render "$f"; gzip "$f";
  done` gives "1 of 3", "1 of 2" and then "1 of 1". So does `for p in $(cat todo)`, if each round
  runs `sed -i 1d todo`.
