# Notes

## Rules that must always hold
Where a rule says "within the limits", README.md gives them.

1. The tool never runs any part of my script, or of a file that it sources, and never disturbs the
   job. Nothing is started, signaled or written, none of the job's input is taken, and a stopped job
   stays stopped.
2. A command that passed unseen never rules out a path through my script.
3. Identical commands stay joint candidates until something that was observed separates them. The
   tool never just picks one.
4. A command is recognized whatever its variables hold.
5. A step that can still follow the current line is marked as remaining, within the limits. That
   holds while a trap runs or a shell is stopped, and for a function that I hand by name to a
   sourced helper or call by `eval`.
6. Whatever is in a script or a command line, the tool doesn't crash, and nothing that it prints can
   control my terminal. Reading a sourced file never hangs it.
7. When my command uses the loop's variable itself, and the list is worked out as the shell had it,
   the true item is among any that are named. An item's number, or the count after it, is true or is
   left out. Both hold within the limits.
8. When my command shows the item only through variables that are set once a round from plain text,
   the answer is the same as with their text written in the command, within the limits.
9. I'm never shown another file or text than the one that my shell sources, within the limits. Where
   that's in doubt, it's left unread with a note.
10. With every file read, the lines, marks and items are those that I'd get with their text in my
    script. But a file's commands are called from its `.` line, a `return` outside its functions
    leaves only the file, and the read position doesn't separate its lines.
11. `--until` never answers or gives 0 until LINE is running or can't run any more, whichever of the
    joint candidates are the true ones, within the limits. Neither a trap that ends the script, a
    copy of the script, nor stopping any part of the job makes it. Where a command could be the EXIT
    trap's or the script's, it waits, even if a good run then gives 4.
12. The tool's memory doesn't grow over a night's wait.
13. Inside a pipeline or a subshell, a job and the lines around it get the answers that they get
    outside one. So does a process substitution, whichever way a program is given it. Both hold
    within the limits.

## Other rules that a user would notice
### The script
- `sh -c TEXT` is treated as a script.
- ash, ksh and mksh are accepted, but their read position only rules out what they haven't read.
- A script that was removed or replaced is shown as its shell has it. If it was edited in place
  more than a second after it started, there's a note and the read position is ignored. So it is if
  it was renamed or had its mode changed, since that looks the same as `cp -p`. After an edit,
  `--follow` keeps to the text that it first read.
- If part of a script can't be parsed, there's a note, and all from there on counts as one step.
  In a sourced file, that's the rest of the file, which is then unread.
- A shell on a link to the script, on a file that has replaced it, or with the script as its input
  is a copy. So is the script's own shell, once `exec` has given it other arguments.

### Finding the line
- The tool looks 20 times a second, and remembers nothing from one run to the next. It answers at
  once if one line fits each process, and none is just starting or ending. While a shell is busy, it
  may look for a quarter of a second longer than `--watch` says.
- The read position may separate identical commands, and redirections only make one less likely.
  Neither a variable's text nor a busy subshell beside them separates any. If no path fits the order
  that was seen, the earlier sightings are forgotten.
- A command whose name is written out is likelier than one whose name is a variable. A recursive
  call, `eval` and a file that isn't read can be any program.
- Under bash, a program from `eval`, or one that starts before a `.` has finished, has a rougher
  position than the script's own.
- If a shell's children can all be jobs and no `wait` fits, it's "Perhaps at" any command that may
  have one, if the script uses `eval` or sources a file that isn't read.
- A shell that's blocked on its output is at a builtin, or at a command that's redirected to a file.
- The summary names at most six lines for a process, and the first 120 bytes of a command or an
  item. The listing stops at the first line that has a zero byte.

### Functions and traps
- A command whose name is a variable may call a function. `"$@"` or `"$1"` calls the one that its
  own call was passed, as in `retry export_plot`, and `step_$n` any that fits. Otherwise it may be
  any whose name is in an assignment, a loop's list or an argument (but not `echo`'s or `printf`'s),
  and if it has no fixed arguments, any that nothing calls by name.
- Such calls are followed for 50,000 steps and words. Calls by name are followed for 200,000, and
  those by a sourced helper or `eval` for as many more.
- What a recursive call can come back to gets `~`. A file that sources itself, however indirectly,
  is like a recursive call.
- If a loop defines a function after using its name, the lines of its later rounds get `+` and not
  `~`.
- The assignments, definitions and traps that are written out in an `eval` count as ones that may
  happen.
- A trap's commands always remain, except those that a script's only trap, for EXIT, has already
  run. While a trap runs, the other traps get `+` or `~`. Unless it's sure to end the script, so do
  all the steps that the order and the read position don't show to be past.
- A trap may call any definition that a function has had since the first trap was set.

### Stopped shells
- A stopped shell that has children is also "stopped", unless it was waiting for its jobs. If a
  child has ended since, the shell may still be at that command, or at any later one that waits.
- A stopped shell's line is only sure if it was reading for a `read`, or in dash's `wait`. If it was
  in bash's `wait` or opening a file to read, what follows any command that looks the same remains.
  Otherwise, all that the order and the read position don't show to be past does, within its job.

### Sourced files
- A sourced file is named by its real path, with links followed, and so is the script's folder.
- While any sourced file is unread, a command can be one of its functions unless it's a builtin, has
  a slash in its name, comes after `command` or `exec`, or is sure to be a function that was read.
  It may call its functions in a subshell, a pipeline or the background, and with other
  redirections. So the script remains even if one of them exits.
- A `.` that can't be reached, as in a function that nothing calls, gets no note and leaves no file
  unread. dash has no `source`, so there that's a path that can't be worked out.
- bash gives a sourced file the words after its path as arguments, and dash doesn't.
- For a path, a function's `local` doesn't count as setting the variable again, and PATH may be set
  any number of times. A variable's one assignment may be in a branch, if the job didn't start with
  that variable and there's no file at the path without it.
- A file that's sourced again is followed until such repeats come to about 2 MB, counting 400 bytes
  for each and 100 for each command. After that, or 300 levels deep, it can be any program.

### Loop items
- A loop's item is only shown if the running command's arguments or files show it, or if the loop
  reads a regular file. It gets a number if the list is made of fixed words, braces, globs, `"$@"`,
  `$(seq …)` or `$(cat FILE)`, and has at most a million items. A glob that matches nothing isn't
  counted.
- A list isn't known if the shell may have made another of it: a glob, if the script mentions
  dotglob, globstar, nocaseglob or GLOBIGNORE; `"$@"`, if it uses `shift` or `set --`; a relative
  path, if the loop's shell may have changed folder since; `"$dir"/*/*.dwg`; and unquoted text that
  has a wildcard in it or, if the script sets IFS, anything but letters, digits and `._-/` on a
  line.
- A loop may give `mv` or `rm` its item as `./"$f"`, `"$f"/`, `"${f:?}"` or `"$f"{,.old}` too, and
  through an inner loop, an `eval` or a variable that still has an earlier round's item. The command
  may be in a variable, or anywhere after a variable, a possible sourced function, a wrapper such as
  `sudo` or `timeout`, or `git`, `svn` or `busybox`. A recursive call that's given the item counts
  if the script removes any bare variable.
- If an item that fits is in the list twice, no places are given: "likely item: 7 or 11".
- An item fits joint candidates if it fits any of them. If one doesn't use it, no item is named,
  unless its variables' text rules it out. A file rules out a candidate, or a way that a variable
  was set, only if another explains more of the files.
- What a variable may hold from before the round is one of its ways, with anything for the item. A
  path that never sets it isn't one.
- If an inner loop adds to a variable, it has the first addition with anything around it.
- `"$@"` and `$*` in a function stand for the call's words. After `set --` they can be anything. So
  can a variable that `read` or `printf -v` has set, text that the item picks by an offset, and a
  glob or braces in the command.
- An array that the item was put in goes by the whole-word name, unless the item picks the element.
- A file that no value would explain, alone or along with the arguments, is ignored. So are the
  folders that a redirection names before the variable, since they may be links.
- If the script sets IFS, any punctuation may split an unquoted item or a line that's read. If it
  mentions nullglob, a word with a glob may have vanished, and then it rules no item out.
- Without a list, a value is taken to be one word that isn't empty if it comes from a counter, from
  unquoted words such as `$plots`, or from any of `read`'s variables but the last. Of several
  variables, those that only one value fits are shown.

### `--follow`
- It gives the note for a copy within half a second, and again when another becomes the oldest.
- It calls each stopped subshell "the shell" too, and names shells before their programs. It only
  says "Continued" of a process that it sees going on, and so not of one that ends at once.
- When a sourced file changes, the order that was seen outside it still counts. A line keeps its
  first note.
- Once the shell has become another program, as by `exec`, there's no script to show. `--follow`
  names that program, and waits for it to end.

### `--until`
- A program that's only "Perhaps at" a line, and a shell that's busy, may be at any line that the
  order and the read position allow, and not just at the likeliest.
- It answers at once if a program is at LINE. Any other answer has to last for a tenth of a second,
  or a quarter while a shell is busy, since a job that's being killed can look the same.
- A background job only keeps it waiting for that job's own remaining lines, and not for those that
  another round of a loop would start.
- A `trap` line can run for as long as its trap can. Each line of a command that has several stands
  for the whole command. A `while` that's alone on its line counts as the loop's first line.
- If the shell becomes another program during the wait, the script has got past all its lines but
  those that its jobs have left. The answer shows that program. In a trap, that's the script's end.
- A trap for EXIT and for signals counts as the script's end, but a subshell's trap doesn't. A busy
  shell is only taken to be in such a trap if that has a loop.
- It also refuses a line that can't be reached, as after an `exit`, and one that's only reached
  through a file that changes during the wait.
