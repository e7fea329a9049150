// These tests run the real main on a simulated machine. The scripts in test/ try real shells.
import file_details
import system
import tasks
import server/scenarios { CommandResult, main_host, run_command, start_command }
import ./fake_proc { add_file, add_process, end_process, set_offset, set_state, write_file }
import ./scenes { followed, start, waited, with_files, with_script }

fn refusal(message: Str) -> CommandResult {
  CommandResult { exit_code: 1, stderr: "whatline: {message}\n" }
}

test "the script is found from its shell or a subshell" with scenarios {
  with_script("render\n", () => {
    add_process(101, 100, ["bash", "export.sh"], is_fork: true)
    add_process(102, 101, ["render"])
    expect run_command(each("100", "101")).stdout.starts_with("/job/export.sh (pid 100, 1m00s)\n")
  })
}

test "a process that isn't running a script is refused" with scenarios {
  with_script("", () => {
    add_process(200, 1, ["render", "export.sh"])
    add_process(201, 1, ["sh"])
    expect run_command("7") == refusal("process 7: there's no such process")
    expect run_command("200") == refusal("process 200: it isn't a shell that's running a script")
    expect run_command("201")
      == refusal("process 201: its script doesn't come from a file that can be read again")
    expect run_command("0").exit_code == 2
  })
}

const export = """
  mkdir -p out
  draw() (
  \trender "$1"
  )
  for floor in ground "first floor"; do
    note
    draw "$floor"
  done
  zip -r out

  """

test "the script is printed with its marks" with scenarios {
  with_script(export, () => {
    set_offset(100, 255, export.size - "zip -r out\n".size)
    add_process(4900, 100, ["render", "first floor"])
    expected = """
      /job/export.sh (pid 100, 1m00s)
      At line 3 (called from 7): render 'first floor' (pid 4900, 12s)
        loop at line 5, likely item 2 of 2: first floor

         1  mkdir -p out
         2  draw() (
      => 3      render "$1"
         4  )
       ~ 5  for floor in ground "first floor"; do   <- likely item 2 of 2: first floor
       ~ 6    note
      -> 7    draw "$floor"
         8  done
       + 9  zip -r out

      => running now   -> called from here   + still to come   ~ in a later round

      """
    expect run_command("100") == CommandResult { stdout: expected }
    expect run_command("100 --context 0").stdout
      .contains("\n  ...\n=> 3      render \"$1\"\n  ...\n-> 7    draw \"$floor\"\n  ...\n")
  })
}

const twins = "(\nsleep 5\nrender\nsleep 5\n)\n"

test "a tie is watched until the order breaks it" with scenarios {
  with_script(twins, () => {
    add_process(200, 100, ["sleep", "5"])
    expect run_command("100").stdout.contains("At line 2 or 4: sleep 5")

    tool = start_command("100 --watch 1h")
    _ = tasks.sleep(1025ms)
    end_process(200)
    add_process(201, 100, ["sleep", "5"])
    expect tool.wait_for_exit(1m) == 0
    expect tool.stdout().contains("At line 4: sleep 5")
  })
}

test "a script can end while it's watched" with scenarios {
  with_script(twins, () => {
    add_process(200, 100, ["sleep", "5"])
    tool = start_command("100 --watch 1h")
    _ = tasks.sleep(1025ms)
    if each(true, false) { end_process(100) } else { add_process(100, 1, ["zip"]) }
    expect tool.wait_for_exit(1m) == 1
  })
}

test "nothing that's printed can control a terminal" with scenarios {
  with_script("render \"$1\" # \u{1b}[2J\r\n", () => {
    add_process(200, 100, ["render", "\u{1b}]0;title\u{7}\n"])
    output = run_command("100").stdout
    expect output.contains("At line 1: render")
    expect output.chars.all(c => c == '\n' or not c.is_unsafe_to_print())
  })
}

test "nor can the message for a wrong option" with scenarios {
  with_script("", () => {
    failed = run_command(each("--\u{1b}c", "\u{9b}2J", "100 --watch \u{202e}\u{7}"))
    expect failed.exit_code == 2
    expect failed.stderr.chars.all(c => c == '\n' or not c.is_unsafe_to_print())
  })
}

test "the read position separates identical commands, unless the script was edited" with scenarios {
  script = "sleep 5\nrender\nsleep 5\n"
  with_script(script, () => {
    add_process(200, 100, ["sleep", "5"])
    expect run_command("100").stdout.contains("At line 3: sleep 5")

    io.save("/job/export.sh", script)
    output = run_command("100").stdout
    expect output.contains("At line 1 or 3: sleep 5") and output.contains("have been edited")
  })
}

test "another file in the script's descriptor says nothing about the position" with scenarios {
  with_script("sleep 5\nrender\nsleep 5\n", () => {
    tool = start_command("100 --follow")
    _ = tasks.sleep(1025ms)
    add_file(100, 255, "other.sh", "sleep 5\n", offset: 8)
    add_process(200, 100, ["sleep", "5"])
    _ = tasks.sleep(1025ms)
    end_process(100)
    expect tool.wait_for_exit(1m) == 0
    expect tool.stdout().contains("At line 1 or 3: sleep 5")
  })
}

const reading = "while read -r plot; do\nrender \"$plot\" </dev/null\nsleep 5\ndone <plots.txt\n"

test "a loop that reads a file is placed by the shell's position in it" with scenarios {
  with_script(reading, () => {
    add_file(100, 0, "plots.txt", "7\n8\n9", offset: 4)
    add_process(200, 100, ["sleep", "5"])
    expect run_command("100").stdout.contains("loop at line 1, likely item 2 of 3: 8\n")
    set_offset(100, 0, 5)
    expect run_command("100").stdout.contains("loop at line 1, likely item 3 of 3: 9\n")
    set_offset(100, 0, each(0, 1))
    expect not run_command("100").stdout.contains("likely item")
  })
}

test "the descriptor that's read can be joined to its option" with scenarios {
  with_script("while read -ru3 plot; do\nrender \"$plot\"\ndone 3<plots.txt\n", () => {
    add_file(100, 3, "plots.txt", "7\n8\n9\n", offset: 4)
    add_process(200, 100, ["render", "8"])
    expect run_command("100").stdout.contains("likely item 2 of 3: 8\n")
  })
}

test "the file is found where it was set aside, and is checked by the arguments" with scenarios {
  with_script(reading, () => {
    add_file(100, 10, "plots.txt", "7\n8\n9\n", offset: 2)
    add_process(200, 100, ["render", "7"])
    expect run_command("100").stdout.contains("likely item 1 of 3: 7\n")
    set_offset(100, 10, 6)
    expect run_command("100").stdout.contains("likely item: 7\n")
  })
}

test "--follow prints each command once, until the script ends" with scenarios {
  with_script("(\nfor p in 7 8; do\nrender $p\ndone\nzip\n)\n", () => {
    add_process(200, 100, ["render", "7"])
    tool = start_command("100 --follow")
    for at, command in ["render 8", "zip"] {
      _ = tasks.sleep(1025ms)
      end_process(200 + at)
      start(command, pid: 201 + at)
    }

    _ = tasks.sleep(1025ms)
    end_process(100)
    expect tool.wait_for_exit(1m) == 0
    expected = """
      [1m00s] At line 3: render 7; likely item 1 of 2: 7
      [1m00s] At line 3: render 8; likely item 2 of 2: 8
      [1m00s] At line 5: zip
      [1m00s] The script has ended.

      """
    expect tool.stdout() == expected
  })
}

test "--follow counts the items after one that's moved away" with scenarios {
  with_script("for f in inbox/*.dwg; do\nrender \"$f\"\nmv \"$f\" done/\ndone\n", () => {
    io.make_folders("/job/inbox")
    for name in ["1.dwg", "2.dwg"] { io.save("/job/inbox/{name}", "") }
    add_process(200, 100, ["render", "inbox/1.dwg"])
    tool = start_command("100 --follow")
    _ = tasks.sleep(1025ms)
    end_process(200)
    io.remove("/job/inbox/1.dwg")
    add_process(201, 100, ["render", "inbox/2.dwg"])
    _ = tasks.sleep(1025ms)
    end_process(100)
    expect tool.wait_for_exit(1m) == 0
    expected = """
      [1m00s] At line 2: render inbox/1.dwg; likely item: inbox/1.dwg (1 more after it)
      [1m00s] At line 2: render inbox/2.dwg; likely item: inbox/2.dwg (0 more after it)
      [1m00s] The script has ended.

      """
    expect tool.stdout() == expected
  })
}

test "a script hasn't ended while its shell has become its last command" with scenarios {
  with_script("exec zip -r out\n", () => {
    tool = start_command("100 --follow")
    _ = tasks.sleep(1025ms)
    add_process(100, 1, ["zip", "-r", "out"])
    _ = tasks.sleep(1m)
    expect tool.stdout().ends_with("] The shell has become its last command: zip -r out\n")

    end_process(100)
    expect tool.wait_for_exit(1m) == 0
    expect tool.stdout().ends_with("zip -r out\n[1m00s] The script has ended.\n")
  })
}

test "a process is called stopped if a signal has stopped it, and not a tracer" with scenarios {
  with_script("render a\n", () => {
    add_process(200, 100, ["render", "a"])
    (shell, program) = (each("S", "T", "t"), each("S", "T", "t", "R", "D"))
    set_state(100, shell)
    set_state(200, program)
    lines = run_command("100").stdout.lines().map(line => "{line}")
    expect lines[0].ends_with(", stopped)") == (shell == "T")
    expect lines[1].ends_with(", stopped)") == (program == "T")
    expect lines[1].starts_with("At line 1: render a (pid 200, 59s")
  })
}

test "a stopped shell is placed by the system call that it was in" with scenarios {
  with_script("\{\necho\nread x\nzip\n}\n", () => {
    set_state(100, "T")
    (call, line) = each(("-1 0x7ffc 0x56", "2 or 3"), ("0 0x0 0x7ffd 0x1", "3"), ("", "3"))
    if not call.is_empty() { io.save("/proc/100/syscall", call) }
    expect run_command("100").stdout
      .contains("\nAt line {line}: the shell is stopped (pid 100, 1m00s, stopped)\n")
  })
}

test "what may follow a stop remains, unless the system call shows where the shell is"
    with scenarios {
  with_script("\{\necho >log\ncat <list\nzip\nread x\n}\n", () => {
    set_state(100, "T")
    add_file(100, 3, "short.sh", ":")
    (call, remains) = each(
      ("0 0x0 0x7ffd 0x1", false),
      ("0 0x3 0x7ffd 0x1", true),
      ("1 0x1 0x7ffd 0x8", true),
      ("56 0x1200011 0x0 0x0", true),
      ("61 0xffffffff 0x7ffd 0x1", true),
      ("257 0xffffff9c 0x5600 0x0", true),
      ("257 0xffffff9c 0x5600 0x241", true),
      ("", true),
    )
    if not call.is_empty() { io.save("/proc/100/syscall", call) }
    expect run_command("100").stdout.contains("+ 4  zip") == remains
    expect start_command("100 --until 4").wait_for_exit(3s) == if remains { none } else { 0 }
  })
}

test "a stopped shell is still at the command that has ended" with scenarios {
  with_script("\{\nrender &\nzip\nsync\necho\n}\n", () => {
    if each(true, false) { add_process(200, 100, ["render"]) }
    add_process(201, 100, ["zip"])
    tool = start_command("100 --follow")
    _ = tasks.sleep(1025ms)
    set_state(100, "T")
    set_state(201, "Z")
    _ = tasks.sleep(1s)
    expect tool.stdout().contains("At line 3 or 4: the shell is stopped\n")
    end_process(100)
    expect tool.wait_for_exit(1m) == 0
  })
}

test "--follow says each stop once, and a killed program isn't continued" with scenarios {
  with_script("render a\n", () => {
    add_process(200, 100, ["render", "a"])
    tool = start_command("100 --follow")
    for state in ["T", "S", "T"] {
      _ = tasks.sleep(1025ms)
      for pid in [100, 200] { set_state(pid, state) }
    }

    _ = tasks.sleep(1025ms)
    end_process(200)
    add_process(100, 1, ["zip"])
    for state in ["T", "S"] {
      _ = tasks.sleep(1025ms)
      set_state(100, state)
    }

    _ = tasks.sleep(1025ms)
    end_process(100)
    expect tool.wait_for_exit(1m) == 0
    expected = """
      [1m00s] At line 1: render a
      [1m00s] Stopped: the shell
      [1m00s] Stopped: render a
      [1m00s] Continued: the shell
      [1m00s] Continued: render a
      [1m00s] Stopped: the shell
      [1m00s] Stopped: render a
      [1m00s] Continued: the shell
      [1m00s] The shell has become its last command: zip
      [1m00s] Stopped: zip
      [1m00s] Continued: zip
      [1m00s] The script has ended.

      """
    expect tool.stdout() == expected
  })
}

test "a reader that goes away ends the tool with 141" with scenarios {
  with_script("render\n", () => {
    add_process(200, 100, ["render"])
    tool = start_command(each("100", "100 --follow"))
    tool.close_output()
    expect tool.wait_for_exit(1m) == 141
  })
}

test "calls are only named when there's a single line" with scenarios {
  with_script("(\nf() (sleep 5)\nf\nf\nrender\ng() (render)\ng\n)\n", () => {
    add_process(200, 100, ["sleep", "5"])
    expect run_command("100").stdout.contains("At line 2 (called from 3) or 2 (called from 4): ")
    add_process(200, 100, ["render"])
    expect run_command("100").stdout.contains("At line 5 or 6: ")
  })
}

test "another user's process is refused" with scenarios {
  with_script("", () => {
    main_host().edit_disk(disk => { disk.denied = ["/proc/100/fd"] })
    expect run_command("100")
      == refusal("process 100: it belongs to another user; try again as that user or as root")
  })
}

test "a shell whose folder can't be found is still placed" with scenarios {
  with_script("render\nzip\n", () => {
    io.remove("/proc/100/cwd")
    start("zip")
    expect run_command("100").stdout.contains("At line 2: zip")
  })
}

test "a masked /proc/uptime is an error" with scenarios {
  with_script("render\n", () => {
    io.save("/proc/uptime", "")
    failed = run_command("100")
    expect failed.exit_code == 1 and failed.stderr.contains("/proc/uptime")
  })
}

test "a job that's still starting is waited for" with scenarios {
  with_script("render &\nzip\n", () => {
    add_process(200, 100, ["render"])
    add_process(201, 100, ["zip"])
    io.save("/proc/200/cmdline", "")
    tool = start_command("100")
    _ = tasks.sleep(1s)
    io.save("/proc/200/cmdline", "render\0")
    expect tool.wait_for_exit(1m) == 0
    expect tool.stdout().contains("In the background at line 1: render")
  })
}

test "while a trap runs, what the script goes back to remains" with scenarios {
  with_script("trap 'mail ann' ERR\nrender\nzip\n", () => {
    add_process(200, 100, ["mail", "ann"])
    expect run_command("100").stdout.contains(" + 2  render\n + 3  zip\n")
  })
}

const common = """
  retry() \{
    "$@" || "$@"
  }
  archive() \{ mv "$1" done/; }
  export_plot() \{
    dwg2pdf "plot$1.dwg"
    stamp "plot$1.pdf"
  }
  finish() \{ on_done; }

  """

// What's printed while the command runs, after the first line.
fn report_during(command: Str, options: Str = "") -> Text {
  start(command, pid: 4900)
  finished = run_command("100 --watch 0s {options}")
  expect finished.exit_code == 0
  (finished.stdout.cut('\n').1 else "").replace(" (pid 4900, 12s)", "")
}

const plots = """
  . /job/lib/common.sh
  render start
  for p in 1 2 3; do
    export_plot "$p"
  done
  mailout done

  """

test "a sourced file is listed after the script while it has a mark" with scenarios {
  with_files(plots, [("/job/lib/common.sh", common)], () => {
    expected = """
      At lib/common.sh:6 (called from 4): dwg2pdf plot2.dwg
        loop at line 3, likely item 2 of 3: 2

         1  . /job/lib/common.sh
         2  render start
       ~ 3  for p in 1 2 3; do   <- likely item 2 of 3: 2
      -> 4    export_plot "$p"
         5  done
       + 6  mailout done

      lib/common.sh:
         1  retry() \{
         2    "$@" || "$@"
         3  }
         4  archive() \{ mv "$1" done/; }
         5  export_plot() \{
      => 6    dwg2pdf "plot$1.dwg"
       + 7    stamp "plot$1.pdf"
         8  }
         9  finish() \{ on_done; }

      => running now   -> called from here   + still to come   ~ in a later round

      """
    expect report_during("dwg2pdf plot2.dwg") == expected
    expect report_during("dwg2pdf plot2.dwg", "-C 0")
      .contains("  ...\n\nlib/common.sh:\n  ...\n=> 6    dwg2pdf \"plot$1.dwg\"\n  ...\n\n")
    expect report_during("render start").contains("\nlib/common.sh:\n")
    expect not report_during("render start", "-C 0").contains("lib/common.sh:")
    expect not report_during("mailout done").contains("lib/common.sh:")
  })
}

test "files come in the order that they're first sourced, once each" with scenarios {
  files: List<(Text, Text)> = [("/job/a.sh", "zip\n"), ("/jobs/b.sh", "\nzip\n. /job/./a.sh")]
  with_files("sync\n. /jobs/b.sh\n. /job/a.sh\nzip\n", files, () => {
    expect report_during("zip").starts_with("At line 4 or /jobs/b.sh:2 or a.sh:1: zip\n")
    expect report_during("sync").lines().filter(line => line.ends_with(":"))
      == ["/jobs/b.sh:", "a.sh:"]
  })
}

test "each line whose file isn't read gets one note" with scenarios {
  script = "f() (. \"$1\")\n. /job/a.sh\nf a; f b; zip\n. /job\n"
  with_files(script, [("/job/a.sh", ". /job/gone\nif")], () => {
    expected = """
      Note: the script couldn't be outlined from a.sh:2 on.
      Note: the file sourced at line 1 wasn't read, since its path can't be worked out.
      Note: the file sourced at line 4 wasn't read, since it isn't a regular file.
      Note: the file sourced at a.sh:1 wasn't read, since it can't be opened.


      """
    expect report_during("zip").contains(expected)
  })
}

test "a script that's been edited may not name the file that its shell sourced" with scenarios {
  with_files(". ./a.sh\n", [("/job/a.sh", "zip"), ("/job/b.sh", "zip")], () => {
    write_file("/job/job.sh", ". ./b.sh\n")
    expect report_during("zip").contains("line 1 wasn't read, since its path can't be worked out")
  })
}

test "a script that sources itself is listed once" with scenarios {
  with_files("[ $A ] || \{ A=1; . /job/job.sh; }\nzip\n", [], () => {
    printed = report_during("zip")
    expect printed.starts_with("At line 2 (called from 1) or 2: zip\n")
    expect printed.count("  zip\n") == 1
  })
}

test "a file that changes during --follow gets one note, and is then unread" with scenarios {
  script = ". ./a.sh\n. ./b.sh\nsleep 5\nrender\nsleep 5\nf\ng\n"
  files: List<(Text, Text)> = [("/job/a.sh", "f() (zip)"), ("/job/b.sh", "g() (mail)")]
  is_removed = each(true, false)
  with_files(script, files, () => {
    lines = followed(["render", "!first", "sleep 5", "!again", "zip", "mail"], which => {
      if is_removed and which == "first" {
        io.remove("/job/a.sh")
      } else {
        write_file("/job/a.sh", "f() (zip)")
      }
    })

    reason = if is_removed {
      "it can't be opened"
    } else {
      "it has changed since the script started"
    }

    expect lines == [
      "At line 4: render",
      "Note: the file sourced at line 1 wasn't read, since {reason}.",
      "At line 5: sleep 5",
      "Perhaps at line 6 or b.sh:1: zip",
      "At b.sh:1 (called from 7): mail",
      "The script has ended.",
    ]
  })
}

test "so does one whose folder unseen text turns out to change" with scenarios {
  with_files(
    "render\neval \"$1\"\n. ./a.sh\n",
    [("/job/a.sh", "zip"), ("/out/a.sh", "\nzip")],
    () => {
      lines = followed(["render", "!/out", "zip"], folder => {
        io.remove("/proc/100/cwd")
        file_details.make_symlink(system.any_path(folder), "/proc/100/cwd")
      })

      expect lines[1..3] == [
        "Note: the file sourced at line 3 wasn't read, since its path can't be worked out.",
        "Perhaps at line 2 or 3: zip",
      ]
    },
  )
}

const printing = """
  . ./lib/common.sh
  render start
  for p in 1 2 3; do
    export_plot "$p"
  done
  # the plots are ready
  if [ -e rush ]; then
    mailout rush
  else
    pdfmerge all.pdf
  fi
  upload all.pdf

  """

const plotting = """
  export_plot() \{
    dwg2pdf "plot$1.dwg"
    stamp "plot$1.pdf"
  }
  spare() \{ backup never; }

  """

fn with_printing(scene: fn()) {
  with_files(printing, [("/job/lib/common.sh", plotting)], scene)
}

// What the script runs, from that command on.
fn commands_from(first: Str) -> List<Text> {
  var all: List<Text> = ["render start"]
  for plot in 1..=3 { all += ["dwg2pdf plot{plot}.dwg", "stamp plot{plot}.pdf"] }
  all += ["pdfmerge all.pdf", "upload all.pdf"]
  all.split_off(all.find(first) else panic("it never runs"))
}

// The command that the tool answers during, and what it prints after its first line.
fn answer_to(options: Str, first: Str = "render start") -> (Text, Text) {
  (command, finished) = waited(options, commands_from(first), _ => {})
  expect finished.exit_code == 0 and finished.stdout == run_command("100").stdout
  (command, finished.stdout.cut('\n').1 else "")
}

test "--until gives the usual answer once the script has got that far" with scenarios {
  with_printing(() => {
    (line, first, command, opening) = each(
      ("12", "render start", "upload all.pdf", "At line 12: upload all.pdf"),
      ("1", "render start", "render start", "At line 2: render start"),
      ("2", "render start", "render start", "At line 2: render start"),
      ("8", "render start", "pdfmerge all.pdf", "At line 10: pdfmerge all.pdf"),
      ("lib/common.sh:2", "stamp plot3.pdf", "pdfmerge all.pdf", "At line 10: pdfmerge all.pdf"),
    )
    answer = answer_to("--until {line} --watch 1h", first)
    expect answer.0 == command and answer.1.starts_with(opening)
  })
}

test "--until answers in the loop's next round" with scenarios {
  with_printing(() => {
    (line, first, plot) = each(
      ("3", "render start", 1),
      ("4", "render start", 1),
      ("lib/common.sh:2", "render start", 1),
      ("lib/common.sh:2", "stamp plot1.pdf", 2),
    )
    (command, printed) = answer_to("--until {line}", first)
    expect command == "dwg2pdf plot{plot}.dwg"
    expect printed.starts_with("At lib/common.sh:2 (called from 4): {command}")
    expect printed.contains("loop at line 3, likely item {plot} of 3: {plot}\n")
  })
}

test "--context applies to --until" with scenarios {
  with_printing(() => {
    (_, finished) = waited("-u 12 --context 0", commands_from("pdfmerge all.pdf"), _ => {})
    expect finished.stdout.ends_with(")\n\n   ...\n=> 12  upload all.pdf\n\n=> running now\n")
  })
}

test "--until says that the script has ended, even if its shell outlives its child" with scenarios {
  with_printing(() => {
    (command, line) = each(("pdfmerge all.pdf", "12"), ("dwg2pdf plot2.dwg", "lib/common.sh:3"))
    (_, finished) = waited("-u {line}", [command, "!kill"], _ => {
      end_process(200)
      _ = tasks.sleep(each(0ms, 175ms))
      end_process(100)
    })

    expect finished == CommandResult { exit_code: 4, stdout: "The script has ended.\n" }
  })
}

test "--until waits for a job that's stopped" with scenarios {
  with_printing(() => {
    (command, _) = waited("-u 12", ["pdfmerge all.pdf", "!T", "!S", "upload all.pdf"], state => {
      for pid in [100, 200] { set_state(pid, state) }
    })

    expect command == "upload all.pdf"
  })
}

test "--until isn't misled by a look that misses the shell's command" with scenarios {
  with_files("server &\nwhile a; do\nb\ndone\nwait\n", [], () => {
    add_process(150, 100, ["server"])
    (act, finished) = waited("-u 5", ["b", "!briefly", "!for good"], how => {
      end_process(200)
      if how == "for good" { return }
      _ = tasks.sleep(75ms)
      add_process(200, 100, ["b"])
    })

    expect act == "!for good" and finished.stdout.contains("At line 5: the shell is waiting")
  })
}

test "--until refuses a line that could never have a mark" with scenarios {
  with_printing(() => {
    line = each("0", "5", "6", "13", "five", "lib/common.sh:5", "lib/common.sh:6", "other.sh:1")
    (_, finished) = waited("--until {line}", ["render start"], _ => {})
    message = "whatline: --until {line}: that's no line that the script is known to run\n"
    expect finished == CommandResult { exit_code: 2, stderr: message }
  })
}

// Has the shell run `flock`, and that run a dash on the same script.
fn add_copy() {
  add_process(200, 100, ["flock", "lock", "job.sh"])
  add_process(4250, 200, ["dash", "job.sh"])
  file_details.make_symlink("/job/job.sh", "/proc/4250/fd/10")
  set_offset(4250, 10, 0)
}

test "a copy of the script gets a note, even if it's another user's" with scenarios {
  with_files("a\nflock lock \"$0\"\n", [], () => {
    add_copy()
    if each(true, false) {
      main_host().edit_disk(disk => { disk.denied = ["/proc/4250/fd"] })
    }

    message = "the script is running itself again, as pid 4250"
    expect run_command(each("100", "100 --until 2")).stdout.contains("\nNote: {message}.\n\n")
    stderr = "whatline: --until 1: {message}, which may have yet to run that line\n"
    expect run_command("100 --until 1") == CommandResult { exit_code: 2, stderr }
  })
}

test "--follow notes a copy once" with scenarios {
  with_files("flock lock \"$0\"\n", [], () => {
    lines =
      followed(["flock lock job.sh", "!copy", "!nothing"], what => if what == "copy" { add_copy() })
    expect lines[1..]
      == ["Note: the script is running itself again, as pid 4250.", "The script has ended."]
  })
}

test "--until and --follow don't go together" with scenarios {
  with_printing(() => {
    finished = run_command("100 --until 12 --follow")
    expect finished.exit_code == 2 and finished.stdout == ""
  })
}

test "--until refuses a line once its file has changed, and goes on for another" with scenarios {
  with_printing(() => {
    line = each("lib/common.sh:3", "12")
    (act, finished) = waited("-u {line}", ["render start", "!edit", "upload all.pdf"], _ => {
      write_file("/job/lib/common.sh", plotting + "# a comment\n")
    })

    if line == "12" {
      expect act == "upload all.pdf" and finished.exit_code == 0
    } else {
      expect act == "!edit" and finished.exit_code == 2 and finished.stdout == ""
      expect finished.stderr.contains(line)
    }
  })
}

test "--until refuses a line of the script once that's edited" with scenarios {
  with_printing(() => {
    line = each("lib/common.sh:3", "12")
    (act, finished) = waited("-u {line}", ["render start", "!edit", "stamp plot1.pdf"], _ => {
      io.append_lines("/job/job.sh", "# a comment\n")
    })

    expect (act, finished.exit_code)
      == if line == "12" { ("!edit", 2) } else { ("stamp plot1.pdf", 0) }
  })
}

test "an edit from before the wait isn't refused, and doesn't hide a later one" with scenarios {
  with_files("a\nb\n", [], () => {
    io.append_lines("/job/job.sh", "c\n")
    (act, finished) = waited("-u 2", ["a", "!edit"], _ => io.append_lines("/job/job.sh", "d\n"))
    expect act == "!edit"
    expect finished
      == CommandResult { exit_code: 2, stderr: "whatline: --until 2: the script has been edited\n" }
  })
}

test "a shell that has become another program is past all but its jobs' lines" with scenarios {
  with_files("(a\nb) &\nc\n[ $x ] || exec zip out\nd\n", [], () => {
    add_process(150, 100, ["dash", "job.sh"], is_fork: true)
    add_process(151, 150, ["a"])
    line = each("2", "4", "5")
    (act, finished) = waited("-u {line}", ["c", "!exec", "!next"], what => {
      if what == "exec" {
        end_process(200)
        io.save("/proc/100/cmdline", "")
        _ = tasks.sleep(1s)
        add_process(100, 1, ["zip", "out"])
        add_process(300, 100, ["zip", "out"], is_fork: true)
      } else {
        end_process(151)
        add_process(152, 150, ["b"])
      }
    })

    expect (act, finished.exit_code) == (if line == "2" { "!next" } else { "!exec" }, 0)
    expect finished.stdout.contains("\nAt line 4: zip out (pid 100, ")
    expect not finished.stdout.contains("pid 300")
  })
}
