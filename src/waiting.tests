// --until, through the real main on a simulated machine.
import io
import tasks
import server/scenarios { CommandResult, run_command }
import ./fake_proc { add_process, end_process, set_state, write_file }
import ./scenes { waited, with_files }

const printing = """
  . ./lib/common.sh
  render start
  for p in 1 2 3; do
    export_plot "$p"
  done
  # the plots are ready
  if [ -e rush ]; then
    mailout rush
  else
    pdfmerge all.pdf
  fi
  upload all.pdf

  """

const plotting = """
  export_plot() \{
    dwg2pdf "plot$1.dwg"
    stamp "plot$1.pdf"
  }
  spare() \{ backup never; }

  """

fn with_printing(scene: fn()) {
  with_files(printing, [("/job/lib/common.sh", plotting)], scene)
}

// What the script runs, from that command on.
fn commands_from(first: Str) -> List<Text> {
  var all: List<Text> = ["render start"]
  for plot in 1..=3 { all += ["dwg2pdf plot{plot}.dwg", "stamp plot{plot}.pdf"] }
  all += ["pdfmerge all.pdf", "upload all.pdf"]
  all.split_off(all.find(first) else panic("it never runs"))
}

// The command that the tool answers during, and what it prints after its first line.
fn answer_to(options: Str, first: Str = "render start") -> (Text, Text) {
  (command, finished) = waited(options, commands_from(first), _ => {})
  expect finished.exit_code == 0 and finished.stdout == run_command("100").stdout
  (command, finished.stdout.cut('\n').1 else "")
}

test "--until gives the usual answer once the script has got that far" with scenarios {
  with_printing(() => {
    (line, first, command, opening) = each(
      ("12", "render start", "upload all.pdf", "At line 12: upload all.pdf"),
      ("1", "render start", "render start", "At line 2: render start"),
      ("2", "render start", "render start", "At line 2: render start"),
      ("8", "render start", "pdfmerge all.pdf", "At line 10: pdfmerge all.pdf"),
      ("lib/common.sh:2", "stamp plot3.pdf", "pdfmerge all.pdf", "At line 10: pdfmerge all.pdf"),
    )
    answer = answer_to("--until {line} --watch 1h", first)
    expect answer.0 == command and answer.1.starts_with(opening)
  })
}

test "--until answers in the loop's next round" with scenarios {
  with_printing(() => {
    (line, first, plot) = each(
      ("3", "render start", 1),
      ("4", "render start", 1),
      ("lib/common.sh:2", "render start", 1),
      ("lib/common.sh:2", "stamp plot1.pdf", 2),
    )
    (command, printed) = answer_to("--until {line}", first)
    expect command == "dwg2pdf plot{plot}.dwg"
    expect printed.starts_with("At lib/common.sh:2 (called from 4): {command}")
    expect printed.contains("loop at line 3, likely item {plot} of 3: {plot}\n")
  })
}

test "--context applies to --until" with scenarios {
  with_printing(() => {
    (_, finished) = waited("-u 12 --context 0", commands_from("pdfmerge all.pdf"), _ => {})
    expect finished.stdout.ends_with(")\n\n   ...\n=> 12  upload all.pdf\n\n=> running now\n")
  })
}

test "--until says that the script has ended, even if its shell outlives its child" with scenarios {
  with_printing(() => {
    (command, line) = each(("pdfmerge all.pdf", "12"), ("dwg2pdf plot2.dwg", "lib/common.sh:3"))
    (_, finished) = waited("-u {line}", [command, "!kill"], _ => {
      end_process(200)
      _ = tasks.sleep(each(0ms, 175ms))
      end_process(100)
    })

    expect finished == CommandResult { exit_code: 4, stdout: "The script has ended.\n" }
  })
}

test "--until waits for a job that's stopped" with scenarios {
  with_printing(() => {
    (command, _) = waited("-u 12", ["pdfmerge all.pdf", "!T", "!S", "upload all.pdf"], state => {
      for pid in [100, 200] { set_state(pid, state) }
    })

    expect command == "upload all.pdf"
  })
}

test "--until isn't misled by a look that misses the shell's command" with scenarios {
  with_files("server &\nwhile a; do\nb\ndone\nwait\n", [], () => {
    add_process(150, 100, ["server"])
    (act, finished) = waited("-u 5", ["b", "!briefly", "!for good"], how => {
      end_process(200)
      if how == "for good" { return }
      _ = tasks.sleep(75ms)
      add_process(200, 100, ["b"])
    })

    expect act == "!for good" and finished.stdout.contains("At line 5: the shell is waiting")
  })
}

test "--until refuses a line that could never have a mark" with scenarios {
  with_printing(() => {
    line = each("0", "5", "6", "13", "five", "lib/common.sh:5", "lib/common.sh:6", "other.sh:1")
    (_, finished) = waited("--until {line}", ["render start"], _ => {})
    message = "whatline: --until {line}: that's no line that the script is known to run\n"
    expect finished == CommandResult { exit_code: 2, stderr: message }
  })
}

test "--until and --follow don't go together" with scenarios {
  with_printing(() => {
    finished = run_command("100 --until 12 --follow")
    expect finished.exit_code == 2 and finished.stdout == ""
  })
}

test "--until refuses a line once its file has changed, and goes on for another" with scenarios {
  with_printing(() => {
    line = each("lib/common.sh:3", "12")
    (act, finished) = waited("-u {line}", ["render start", "!edit", "upload all.pdf"], _ => {
      write_file("/job/lib/common.sh", plotting + "# a comment\n")
    })

    if line == "12" {
      expect act == "upload all.pdf" and finished.exit_code == 0
    } else {
      expect act == "!edit" and finished.exit_code == 2 and finished.stdout == ""
      expect finished.stderr.contains(line)
    }
  })
}

test "--until refuses a line of the script once that's edited" with scenarios {
  with_printing(() => {
    line = each("lib/common.sh:3", "12")
    (act, finished) = waited("-u {line}", ["render start", "!edit", "stamp plot1.pdf"], _ => {
      io.append_lines("/job/job.sh", "# a comment\n")
    })

    expect (act, finished.exit_code)
      == if line == "12" { ("!edit", 2) } else { ("stamp plot1.pdf", 0) }
  })
}

test "an edit from before the wait isn't refused, and doesn't hide a later one" with scenarios {
  with_files("a\nb\n", [], () => {
    io.append_lines("/job/job.sh", "c\n")
    (act, finished) = waited("-u 2", ["a", "!edit"], _ => io.append_lines("/job/job.sh", "d\n"))
    expect act == "!edit"
    expect finished
      == CommandResult { exit_code: 2, stderr: "whatline: --until 2: the script has been edited\n" }
  })
}

test "a shell that has become another program is past all but its jobs' lines" with scenarios {
  with_files("(a\nb) &\nc\n[ $x ] || exec zip out\nd\n", [], () => {
    add_process(150, 100, ["dash", "job.sh"], is_fork: true)
    add_process(151, 150, ["a"])
    line = each("2", "4", "5")
    (act, finished) = waited("-u {line}", ["c", "!exec", "!next"], what => {
      if what == "exec" {
        end_process(200)
        io.save("/proc/100/cmdline", "")
        _ = tasks.sleep(1s)
        add_process(100, 1, ["zip", "out"])
        add_process(300, 100, ["zip", "out"], is_fork: true)
      } else {
        end_process(151)
        add_process(152, 150, ["b"])
      }
    })

    expect (act, finished.exit_code) == (if line == "2" { "!next" } else { "!exec" }, 0)
    expect finished.stdout.contains("\nAt line 4: zip out (pid 100, ")
    expect not finished.stdout.contains("pid 300")
  })
}
