// What's printed of sourced files, through the real main on a simulated machine.
import file_details
import io
import system
import server/scenarios { run_command }
import ./fake_proc { write_file }
import ./scenes { followed, start, with_files }

const common = """
  retry() \{
    "$@" || "$@"
  }
  archive() \{ mv "$1" done/; }
  export_plot() \{
    dwg2pdf "plot$1.dwg"
    stamp "plot$1.pdf"
  }
  finish() \{ on_done; }

  """

// What's printed while the command runs, after the first line.
fn report_during(command: Str, options: Str = "") -> Text {
  start(command, pid: 4900)
  finished = run_command("100 --watch 0s {options}")
  expect finished.exit_code == 0
  (finished.stdout.cut('\n').1 else "").replace(" (pid 4900, 12s)", "")
}

const plots = """
  . /job/lib/common.sh
  render start
  for p in 1 2 3; do
    export_plot "$p"
  done
  mailout done

  """

test "a sourced file is listed after the script while it has a mark" with scenarios {
  with_files(plots, [("/job/lib/common.sh", common)], () => {
    expected = """
      At lib/common.sh:6 (called from 4): dwg2pdf plot2.dwg
        loop at line 3, likely item 2 of 3: 2

         1  . /job/lib/common.sh
         2  render start
       ~ 3  for p in 1 2 3; do   <- likely item 2 of 3: 2
      -> 4    export_plot "$p"
         5  done
       + 6  mailout done

      lib/common.sh:
         1  retry() \{
         2    "$@" || "$@"
         3  }
         4  archive() \{ mv "$1" done/; }
         5  export_plot() \{
      => 6    dwg2pdf "plot$1.dwg"
       + 7    stamp "plot$1.pdf"
         8  }
         9  finish() \{ on_done; }

      => running now   -> called from here   + still to come   ~ in a later round

      """
    expect report_during("dwg2pdf plot2.dwg") == expected
    expect report_during("dwg2pdf plot2.dwg", "-C 0")
      .contains("  ...\n\nlib/common.sh:\n  ...\n=> 6    dwg2pdf \"plot$1.dwg\"\n  ...\n\n")
    expect report_during("render start").contains("\nlib/common.sh:\n")
    expect not report_during("render start", "-C 0").contains("lib/common.sh:")
    expect not report_during("mailout done").contains("lib/common.sh:")
  })
}

test "files come in the order that they're first sourced, once each" with scenarios {
  files: List<(Text, Text)> = [("/job/a.sh", "zip\n"), ("/jobs/b.sh", "\nzip\n. /job/./a.sh")]
  with_files("sync\n. /jobs/b.sh\n. /job/a.sh\nzip\n", files, () => {
    expect report_during("zip").starts_with("At line 4 or /jobs/b.sh:2 or a.sh:1: zip\n")
    expect report_during("sync").lines().filter(line => line.ends_with(":"))
      == ["/jobs/b.sh:", "a.sh:"]
  })
}

test "each line whose file isn't read gets one note" with scenarios {
  script = "f() (. \"$1\")\n. /job/a.sh\nf a; f b; zip\n. /job\n"
  with_files(script, [("/job/a.sh", ". /job/gone\nif")], () => {
    expected = """
      Note: the script couldn't be outlined from a.sh:2 on.
      Note: the file sourced at line 1 wasn't read, since its path can't be worked out.
      Note: the file sourced at line 4 wasn't read, since it isn't a regular file.
      Note: the file sourced at a.sh:1 wasn't read, since it can't be opened.


      """
    expect report_during("zip").contains(expected)
  })
}

test "a script that's been edited may not name the file that its shell sourced" with scenarios {
  with_files(". ./a.sh\n", [("/job/a.sh", "zip"), ("/job/b.sh", "zip")], () => {
    write_file("/job/job.sh", ". ./b.sh\n")
    expect report_during("zip").contains("line 1 wasn't read, since its path can't be worked out")
  })
}

test "a script that sources itself is listed once" with scenarios {
  with_files("[ $A ] || \{ A=1; . /job/job.sh; }\nzip\n", [], () => {
    printed = report_during("zip")
    expect printed.starts_with("At line 2 (called from 1) or 2: zip\n")
    expect printed.count("  zip\n") == 1
  })
}

test "a file that changes during --follow gets one note, and is then unread" with scenarios {
  script = ". ./a.sh\n. ./b.sh\nsleep 5\nrender\nsleep 5\nf\ng\n"
  files: List<(Text, Text)> = [("/job/a.sh", "f() (zip)"), ("/job/b.sh", "g() (mail)")]
  is_removed = each(true, false)
  with_files(script, files, () => {
    lines = followed(["render", "!first", "sleep 5", "!again", "zip", "mail"], which => {
      if is_removed and which == "first" {
        io.remove("/job/a.sh")
      } else {
        write_file("/job/a.sh", "f() (zip)")
      }
    })

    reason = if is_removed {
      "it can't be opened"
    } else {
      "it has changed since the script started"
    }

    expect lines == [
      "At line 4: render",
      "Note: the file sourced at line 1 wasn't read, since {reason}.",
      "At line 5: sleep 5",
      "Perhaps at line 6 or b.sh:1: zip",
      "At b.sh:1 (called from 7): mail",
      "The script has ended.",
    ]
  })
}

test "so does one whose folder unseen text turns out to change" with scenarios {
  with_files(
    "render\neval \"$1\"\n. ./a.sh\n",
    [("/job/a.sh", "zip"), ("/out/a.sh", "\nzip")],
    () => {
      lines = followed(["render", "!/out", "zip"], folder => {
        io.remove("/proc/100/cwd")
        file_details.make_symlink(system.any_path(folder), "/proc/100/cwd")
      })

      expect lines[1..3] == [
        "Note: the file sourced at line 3 wasn't read, since its path can't be worked out.",
        "Perhaps at line 2 or 3: zip",
      ]
    },
  )
}
