// A plain run of the real main, on a simulated machine. Each feature's scenes are in its own file,
// and the scripts in test/ try real shells.
import tasks
import server/scenarios { CommandResult, main_host, run_command, start_command }
import ./fake_proc { add_file, add_process, end_process, set_offset }
import ./scenes { start, with_script }

fn refusal(message: Str) -> CommandResult {
  CommandResult { exit_code: 1, stderr: "whatline: {message}\n" }
}

test "the script is found from its shell or a subshell" with scenarios {
  with_script("render\n", () => {
    add_process(101, 100, ["bash", "export.sh"], is_fork: true)
    add_process(102, 101, ["render"])
    expect run_command(each("100", "101")).stdout.starts_with("/job/export.sh (pid 100, 1m00s)\n")
  })
}

test "a process that isn't running a script is refused" with scenarios {
  with_script("", () => {
    add_process(200, 1, ["render", "export.sh"])
    add_process(201, 1, ["sh"])
    expect run_command("7") == refusal("process 7: there's no such process")
    expect run_command("200") == refusal("process 200: it isn't a shell that's running a script")
    expect run_command("201")
      == refusal("process 201: its script doesn't come from a file that can be read again")
    expect run_command("0").exit_code == 2
  })
}

const export = """
  mkdir -p out
  draw() (
  \trender "$1"
  )
  for floor in ground "first floor"; do
    note
    draw "$floor"
  done
  zip -r out

  """

test "the script is printed with its marks" with scenarios {
  with_script(export, () => {
    set_offset(100, 255, export.size - "zip -r out\n".size)
    add_process(4900, 100, ["render", "first floor"])
    expected = """
      /job/export.sh (pid 100, 1m00s)
      At line 3 (called from 7): render 'first floor' (pid 4900, 12s)
        loop at line 5, likely item 2 of 2: first floor

         1  mkdir -p out
         2  draw() (
      => 3      render "$1"
         4  )
       ~ 5  for floor in ground "first floor"; do   <- likely item 2 of 2: first floor
       ~ 6    note
      -> 7    draw "$floor"
         8  done
       + 9  zip -r out

      => running now   -> called from here   + still to come   ~ in a later round

      """
    expect run_command("100") == CommandResult { stdout: expected }
    expect run_command("100 --context 0").stdout
      .contains("\n  ...\n=> 3      render \"$1\"\n  ...\n-> 7    draw \"$floor\"\n  ...\n")
  })
}

const twins = "(\nsleep 5\nrender\nsleep 5\n)\n"

test "a tie is watched until the order breaks it" with scenarios {
  with_script(twins, () => {
    add_process(200, 100, ["sleep", "5"])
    expect run_command("100").stdout.contains("At line 2 or 4: sleep 5")

    tool = start_command("100 --watch 1h")
    _ = tasks.sleep(1025ms)
    end_process(200)
    add_process(201, 100, ["sleep", "5"])
    expect tool.wait_for_exit(1m) == 0
    expect tool.stdout().contains("At line 4: sleep 5")
  })
}

test "a script can end while it's watched" with scenarios {
  with_script(twins, () => {
    add_process(200, 100, ["sleep", "5"])
    tool = start_command("100 --watch 1h")
    _ = tasks.sleep(1025ms)
    if each(true, false) { end_process(100) } else { add_process(100, 1, ["zip"]) }
    expect tool.wait_for_exit(1m) == 1
  })
}

test "nothing that's printed can control a terminal" with scenarios {
  with_script("render \"$1\" # \u{1b}[2J\r\n", () => {
    add_process(200, 100, ["render", "\u{1b}]0;title\u{7}\n"])
    output = run_command("100").stdout
    expect output.contains("At line 1: render")
    expect output.chars.all(c => c == '\n' or not c.is_unsafe_to_print())
  })
}

test "nor can the message for a wrong option" with scenarios {
  with_script("", () => {
    failed = run_command(each("--\u{1b}c", "\u{9b}2J", "100 --watch \u{202e}\u{7}"))
    expect failed.exit_code == 2
    expect failed.stderr.chars.all(c => c == '\n' or not c.is_unsafe_to_print())
  })
}

test "the read position separates identical commands, unless the script was edited" with scenarios {
  script = "sleep 5\nrender\nsleep 5\n"
  with_script(script, () => {
    add_process(200, 100, ["sleep", "5"])
    expect run_command("100").stdout.contains("At line 3: sleep 5")

    io.save("/job/export.sh", script)
    output = run_command("100").stdout
    expect output.contains("At line 1 or 3: sleep 5") and output.contains("have been edited")
  })
}

test "another file in the script's descriptor says nothing about the position" with scenarios {
  with_script("sleep 5\nrender\nsleep 5\n", () => {
    tool = start_command("100 --follow")
    _ = tasks.sleep(1025ms)
    add_file(100, 255, "other.sh", "sleep 5\n", offset: 8)
    add_process(200, 100, ["sleep", "5"])
    _ = tasks.sleep(1025ms)
    end_process(100)
    expect tool.wait_for_exit(1m) == 0
    expect tool.stdout().contains("At line 1 or 3: sleep 5")
  })
}

test "a reader that goes away ends the tool with 141" with scenarios {
  with_script("render\n", () => {
    add_process(200, 100, ["render"])
    tool = start_command(each("100", "100 --follow"))
    tool.close_output()
    expect tool.wait_for_exit(1m) == 141
  })
}

test "calls are only named when there's a single line" with scenarios {
  with_script("(\nf() (sleep 5)\nf\nf\nrender\ng() (render)\ng\n)\n", () => {
    add_process(200, 100, ["sleep", "5"])
    expect run_command("100").stdout.contains("At line 2 (called from 3) or 2 (called from 4): ")
    add_process(200, 100, ["render"])
    expect run_command("100").stdout.contains("At line 5 or 6: ")
  })
}

test "another user's process is refused" with scenarios {
  with_script("", () => {
    main_host().edit_disk(disk => { disk.denied = ["/proc/100/fd"] })
    expect run_command("100")
      == refusal("process 100: it belongs to another user; try again as that user or as root")
  })
}

test "a shell whose folder can't be found is still placed" with scenarios {
  with_script("render\nzip\n", () => {
    io.remove("/proc/100/cwd")
    start("zip")
    expect run_command("100").stdout.contains("At line 2: zip")
  })
}

test "a masked /proc/uptime is an error" with scenarios {
  with_script("render\n", () => {
    io.save("/proc/uptime", "")
    failed = run_command("100")
    expect failed.exit_code == 1 and failed.stderr.contains("/proc/uptime")
  })
}

test "a job that's still starting is waited for" with scenarios {
  with_script("render &\nzip\n", () => {
    add_process(200, 100, ["render"])
    add_process(201, 100, ["zip"])
    io.save("/proc/200/cmdline", "")
    tool = start_command("100")
    _ = tasks.sleep(1s)
    io.save("/proc/200/cmdline", "render\0")
    expect tool.wait_for_exit(1m) == 0
    expect tool.stdout().contains("In the background at line 1: render")
  })
}

test "while a trap runs, what the script goes back to remains" with scenarios {
  with_script("trap 'mail ann' ERR\nrender\nzip\n", () => {
    add_process(200, 100, ["mail", "ann"])
    expect run_command("100").stdout.contains(" + 2  render\n + 3  zip\n")
  })
}
