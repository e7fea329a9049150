// Stopped jobs, through the real main on a simulated machine.
import io
import tasks
import server/scenarios { run_command, start_command }
import ./fake_proc { add_file, add_process, end_process, set_state }
import ./scenes { with_script }

test "a process is called stopped if a signal has stopped it, and not a tracer" with scenarios {
  with_script("render a\n", () => {
    add_process(200, 100, ["render", "a"])
    (shell, program) = (each("S", "T", "t"), each("S", "T", "t", "R", "D"))
    set_state(100, shell)
    set_state(200, program)
    lines = run_command("100").stdout.lines().map(line => "{line}")
    expect lines[0].ends_with(", stopped)") == (shell == "T")
    expect lines[1].ends_with(", stopped)") == (program == "T")
    expect lines[1].starts_with("At line 1: render a (pid 200, 59s")
  })
}

test "a stopped shell is placed by the system call that it was in" with scenarios {
  with_script("\{\necho\nread x\nzip\n}\n", () => {
    set_state(100, "T")
    (call, line) = each(("-1 0x7ffc 0x56", "2 or 3"), ("0 0x0 0x7ffd 0x1", "3"), ("", "3"))
    if not call.is_empty() { io.save("/proc/100/syscall", call) }
    expect run_command("100").stdout
      .contains("\nAt line {line}: the shell is stopped (pid 100, 1m00s, stopped)\n")
  })
}

test "what may follow a stop remains, unless the system call shows where the shell is"
    with scenarios {
  with_script("\{\necho >log\ncat <list\nzip\nread x\n}\n", () => {
    set_state(100, "T")
    add_file(100, 3, "short.sh", ":")
    (call, remains) = each(
      ("0 0x0 0x7ffd 0x1", false),
      ("0 0x3 0x7ffd 0x1", true),
      ("1 0x1 0x7ffd 0x8", true),
      ("56 0x1200011 0x0 0x0", true),
      ("61 0xffffffff 0x7ffd 0x1", true),
      ("257 0xffffff9c 0x5600 0x0", true),
      ("257 0xffffff9c 0x5600 0x241", true),
      ("", true),
    )
    if not call.is_empty() { io.save("/proc/100/syscall", call) }
    expect run_command("100").stdout.contains("+ 4  zip") == remains
    expect start_command("100 --until 4").wait_for_exit(3s) == if remains { none } else { 0 }
  })
}

test "a stopped shell is still at the command that has ended" with scenarios {
  with_script("\{\nrender &\nzip\nsync\necho\n}\n", () => {
    if each(true, false) { add_process(200, 100, ["render"]) }
    add_process(201, 100, ["zip"])
    tool = start_command("100 --follow")
    _ = tasks.sleep(1025ms)
    set_state(100, "T")
    set_state(201, "Z")
    _ = tasks.sleep(1s)
    expect tool.stdout().contains("At line 3 or 4: the shell is stopped\n")
    end_process(100)
    expect tool.wait_for_exit(1m) == 0
  })
}

test "--follow says each stop once, and a killed program isn't continued" with scenarios {
  with_script("render a\n", () => {
    add_process(200, 100, ["render", "a"])
    tool = start_command("100 --follow")
    for state in ["T", "S", "T"] {
      _ = tasks.sleep(1025ms)
      for pid in [100, 200] { set_state(pid, state) }
    }

    _ = tasks.sleep(1025ms)
    end_process(200)
    add_process(100, 1, ["zip"])
    for state in ["T", "S"] {
      _ = tasks.sleep(1025ms)
      set_state(100, state)
    }

    _ = tasks.sleep(1025ms)
    end_process(100)
    expect tool.wait_for_exit(1m) == 0
    expected = """
      [1m00s] At line 1: render a
      [1m00s] Stopped: the shell
      [1m00s] Stopped: render a
      [1m00s] Continued: the shell
      [1m00s] Continued: render a
      [1m00s] Stopped: the shell
      [1m00s] Stopped: render a
      [1m00s] Continued: the shell
      [1m00s] The shell has become its last command: zip
      [1m00s] Stopped: zip
      [1m00s] Continued: zip
      [1m00s] The script has ended.

      """
    expect tool.stdout() == expected
  })
}
