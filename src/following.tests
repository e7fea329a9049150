// --follow, through the real main on a simulated machine.
import io
import tasks
import server/scenarios { start_command }
import ./fake_proc { add_process, end_process }
import ./scenes { start, with_script }

test "--follow prints each command once, until the script ends" with scenarios {
  with_script("(\nfor p in 7 8; do\nrender $p\ndone\nzip\n)\n", () => {
    add_process(200, 100, ["render", "7"])
    tool = start_command("100 --follow")
    for at, command in ["render 8", "zip"] {
      _ = tasks.sleep(1025ms)
      end_process(200 + at)
      start(command, pid: 201 + at)
    }

    _ = tasks.sleep(1025ms)
    end_process(100)
    expect tool.wait_for_exit(1m) == 0
    expected = """
      [1m00s] At line 3: render 7; likely item 1 of 2: 7
      [1m00s] At line 3: render 8; likely item 2 of 2: 8
      [1m00s] At line 5: zip
      [1m00s] The script has ended.

      """
    expect tool.stdout() == expected
  })
}

test "--follow counts the items after one that's moved away" with scenarios {
  with_script("for f in inbox/*.dwg; do\nrender \"$f\"\nmv \"$f\" done/\ndone\n", () => {
    io.make_folders("/job/inbox")
    for name in ["1.dwg", "2.dwg"] { io.save("/job/inbox/{name}", "") }
    add_process(200, 100, ["render", "inbox/1.dwg"])
    tool = start_command("100 --follow")
    _ = tasks.sleep(1025ms)
    end_process(200)
    io.remove("/job/inbox/1.dwg")
    add_process(201, 100, ["render", "inbox/2.dwg"])
    _ = tasks.sleep(1025ms)
    end_process(100)
    expect tool.wait_for_exit(1m) == 0
    expected = """
      [1m00s] At line 2: render inbox/1.dwg; likely item: inbox/1.dwg (1 more after it)
      [1m00s] At line 2: render inbox/2.dwg; likely item: inbox/2.dwg (0 more after it)
      [1m00s] The script has ended.

      """
    expect tool.stdout() == expected
  })
}

test "a script hasn't ended while its shell has become its last command" with scenarios {
  with_script("exec zip -r out\n", () => {
    tool = start_command("100 --follow")
    _ = tasks.sleep(1025ms)
    add_process(100, 1, ["zip", "-r", "out"])
    _ = tasks.sleep(1m)
    expect tool.stdout().ends_with("] The shell has become its last command: zip -r out\n")

    end_process(100)
    expect tool.wait_for_exit(1m) == 0
    expect tool.stdout().ends_with("zip -r out\n[1m00s] The script has ended.\n")
  })
}
