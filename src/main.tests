// These tests run the real main on a simulated machine. The scripts in test/ try real shells.
import server/scenarios { CommandResult, main_host, run_command }
import ./fake_proc { add_file, add_process }

// Starts with a bash whose pid is 100, and which has read all of `script`.
fn with_script(script: Str, scene: fn()) {
  scenarios.run(main, autostart: false, files: [("/proc/uptime", "61.00 9.00\n")], () => {
    add_process(100, 1, ["bash", "export.sh"])
    add_file(100, 255, "export.sh", script, offset: script.size)
    scene()
  })
}

fn refusal(message: Str) -> CommandResult {
  CommandResult { exit_code: 1, stderr: "whatline: {message}\n" }
}

test "the script is found from its shell or a subshell" with scenarios {
  with_script("render\n", () => {
    add_process(101, 100, ["bash", "export.sh"], is_fork: true)
    expect run_command(each("100", "101")) == CommandResult { stdout: "render\n" }
  })
}

test "a process that isn't running a script is refused" with scenarios {
  with_script("", () => {
    add_process(200, 1, ["render", "export.sh"])
    add_process(201, 1, ["sh"])
    expect run_command("7") == refusal("process 7: there's no such process")
    expect run_command("200") == refusal("process 200: it isn't a shell that's running a script")
    expect run_command("201")
      == refusal("process 201: its script doesn't come from a file that can be read again")
    expect run_command("0").exit_code == 2
  })
}
