// Runs the real main on a simulated machine, beside a job whose shell has pid 100.
import file_details
import tasks
import server/scenarios { CommandResult, HostProcess, start_command }
import ./fake_proc { add_file, add_process, end_process, write_file }
import ./main

// The shell is in /job, and has read all of its script, which is older than it is.
fn with_job(
  shell: Str,
  name: Str,
  descriptor: Int,
  script: Str,
  files: [(Text, Text)],
  scene: fn(),
) {
  scenarios.run(main.main, autostart: false, files: [("/proc/uptime", "61.00 9.00\n")], () => {
    add_process(100, 1, [shell, name])
    add_file(100, descriptor, name, script, offset: script.size)
    file_details.make_symlink("/job", "/proc/100/cwd")
    for (path, text) in files { write_file(path, text) }
    _ = tasks.sleep(2m)
    scene()
  })
}

// Starts with a bash that runs /job/export.sh.
pub fn with_script(script: Str, scene: fn()) {
  with_job("bash", "export.sh", 255, script, [], scene)
}

// Starts with a dash that runs /job/job.sh, beside these files.
pub fn with_files(script: Str, files: [(Text, Text)], scene: fn()) {
  with_job("dash", "job.sh", 10, script, files, scene)
}

// Gives the shell a child.
pub fn start(command: Str, pid: Int = 200) {
  add_process(pid, 100, command.words().map(word => "{word}"))
}

// Each act is a command that the shell goes on to, or after a "!", a word to give to `change`.
// The tool is started during the first. Returns it, and the act after which `is_over` was true.
fn play(
  options: Str,
  acts: [Text],
  change: fn(Str),
  is_over: fn(HostProcess) -> Bool,
) -> (HostProcess, Text?) {
  var pid = 200
  start(acts[0], pid)
  tool = start_command("100 {options}")
  for at, act in acts {
    if act.starts_with("!") {
      change(act[1..])
    } else if at > 0 {
      end_process(pid)
      pid += 1
      start(act, pid)
    }

    if is_over(tool) { return (tool, act) }
  }

  (tool, none)
}

// What --follow prints through the acts and the script's end, without the times.
pub fn followed(acts: [Text], change: fn(Str)) -> List<Text> {
  (tool, _) = play("--follow", acts, change, _ => {
    _ = tasks.sleep(1025ms)
    false
  })

  end_process(100)
  expect tool.wait_for_exit(1m) == 0
  tool.stdout().lines().map(line => "{line.trim_prefix("[1m00s] ")}")
}

// Expects the tool to be silent until it ends, within half a second of an act. Returns that act
// too.
pub fn waited(options: Str, acts: [Text], change: fn(Str)) -> (Text, CommandResult) {
  (ended, act) = play(options, acts, change, tool => {
    if tool.wait_for_exit(475ms) is not none { return true }
    expect tool.wait_for_exit(3s) is none and tool.stdout() == ""
    false
  })

  last = act else panic("it's still waiting")
  exit_code = ended.wait_for_exit(1m) else panic("it has ended")
  (last, CommandResult { exit_code, stdout: ended.stdout(), stderr: ended.stderr() })
}
