import system { FakeDisk }
import ./fake_proc { add_file, add_process, end_process, set_state }

with Fs, Disk, FileInfo, FileControl = FakeDisk.new()

const shell = ProcessId { pid: 100, started: 100 }

fn pids_seen() -> List<Int>? { look(shell)?.processes.map(process => process.id.pid) }

test "a look has subshells and their programs, in the order of the script" {
  add_process(100, 1, ["bash", "export.sh"])
  add_process(101, 100, ["bash", "export.sh"], is_fork: true)
  add_process(102, 100, ["tee", "", "log"])
  add_process(103, 101, ["render", "plot 7"])
  add_process(104, 103, ["helper"])
  add_process(105, 1, ["stranger"])
  expect pids_seen() == [103, 101, 102, 100]

  found = look(shell) else panic("no look")
  expect found.processes[2].role == :program(["tee", "", "log"])
  expect found.shell().role == :shell(:waiting_for_child)
}

test "the kernel's list of children is used where there is one" {
  add_process(100, 1, ["sh", "export.sh"])
  for pid in [101, 102] { add_process(pid, 100, ["render"]) }
  io.make_folders("/proc/100/task/100")
  io.save("/proc/100/task/100/children", "102 999 ")
  expect pids_seen() == [102, 100]
}

test "a child that can't be read yet goes unseen, and its shell isn't at rest" {
  add_process(100, 1, ["sh", "export.sh"])
  add_process(101, 100, ["render"])
  io.save("/proc/101/cmdline", "")
  expect pids_seen() == [100]
  expect look(shell)?.shell().role == :shell(:running)
}

test "a shell only counts as blocked if it stays so, with no child" {
  add_process(100, 1, ["sh", "export.sh"])
  expect not is_still(100, :blocked)
  io.save("/proc/100/wchan", each("0", "pipe_read"))
  expect look(shell)?.shell().role == :shell(:blocked)
  add_process(101, 100, ["render"])
  expect not is_still(100, :blocked)
}

test "a job that has ended, and that its shell hasn't collected, doesn't make it busy" {
  add_process(100, 1, ["sh", "export.sh"])
  add_process(101, 100, ["render"])
  set_state(101, "Z")
  io.save("/proc/100/wchan", "pipe_read")
  expect look(shell)?.shell().role == :shell(:blocked)
}

test "a shell with jobs isn't blocked just because its kernel has yet to name its wait" {
  add_process(100, 1, ["sh", "export.sh"])
  add_process(101, 100, ["dwg2pdf", "1"])
  io.save("/proc/100/wchan", "0")
  (call, state) = each(
    ("130 0x7ffc 0x8", ShellState.waiting_for_child),
    ("0 0x0 0x7ffd 0x1", ShellState.blocked),
    ("running", ShellState.running),
    ("", ShellState.running),
  )
  if not call.is_empty() { io.save("/proc/100/syscall", call) }
  expect look(shell)?.shell().role == :shell(state)
}

test "a command line that changes as it's read isn't believed" {
  add_process(101, 100, ["/bin/sh", "./step", "b"])
  Fs.read.answer_next(:ok(copy "env\0--\0./step\0b\0\0".bytes))
  expect arguments(101) is none
  expect arguments(101) == ["/bin/sh", "./step", "b"]
}

test "a shell that has ended isn't mistaken for a later process with its pid" {
  add_process(100, 1, ["sh", "export.sh"])
  expect look(ProcessId { pid: 100, started: 7 }) is none
  end_process(100)
  expect look(shell) is none
}

test "a shell's files have paths and offsets" {
  add_process(100, 1, ["bash", "export.sh"])
  add_file(100, 255, "export.sh", "render\n", offset: 7)
  expect shell_descriptors(100)[..]
    is [Descriptor { number: 255, path: some("/job/export.sh"), offset: some(7), .. }]
}

test "a start time that no machine could have reached isn't believed" {
  expect parse_status(1, ") S 1 1 1 0 1 4 0 0 0 0 0 0 0 0 0 0 1 0 923372036854775807") is none
}
