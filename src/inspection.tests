import io
import system { FakeDisk }
import ./fake_proc { add_process, end_process }

with Fs, Disk, FileInfo, FileControl = FakeDisk.new()

const shell = ProcessId { pid: 100, started: 100 }

fn pids_seen() -> List<Int>? { look(shell)?.processes.map(process => process.id.pid) }

test "a look has subshells and their programs, in the order of the script" {
  add_process(100, 1, ["bash", "export.sh"])
  add_process(101, 100, ["bash", "export.sh"], is_fork: true)
  add_process(102, 100, ["tee", "", "log"])
  add_process(103, 101, ["render", "plot 7"])
  add_process(104, 103, ["helper"])
  add_process(105, 1, ["stranger"])
  expect pids_seen() == [103, 101, 102, 100]

  found = look(shell) else panic("no look")
  expect found.processes[2].role == :program(["tee", "", "log"])
  expect found.shell().role == :shell(:waiting_for_child)
}

test "the kernel's list of children is used where there is one" {
  add_process(100, 1, ["sh", "export.sh"])
  for pid in [101, 102] { add_process(pid, 100, ["render"]) }
  io.make_folders("/proc/100/task/100")
  io.save("/proc/100/task/100/children", "102 999 ")
  expect pids_seen() == [102, 100]
}

test "a child that can't be read yet goes unseen, and its shell isn't at rest" {
  add_process(100, 1, ["sh", "export.sh"])
  add_process(101, 100, ["render"])
  io.save("/proc/101/cmdline", "")
  expect pids_seen() == [100]
  expect look(shell)?.shell().role == :shell(:running)
}

test "a shell that has ended isn't mistaken for a later process with its pid" {
  add_process(100, 1, ["sh", "export.sh"])
  expect look(ProcessId { pid: 100, started: 7 }) is none
  end_process(100)
  expect look(shell) is none
}
