import io
import system { FakeDisk }
import ./fake_proc { add_process, set_state }
import ./inspection { look }
import ./processes { ProcessId }

with Fs, Disk, FileInfo, FileControl = FakeDisk.new()

const shell = ProcessId { pid: 100, started: 100 }

test "a shell only counts as blocked if it stays so, with no child" {
  add_process(100, 1, ["sh", "export.sh"])
  expect not is_still(100, :blocked)
  io.save("/proc/100/wchan", each("0", "pipe_read"))
  expect look(shell)?.shell().role == :shell(:blocked)
  add_process(101, 100, ["render"])
  expect not is_still(100, :blocked)
}

test "a job that has ended, and that its shell hasn't collected, doesn't make it busy" {
  add_process(100, 1, ["sh", "export.sh"])
  add_process(101, 100, ["render"])
  set_state(101, "Z")
  io.save("/proc/100/wchan", "pipe_read")
  expect look(shell)?.shell().role == :shell(:blocked)
}

test "a shell with jobs isn't blocked just because its kernel has yet to name its wait" {
  add_process(100, 1, ["sh", "export.sh"])
  add_process(101, 100, ["dwg2pdf", "1"])
  io.save("/proc/100/wchan", "0")
  (call, state) = each(
    ("130 0x7ffc 0x8", ShellState.waiting_for_child),
    ("0 0x0 0x7ffd 0x1", ShellState.blocked),
    ("running", ShellState.running),
    ("", ShellState.running),
  )
  if not call.is_empty() { io.save("/proc/100/syscall", call) }
  expect look(shell)?.shell().role == :shell(state)
}
