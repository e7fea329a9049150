// Writes processes into the /proc of a test's fake disk.
import file_details
import io
import system { FileTime }
import ./job_disk { JobDisk }
import ./launch { Launch }
import ./target { Dialect }

// A process's pid is also the tick that it started in.
pub fn add_process(pid: Int, parent: Int, arguments: [Text], is_fork: Bool = false) {
  for name in ["fd", "fdinfo"] { io.make_folders("/proc/{pid}/{name}") }
  flags = if is_fork { 0x400040 } else { 0x400000 }
  stat = "{pid} (a) b) S {parent} 1 1 0 -1 {flags} 0 0 0 0 0 0 0 0 20 0 1 0 {pid} 0 0\n"
  io.save("/proc/{pid}/stat", stat)
  io.save("/proc/{pid}/cmdline", arguments.join("\0") + "\0")
  io.save("/proc/{pid}/wchan", "do_wait")
  io.remove("/proc/{pid}/root")
  file_details.make_symlink("/", "/proc/{pid}/root")
}

pub fn write_file(path: Str, text: Str) {
  io.make_folders(system.any_path("{path.cut_last('/').0}/"))
  io.save(system.any_path(path), text)
}

// Gives a process the letter that /proc has for its state.
pub fn set_state(pid: Int, state: Str) {
  (name, rest) = io.read_text("/proc/{pid}/stat").cut_last(')')
  io.save("/proc/{pid}/stat", "{name}) {state}{(rest else panic("there's no state"))[2..]}")
}

pub fn end_process(pid: Int) { io.remove_tree("/proc/{pid}") }

pub fn set_offset(pid: Int, descriptor: Int, offset: Int) {
  flags = if descriptor >= 10 { "02100000" } else { "0100000" }
  io.save("/proc/{pid}/fdinfo/{descriptor}", "pos:\t{offset}\nflags:\t{flags}\n")
}

// Has the process hold a file in /job open.
pub fn add_file(pid: Int, descriptor: Int, name: Str, text: Str, offset: Int = 0) {
  io.make_folders("/job")
  io.save(system.any_path("/job/{name}"), text)
  io.remove("/proc/{pid}/fd/{descriptor}")
  file_details.make_symlink(system.any_path("/job/{name}"), "/proc/{pid}/fd/{descriptor}")
  set_offset(pid, descriptor, offset)
}

// Adds a shell whose pid is 1. No file that's written in the next hour counts as having changed.
pub fn add_launch(dialect: Dialect, script: Str) -> Launch {
  add_process(1, 0, ["sh"])
  Launch { disk: JobDisk { pid: 1, settled: FileTime.of(Clock.now() + 1h) }, dialect, script }
}
