// Judges what a shell is doing, from where it's asleep or stopped in the kernel.
import ./processes { Process, ShellState, StopDoubt }
import ./procfs { child_pids, descriptor, is_uncollected, status, system_call, wait_channel }
import ./system_calls { SystemCall }

// For a shell that's asleep in the call.
fn state_in(call: SystemCall) -> ShellState {
  match call.name {
    :wait4 | :sigsuspend => :waiting_for_child
    :read | :write | :open | :openat | :select => if call.is_for_output() {
      :writing
    } else {
      :blocked
    }
    :other => :running
  }
}

// `read` and its kin use standard input, or else take a byte at a time from a pipe. The shell's
// other reads are of its script, a sourced file or a `$(…)`.
fn is_for_read_builtin(pid: Int, call: SystemCall) -> Bool {
  if call.name is not :read { return call.name is :select }
  number = call.argument(0) else return false
  number == 0
    or (call.argument(2) == 1
      and descriptor(pid, number) is some(file)
      and file.kind is not :regular)
}

// What a stopped shell was doing, and why that may not be so.
data Stop { state: ShellState, doubt: StopDoubt? }

// The kernel keeps the system call that the stop came in or after, so it may not have been a wait.
fn stop_of(pid: Int) -> Stop {
  call = system_call(pid) else return Stop { state: :blocked, doubt: :unknown_call }
  state = state_in(call)
  if call.is_unclear() { return Stop { state, doubt: :unknown_call } }
  if call.opens_input() { return Stop { state, doubt: :opened_file } }
  if call.name is :wait4 {
    return Stop { state: if call.is_poll() { :running } else { state }, doubt: :collected_command }
  }

  was_waiting = call.name is :sigsuspend or is_for_read_builtin(pid, call)
  Stop { state: if was_waiting { state } else { :running }, doubt: none }
}

pub fn stop_doubt(pid: Int) -> StopDoubt? { stop_of(pid).doubt }

pub fn state_of(pid: Int) -> ShellState {
  found = status(pid) else return :running
  if found.is_stopped() {
    return if child_pids(pid).any(is_uncollected) { :has_ended_child } else { stop_of(pid).state }
  }

  if found.state != 'S' { return :running }
  if wait_channel(pid) is some(channel) {
    is_for_child = ["do_wait", "wait4", "sigsuspend"].any(name => channel.contains(name))
    if is_for_child { return :waiting_for_child }
    is_writing = channel.contains("pipe_write") or system_call(pid)?.is_for_output() == true
    return if is_writing { :writing } else { :blocked }
  }

  if system_call(pid) is some(call) { return state_in(call) }
  names_others = (child_pids(pid) + [found.parent]).any(other => wait_channel(other) is not none)
  if names_others { :running } else { :blocked }
}

// A shell whose brief child was missed seems to be waiting for something else. By a second look it
// has gone on, or has a child that isn't among those that were `seen`.
fn is_still(pid: Int, state: ShellState, seen: Set<Int> = Set()) -> Bool {
  state_of(pid) == state
    and child_pids(pid).all(child => seen.has(child) or is_uncollected(child))
    and state_of(pid) == state
}

// What became of a shell's children while the job was being read.
pub type Children = came_or_went | absent | stayed

// What's left of a state that was read earlier in the look. A shell wasn't at rest if its children
// changed, if it waits for a child when it has none left, or if it only seemed to be waiting.
pub fn confirmed(
  process: Process,
  state: ShellState,
  children: Children,
  seen: Set<Int>,
) -> ShellState {
  if children is :came_or_went { return :running }
  if state is :running | :has_ended_child { return state }
  if state is :waiting_for_child and children is :absent {
    return if process.is_stopped { :has_ended_child } else { :running }
  }

  if is_still(process.id.pid, state, seen) { state } else { :running }
}
