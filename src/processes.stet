// What one look at a running script finds.
import system { FileTime }

// `started` counts ticks from boot. It tells a process from a later one that has the same pid.
pub data ProcessId { pid: Int, started: Int }

pub const ticks_per_second = 100

// Pids wrap around at 32,768 or later, and no machine uses half of those in one tick.
const pid_wrap_gap = 16_384

spec fn is_older(first: ProcessId, second: ProcessId) -> Bool {
  gap = second.pid - first.pid
  first.started < second.started
    or (first.started == second.started and (0 < gap <= pid_wrap_gap or gap < -pid_wrap_gap))
}

pub fn ProcessId.is_older_than(self, other: ProcessId) -> Bool {
  claim result == is_older(self, other)

  if @started != other.started { return @started < other.started }
  if (@pid - other.pid).abs() > pid_wrap_gap { @pid > other.pid } else { @pid < other.pid }
}

// The subshells that lead from the script's own shell to a process, and then that process. The
// script's own shell has an empty lineage.
pub type Lineage = List<ProcessId>

// The order that the outline has their steps in. A shell comes after the commands that it started.
pub spec fn is_before(first: [ProcessId], second: [ProcessId]) -> Bool {
  if first.is_empty() or second.is_empty() { return not first.is_empty() }
  if first[0] == second[0] {
    is_before(first[1..], second[1..])
  } else {
    is_older(first[0], second[0])
  }
}

pub proof fn one_is_before(first: [ProcessId], second: [ProcessId]) {
  claim first == second or is_before(first, second) != is_before(second, first)
}

pub fn comes_before(first: [ProcessId], second: [ProcessId]) -> Bool {
  claim result == is_before(first, second)

  for i in 0..min(first.size, second.size) {
    invariant is_before(first, second) == is_before(first[i..], second[i..])

    if first[i] != second[i] { return first[i].is_older_than(second[i]) }
  }

  first.size > second.size
}

pub fn is_below(lineage: [ProcessId], ancestor: [ProcessId]) -> Bool {
  lineage.size > ancestor.size and lineage[..ancestor.size] == ancestor
}

// The depth of the nearest process that both are at or below.
pub fn shared_depth(first: [ProcessId], second: [ProcessId]) -> Size {
  for i in 0..min(first.size, second.size) {
    if first[i] != second[i] { return i }
  }

  min(first.size, second.size)
}

pub type FileKind = regular | pipe | other

pub data Descriptor {
  number: Int,
  kind: FileKind,
  identity: (Int, Int),  // the device and the inode
  path: Text? = none,    // a pipe or a removed file has none
  offset: Int? = none,   // this and the flags are only read for a shell's regular files
  closes_on_exec: Bool = false,
  is_read_only: Bool = false,
  edited: FileTime? = none,  // the latest that its text can have changed
}

pub fn Descriptor.is_edited_since(self, time: FileTime) -> Bool {
  @edited is some(edited) and edited > time
}

// For a shell that's stopped, it's what the shell was doing.
pub type ShellState =
  | running
  | waiting_for_child
  | blocked
  | writing          // it's blocked, but on its output
  | has_ended_child  // it's stopped, and has yet to go on from a child that has ended

// How a stopped shell can seem to have been waiting, though it was only passing.
pub type StopDoubt = collected_command | opened_file | unknown_call

pub type Role = program(arguments: List<Text>) | shell(ShellState)

pub data Process {
  id: ProcessId,
  lineage: Lineage,
  role: Role,
  descriptors: List<Descriptor> = [],
  is_stopped: Bool = false,  // by a signal, and not by a tracer
  doubt: StopDoubt? = none,
}

pub fn Process.descriptor(self, number: Int) -> read Descriptor? {
  @descriptors.first_where(descriptor => descriptor.number == number)
}

// The script's own shell has none.
pub fn Process.parent_lineage(self) -> Lineage? {
  if @lineage.is_empty() { none } else { copy @lineage[..@lineage.size - 1] }
}

// Whether it's a subshell, or a program that one has started.
pub fn Process.is_in_subshell(self) -> Bool {
  @lineage.size > if @role is :program(_) { 1 } else { 0 }
}

// The script's own shell can become another program, as by `exec`.
pub fn Process.has_left_script(self) -> Bool { @lineage.is_empty() and @role is :program(_) }

// The processes are in the order of `comes_before`, so the script's own shell is the last.
pub data Look { processes: List<Process> } where not processes.is_empty()

pub fn Look.shell(self) -> read Process { @processes[@processes.size - 1] }

// The processes whose parents have become programs, or have ended since.
pub fn Look.inherited(self) -> List<Process> {
  shells =
    Set.of(@processes.filter(process => process.role is :shell(_)).map(shell => shell.lineage))
  @processes.filter(process => process.parent_lineage() is some(parent) and not shells.has(parent))
}

// Whether `other` is one of the parent's children, or is below one that's still there.
pub fn Look.has_below(self, parent: Process, other: Process) -> Bool {
  is_below(other.lineage, parent.lineage)
    and @processes.any(child => child.id == other.lineage[parent.lineage.size])
}

// False if a shell was busy, or its children were changing, so that some may have been left out.
pub fn Look.is_at_rest(self) -> Bool {
  not @processes.any(process => process.role is :shell(:running))
}

test "processes are ordered by when they started, even where pids wrap" {
  expect ProcessId { pid: 900, started: 1 }.is_older_than(ProcessId { pid: 800, started: 2 })
  expect ProcessId { pid: 800, started: 2 }.is_older_than(ProcessId { pid: 801, started: 2 })
  expect ProcessId { pid: 32_767, started: 2 }.is_older_than(ProcessId { pid: 300, started: 2 })
}
