// Reads processes from /proc. They can end or change between any two reads.
import file_details
import io
import system
import ./processes {
  Descriptor, FileKind, Lineage, Look, Process, ProcessId, Role, ShellState, StopDoubt,
  comes_before, ticks_per_second,
}
import ./system_calls { SystemCall, access_mode, close_on_exec }

// A fork is a copy of its parent that hasn't become another program, as a subshell is.
pub data Status { id: ProcessId, parent: Int, state: u8, is_fork: Bool, has_computed: Bool }

// A process that's held by a tracer has a small t.
pub fn Status.is_stopped(self) -> Bool { @state == 'T' }

fn Status.has_ended(self) -> Bool { @state is 'Z' | 'X' }

const forked_without_exec = 0x40  // the kernel's PF_FORKNOEXEC

// The name in parentheses can have anything in it, so the fields are counted from its end.
fn parse_status(pid: Int, text: [u8]) -> Status? {
  fields = (try text.cut_last(')').1).words().list()
  if fields.size < 20 { return none }
  Status {
    id: ProcessId { pid, started: try Size.of(try fields[19].to_int()) },
    parent: try fields[1].to_int(),
    state: fields[0][0],
    is_fork: ((try fields[6].to_int()) & forked_without_exec) != 0,
    has_computed: fields[11] != "0" or fields[12] != "0",
  }
}

// A process that ends during a read makes it fail in more ways than one.
pub fn read_if_there(path: Path) -> List<u8>? {
  io.read(path) catch _ { none }
}

fn read_status(pid: Int) -> Status? { parse_status(pid, try read_if_there("/proc/{pid}/stat")) }

// Returns none if the process has ended.
pub fn status(pid: Int) -> Status? {
  found = try read_status(pid)
  if found.has_ended() { none } else { found }
}

// Whether the process has ended, and its parent has yet to ask how.
fn is_uncollected(pid: Int) -> Bool { read_status(pid) is some(found) and found.has_ended() }

// Returns none if the process has ended, or is in the middle of becoming another program.
pub fn arguments(pid: Int) -> List<Text>? {
  // A read that spans that moment gets the old arguments with the end of the new ones.
  bytes = try read_if_there("/proc/{pid}/cmdline")
  if read_if_there("/proc/{pid}/cmdline") != bytes { return none }
  text = system.decode_file_name(bytes)
  if text.is_empty() { return none }
  text.trim_suffix("\0").split('\0').map(argument => "{argument}")
}

// The variables that a process was started with, and not those that it has set since.
pub fn environment(pid: Int) -> Map<Text, Text>? {
  text = system.decode_file_name(try read_if_there("/proc/{pid}/environ"))
  var variables = Map<Text, Text>()
  for entry in text.split('\0') {
    if entry.cut('=') is (name, some(value)) { variables[name] = value }
  }

  variables
}

// These are links out of /proc, which the kernel makes.
pub fn link(pid: Int, name: Str) -> Path {
  path: Path = "/proc/{pid}/{name}"
  path.any_links()
}

pub fn open_file(pid: Int, descriptor: Int) -> Path {
  path: Path = "/proc/{pid}/fd/{descriptor}"
  path.any_links()
}

pub fn target_of(path: Path) -> Text? {
  io.real_path(path) catch _ { none }
}

// The path that an open file has, or that it had until it was removed.
pub fn last_path(pid: Int, file: Descriptor) -> Text? {
  if file.path is not none { return file.path }
  bytes = try (file_details.link_target(open_file(pid, file.number)) catch _ { none })
  system.decode_file_name(try bytes.strip_suffix(" (deleted)"))
}

pub fn working_folder(pid: Int) -> Text? { target_of(link(pid, "cwd")) }

fn field_of(text: [u8], name: Str, radix: Int) -> Int? {
  line = try text.split('\n').first_where(line => line.starts_with(name))
  Int.of(try line[name.size..].trim().parse_digits(radix))
}

// It has no offset or flags.
pub fn descriptor(pid: Int, number: Int) -> Descriptor? {
  stat = try (file_details.metadata(open_file(pid, number), follow: true) catch _ { none })
  kind: FileKind = match stat.kind {
    :file => :regular
    :pipe => :pipe
    else => :other
  }

  path = target_of(open_file(pid, number))

  // `cp -p` puts the time of modification back, but not the time of change. Removing a file sets
  // that too, and is no edit.
  edited = if stat.links == 0 { min(stat.modified, stat.changed) } else { stat.changed }
  Descriptor { number, kind, identity: (stat.device, stat.inode), path, edited }
}

// With its offset and flags, if it's a regular file. Those show a shell's script, and its place.
pub fn shell_descriptor(pid: Int, number: Int) -> Descriptor? {
  var found = try descriptor(pid, number)
  if found.kind is :regular {
    info = try read_if_there("/proc/{pid}/fdinfo/{number}")
    found.offset = field_of(info, "pos:", 10)
    flags = try field_of(info, "flags:", 8)
    found.closes_on_exec = (flags & close_on_exec) != 0
    found.is_read_only = (flags & access_mode) == 0
  }

  found
}

pub fn descriptor_numbers(pid: Int) -> List<Int> {
  io.list_names("/proc/{pid}/fd").filter_map(name => name.to_int()).sorted()
}

pub fn shell_descriptors(pid: Int) -> List<Descriptor> {
  descriptor_numbers(pid).filter_map(number => shell_descriptor(pid, number))
}

// A program's higher descriptors are its own business.
pub fn program_descriptors(pid: Int) -> List<Descriptor> {
  descriptor_numbers(pid)
    .filter(number => number < 10)
    .filter_map(number => descriptor(pid, number))
}

// Some kernels are built without the list of children. Then every process has to be asked for its
// parent, and the answers are kept for the rest of a search.
type Census { everyone: List<Status>? = none }

// A child is listed under the thread that started it, which for a shell is the only one.
fn Census.child_pids(edit self, pid: Int, thread: Int? = none) -> List<Int> {
  if read_if_there("/proc/{pid}/task/{thread else pid}/children") is some(listed) {
    return listed.words().filter_map(word => word.to_int())
  }

  if @everyone is none {
    @everyone = io.list_names("/proc").filter_map(name => read_status(try name.to_int()))
  }

  (@everyone else []).filter(other => other.parent == pid).map(child => child.id.pid)
}

fn Census.children(edit self, pid: Int) -> List<Status> {
  @child_pids(pid).filter_map(child => status(child)).filter(child => child.parent == pid)
}

fn child_pids(pid: Int) -> List<Int> {
  var census = Census {}
  census.child_pids(pid)
}

// All that's below a process, whatever programs are in between.
pub fn descendants(pid: Int) -> List<Status> {
  var pending: List<Int> = [pid], found = Map<Int, Status>(), census = Census {}
  while pending.pop() is some(parent) {
    listed = io.list_names("/proc/{parent}/task").filter_map(name => name.to_int()) catch _ { [] }
    for thread in Set.of(listed + [parent]) {
      for child in census.child_pids(parent, thread) {
        if found.has(child) { continue }
        found[child] = status(child) else continue
        pending.push(child)
      }
    }
  }

  found.values()
}

pub const bash_script_descriptor = 255

// The script that a bash has open. A subshell closes it as soon as it has started.
pub fn bash_script(pid: Int) -> Descriptor? {
  file = try shell_descriptor(pid, bash_script_descriptor)
  if file.closes_on_exec { file } else { none }
}

// Whether a fork has had time to close the script that it was born with.
fn has_begun(fork: Status) -> Bool {
  fork.state == 'S' or fork.has_computed or not child_pids(fork.id.pid).is_empty()
}

// bash runs a script that has no `#!` line in a fork, which opens that script afresh.
pub fn script_of_fork(fork: Status) -> Descriptor? {
  // It's asked again, in case it has closed its parent's script in between.
  if bash_script(fork.id.pid) is not none and has_begun(fork) {
    bash_script(fork.id.pid)
  } else {
    none
  }
}

// The path of the script that a fork runs, which makes it no part of `shell`'s own.
fn inner_script(fork: Status, shell: Int) -> Text? {
  file = try bash_script(fork.id.pid)
  is_own = file.identity == bash_script(shell)?.identity and script_of_fork(fork) is none
  if is_own { none } else { file.path else "a removed script" }
}

// `script` is the path of another script, if the process is a fork that runs one.
type Member { id: ProcessId, lineage: Lineage, is_shell: Bool, script: Text? = none }

// Whether a child's input or output is a pipe that its parent has, other than by passing it down.
fn is_piped_to(child: Int, parent: Int) -> Bool {
  [0, 1].any(number => {
    own = descriptor(child, number) else return false
    if own.kind is not :pipe or descriptor(parent, number)?.identity == own.identity {
      return false
    }

    open = descriptor_numbers(parent) catch _ { [] }
    open.any(other => descriptor(parent, other)?.identity == own.identity)
  })
}

// What a program starts isn't in the script. But it keeps the children that it had as a shell,
// which is how bash gives it a process substitution.
fn is_inherited(
  child: Status,
  program: Int,
  shell: Int,
  can_be_given: fn([Text], [Text]) -> Bool,
) -> Bool {
  if not child.is_fork and not is_piped_to(child.id.pid, program) { return false }
  (own, parents) = (arguments(child.id.pid) else return false, arguments(program) else return false)
  if child.is_fork {
    own != parents and arguments(shell) == own
  } else {
    can_be_given(own, parents)
  }
}

fn member_of(found: Status, take lineage: Lineage, shell: Int) -> Member {
  script = if found.is_fork { inner_script(found, shell) } else { none }
  Member { id: found.id, lineage, is_shell: found.is_fork and script is none, script }
}

// Adds all that's below the last of the members.
fn add_descendants(
  edit members: List<Member>,
  shell: Int,
  can_be_given: fn([Text], [Text]) -> Bool,
) {
  var done = members.size - 1, census = Census {}
  while done < members.size {
    member = copy members[done]
    done += 1
    for child in census.children(member.id.pid) {
      if member.is_shell or is_inherited(child, member.id.pid, shell, can_be_given) {
        members.push(member_of(child, member.lineage + [child.id], shell))
      }
    }
  }
}

// A shell, its subshells and their programs.
fn family(
  shell: ProcessId,
  inherited: [Process],
  can_be_given: fn([Text], [Text]) -> Bool,
) -> List<Member> {
  var members: List<Member> = [Member { id: shell, lineage: [], is_shell: true }]
  add_descendants(edit members, shell.pid, can_be_given)

  // One that has outlived its program keeps the place that it had.
  for process in reverse inherited {
    found = status(process.id.pid) else continue
    if found.id != process.id or members.any(member => member.id == found.id) { continue }
    members.push(member_of(found, process.lineage, shell.pid))
    add_descendants(edit members, shell.pid, can_be_given)
  }

  members.sort_with((first, second) => comes_before(first.lineage, second.lineage))
  members
}

// For a shell that's asleep in the call.
fn state_in(call: SystemCall) -> ShellState {
  match call.name {
    :wait4 | :sigsuspend => :waiting_for_child
    :read | :write | :open | :openat | :select => if call.is_for_output() {
      :writing
    } else {
      :blocked
    }
    :other => :running
  }
}

// Returns none if the kernel won't say, as it may not to anyone but root.
fn system_call(pid: Int) -> SystemCall? {
  text = try read_if_there("/proc/{pid}/syscall")
  header = io.open(link(pid, "exe")).read_exact(0, system_calls.header_size) catch _ { none }
  system_calls.parse(text, header else [])
}

// `read` and its kin use standard input, or else take a byte at a time from a pipe. The shell's
// other reads are of its script, a sourced file or a `$(…)`.
fn is_for_read_builtin(pid: Int, call: SystemCall) -> Bool {
  if call.name is not :read { return call.name is :select }
  number = call.argument(0) else return false
  number == 0
    or (call.argument(2) == 1
      and descriptor(pid, number) is some(file)
      and file.kind is not :regular)
}

// The kernel keeps the system call that the stop came in or after, so it may not have been a wait.
fn state_before_stop(pid: Int) -> ShellState {
  if child_pids(pid).any(is_uncollected) { return :has_ended_child }
  call = system_call(pid) else return :blocked
  was_waiting = (call.name is :wait4 | :sigsuspend and not call.is_poll())
    or is_for_read_builtin(pid, call)
    or call.opens_input()
    or call.is_unclear()
  if was_waiting { state_in(call) } else { :running }
}

fn stop_doubt(pid: Int) -> StopDoubt? {
  call = system_call(pid) else return :unknown_call
  if call.is_unclear() { return :unknown_call }
  if call.name is :wait4 {
    :collected_command
  } else if call.opens_input() {
    :opened_file
  } else {
    none
  }
}

// Where in the kernel a process is asleep. There's no name while it's just going to sleep or being
// woken, which can take a while on a busy machine, and some kernels never give one.
fn wait_channel(pid: Int) -> List<u8>? {
  channel = try read_if_there("/proc/{pid}/wchan")
  if channel[..] == "0" { none } else { channel }
}

fn shell_state(pid: Int) -> ShellState {
  found = status(pid) else return :running
  if found.is_stopped() { return state_before_stop(pid) }
  if found.state != 'S' { return :running }
  if wait_channel(pid) is some(channel) {
    is_for_child = ["do_wait", "wait4", "sigsuspend"].any(name => channel.contains(name))
    if is_for_child { return :waiting_for_child }
    is_writing = channel.contains("pipe_write") or system_call(pid)?.is_for_output() == true
    return if is_writing { :writing } else { :blocked }
  }

  if system_call(pid) is some(call) { return state_in(call) }
  names_others = (child_pids(pid) + [found.parent]).any(other => wait_channel(other) is not none)
  if names_others { :running } else { :blocked }
}

// A shell whose brief child was missed seems to be waiting for something else. By a second look it
// has gone on, or has a child that isn't among those that were `seen`.
fn is_still(pid: Int, state: ShellState, seen: Set<Int> = Set()) -> Bool {
  shell_state(pid) == state
    and child_pids(pid).all(child => seen.has(child) or is_uncollected(child))
    and shell_state(pid) == state
}

fn inspect(member: Member) -> Process? {
  pid = member.id.pid

  // A fork has its parent's command line, so an inner script's arguments can't be seen.
  role: Role = if member.is_shell {
    :shell(shell_state(pid))
  } else if member.script is some(path) {
    :program([path])
  } else {
    :program(try arguments(pid))
  }

  // The descriptors of a program such as sudo are private, but its arguments still count.
  open = (if member.is_shell { shell_descriptors(pid) } else { program_descriptors(pid) }) catch _ {
    []
  }

  is_stopped = status(pid) is some(found) and found.is_stopped()
  doubt: StopDoubt? = if is_stopped and member.is_shell { stop_doubt(pid) } else { none }
  Process { id: member.id, lineage: member.lineage, role, descriptors: open, is_stopped, doubt }
}

pub fn is_never_given(_child: [Text], _program: [Text]) -> Bool { false }

// Returns none if the shell has ended. `inherited` is from the last look. `can_be_given` says by
// their arguments whether one program can be the end of another's process substitution.
//
// The family is listed before and after the rest is read, and only a process that's in both lists
// is kept. So all that's returned, including the read position, was true while each of them ran.
pub fn look(
  shell: ProcessId,
  inherited: [Process] = [],
  can_be_given: fn([Text], [Text]) -> Bool = is_never_given,
) -> Look? {
  before = family(shell, inherited, can_be_given)
  var found = before.filter_map(member => inspect(member))
  after = family(shell, inherited, can_be_given)
  if status(shell.pid)?.id != shell { return none }

  steady = Set.of(before).intersection(Set.of(after))
  kept = Set.of(steady.map(member => member.id)).intersection(Set.of(found.map(one => one.id)))
  found.retain(process => kept.has(process.id))

  // A shell whose children came or went wasn't at rest, whatever state it was read in.
  for member in before + after {
    if kept.has(member.id) { continue }
    parent = member.lineage[..member.lineage.size - 1]
    if edit found.first_where(process => process.lineage[..] == parent) is some(process)
        and process.role is :shell(_) {
      process.role = :shell(:running)
    }
  }

  // Nor is one that waits for a child when it has none left, or that only seemed to be waiting.
  seen = Set.of(kept.map(id => id.pid))
  parents = Set.of(found.filter_map(process => process.parent_lineage()))
  for edit process in found {
    :shell(state) = process.role else continue
    if state is :running | :has_ended_child { continue }
    is_childless = state is :waiting_for_child and not parents.has(process.lineage)
    if is_childless and process.is_stopped {
      process.role = :shell(:has_ended_child)
    } else if is_childless or not is_still(process.id.pid, state, seen) {
      process.role = :shell(:running)
    }
  }

  Look { processes: found }
}

// A path from the script, as its shell would find it.
pub fn path_for(pid: Int, path: Str) -> Path {
  system.any_path("/proc/{pid}/{if path.starts_with("/") { "root" } else { "cwd/" }}{path}")
}

// The time since the machine was started. A container can put something else in this file's place.
pub fn uptime() -> Duration {
  seconds = io.read("/proc/uptime").cut(' ').0.to_float()
  ms = seconds.map(value => value * 1000.0)?.to_int() else fail io.error("/proc/uptime", :invalid)
  Duration.from_ms(ms)
}

pub fn age(id: ProcessId, uptime: Duration) -> Duration {
  uptime - Duration.from_ms(id.started * (1000 / ticks_per_second))
}
