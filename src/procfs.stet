// Reads what /proc says of a process, which can end or change between any two reads.
import file_details
import io
import system
import ./processes { Descriptor, FileKind, ProcessId, ticks_per_second }
import ./system_calls { SystemCall, access_mode, close_on_exec }

// A fork is a copy of its parent that hasn't become another program, as a subshell is.
pub data Status { id: ProcessId, parent: Int, state: u8, is_fork: Bool, has_computed: Bool }

// A process that's held by a tracer has a small t.
pub fn Status.is_stopped(self) -> Bool { @state == 'T' }

fn Status.has_ended(self) -> Bool { @state is 'Z' | 'X' }

const forked_without_exec = 0x40  // the kernel's PF_FORKNOEXEC

// The name in parentheses can have anything in it, so the fields are counted from its end.
fn parse_status(pid: Int, text: [u8]) -> Status? {
  fields = (try text.cut_last(')').1).words().list()
  if fields.size < 20 { return none }
  Status {
    id: ProcessId { pid, started: try Size.of(try fields[19].to_int()) },
    parent: try fields[1].to_int(),
    state: fields[0][0],
    is_fork: ((try fields[6].to_int()) & forked_without_exec) != 0,
    has_computed: fields[11] != "0" or fields[12] != "0",
  }
}

// A process that ends during a read makes it fail in more ways than one.
pub fn read_if_there(path: Path) -> List<u8>? {
  io.read(path) catch _ { none }
}

fn read_status(pid: Int) -> Status? { parse_status(pid, try read_if_there("/proc/{pid}/stat")) }

// Returns none if the process has ended.
pub fn status(pid: Int) -> Status? {
  found = try read_status(pid)
  if found.has_ended() { none } else { found }
}

// Whether the process has ended, and its parent has yet to ask how.
pub fn is_uncollected(pid: Int) -> Bool { read_status(pid) is some(found) and found.has_ended() }

// Returns none if the process has ended, or is in the middle of becoming another program.
pub fn arguments(pid: Int) -> List<Text>? {
  // A read that spans that moment gets the old arguments with the end of the new ones.
  bytes = try read_if_there("/proc/{pid}/cmdline")
  if read_if_there("/proc/{pid}/cmdline") != bytes { return none }
  text = system.decode_file_name(bytes)
  if text.is_empty() { return none }
  text.trim_suffix("\0").split('\0').map(argument => "{argument}")
}

// The variables that a process was started with, and not those that it has set since.
pub fn environment(pid: Int) -> Map<Text, Text>? {
  text = system.decode_file_name(try read_if_there("/proc/{pid}/environ"))
  var variables = Map<Text, Text>()
  for entry in text.split('\0') {
    if entry.cut('=') is (name, some(value)) { variables[name] = value }
  }

  variables
}

// These are links out of /proc, which the kernel makes.
pub fn link(pid: Int, name: Str) -> Path {
  path: Path = "/proc/{pid}/{name}"
  path.any_links()
}

pub fn open_file(pid: Int, descriptor: Int) -> Path {
  path: Path = "/proc/{pid}/fd/{descriptor}"
  path.any_links()
}

pub fn target_of(path: Path) -> Text? {
  io.real_path(path) catch _ { none }
}

// The path that an open file has, or that it had until it was removed.
pub fn last_path(pid: Int, file: Descriptor) -> Text? {
  if file.path is not none { return file.path }
  bytes = try (file_details.link_target(open_file(pid, file.number)) catch _ { none })
  system.decode_file_name(try bytes.strip_suffix(" (deleted)"))
}

pub fn working_folder(pid: Int) -> Text? { target_of(link(pid, "cwd")) }

fn field_of(text: [u8], name: Str, radix: Int) -> Int? {
  line = try text.split('\n').first_where(line => line.starts_with(name))
  Int.of(try line[name.size..].trim().parse_digits(radix))
}

// It has no offset or flags.
pub fn descriptor(pid: Int, number: Int) -> Descriptor? {
  stat = try (file_details.metadata(open_file(pid, number), follow: true) catch _ { none })
  kind: FileKind = match stat.kind {
    :file => :regular
    :pipe => :pipe
    else => :other
  }

  path = target_of(open_file(pid, number))

  // `cp -p` puts the time of modification back, but not the time of change. Removing a file sets
  // that too, and is no edit.
  edited = if stat.links == 0 { min(stat.modified, stat.changed) } else { stat.changed }
  Descriptor { number, kind, identity: (stat.device, stat.inode), path, edited }
}

// With its offset and flags, if it's a regular file. Those show a shell's script, and its place.
pub fn shell_descriptor(pid: Int, number: Int) -> Descriptor? {
  var found = try descriptor(pid, number)
  if found.kind is :regular {
    info = try read_if_there("/proc/{pid}/fdinfo/{number}")
    found.offset = field_of(info, "pos:", 10)
    flags = try field_of(info, "flags:", 8)
    found.closes_on_exec = (flags & close_on_exec) != 0
    found.is_read_only = (flags & access_mode) == 0
  }

  found
}

pub fn descriptor_numbers(pid: Int) -> List<Int> {
  io.list_names("/proc/{pid}/fd").filter_map(name => name.to_int()).sorted()
}

pub fn shell_descriptors(pid: Int) -> List<Descriptor> {
  descriptor_numbers(pid).filter_map(number => shell_descriptor(pid, number))
}

// A program's higher descriptors are its own business.
pub fn program_descriptors(pid: Int) -> List<Descriptor> {
  descriptor_numbers(pid)
    .filter(number => number < 10)
    .filter_map(number => descriptor(pid, number))
}

// Some kernels are built without the list of children. Then every process has to be asked for its
// parent, and the answers are kept for the rest of a search.
pub type Census { everyone: List<Status>? = none }

pub fn Census.new() -> Census { Census {} }

// A child is listed under the thread that started it, which for a shell is the only one.
pub fn Census.child_pids(edit self, pid: Int, thread: Int? = none) -> List<Int> {
  if read_if_there("/proc/{pid}/task/{thread else pid}/children") is some(listed) {
    return listed.words().filter_map(word => word.to_int())
  }

  if @everyone is none {
    @everyone = io.list_names("/proc").filter_map(name => read_status(try name.to_int()))
  }

  (@everyone else []).filter(other => other.parent == pid).map(child => child.id.pid)
}

pub fn Census.children(edit self, pid: Int) -> List<Status> {
  @child_pids(pid).filter_map(child => status(child)).filter(child => child.parent == pid)
}

// The process's own id is always among them.
pub fn threads(pid: Int) -> Set<Int> {
  listed = io.list_names("/proc/{pid}/task").filter_map(name => name.to_int()) catch _ { [] }
  Set.of(listed + [pid])
}

pub fn child_pids(pid: Int) -> List<Int> {
  var census = Census.new()
  census.child_pids(pid)
}

// Returns none if the kernel won't say, as it may not to anyone but root.
pub fn system_call(pid: Int) -> SystemCall? {
  text = try read_if_there("/proc/{pid}/syscall")
  header = io.open(link(pid, "exe")).read_exact(0, system_calls.header_size) catch _ { none }
  system_calls.parse(text, header else [])
}

// Where in the kernel a process is asleep. There's no name while it's just going to sleep or being
// woken, which can take a while on a busy machine, and some kernels never give one.
pub fn wait_channel(pid: Int) -> List<u8>? {
  channel = try read_if_there("/proc/{pid}/wchan")
  if channel[..] == "0" { none } else { channel }
}

// A path from the script, as its shell would find it.
pub fn path_for(pid: Int, path: Str) -> Path {
  system.any_path("/proc/{pid}/{if path.starts_with("/") { "root" } else { "cwd/" }}{path}")
}

// The time since the machine was started. A container can put something else in this file's place.
pub fn uptime() -> Duration {
  seconds = io.read("/proc/uptime").cut(' ').0.to_float()
  ms = seconds.map(value => value * 1000.0)?.to_int() else fail io.error("/proc/uptime", :invalid)
  Duration.from_ms(ms)
}

pub fn age(id: ProcessId, uptime: Duration) -> Duration {
  uptime - Duration.from_ms(id.started * (1000 / ticks_per_second))
}
