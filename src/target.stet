// Finds out which script a process is running.
import io
import system
import ./family { bash_script_descriptor }
import ./inspection
import ./job_disk { JobDisk }
import ./job_files
import ./launch { Launch, Parent }
import ./processes { Descriptor, Look, Process, ProcessId }
import ./procfs
import ./signature { file_name }

pub type Dialect = bash | dash | other

// The file that the shell reads its script from.
pub data ScriptInput { descriptor: Int, identity: (Int, Int), line_ends: List<Int> }

pub data Target {
  shell: ProcessId,
  command_line: List<Text> = [],
  dialect: Dialect = :other,
  name: Text,
  text: Text,
  arguments: List<Text> = [],         // the script's own
  file: Descriptor? = none,           // as it was when `text` was read
  script_input: ScriptInput? = none,  // if its read position can be trusted
  was_edited: Bool = false,
  launch: Launch? = none,
}

pub table Refusal | message: Str {
  no_process      | "there's no such process"
  not_a_shell     | "it isn't a shell that's running a script"
  private         | "it belongs to another user; try again as that user or as root"
  no_script_file  | "its script doesn't come from a file that can be read again"
  ended           | "it ended or became another program while it was being watched"
}

const shells: List<Text> = ["sh", "bash", "rbash", "dash", "ash", "ksh", "mksh"]

type Invocation = file(operands: List<Text>) | inline(text: Text) | standard_input

// Reads a shell's own command line, such as `bash -eo pipefail export.sh north`.
fn invocation_of(arguments: [Text]) -> Invocation {
  var at = 1, letters = ""
  while arguments.get(at) is some(option) and option.get(0) is some('-' | '+') {
    at += 1
    if option is "-" | "--" { break }
    if option is "--rcfile" | "--init-file" { at += 1 }
    if option.starts_with("--") { continue }
    letters += option
    at += option.count("o") + option.count("O")
  }

  if at >= arguments.size or letters.has('s') { return :standard_input }
  if letters.has('c') { :inline(arguments[at]) } else { :file(arguments[at..]) }
}

fn is_login(arguments: [Text]) -> Bool {
  rest = arguments[1..]
  options = rest[..rest.find_where(word => not word.starts_with("-")) else rest.size]
  options.any(option => option == "--login" or (not option.starts_with("--") and option.has('l')))
}

// Shells keep the script at 10 or above, among the descriptors that a redirection has set aside.
fn script_descriptor(open: [Descriptor], operand: Str, dialect: Dialect) -> Descriptor? {
  kept = open.filter(file => file.number >= 10 and file.closes_on_exec and file.is_read_only)
  if dialect is :bash
      and kept.first_where(file => file.number == bash_script_descriptor) is some(file) {
    return file
  }

  // A script may have been renamed or removed since, or have been started through a link.
  kept.first_where(file => file.path is some(path) and file_name(path) == file_name(operand))
    else if dialect is :bash { kept.last() } else { kept.first() }
}

// bash runs a script that has no `#!` line in a fork. Unlike a subshell, that has the script open.
fn is_forked_script(status: procfs.Status) -> Bool {
  status.is_fork and family.bash_script(status.id.pid) is not none
}

// A subshell has the same command line as its script, so it's easily picked by mistake.
fn outermost_shell(pid: Int) -> procfs.Status {
  var status = procfs.status(pid) else fail Refusal.no_process
  while status.is_fork and not is_forked_script(status) {
    parent = procfs.status(status.parent) else break
    if procfs.arguments(parent.id.pid) != procfs.arguments(status.id.pid) { break }
    status = parent
  }

  status
}

fn line_ends_of(bytes: [u8]) -> List<Int> {
  var ends = List<Int>()
  for at, byte in bytes {
    if byte == '\n' or at == bytes.size - 1 { ends.push(at + 1) }
  }

  ends
}

// The times of a file and of a process come from different clocks.
const clock_margin = 1s

fn parent_of(status: procfs.Status) -> Parent? {
  name = file_name((try procfs.arguments(status.parent))[0]).trim_prefix("-")
  is_shell = shells.has(name) or name is "zsh" | "fish"
  Parent { folder: try procfs.working_folder(status.parent), is_shell }
}

// A fork shows the variables that its parent started with, so one of its programs is asked instead.
fn exported_by(shell: ProcessId) -> Map<Text, Text>? {
  look = try inspection.look(shell)
  program = try look.processes.first_where(process => process.role is :program(_))
  if (try procfs.status(program.id.pid)).is_fork { return none }
  var variables = try procfs.environment(program.id.pid)
  variables.retain((name, _) => name is not "PWD" | "OLDPWD")
  variables
}

fn launch_of(status: procfs.Status, arguments: [Text], dialect: Dialect) -> Launch {
  pid = status.id.pid
  started = Clock.now() - procfs.age(status.id, procfs.uptime())
  environment = if status.is_fork { exported_by(status.id) } else { procfs.environment(pid) }
  has_bash_file = dialect is :bash and not (environment?.get("BASH_ENV") else "").is_empty()
  Launch {
    disk: JobDisk { pid, settled: system.FileTime.of(started + clock_margin) },
    dialect,
    environment,
    is_environment_late: status.is_fork,
    has_startup_file: has_bash_file or (not status.is_fork and is_login(arguments)),
    parent: parent_of(status),
    folder: procfs.working_folder(pid),
  }
}

// Returns none if the process isn't a shell.
fn dialect_of(pid: Int, arguments: [Text]) -> Dialect? {
  program = procfs.target_of(procfs.link(pid, "exe")) else arguments[0]
  dialect = Dialect.from_name(file_name(program)) else :other
  if dialect is :other and not shells.has(file_name(arguments[0])) { none } else { dialect }
}

pub fn find(pid: Int) -> Target {
  status = outermost_shell(pid)
  shell = status.id
  arguments = procfs.arguments(shell.pid) else fail Refusal.not_a_shell
  dialect = dialect_of(shell.pid, arguments) else fail Refusal.not_a_shell

  open = procfs.shell_descriptors(shell.pid) catch e {
    if e.reason is :denied { fail Refusal.private }
    if e.reason is :missing { fail Refusal.no_process }
    fail e
  }

  invocation = if is_forked_script(status) {
    :file(["the script"])
  } else {
    invocation_of(arguments)
  }

  launch = launch_of(status, arguments, dialect)
  operands = match invocation {
    :file(operands) => operands
    :inline(text) => return Target {
      shell,
      command_line: arguments,
      dialect,
      name: "the -c text",
      text,
      launch: Launch {
        ..launch,
        name: arguments.get((arguments.find(text) else 0) + 1) else arguments[0],
      },
    }
    :standard_input => fail Refusal.no_script_file
  }

  script = script_descriptor(open, operands[0], dialect) else fail Refusal.no_script_file

  // This opens the file afresh, so the shell's own position in it doesn't move.
  file = io.open(procfs.open_file(shell.pid, script.number))
  bytes = file.read_all()
  was_edited = script.is_edited_since(launch.disk.settled)
  input = ScriptInput {
    descriptor: script.number,
    identity: script.identity,
    line_ends: line_ends_of(bytes),
  }

  // A fork doesn't show the name that its script was run by.
  path = procfs.last_path(shell.pid, script)
  name: Text? = if status.is_fork { path } else { operands[0] }
  Target {
    shell,
    command_line: arguments,
    dialect,
    name: script.path else operands[0],
    text: system.decode_file_name(bytes),
    arguments: operands[1..],
    file: script,
    script_input: if was_edited { none } else { input },
    was_edited,
    launch: Launch { ..launch, script: path, name, is_script_edited: was_edited },
  }
}

// The script can also be edited after it has been read here.
pub fn Target.has_new_edit(self, look: Look) -> Bool {
  before = @file else return false
  now = look.shell().descriptor(before.number) else return false
  now.identity == before.identity and before.edited is some(time) and now.is_edited_since(time)
}

pub fn Target.notice_edit(edit self, look: Look) {
  if @has_new_edit(look) {
    @script_input = none
    @was_edited = true
  }
}

// Whether the shell is still running the script, and hasn't ended or become another program.
pub fn Target.is_in_script(self) -> Bool { procfs.arguments(@shell.pid) == @command_line }

// What the shell's process is running now. A shell can turn into another program, as by `exec`.
pub type Occupant =
  | gone
  | changing  // it's in the middle of ending, or of becoming a program
  | running(arguments: List<Text>, is_stopped: Bool)

pub fn Target.occupant(self) -> Occupant {
  status = procfs.status(@shell.pid) else return :gone
  if status.id != @shell { return :gone }
  :running(procfs.arguments(@shell.pid) else return :changing, status.is_stopped())
}

// For a shell that has become a program with these arguments. Its subshells go on with the script,
// but its other children may be that program's own.
pub fn Target.after_exec(self, look: Look, arguments: [Text]) -> Look {
  jobs = look.processes.filter(process => {
    process.lineage.first() is some(child) and procfs.arguments(child.pid) == @command_line
  })

  Look { processes: jobs + [Process { ..look.shell(), role: :program(arguments) }] }
}

// A file that has replaced the script counts too.
fn Target.is_script(self, file: Descriptor?) -> Bool {
  found = file else return false
  found.identity == @file?.identity or (found.path is not none and found.path == @launch?.script)
}

// Whether the process is a shell that was started afresh on the script.
fn Target.is_run_by(self, process: procfs.Status) -> Bool {
  if process.is_fork { return @is_script(family.script_of_fork(process)) }
  pid = process.id.pid
  arguments = procfs.arguments(pid) else return false
  dialect = dialect_of(pid, arguments) else return false
  operand = match invocation_of(arguments) {
    :file(operands) => operands[0]
    :standard_input => return @is_script(procfs.descriptor(pid, 0))
    :inline(_) => return false
  }

  // Another user's files are private, as after sudo, so then its arguments have to do.
  open = procfs.shell_descriptors(pid) catch e {
    return e.reason is :denied and job_files.real_path(@shell.pid, operand) == @launch?.script
  }

  @is_script(script_descriptor(open, operand, dialect))
}

// The oldest shell that the job has started on its own script. After `exec`, that can be its own.
pub fn Target.oldest_copy(self) -> ProcessId? {
  if @file is none { return none }
  var processes = family.descendants(@shell.pid)
  if not @is_in_script() and procfs.status(@shell.pid) is some(own) { processes.push(own) }
  var copies = processes.filter(process => @is_run_by(process)).map(process => process.id)
  copies.sort_with((first, second) => first.is_older_than(second))
  copies.first()
}
