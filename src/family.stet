// Finds the processes that belong to a script: its shell, its subshells and their programs.
import ./processes { Descriptor, Lineage, Process, ProcessId, comes_before }
import ./procfs {
  Census, Status, arguments, child_pids, descriptor, descriptor_numbers, shell_descriptor, status,
}

// All that's below a process, whatever programs are in between.
pub fn descendants(pid: Int) -> List<Status> {
  var pending: List<Int> = [pid], found = Map<Int, Status>(), census = Census.new()
  while pending.pop() is some(parent) {
    for thread in procfs.threads(parent) {
      for child in census.child_pids(parent, thread) {
        if found.has(child) { continue }
        found[child] = status(child) else continue
        pending.push(child)
      }
    }
  }

  found.values()
}

pub const bash_script_descriptor = 255

// The script that a bash has open. A subshell closes it as soon as it has started.
pub fn bash_script(pid: Int) -> Descriptor? {
  file = try shell_descriptor(pid, bash_script_descriptor)
  if file.closes_on_exec { file } else { none }
}

// Whether a fork has had time to close the script that it was born with.
fn has_begun(fork: Status) -> Bool {
  fork.state == 'S' or fork.has_computed or not child_pids(fork.id.pid).is_empty()
}

// bash runs a script that has no `#!` line in a fork, which opens that script afresh.
pub fn script_of_fork(fork: Status) -> Descriptor? {
  // It's asked again, in case it has closed its parent's script in between.
  if bash_script(fork.id.pid) is not none and has_begun(fork) {
    bash_script(fork.id.pid)
  } else {
    none
  }
}

// The path of the script that a fork runs, which makes it no part of `shell`'s own.
fn inner_script(fork: Status, shell: Int) -> Text? {
  file = try bash_script(fork.id.pid)
  is_own = file.identity == bash_script(shell)?.identity and script_of_fork(fork) is none
  if is_own { none } else { file.path else "a removed script" }
}

// `script` is the path of another script, if the process is a fork that runs one.
pub data Member { id: ProcessId, lineage: Lineage, is_shell: Bool, script: Text? = none }

// Whether a child's input or output is a pipe that its parent has, other than by passing it down.
fn is_piped_to(child: Int, parent: Int) -> Bool {
  [0, 1].any(number => {
    own = descriptor(child, number) else return false
    if own.kind is not :pipe or descriptor(parent, number)?.identity == own.identity {
      return false
    }

    open = descriptor_numbers(parent) catch _ { [] }
    open.any(other => descriptor(parent, other)?.identity == own.identity)
  })
}

// What a program starts isn't in the script. But it keeps the children that it had as a shell,
// which is how bash gives it a process substitution.
fn is_inherited(
  child: Status,
  program: Int,
  shell: Int,
  can_be_given: fn([Text], [Text]) -> Bool,
) -> Bool {
  if not child.is_fork and not is_piped_to(child.id.pid, program) { return false }
  (own, parents) = (arguments(child.id.pid) else return false, arguments(program) else return false)
  if child.is_fork {
    own != parents and arguments(shell) == own
  } else {
    can_be_given(own, parents)
  }
}

fn member_of(found: Status, take lineage: Lineage, shell: Int) -> Member {
  script = if found.is_fork { inner_script(found, shell) } else { none }
  Member { id: found.id, lineage, is_shell: found.is_fork and script is none, script }
}

// Adds all that's below the last of the members.
fn add_descendants(
  edit members: List<Member>,
  shell: Int,
  can_be_given: fn([Text], [Text]) -> Bool,
) {
  var done = members.size - 1, census = Census.new()
  while done < members.size {
    member = copy members[done]
    done += 1
    for child in census.children(member.id.pid) {
      if member.is_shell or is_inherited(child, member.id.pid, shell, can_be_given) {
        members.push(member_of(child, member.lineage + [child.id], shell))
      }
    }
  }
}

// A shell, its subshells and their programs, in the order of `comes_before`.
//
// `inherited` is from the last look. `can_be_given` says by their arguments whether one program can
// be the end of another's process substitution.
pub fn members_of(
  shell: ProcessId,
  inherited: [Process],
  can_be_given: fn([Text], [Text]) -> Bool,
) -> List<Member> {
  var members: List<Member> = [Member { id: shell, lineage: [], is_shell: true }]
  add_descendants(edit members, shell.pid, can_be_given)

  // One that has outlived its program keeps the place that it had.
  for process in reverse inherited {
    found = status(process.id.pid) else continue
    if found.id != process.id or members.any(member => member.id == found.id) { continue }
    members.push(member_of(found, process.lineage, shell.pid))
    add_descendants(edit members, shell.pid, can_be_given)
  }

  members.sort_with((first, second) => comes_before(first.lineage, second.lineage))
  members
}
