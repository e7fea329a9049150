// Takes one look at a running script's processes.
import ./family { Member, members_of }
import ./processes { Look, Process, ProcessId, Role, StopDoubt }
import ./procfs
import ./shell_state { Children }

fn inspect(member: Member) -> Process? {
  pid = member.id.pid

  // A fork has its parent's command line, so an inner script's arguments can't be seen.
  role: Role = if member.is_shell {
    :shell(shell_state.state_of(pid))
  } else if member.script is some(path) {
    :program([path])
  } else {
    :program(try procfs.arguments(pid))
  }

  // The descriptors of a program such as sudo are private, but its arguments still count.
  descriptors = {
    if member.is_shell { procfs.shell_descriptors(pid) } else { procfs.program_descriptors(pid) }
  } catch _ {
    []
  }

  is_stopped = procfs.status(pid) is some(found) and found.is_stopped()
  doubt: StopDoubt? = if is_stopped and member.is_shell {
    shell_state.stop_doubt(pid)
  } else {
    none
  }

  Process { id: member.id, lineage: member.lineage, role, descriptors, is_stopped, doubt }
}

// `missed` has the members that came or went, or couldn't be read.
fn confirm_shells(edit processes: [Process], missed: [Member]) {
  seen = Set.of(processes.map(process => process.id.pid))
  parents = Set.of(processes.filter_map(process => process.parent_lineage()))
  unsettled = Set.of(missed.map(member => copy member.lineage[..member.lineage.size - 1]))
  for edit process in processes {
    :shell(state) = process.role else continue
    children: Children = if unsettled.has(process.lineage) {
      :came_or_went
    } else if parents.has(process.lineage) {
      :stayed
    } else {
      :absent
    }

    process.role = :shell(shell_state.confirmed(process, state, children, seen))
  }
}

pub fn is_never_given(_child: [Text], _program: [Text]) -> Bool { false }

// Returns none if the shell has ended. The other parameters are as for `members_of`.
//
// The family is listed before and after the rest is read, and only a process that's in both lists
// is kept. So all that's returned, including the read position, was true while each of them ran.
pub fn look(
  shell: ProcessId,
  inherited: [Process] = [],
  can_be_given: fn([Text], [Text]) -> Bool = is_never_given,
) -> Look? {
  before = members_of(shell, inherited, can_be_given)
  var processes = before.filter_map(member => inspect(member))
  after = members_of(shell, inherited, can_be_given)
  if procfs.status(shell.pid)?.id != shell { return none }

  steady = Set.of(Set.of(before).intersection(Set.of(after)).map(member => member.id))
  processes.retain(process => steady.has(process.id))
  kept = Set.of(processes.map(process => process.id))
  confirm_shells(edit processes, missed: (before + after).filter(member => not kept.has(member.id)))
  Look { processes }
}
