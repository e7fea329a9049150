// Makes up what a look at a script finds. A process's pid is also the tick that it started in.
import ./processes { Look, Process, ProcessId, ShellState }
import ./target { Target }
import ./tracker { Tracker }

pub fn id_of(pid: Int) -> ProcessId { ProcessId { pid, started: pid } }

// `pids` has any subshells, and then the program's own pid.
pub fn program(pids: [Int], command: Str) -> Process {
  arguments = command.words().map(word => "{word}")
  lineage = pids.map(pid => id_of(pid))
  Process { id: lineage[lineage.size - 1], lineage, role: :program(arguments) }
}

pub fn shell(pids: [Int], state: ShellState = :waiting_for_child) -> Process {
  Process {
    id: id_of(pids.last() else 1),
    lineage: pids.map(pid => id_of(pid)),
    role: :shell(state),
  }
}

pub fn look_of(children: [Process], state: ShellState = :waiting_for_child) -> Look {
  Look { processes: children + [shell([], state)] }
}

// It has no read position to go by.
pub fn tracker_of(script: Str) -> Tracker {
  Tracker.new(Target { shell: id_of(1), name: "export.sh", text: script })
}
