// Makes up what a look at a script finds, and gets the answers for it. A process's pid is also the
// tick that it started in.
import ./interruptions { resumed }
import ./loops
import ./marks { LineMarks, marks_of }
import ./processes { Look, Process, ProcessId, ShellState }
import ./progress { Progress }
import ./report
import ./target { Target }
import ./tracker { Activity, Tracker }

pub fn id_of(pid: Int) -> ProcessId { ProcessId { pid, started: pid } }

// `pids` has any subshells, and then the program's own pid.
pub fn program(pids: [Int], command: Str) -> Process {
  arguments = command.words().map(word => "{word}")
  lineage = pids.map(pid => id_of(pid))
  Process { id: lineage[lineage.size - 1], lineage, role: :program(arguments) }
}

pub fn shell(pids: [Int], state: ShellState = :waiting_for_child) -> Process {
  Process {
    id: id_of(pids.last() else 1),
    lineage: pids.map(pid => id_of(pid)),
    role: :shell(state),
  }
}

pub fn look_of(children: [Process], state: ShellState = :waiting_for_child) -> Look {
  Look { processes: children + [shell([], state)] }
}

// It has no read position to go by.
pub fn tracker_of(script: Str) -> Tracker {
  Tracker.new(Target { shell: id_of(1), name: "export.sh", text: script })
}

// The marks of all the lines, including any sourced file's.
pub fn marks_during(tracker: Tracker, activities: [Activity]) -> List<LineMarks> {
  outline = tracker.outline
  marks_of(outline, outline.sources.line_count, activities, resumed(tracker, activities))
}

// The machine has been up for an hour, whatever its /proc says.
pub fn progress_after(edit tracker: Tracker, look: Look) -> Progress {
  activities = tracker.observe(look)
  items = activities.map(activity => loops.items_of(tracker, activity))
  Progress { activities, items, resumed: resumed(tracker, activities), uptime: 1h }
}

// What --follow would say, if that were the shell's only child.
pub fn said_of(edit tracker: Tracker, command: Str) -> Text {
  progress = progress_after(edit tracker, look_of([program([10], command)]))
  report.brief(tracker.outline, progress)[0]
}
