// Remembers which processes --follow has called stopped, so that it says each change once.
import ./processes { Process, ProcessId }

// Each is kept as it was when it was found stopped. One that's killed never counts as continued.
pub type Stops { stopped: Map<ProcessId, Process> = Map() }

pub fn Stops.new() -> Stops { Stops {} }

pub fn Stops.newly_stopped(edit self, processes: [Process]) -> List<Process> {
  found = processes.filter(process => process.is_stopped and not @stopped.has(process.id))
  for process in found { @stopped[process.id] = process }
  found
}

pub fn Stops.newly_continued(edit self, processes: [Process]) -> List<Process> {
  processes.filter_map(process => if process.is_stopped {
    none
  } else {
    @stopped.swap_remove(process.id)
  })
}
