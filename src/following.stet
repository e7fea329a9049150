// --follow, which prints each thing once as it happens. Each type here remembers one kind of thing
// that has been said, and gives the lines for what's new.
import tasks
import ./counterparts { Counterparts }
import ./output { print }
import ./processes { Process, ProcessId }
import ./procfs
import ./progress { Progress }
import ./report
import ./stops { Stops }
import ./target { Target }
import ./tracker { Activity, Tracker }
import ./watching { look_interval, next_look }

// A search for a copy of the script reads all that the job's programs have started.
const copy_search_interval = 500ms

type Notes {
  warnings: Set<Text> = Set(),
  oldest_copy: ProcessId? = none,
  next_search: MonotonicTime,
}

fn Notes.new_warnings(edit self, tracker: Tracker) -> List<Text> {
  fresh = report.warnings(tracker.target, tracker.outline).filter(line => not @warnings.has(line))
  @warnings.extend(fresh)
  fresh
}

fn Notes.new_copy(edit self, target: Target) -> List<Text> {
  if Clock.monotonic() < @next_search { return [] }
  @next_search = Clock.monotonic() + copy_search_interval
  known = replace(edit @oldest_copy, target.oldest_copy())
  if @oldest_copy is some(id) and id != known { [report.copy_note(id)] } else { [] }
}

// The likely steps of each process that was at rest in the last look.
type Places { likely: Map<ProcessId, List<Size>> = Map() }

// Each activity is new when it starts, and again whenever more is known of it.
fn Places.new_activities(edit self, tracker: Tracker, activities: [Activity]) -> List<Text> {
  at_rest = activities.filter(activity => not activity.is_passing())
  fresh = at_rest.filter(activity => @likely.get(activity.process.id) != activity.likely)
  @likely = Map.of(at_rest, activity => (activity.process.id, activity.likely))
  report.brief(tracker.outline, Progress.of(tracker, fresh))
}

fn Places.carry_over(edit self, counterparts: Counterparts) {
  @likely = Map.of_pairs(@likely.map((id, steps) => (id, counterparts.of(steps))))
}

fn announce(target: Target, lines: [Text]) {
  if not lines.is_empty() { print(report.stamped(target, procfs.uptime(), lines)) }
}

pub fn follow(edit tracker: Tracker) {
  var notes = Notes { next_search: Clock.monotonic() }, places = Places {}, stops = Stops.new()
  while next_look(edit tracker) is some(activities) {
    announce(tracker.target, notes.new_warnings(tracker))
    announce(tracker.target, notes.new_copy(tracker.target))

    processes = tracker.latest_look().processes.sorted_by(process => process.lineage.size)
    announce(tracker.target, stops.newly_continued(processes).map(report.continued))
    announce(tracker.target, places.new_activities(tracker, activities))
    announce(tracker.target, stops.newly_stopped(processes).map(report.stopped))

    _ = tasks.sleep(look_interval)
    if tracker.notice_changes() is some(counterparts) { places.carry_over(counterparts) }
  }

  await_last_command(tracker.target, edit stops)
  announce(tracker.target, [report.ended])
}

// A shell can turn into another program, as by `exec`, and the job goes on until that ends.
fn await_last_command(target: Target, edit stops: Stops) {
  var announced = copy target.command_line
  loop {
    match target.occupant() {
      :gone => return
      :changing => {}
      :running(arguments, is_stopped) => {
        program = Process { id: target.shell, lineage: [], role: :program(arguments), is_stopped }
        announce(target, stops.newly_continued([program]).map(report.continued))
        if arguments != announced { announce(target, [report.last_command(arguments)]) }
        announced = arguments
        announce(target, stops.newly_stopped([program]).map(report.stopped))
      }
    }

    _ = tasks.sleep(look_interval)
  }
}
