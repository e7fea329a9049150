// whatline PID
//
// Prints the script that a shell is running, marked with where it has got to.
import cli
import io
import system
import tasks
import ./evidence
import ./goal { Goal }
import ./inspection
import ./interruptions
import ./loops
import ./marks { sites_of }
import ./printable { Printable, is_harmless }
import ./processes { Look, Process, ProcessId }
import ./procfs
import ./prospects { Prospect, as_written, prospects_of }
import ./report { Progress }
import ./stops { Stops }
import ./target { Refusal, Target }
import ./tracker { Activity, Tracker }

// The tool only ever reads.
claim never uses programs
claim never uses files except [files.read]

// Nothing that it prints can control a terminal. The library escapes its own help and messages.
claim before io.write_stdout(bytes) { is_harmless(bytes) }
claim never uses Stdout except [io.write_stdout, cli.read, cli.report]
claim never uses Log except [io.report, cli.report]

const look_interval = 50ms

// A look that finds a shell starting commands is soon repeated, even a little past the limit.
const retry_interval = 5ms
const retry_limit = 250ms

// A look isn't taken all at once, so one that meets a brief command or a kill can mislead.
const confirmation_time = 100ms

// A search for a copy of the script reads all that the job's programs have started.
const copy_search_interval = 500ms

type Pid = Int where it > 0

// Works out where a running shell script has got to, without running any of it.
data Options {
  pid: Pid,              // the shell that's running the script
  watch: Duration = 2s,  // how long to keep watching while several lines fit
  follow: Bool,          // print a line for each new command, until the script ends
  until: Text?,          // wait until the script gets as far as this line, such as 12 or lib/a.sh:2
  context: Size?,        // only print this many lines around the running ones
} where not follow or until is none, "--until can't be used with --follow"

Options is cli.Cli {
  pid as "PID",
  watch as "-w --watch TIME",
  follow as "-f --follow",
  until as "-u --until LINE",
  context as "-C --context LINES"
}

type OutputLost { cause: io.Error }
type WrongLine { name: Text, reason: Text }

fn print(output: Printable) {
  io.write_stdout(output.text) catch cause { fail OutputLost { cause } }
}

// Returns none once the shell has ended.
fn look_at_job(tracker: Tracker) -> Look? {
  inspection.look(tracker.target.shell, tracker.inherited(), (child, program) => {
    evidence.can_be_given(tracker.outline, child, program)
  })
}

// Returns none once the shell has ended, or has become another program.
fn look_at_script(tracker: Tracker) -> Look? {
  look = try look_at_job(tracker)
  if tracker.target.is_in_script() { look } else { none }
}

// Returns none once the script has ended.
fn next_look(edit tracker: Tracker) -> List<Activity>? {
  tracker.observe(try look_at_script(tracker))
}

fn is_settled(tracker: Tracker, activities: [Activity]) -> Bool {
  not activities.is_empty()
    and activities.all(activity => sites_of(tracker.outline, activity.likely).size <= 1)
}

fn watch(edit tracker: Tracker, limit: Duration) -> List<Activity> {
  start = Clock.monotonic()
  loop {
    activities = next_look(edit tracker) else fail Refusal.ended
    is_passing = not tracker.latest_look().is_at_rest()
    is_late = Clock.monotonic() - start >= if is_passing { limit + retry_limit } else { limit }
    if is_late or (not is_passing and is_settled(tracker, activities)) { return activities }
    _ = tasks.sleep(if is_passing { retry_interval } else { look_interval })
    _ = tracker.notice_changes()
  }
}

// A script hasn't ended while its shell has become another program, as by `exec`.
fn look_through_exec(tracker: Tracker) -> Look? {
  target = tracker.target
  loop {
    if look_at_script(tracker) is some(look) { return look }
    if procfs.status(target.shell.pid)?.id != target.shell { return none }
    if procfs.arguments(target.shell.pid) is some(arguments) and arguments != target.command_line {
      return target.after_exec(try look_at_job(tracker), arguments)
    }

    // It's in the middle of one or the other.
    _ = tasks.sleep(retry_interval)
  }
}

// How long the line has to stay reached before that's believed.
fn time_to_confirm(goal: Goal, look: Look, prospects: [Prospect]) -> Duration {
  if not look.is_at_rest() { return retry_limit }
  is_in_program = prospects.any(prospect => {
    prospect.process.role is :program(_) and goal.is_running_in(prospect)
  })

  if is_in_program { 0s } else { confirmation_time }
}

// Whether the line is running, and isn't just one that can't run any more.
fn is_running(tracker: Tracker, goal: Goal, activities: [Activity]) -> Bool {
  written = activities.filter_map(activity => as_written(tracker, activity))
  (prospects_of(tracker, activities) + written).any(prospect => goal.is_running_in(prospect))
}

// Returns none if the script ends before it's seen to have got as far as the line.
fn wait_until(edit tracker: Tracker, name: Str) -> Progress? {
  var found = Goal.of(tracker.outline, name), reached_at: MonotonicTime? = none
  var reason = "that's no line that the script is known to run"
  loop {
    // A script that has ended seems to have lost its files, so this comes before any refusal.
    activities = tracker.observe(try look_through_exec(tracker))
    goal = found else fail WrongLine { name, reason }
    if goal.is_in_script and tracker.target.has_new_edit(tracker.latest_look()) {
      fail WrongLine { name, reason: "the script has been edited" }
    }

    prospects = prospects_of(tracker, activities)
    now = Clock.monotonic()
    reached_at = if goal.is_reached(tracker.outline, prospects) {
      reached_at else now
    } else {
      none
    }

    if reached_at is some(start)
        and now - start >= time_to_confirm(goal, tracker.latest_look(), prospects) {
      oldest_copy = tracker.target.oldest_copy()
      if oldest_copy is some(id) and not is_running(tracker, goal, activities) {
        fail WrongLine {
          name,
          reason: "{report.copy_text(id)}, which may have yet to run that line",
        }
      }

      return progress_of(tracker, activities, oldest_copy)
    }

    _ = tasks.sleep(if reached_at is none { look_interval } else { retry_interval })
    if tracker.notice_changes() is not none {
      found = Goal.of(tracker.outline, name)
      reason = "a file that it depends on has changed, or is no longer sure to be the one sourced"
    }
  }
}

fn progress_of(
  tracker: Tracker,
  take activities: List<Activity>,
  oldest_copy: ProcessId? = none,
) -> Progress {
  items = activities.map(activity => loops.items_of(tracker, activity))
  is_shell_stopped = tracker.latest_look().shell().is_stopped
  resumed = interruptions.resumed(tracker, activities)
  Progress { activities, items, resumed, uptime: procfs.uptime(), is_shell_stopped, oldest_copy }
}

fn announce(tracker: Tracker, lines: [Text]) {
  if not lines.is_empty() {
    print(report.stamped(tracker.target, procfs.uptime(), lines))
  }
}

// Prints each activity when it starts, and again whenever more is known of it.
fn follow(edit tracker: Tracker) {
  var announced = Map<ProcessId, List<Size>>(), warned = Set<Text>(), stops = Stops.new()
  var next_search = Clock.monotonic(), oldest_copy: ProcessId? = none
  while next_look(edit tracker) is some(activities) {
    warnings = report.warnings(tracker.target, tracker.outline)
    announce(tracker, warnings.filter(warning => not warned.has(warning)))
    warned.extend(warnings)
    if Clock.monotonic() >= next_search {
      next_search = Clock.monotonic() + copy_search_interval
      known = replace(edit oldest_copy, tracker.target.oldest_copy())
      if oldest_copy is some(id) and id != known { announce(tracker, [report.copy_note(id)]) }
    }

    processes = tracker.latest_look().processes.sorted_by(process => process.lineage.size)
    announce(tracker, stops.newly_continued(processes).map(report.continued))

    at_rest = activities.filter(activity => not activity.is_passing())
    fresh = at_rest.filter(activity => announced.get(activity.process.id) != activity.likely)
    announce(tracker, report.brief(tracker.outline, progress_of(tracker, fresh)))
    announced = Map.of(at_rest, activity => (activity.process.id, activity.likely))
    announce(tracker, stops.newly_stopped(processes).map(report.stopped))
    _ = tasks.sleep(look_interval)
    if tracker.notice_changes() is some(counterparts) {
      announced = Map.of_pairs(announced.map((id, steps) => (id, counterparts.of(steps))))
    }
  }

  await_last_command(tracker, edit stops)
  announce(tracker, [report.ended])
}

// A shell can turn into another program, as by `exec`, and the job goes on until that ends.
fn await_last_command(tracker: Tracker, edit stops: Stops) {
  shell = tracker.target.shell
  var announced = copy tracker.target.command_line
  while procfs.status(shell.pid) is some(status) and status.id == shell {
    if procfs.arguments(shell.pid) is some(arguments) {
      program = Process {
        id: shell,
        lineage: [],
        role: :program(arguments),
        is_stopped: status.is_stopped(),
      }

      announce(tracker, stops.newly_continued([program]).map(report.continued))
      if arguments != announced { announce(tracker, [report.last_command(arguments)]) }
      announced = arguments
      announce(tracker, stops.newly_stopped([program]).map(report.stopped))
    }

    _ = tasks.sleep(look_interval)
  }
}

fn run(options: Options) -> u8 {
  var tracker = Tracker.new(target.find(options.pid))
  if options.follow {
    follow(edit tracker)
    return 0
  }

  progress = if options.until is some(name) {
    wait_until(edit tracker, name) else {
      print(Printable([report.ended]))
      return 4
    }
  } else {
    activities = watch(edit tracker, options.watch)
    progress_of(tracker, activities, tracker.target.oldest_copy())
  }

  print(report.full(tracker.target, tracker.outline, progress, options.context))
  0
}

fn main() -> u8 {
  options = cli.read<Options>("whatline") catch e { return cli.report(e) }
  run(options) catch e {
    message: Text = match e {
      Refusal(refusal) => refusal.message
      io.Error(error) => "{error}"
      WrongLine(wrong) => {
        return io.report(2, "whatline: --until {wrong.name}: {system.unquoted_line(wrong.reason)}")
      }
      OutputLost(lost) => {
        if lost.cause.reason is :closed { return 141 }
        return io.report(3, "whatline: output was lost: {lost.cause}")
      }
    }

    return io.report(1, "whatline: process {options.pid}: {system.unquoted_line(message)}")
  }
}
