// whatline PID
//
// Prints the script that a shell is running, marked with where it has got to.
import cli
import io
import system
import tasks
import ./goal { Goal }
import ./output { OutputLost, print }
import ./printable { Printable, is_harmless }
import ./processes { Look, Process, ProcessId }
import ./procfs
import ./progress { Progress }
import ./prospects { Prospect, as_written, prospects_of }
import ./report
import ./stops { Stops }
import ./target { Refusal }
import ./tracker { Activity, Tracker }
import ./watching {
  look_interval, look_through_exec, next_look, retry_interval, retry_limit, watch,
}

// The tool only ever reads.
claim never uses programs
claim never uses files except [files.read]

// Nothing that it prints can control a terminal. The library escapes its own help and messages.
claim before io.write_stdout(bytes) { is_harmless(bytes) }
claim never uses Stdout except [io.write_stdout, cli.read, cli.report]
claim never uses Log except [io.report, cli.report]

// A look isn't taken all at once, so one that meets a brief command or a kill can mislead.
const confirmation_time = 100ms

// A search for a copy of the script reads all that the job's programs have started.
const copy_search_interval = 500ms

type Pid = Int where it > 0

// Works out where a running shell script has got to, without running any of it.
data Options {
  pid: Pid,              // the shell that's running the script
  watch: Duration = 2s,  // how long to keep watching while several lines fit
  follow: Bool,          // print a line for each new command, until the script ends
  until: Text?,          // wait until the script gets as far as this line, such as 12 or lib/a.sh:2
  context: Size?,        // only print this many lines around the running ones
} where not follow or until is none, "--until can't be used with --follow"

Options is cli.Cli {
  pid as "PID",
  watch as "-w --watch TIME",
  follow as "-f --follow",
  until as "-u --until LINE",
  context as "-C --context LINES"
}

type WrongLine { name: Text, reason: Text }

// How long the line has to stay reached before that's believed.
fn time_to_confirm(goal: Goal, look: Look, prospects: [Prospect]) -> Duration {
  if not look.is_at_rest() { return retry_limit }
  is_in_program = prospects.any(prospect => {
    prospect.process.role is :program(_) and goal.is_running_in(prospect)
  })

  if is_in_program { 0s } else { confirmation_time }
}

// Whether the line is running, and isn't just one that can't run any more.
fn is_running(tracker: Tracker, goal: Goal, activities: [Activity]) -> Bool {
  written = activities.filter_map(activity => as_written(tracker, activity))
  (prospects_of(tracker, activities) + written).any(prospect => goal.is_running_in(prospect))
}

// Returns none if the script ends before it's seen to have got as far as the line.
fn wait_until(edit tracker: Tracker, name: Str) -> Progress? {
  var found = Goal.of(tracker.outline, name), reached_at: MonotonicTime? = none
  var reason = "that's no line that the script is known to run"
  loop {
    // A script that has ended seems to have lost its files, so this comes before any refusal.
    activities = tracker.observe(try look_through_exec(tracker))
    goal = found else fail WrongLine { name, reason }
    if goal.is_in_script and tracker.target.has_new_edit(tracker.latest_look()) {
      fail WrongLine { name, reason: "the script has been edited" }
    }

    prospects = prospects_of(tracker, activities)
    now = Clock.monotonic()
    reached_at = if goal.is_reached(tracker.outline, prospects) {
      reached_at else now
    } else {
      none
    }

    if reached_at is some(start)
        and now - start >= time_to_confirm(goal, tracker.latest_look(), prospects) {
      oldest_copy = tracker.target.oldest_copy()
      if oldest_copy is some(id) and not is_running(tracker, goal, activities) {
        fail WrongLine {
          name,
          reason: "{report.copy_text(id)}, which may have yet to run that line",
        }
      }

      return Progress.of(tracker, activities, oldest_copy)
    }

    _ = tasks.sleep(if reached_at is none { look_interval } else { retry_interval })
    if tracker.notice_changes() is not none {
      found = Goal.of(tracker.outline, name)
      reason = "a file that it depends on has changed, or is no longer sure to be the one sourced"
    }
  }
}

fn announce(tracker: Tracker, lines: [Text]) {
  if not lines.is_empty() {
    print(report.stamped(tracker.target, procfs.uptime(), lines))
  }
}

// Prints each activity when it starts, and again whenever more is known of it.
fn follow(edit tracker: Tracker) {
  var announced = Map<ProcessId, List<Size>>(), warned = Set<Text>(), stops = Stops.new()
  var next_search = Clock.monotonic(), oldest_copy: ProcessId? = none
  while next_look(edit tracker) is some(activities) {
    warnings = report.warnings(tracker.target, tracker.outline)
    announce(tracker, warnings.filter(warning => not warned.has(warning)))
    warned.extend(warnings)
    if Clock.monotonic() >= next_search {
      next_search = Clock.monotonic() + copy_search_interval
      known = replace(edit oldest_copy, tracker.target.oldest_copy())
      if oldest_copy is some(id) and id != known { announce(tracker, [report.copy_note(id)]) }
    }

    processes = tracker.latest_look().processes.sorted_by(process => process.lineage.size)
    announce(tracker, stops.newly_continued(processes).map(report.continued))

    at_rest = activities.filter(activity => not activity.is_passing())
    fresh = at_rest.filter(activity => announced.get(activity.process.id) != activity.likely)
    announce(tracker, report.brief(tracker.outline, Progress.of(tracker, fresh)))
    announced = Map.of(at_rest, activity => (activity.process.id, activity.likely))
    announce(tracker, stops.newly_stopped(processes).map(report.stopped))
    _ = tasks.sleep(look_interval)
    if tracker.notice_changes() is some(counterparts) {
      announced = Map.of_pairs(announced.map((id, steps) => (id, counterparts.of(steps))))
    }
  }

  await_last_command(tracker, edit stops)
  announce(tracker, [report.ended])
}

// A shell can turn into another program, as by `exec`, and the job goes on until that ends.
fn await_last_command(tracker: Tracker, edit stops: Stops) {
  shell = tracker.target.shell
  var announced = copy tracker.target.command_line
  loop {
    occupant = tracker.target.occupant()
    if occupant is :gone { return }
    if occupant is :running(arguments, is_stopped) {
      program = Process { id: shell, lineage: [], role: :program(arguments), is_stopped }
      announce(tracker, stops.newly_continued([program]).map(report.continued))
      if arguments != announced { announce(tracker, [report.last_command(arguments)]) }
      announced = arguments
      announce(tracker, stops.newly_stopped([program]).map(report.stopped))
    }

    _ = tasks.sleep(look_interval)
  }
}

fn run(options: Options) -> u8 {
  var tracker = Tracker.new(target.find(options.pid))
  if options.follow {
    follow(edit tracker)
    return 0
  }

  progress = if options.until is some(name) {
    wait_until(edit tracker, name) else {
      print(Printable([report.ended]))
      return 4
    }
  } else {
    activities = watch(edit tracker, options.watch)
    Progress.of(tracker, activities, tracker.target.oldest_copy())
  }

  print(report.full(tracker.target, tracker.outline, progress, options.context))
  0
}

fn main() -> u8 {
  options = cli.read<Options>("whatline") catch e { return cli.report(e) }
  run(options) catch e {
    message: Text = match e {
      Refusal(refusal) => refusal.message
      io.Error(error) => "{error}"
      WrongLine(wrong) => {
        return io.report(2, "whatline: --until {wrong.name}: {system.unquoted_line(wrong.reason)}")
      }
      OutputLost(lost) => {
        if lost.cause.reason is :closed { return 141 }
        return io.report(3, "whatline: output was lost: {lost.cause}")
      }
    }

    return io.report(1, "whatline: process {options.pid}: {system.unquoted_line(message)}")
  }
}
