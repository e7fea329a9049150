// whatline PID
//
// Prints the script that a shell is running, marked with where it has got to.
import cli
import io
import system
import tasks
import ./loops
import ./marks { sites_of }
import ./procfs
import ./report { Progress }
import ./target { Refusal }
import ./tracker { Activity, Tracker }

// The tool only ever reads.
claim never uses programs
claim never uses files except [files.read]

const look_interval = 50ms

// A look that finds the shell between commands is soon repeated, even a little past the limit.
const retry_interval = 5ms
const retry_limit = 250ms

type Pid = Int where it > 0

// Works out where a running shell script has got to, without running any of it.
data Options {
  pid: Pid,              // the shell that's running the script
  watch: Duration = 2s,  // how long to keep watching while several lines fit
  context: Size?,        // only print this many lines around the running ones
}

Options is cli.Cli {
  pid as "PID", watch as "-w --watch TIME", context as "-C --context LINES"
}

type OutputLost { cause: io.Error }

fn print(text: Str) {
  io.write_stdout(text) catch cause { fail OutputLost { cause } }
}

// Returns none once the script has ended.
fn next_look(edit tracker: Tracker) -> List<Activity>? {
  tracker.observe(try tracker.target.look())
}

fn is_settled(tracker: Tracker, activities: [Activity]) -> Bool {
  not activities.is_empty()
    and activities.all(activity => sites_of(tracker.outline, activity.likely).size <= 1)
}

fn watch(edit tracker: Tracker, limit: Duration) -> List<Activity> {
  start = Clock.monotonic()
  loop {
    activities = next_look(edit tracker) else fail Refusal.ended
    is_passing = activities.any(activity => activity.is_passing())
    is_late = Clock.monotonic() - start >= if is_passing { limit + retry_limit } else { limit }
    if is_late or (not is_passing and is_settled(tracker, activities)) { return activities }
    _ = tasks.sleep(if is_passing { retry_interval } else { look_interval })
  }
}

fn progress_of(tracker: Tracker, take activities: List<Activity>) -> Progress {
  items = activities.map(activity => loops.items_of(tracker, activity))
  Progress { activities, items, uptime: procfs.uptime() }
}

fn run(options: Options) {
  var tracker = Tracker.new(target.find(options.pid))
  activities = watch(edit tracker, options.watch)
  progress = progress_of(tracker, activities)
  print(report.full(tracker.target, tracker.outline, progress, options.context))
}

fn main() -> u8 {
  options = cli.read<Options>("whatline") catch e { return cli.report(e) }
  run(options) catch e {
    message: Text = match e {
      Refusal(refusal) => refusal.message
      io.Error(error) => "{error}"
      OutputLost(lost) => {
        if lost.cause.reason is :closed { return 141 }
        return io.report(3, "whatline: output was lost: {lost.cause}")
      }
    }

    return io.report(1, "whatline: process {options.pid}: {system.unquoted_line(message)}")
  }

  0
}
