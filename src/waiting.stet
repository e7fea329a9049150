// --until, which waits for the script to get as far as a line.
import tasks
import ./goal { Goal }
import ./processes { Look }
import ./progress { Progress }
import ./prospects { Prospect, as_written, prospects_of }
import ./report
import ./tracker { Activity, Tracker }
import ./watching { look_interval, look_through_exec, retry_interval, retry_limit }

pub data WrongLine { name: Text, reason: Text }

// The line that was asked for. If the outline doesn't have it, `absence` says why.
type AwaitedLine { name: Text, goal: Goal?, absence: Text }

fn AwaitedLine.new(tracker: Tracker, name: Str) -> AwaitedLine {
  absence = "that's no line that the script is known to run"
  AwaitedLine { name, goal: Goal.of(tracker.outline, name), absence }
}

fn AwaitedLine.notice_changes(edit self, edit tracker: Tracker) {
  if tracker.notice_changes() is none { return }
  @goal = Goal.of(tracker.outline, @name)
  @absence = "a file that it depends on has changed, or is no longer sure to be the one sourced"
}

// Fails if the line can't be waited for, as things are at the latest look.
fn AwaitedLine.checked_goal(self, tracker: Tracker) -> read Goal {
  goal = @goal else fail WrongLine { name: @name, reason: @absence }
  if goal.is_in_script and tracker.target.has_new_edit(tracker.latest_look()) {
    fail WrongLine { name: @name, reason: "the script has been edited" }
  }

  goal
}

// A look isn't taken all at once, so one that meets a brief command or a kill can mislead.
const confirmation_time = 100ms

// How long the line has to stay reached before that's believed.
fn time_to_confirm(goal: Goal, look: Look, prospects: [Prospect]) -> Duration {
  if not look.is_at_rest() { return retry_limit }
  is_in_program = prospects.any(prospect => {
    prospect.process.role is :program(_) and goal.is_running_in(prospect)
  })

  if is_in_program { 0s } else { confirmation_time }
}

// When the line was first found to be reached, if it has been at every look since.
type Confirmation { since: MonotonicTime? = none }

// Adds the latest look, and returns whether the line has now been reached for long enough.
fn Confirmation.add(edit self, tracker: Tracker, goal: Goal, prospects: [Prospect]) -> Bool {
  now = Clock.monotonic()
  @since = if goal.is_reached(tracker.outline, prospects) { @since else now } else { none }
  @since is some(start) and now - start >= time_to_confirm(goal, tracker.latest_look(), prospects)
}

fn Confirmation.time_to_next_look(self) -> Duration {
  if @since is none { look_interval } else { retry_interval }
}

// Whether the line is running, and isn't just one that can't run any more.
fn is_running(tracker: Tracker, goal: Goal, activities: [Activity]) -> Bool {
  prospects_of(tracker, activities).any(prospect => goal.is_running_in(prospect))
    or activities.any(activity => {
      as_written(tracker, activity) is some(prospect) and goal.is_running_in(prospect)
    })
}

// For a line that's reached. Fails if it's only past, and a copy of the script may still run it.
fn answer(tracker: Tracker, name: Str, goal: Goal, take activities: List<Activity>) -> Progress {
  oldest_copy = tracker.target.oldest_copy()
  if oldest_copy is some(id) and not is_running(tracker, goal, activities) {
    fail WrongLine { name, reason: "{report.copy_text(id)}, which may have yet to run that line" }
  }

  Progress.of(tracker, activities, oldest_copy)
}

// Returns none if the script ends before it's seen to have got as far as the line.
pub fn wait_until(edit tracker: Tracker, name: Str) -> Progress? {
  var line = AwaitedLine.new(tracker, name), confirmation = Confirmation {}
  loop {
    // A script that has ended seems to have lost its files, so this comes before any refusal.
    activities = tracker.observe(try look_through_exec(tracker))
    goal = line.checked_goal(tracker)
    if confirmation.add(tracker, goal, prospects_of(tracker, activities)) {
      return answer(tracker, name, goal, activities)
    }

    _ = tasks.sleep(confirmation.time_to_next_look())
    line.notice_changes(edit tracker)
  }
}
