// Looks at a script again and again, and shows each look to its tracker.
import tasks
import ./evidence
import ./inspection
import ./marks { sites_of }
import ./processes { Look }
import ./target { Refusal }
import ./tracker { Activity, Tracker }

pub const look_interval = 50ms

// A look that finds a shell starting commands is soon repeated, even a little past the limit.
pub const retry_interval = 5ms
pub const retry_limit = 250ms

// Returns none once the shell has ended.
fn look_at_job(tracker: Tracker) -> Look? {
  inspection.look(tracker.target.shell, tracker.inherited(), (child, program) => {
    evidence.can_be_given(tracker.outline, child, program)
  })
}

// Returns none once the shell has ended, or has become another program.
fn look_at_script(tracker: Tracker) -> Look? {
  look = try look_at_job(tracker)
  if tracker.target.is_in_script() { look } else { none }
}

// Returns none once the script has ended.
pub fn next_look(edit tracker: Tracker) -> List<Activity>? {
  tracker.observe(try look_at_script(tracker))
}

fn is_settled(tracker: Tracker, activities: [Activity]) -> Bool {
  not activities.is_empty()
    and activities.all(activity => sites_of(tracker.outline, activity.likely).size <= 1)
}

// Watches until one line fits each process, or the time is up.
pub fn watch(edit tracker: Tracker, limit: Duration) -> List<Activity> {
  start = Clock.monotonic()
  loop {
    activities = next_look(edit tracker) else fail Refusal.ended
    is_passing = not tracker.latest_look().is_at_rest()
    is_late = Clock.monotonic() - start >= if is_passing { limit + retry_limit } else { limit }
    if is_late or (not is_passing and is_settled(tracker, activities)) { return activities }
    _ = tasks.sleep(if is_passing { retry_interval } else { look_interval })
    _ = tracker.notice_changes()
  }
}

// A script hasn't ended while its shell has become another program, as by `exec`.
pub fn look_through_exec(tracker: Tracker) -> Look? {
  target = tracker.target
  loop {
    if look_at_script(tracker) is some(look) { return look }
    match target.occupant() {
      :gone => return none
      :running(arguments, _) if arguments != target.command_line => {
        return target.after_exec(try look_at_job(tracker), arguments)
      }
      :running(_, _) | :changing => _ = tasks.sleep(retry_interval)
    }
  }
}
