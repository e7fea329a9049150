// All that --until has to allow for. A report can show a process at its best guess, but a wait
// mustn't end on one.
import ./evidence { is_adrift }
import ./interruptions { cut_off_by, resumed_after }
import ./overlap
import ./processes { Process, comes_before }
import ./tracker { Activity, Tracker }

// Where one process may be, and what may still be ahead of it.
pub data Prospect {
  process: Process,
  candidates: List<Size>,    // its likely steps, and the others too if those are only a guess
  may_be_elsewhere: Bool,    // than at any of them, as a shell that's adrift may
  resumed: List<Size> = [],  // what the script may go on with, after a trap or a stop
  cut_off: List<Size> = [],  // what doesn't count as past, if this may be in the script's last trap
}

// The result is in the order of `comes_before`.
pub fn prospects_of(tracker: Tracker, activities: [Activity]) -> List<Prospect> {
  var prospects = activities.map(activity => {
    others = other_guesses(tracker, activity) + awaited_steps(tracker, activity, activities)
    candidates = Set.of(activity.likely + others).keys()
    resumed = resumed_after(tracker, activity, candidates)
    Prospect {
      process: activity.process,
      candidates,
      may_be_elsewhere: is_adrift(tracker.outline, activity.process),
      resumed,
      cut_off: cut_off_by(tracker, activity),
    }
  })

  prospects.sort_with((one, other) => comes_before(one.process.lineage, other.process.lineage))
  prospects
}

// Puts a program that isn't recognized at just the commands that it fits, such as `"$0" "$@"`.
// Returns none for any other process.
pub fn as_written(tracker: Tracker, activity: Activity) -> Prospect? {
  :program(arguments) = activity.process.role else return none
  if activity.is_recognized { return none }
  outline = tracker.outline
  fitting = Set.of(evidence.program_matches(outline, arguments).map(found => found.step))
  Prospect {
    process: activity.process,
    candidates: activity.possible.filter(
      step => fitting.has(step) and outline.steps[step].kind is not :hidden
    ),
    may_be_elsewhere: is_adrift(outline, activity.process),
  }
}

// These go by the likely order, or an `eval` near the top would always be among them.
fn other_guesses(tracker: Tracker, activity: Activity) -> List<Size> {
  if activity.is_recognized and not activity.is_passing() { return [] }
  can_follow = tracker.likely_next(activity.process)
  activity.possible.filter(step => can_follow[step])
}

// A shell is given a step of its own if its children can all be jobs, but they may not be.
fn awaited_steps(tracker: Tracker, activity: Activity, activities: [Activity]) -> List<Size> {
  steps = activities.flat_map(other => {
    if not tracker.latest_look().has_below(activity.process, other.process) { return [] }
    if is_adrift(tracker.outline, other.process) { other.possible } else { other.likely }
  })

  overlap.awaited(tracker.outline, activity.likely, steps, activity.process.lineage.size)
}
