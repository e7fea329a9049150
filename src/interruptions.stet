// Guesses what a trap or a stop has interrupted, since nothing shows where the script had got to.
import ./evidence { is_adrift }
import ./outline { Outline, Step }
import ./overlap
import ./tracker { Activity, Tracker }

// What the script may go on with after any of the activities' traps and stops.
pub fn resumed(tracker: Tracker, activities: [Activity]) -> List<Size> {
  activities.flat_map(activity => resumed_after(tracker, activity, activity.likely))
}

// What the script may go on with, if the activity is at one of `candidates`, and is in a trap or is
// adrift. A trap may have come anywhere that the script isn't past.
pub fn resumed_after(tracker: Tracker, activity: Activity, candidates: [Size]) -> List<Size> {
  can_resume = candidates.any(step => tracker.outline.steps[step].place.can_resume)
  steps = if can_resume { tracker.steps_not_past(activity.process) } else { [] }
  if not is_adrift(tracker.outline, activity.process) { return steps }
  steps + left_by_stop(tracker, activity, candidates)
}

// A shell that's adrift may be anywhere that it isn't past, but a job's stays inside that job.
fn left_by_stop(tracker: Tracker, activity: Activity, candidates: [Size]) -> List<Size> {
  outline = tracker.outline
  process = activity.process
  var steps = tracker.steps_not_past(process, with_traps: true)
  jobs = Set.of(activity.possible.map(step => outline.steps[step].place.job))
  if not jobs.is_empty() and not jobs.has(none) {
    steps.retain(step => jobs.any(job => job is some(frame) and outline.frames[frame].holds(step)))
  }

  // If it seems to have been waiting, it's at one of its candidates or at a step that looks the
  // same.
  match (process.role, process.doubt) {
    (:shell(:waiting_for_child), some(:collected_command)) => {
      ran = (steps + tracker.previous_steps(process)).filter(
        step => is_awaited(outline, step, process.lineage.size)
      )
      can_follow = outline.graph.after(ran)
      steps.filter(step => can_follow[step])
    }
    (:shell(:blocked), some(:opened_file)) => {
      opening = Set.of(steps.filter(step => may_open_file(outline.steps[step])))
      (can_follow, shown) = (outline.graph.after(opening.keys()), Set.of(candidates))
      steps.filter(step => can_follow[step] or (opening.has(step) and not shown.has(step)))
    }
    else => steps
  }
}

// Whether a shell at that depth can be waiting for a child that's at the step.
fn is_awaited(outline: Outline, index: Size, depth: Size) -> Bool {
  step = outline.steps[index]
  (step.kind is :program(_) | :hidden or step.place.depth.least > depth)
    and not overlap.is_in_job(outline, index, depth)
}

fn may_open_file(step: Step) -> Bool {
  step.kind is :hidden | :builtin(".") or step.streams.any((_, stream) => stream is not :pipe)
}

// Whether a process at that step may be running a trap that ends the script. A shell is only busy
// there for more than a moment if the trap has a loop.
fn may_be_ending(outline: Outline, activity: Activity, step: Size) -> Bool {
  place = outline.steps[step].place
  if activity.process.has_left_script() { return place.is_in_trap }
  place.can_end
    and (not activity.is_passing()
      or is_adrift(outline, activity.process)
      or outline.frames_around(step).any(frame => outline.frames[frame].kind is :repeat(_)))
}

// What doesn't count as past, if the activity may be in the script's last trap.
//
// Nothing shows whether the script had failed by then, or where. If the process may be elsewhere,
// what it's past has had its turn either way, unless that ran beside something else.
pub fn cut_off_by(tracker: Tracker, activity: Activity) -> List<Size> {
  outline = tracker.outline
  if not activity.likely.any(step => may_be_ending(outline, activity, step)) { return [] }
  is_in_trap = activity.likely.all(step => outline.steps[step].place.is_in_trap)
  var steps = tracker.steps_not_past(activity.process)
  for index, step in outline.steps {
    if is_in_trap or step.place.job is not none or step.place.pipeline is not none {
      steps.push(index)
    }
  }

  steps
}
