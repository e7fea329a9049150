// Works out which steps each process of one look can be at, given the programs that came before.
part of tracker

// What one process is doing. The likely steps are joint candidates, and are among the possible.
pub data Activity {
  process: Process,
  likely: List<Size>,
  possible: List<Size>,
  is_recognized: Bool = true,
}

// A shell that's computing is usually between two commands, and another look will say more.
pub fn Activity.is_passing(self) -> Bool { @process.role is :shell(:running) }

fn Tracker.activities(self, look: Look) -> List<Activity> {
  claim every truth: Truth {
    if @agrees_with(truth) and @could_see(truth, look) {
      has_true_steps(result, truth, leaves_of(look))
    }
  }

  parents = Set.of(
    look.processes
      .filter(process => not process.lineage.is_empty())
      .map(process => copy process.lineage[..process.lineage.size - 1])
  )
  prove every process in look.processes { parents.has(process.lineage) == has_child(look, process) }
  leaves = look.processes.filter(
    process => process.role is :program(_) or not parents.has(process.lineage)
  )
  prove leaves == leaves_of(look)
  var activities = leaves.map(leaf => @leaf_activity(leaf))
  prove activities.map(activity => activity.process) == leaves
  @keep_overlapping(edit activities)

  // A subshell that may just be waiting for its command says nothing about the shells above it.
  var doubtful = Set<ProcessId>()
  for process in look.processes {
    :shell(state) = process.role else continue
    if not parents.has(process.lineage) { continue }
    below = activities.filter(activity => {
      look.has_below(process, activity.process) and not doubtful.has(activity.process.id)
    })

    activity = @parent_activity(process, state, below) else continue
    steps_below = below.flat_map(other => other.likely)
    if not overlap.awaited(@outline, activity.likely, steps_below, process.lineage.size)
        .is_empty() {
      doubtful.add(process.id)
    }

    activities.push(activity)
  }

  activities
}

// Returns none if the shell is just waiting for what's `below` it.
fn Tracker.parent_activity(
  self,
  process: Process,
  state: ShellState,
  below: [Activity],
) -> Activity? {
  (depth, has_children) = (process.lineage.size, not below.is_empty())
  matches = evidence.shell_matches(@outline, state, depth, has_children)
  activity = @shell_activity(process, matches, below)
  if not activity.likely.is_empty() { return activity }

  // One that's adrift beside its jobs still has steps to come, whether or not any fits it.
  has_only_jobs = below.all(child => {
    child.likely.is_empty() or child.likely.any(step => overlap.is_in_job(@outline, step, depth))
  })

  if not is_adrift(@outline, process) or not has_only_jobs { return none }
  waits = evidence.any_wait_matches(@outline, depth, has_children)
  @shell_activity(process, waits, below)
}

fn Tracker.leaf_activity(self, process: Process) -> Activity {
  claim result.process == process
  claim every truth: Truth {
    if @agrees_with(truth)
        and follows_outline(truth, @outline)
        and shows_leaf(truth, @outline, @position, process) {
      result.possible.has(step_of(truth, process.id))
    }
  }

  match process.role {
    :program(arguments) => @program_activity(process, arguments)
    :shell(state) => {
      matches = evidence.shell_matches(@outline, state, process.lineage.size, has_children: false)
      @shell_activity(process, matches, [])
    }
  }
}

// Narrows each activity by the one beside it, since all are running at once. A busy subshell may be
// starting or ending, and so be at no step at all, as may one that's adrift.
fn Tracker.keep_overlapping(self, edit activities: [Activity]) {
  spec leaves = (old activities).map(activity => activity.process)
  claim every truth: Truth {
    if has_true_steps(old activities, truth, leaves) and run_together(truth, @outline, leaves) {
      has_true_steps(activities, truth, leaves)
    }
  }

  for i in reverse 1..activities.size {
    (earlier, later) = (copy activities[i - 1], copy activities[i])
    if later.is_passing() or is_adrift(@outline, later.process) { continue }
    depth = shared_depth(earlier.process.lineage, later.process.lineage)
    activities[i - 1].narrow_to(
      overlap.still_running(@outline, earlier.possible, later.possible, depth),
      overlap.still_running(@outline, earlier.likely, later.likely, depth),
    )
  }

  for i in 1..activities.size {
    (earlier, later) = (copy activities[i - 1], copy activities[i])
    if earlier.is_passing() or is_adrift(@outline, earlier.process) or not earlier.is_recognized {
      continue
    }

    depth = shared_depth(earlier.process.lineage, later.process.lineage)
    activities[i].narrow_to(
      overlap.started_beside(@outline, earlier.possible, later.possible, depth),
      overlap.started_beside(@outline, earlier.likely, later.likely, depth),
    )
  }
}

// Only a guess can be narrowed to nothing. What was recognized is running, whatever's beside it.
fn Activity.narrow_to(edit self, take possible: List<Size>, likely: [Size]) {
  claim every step in likely {
    if (old possible).has(step) { @likely.has(step) }
  }

  if possible.is_empty() and @is_recognized { return }
  kept = Set.of(possible)
  @possible = possible
  @likely = likely.filter(step => kept.has(step))
  if @likely.is_empty() { @likely = @possible }
}

// Puts a shell at some of `matches`. `below` is what its children and their own children are doing.
fn Tracker.shell_activity(
  self,
  process: Process,
  take matches: List<Match>,
  below: [Activity],
) -> Activity {
  depth = process.lineage.size
  is_subshell = depth > 0
  activity = @after_sightings(
    process,
    @allowed(@free_of(matches, below, depth), process, is_own_child: is_subshell),
  )
  if below.is_empty() or not activity.likely.is_empty() or not @outline.runs_other_text {
    return activity
  }

  // No `wait` fits, but if its children can all be jobs, it may be at one that the outline lacks.
  if below.any(child => child.likely.is_empty()) { return activity }
  guesses = @free_of(evidence.hidden_waits(@outline, is_subshell), below, depth)
  Activity {
    ..@after_sightings(process, @allowed(guesses, process, is_own_child: false)),
    is_recognized: false,
  }
}

// The steps that a shell can have gone on to while all that's `below` it runs.
fn Tracker.free_of(self, take matches: List<Match>, below: [Activity], depth: Size) -> List<Match> {
  claim if below.is_empty() { result == old matches }

  for activity in below {
    if activity.likely.is_empty() { continue }
    free = overlap.free_shells(@outline, activity.likely)
    matches.retain(found => {
      place = @outline.steps[found.step].place
      free.has(place.subshell) and place.depth.can_reach(depth)
    })
  }

  matches
}

fn Tracker.program_activity(self, process: Process, arguments: [Text]) -> Activity {
  if @sightings.first_where(sighting => sighting.id == process.id) is some(sighting) {
    return Activity { process, likely: sighting.likely, possible: sighting.possible() }
  }

  matches = @allowed(evidence.program_matches(@outline, arguments), process, is_own_child: true)
  activity = @after_sightings(process, matches)
  if evidence.is_recognized(matches) and not activity.likely.is_empty() { return activity }

  is_own_child = not @outline.runs_other_text
  guesses = @allowed(evidence.stranger_matches(@outline, arguments), process, is_own_child)
  Activity { ..@after_sightings(process, guesses), is_recognized: false }
}

// For each step, whether the process can be there once one of `steps` has started. A shell is still
// at its child's command until it has collected that child.
fn Tracker.next_steps(self, process: Process, steps: [Size]) -> List<Bool> {
  claim result.size == @outline.graph.size()
  claim every to in 0..result.size {
    if any from in steps { @outline.graph.leads_to(from, to) } { result[to] }
  }

  var is_next = @outline.graph.after(steps)
  if process.role is :shell(:has_ended_child) {
    for step in steps { is_next[step] = true }
  }

  is_next
}

// For a process that has no sighting of its own, but has to come after those that there are.
fn Tracker.after_sightings(self, process: Process, matches: [Match]) -> Activity {
  claim result.process == process
  claim every truth: Truth {
    step = step_of(truth, process.id)
    if @agrees_with(truth)
        and follows_outline(truth, @outline)
        and has_fact(truth, process.id, process.lineage)
        and @outline.graph.leads_to(first_step, step)
        and has_step(matches, step) {
      result.possible.has(step)
    }
  }

  previous = @sightings.get(@count_before(process.lineage) - 1)
  can_follow = @next_steps(process, previous?.possible() else [first_step])
  likely_follows = @next_steps(process, previous?.likely else [first_step])
  possible = @ranked(matches.filter(found => can_follow[found.step]), process)
  preferred = possible.filter(found => likely_follows[found.step])
  likely = best(if preferred.is_empty() { possible } else { preferred })
  Activity { process, likely, possible: possible.map(found => found.step) }
}
