// Keeps what has been seen of a script, and works out which steps its processes can be.
part tracker_truth, proofs/tracker

import ./counterparts { Counterparts }
import ./evidence { Match, best, has_step, is_adrift }
import ./graph { is_among }
import ./outline { Outline, Step, first_step }
import ./overlap
import ./processes {
  Lineage, Look, Process, ProcessId, ShellState, comes_before, is_before, is_below, shared_depth,
}
import ./read_position { ReadPosition }
import ./target { Target }

// A program that was recognized. `likely` has the best of its matches.
type Sighting { id: ProcessId, lineage: Lineage, matches: List<Match>, likely: List<Size> = [] }

fn Sighting.possible(self) -> List<Size> { @matches.map(found => found.step) }

// What one process is doing. The likely steps are joint candidates, and are among the possible.
pub data Activity {
  process: Process,
  likely: List<Size>,
  possible: List<Size>,
  is_recognized: Bool = true,
}

// A shell that's computing is usually between two commands, and another look will say more.
pub fn Activity.is_passing(self) -> Bool { @process.role is :shell(:running) }

pub type Tracker {
  pub readonly target: Target,
  pub readonly outline: Outline,
  history: List<Sighting> = [],  // in the order of `comes_before`
  position: ReadPosition? = none,
  latest: Look? = none,
}

pub fn Tracker.new(take target: Target) -> Tracker {
  claim every truth: Truth { result.agrees_with(truth) }

  outline = Outline.new(target.text, target.launch)
  Tracker { target, outline }
}

pub fn Tracker.observe(edit self, look: Look) -> List<Activity> {
  // However much passes unseen, no true step is dropped, either now or for the looks to come.
  claim every truth: Truth {
    if (old self).agrees_with(truth) and @could_see(truth, look) {
      @agrees_with(truth) and has_true_steps(result, truth, leaves_of(look))
    }
  }

  // A program that has finished since the last look still separates those that come after it.
  claim every truth: Truth {
    if (old self).agrees_with(truth) and @could_see(truth, look) {
      every sighting in old @history {
        has_process(look, sighting.id)
          or (not @history.is_empty() and all_follow(sighting, @history, truth, @outline))
      }
    }
  }

  @target.notice_edit(look)
  @position = ReadPosition.of(@target, @outline, look)
  @latest = look
  @record(look)
  if not @narrow_possible() {
    // No path fits, so an earlier program must have been mistaken for another.
    @history.clear()
    @record(look)
    _ = @narrow_possible()
  }

  @narrow_likely()
  @forget_finished(look)
  @activities(look)
}

// Outlines the script afresh if a sourced file has changed. What was seen outside it still counts.
pub fn Tracker.notice_changes(edit self) -> Counterparts? {
  outline = try @outline.updated()
  counterparts = Counterparts(@outline, outline)
  @history.retain(sighting => {
    not sighting.matches.any(
      found => evidence.is_specific(found) and counterparts.of([found.step]).is_empty()
    )
  })

  for edit sighting in @history {
    sighting.likely = counterparts.of(sighting.likely)
    carried = sighting.matches.flat_map(found => counterparts.of([found.step])
      .map(step => Match { ..found, step }))
    sighting.matches = Set.of(carried).keys()
  }

  @outline = outline
  counterparts
}

// What has outlived its program can only be found by having been seen before.
pub fn Tracker.inherited(self) -> List<Process> { @latest?.inherited() else [] }

pub fn Tracker.latest_look(self) -> read Look { @latest else panic("nothing has been observed") }

// `is_own_child` is false for the shell itself, and for a child that a sourced function may have
// started. bash doesn't rewind for one that comes from `eval` or `source`.
fn Tracker.allowed(
  self,
  take matches: List<Match>,
  process: Process,
  is_own_child: Bool,
) -> List<Match> {
  claim every found in old matches {
    if @outline.steps.get(found.step) is some(step)
        and can_be_read(@position, step, process, is_own_child) {
      result.has(found)
    }
  }

  position = @position else return matches
  matches.retain(found => {
    step = @outline.steps[found.step]
    has_rewound = is_own_child
      and step.kind is not :hidden
      and not step.place.is_under_hidden
      and not step.place.is_sourced
    position.allows(step.place, has_rewound, process.is_in_subshell())
  })

  matches
}

fn Tracker.ranked(self, take matches: List<Match>, process: Process) -> List<Match> {
  claim evidence.keeps_fits(old matches, result)

  evidence.rank_by_files(edit matches, @outline, process, @latest_look().shell())
  if process.role is :program(arguments) {
    evidence.rank_by_calls(edit matches, @outline, arguments)
  }

  matches
}

// A trap interrupts the script wherever it is, so what may be in one says nothing about the order.
fn Tracker.has_order(self, matches: [Match]) -> Bool {
  evidence.is_recognized(matches) and not matches.any(found => {
    @outline.steps[found.step].place.is_in_trap and evidence.is_specific(found)
  })
}

// A program keeps the matches that it had when it was first recognized, since it may go on to
// change its arguments or its files.
fn Tracker.record(edit self, look: Look) {
  claim every truth: Truth {
    if (old self).agrees_with(truth)
        and follows_outline(truth, @outline)
        and every process in look.processes {
          process.role is :shell(_) or shows_leaf(truth, @outline, @position, process)
        } {
      @agrees_with(truth)
    }
  }

  claim every sighting in old @history { has_process(look, sighting.id) or @history.has(sighting) }

  reachable = @outline.graph.after([first_step])
  for process in look.processes {
    invariant every truth: Truth {
      if (old self).agrees_with(truth)
          and follows_outline(truth, @outline)
          and every other in look.processes {
            other.role is :shell(_) or shows_leaf(truth, @outline, @position, other)
          } {
        @agrees_with(truth)
      }
    }

    :program(arguments) = process.role else continue
    var sighting = @take_sighting(process.id) else @new_sighting(process, arguments, reachable)
    sighting.matches = @allowed(sighting.matches, process, is_own_child: true)
    if @has_order(sighting.matches) { @remember(sighting) }
  }
}

fn Tracker.take_sighting(edit self, id: ProcessId) -> Sighting? {
  claim every known in old @history { known.id == id or @history.has(known) }
  claim every truth: Truth {
    if (old self).agrees_with(truth) {
      @agrees_with(truth)
        and (every known in @history { known.id != id })
        and if result is some(sighting) {
          sighting.id == id and is_right(sighting, truth, @outline)
        }
    }
  }

  @history.remove(try @history.find_where(known => known.id == id))
}

fn Tracker.new_sighting(self, process: Process, arguments: [Text], reachable: [Bool]) -> Sighting {
  claim result.id == process.id and result.lineage == process.lineage
  claim every step in 0..reachable.size {
    if reachable[step] and is_recognized_at(@outline, arguments, step) {
      is_found_at(@outline, result.matches, step)
    }
  }

  matches = evidence.program_matches(@outline, arguments).filter(found => reachable[found.step])
  Sighting { id: process.id, lineage: process.lineage, matches: @ranked(matches, process) }
}

fn Tracker.remember(edit self, take sighting: Sighting) {
  claim @history.has(old sighting) and every known in old @history { @history.has(known) }
  claim every truth: Truth {
    if (old self).agrees_with(truth)
        and follows_outline(truth, @outline)
        and is_right(old sighting, truth, @outline)
        and every known in old @history { known.id != old sighting.id } {
      @agrees_with(truth)
    }
  }

  at = @count_before(sighting.lineage)
  spec before = @history
  @history.insert(at, sighting)
  prove every truth: Truth {
    if is_true(before, truth, @outline)
        and follows_outline(truth, @outline)
        and is_right(old sighting, truth, @outline)
        and every known in before { known.id != old sighting.id } {
      is_true(@history, truth, @outline)
    }
  } by {
    insertion_is_true(before, at, old sighting, @history, truth, @outline)
  }
}

fn Tracker.count_before(self, lineage: Lineage) -> Size {
  claim is_place_for(lineage, @history, result)

  @history.partition_point(sighting => comes_before(sighting.lineage, lineage))
}

// Returns false, having changed nothing, if the sightings can't have happened in their order.
fn Tracker.narrow_possible(edit self) -> Bool {
  // So a history that's true is never thrown away.
  claim every truth: Truth {
    if (old self).agrees_with(truth) { result and @agrees_with(truth) }
  }

  // What's left of each sighting is part of some run through them all.
  claim if result {
    every at, sighting in @history {
      every found in sighting.matches {
        @outline.graph.can_be(possible_steps(old @history), at, found.step)
      }
    }
  }

  claim @history.size == (old @history).size
  claim every truth: Truth {
    if (old self).agrees_with(truth) {
      every sighting in old @history { all_follow(sighting, @history, truth, @outline) }
    }
  }

  var candidates = @history.map(sighting => sighting.possible())
  spec all = candidates
  prove all == possible_steps(@history)
  @outline.graph.narrow(edit candidates)
  prove every truth: Truth {
    if @agrees_with(truth) { is_among(true_steps(@history, truth), candidates) }
  } by {
    prove @outline.graph.can_run(true_steps(@history, truth))
    prove is_among(true_steps(@history, truth), all)
  }

  if candidates.any(steps => steps.is_empty()) { return false }
  for i, steps in candidates {
    invariant has_same_programs(@history, old @history)
    invariant every j in 0..i {
      every found in @history[j].matches { candidates[j].has(found.step) }
    }

    invariant every truth: Truth {
      if (old self).agrees_with(truth) {
        every sighting in @history { has_step(sighting.matches, step_of(truth, sighting.id)) }
      }
    }

    kept = Set.of(steps)
    @history[i].matches.retain(found => kept.has(found.step))
    @history[i].likely.retain(step => kept.has(step))
  }

  prove every truth: Truth {
    if (old self).agrees_with(truth) {
      every sighting in old @history { all_follow(sighting, @history, truth, @outline) }
    }
  } by {
    narrowed_sightings_follow(old @history, @history, truth, @outline)
  }

  true
}

// The likely steps are narrowed among themselves. Otherwise one `eval` near the top, which could
// be any program, would keep the order from ever separating anything.
fn Tracker.narrow_likely(edit self) {
  claim has_same_programs(@history, old @history)
  claim every at, sighting in @history { sighting.matches == (old @history)[at].matches }

  // If the likeliest steps can have run in order, those that can stay joint, and the others go.
  claim every run: [Size] {
    if @outline.graph.can_run(run) and is_likeliest(run, old @history) {
      every at, sighting in @history {
        sighting.likely.has(run[at]) and every step in sighting.likely {
          any other: [Size] {
            @outline.graph.can_run(other)
              and is_likeliest(other, old @history)
              and other.get(at) == step
          }
        }
      }
    }
  }

  claim every truth: Truth {
    if (old self).agrees_with(truth) { @agrees_with(truth) }
  }

  var candidates = @history.map(sighting => {
    if sighting.likely.is_empty() { best(sighting.matches) } else { sighting.likely }
  })

  spec all = candidates
  prove every run: [Size] { is_likeliest(run, @history) == is_among(run, all) }
  @outline.graph.narrow(edit candidates)
  is_consistent = not candidates.any(steps => steps.is_empty())

  for i, steps in candidates {
    invariant every j in 0..i {
      if is_consistent { @history[j].likely == candidates[j] }
    }

    @history[i].likely = if is_consistent { steps } else { best(@history[i].matches) }
  }
}

// A finished program is only needed while the next one to start could come straight after it.
fn Tracker.forget_finished(edit self, look: Look) {
  claim every sighting in @history { (old @history).has(sighting) }
  claim @history.last() == (old @history).last()
  claim every sighting in old @history {
    if every id in sighting.lineage { has_process(look, id) } { @history.has(sighting) }
  }

  claim every truth: Truth {
    if (old self).agrees_with(truth) { @agrees_with(truth) }
  }

  living = Set.of(look.processes.map(process => process.id))
  for i in reverse 1..@history.size {
    lineage = @history[i - 1].lineage
    first_finished = lineage.find_where(id => not living.has(id)) else continue
    if is_below(@history[i].lineage, lineage[..first_finished]) { _ = @history.remove(i - 1) }
  }
}

fn Tracker.activities(self, look: Look) -> List<Activity> {
  claim every truth: Truth {
    if @agrees_with(truth) and @could_see(truth, look) {
      has_true_steps(result, truth, leaves_of(look))
    }
  }

  parents = Set.of(
    look.processes
      .filter(process => not process.lineage.is_empty())
      .map(process => copy process.lineage[..process.lineage.size - 1])
  )
  prove every process in look.processes { parents.has(process.lineage) == has_child(look, process) }
  leaves = look.processes.filter(
    process => process.role is :program(_) or not parents.has(process.lineage)
  )
  prove leaves == leaves_of(look)
  var activities = leaves.map(leaf => @leaf_activity(leaf))
  prove activities.map(activity => activity.process) == leaves
  @keep_overlapping(edit activities)

  // A subshell that may just be waiting for its command says nothing about the shells above it.
  var doubtful = Set<ProcessId>()
  for process in look.processes {
    :shell(state) = process.role else continue
    if not parents.has(process.lineage) { continue }
    below = activities.filter(activity => {
      look.has_below(process, activity.process) and not doubtful.has(activity.process.id)
    })

    activity = @parent_activity(process, state, below) else continue
    steps_below = below.flat_map(other => other.likely)
    if not overlap.awaited(@outline, activity.likely, steps_below, process.lineage.size)
        .is_empty() {
      doubtful.add(process.id)
    }

    activities.push(activity)
  }

  activities
}

// Returns none if the shell is just waiting for what's `below` it.
fn Tracker.parent_activity(
  self,
  process: Process,
  state: ShellState,
  below: [Activity],
) -> Activity? {
  (depth, has_children) = (process.lineage.size, not below.is_empty())
  matches = evidence.shell_matches(@outline, state, depth, has_children)
  activity = @shell_activity(process, matches, below)
  if not activity.likely.is_empty() { return activity }

  // One that's adrift beside its jobs still has steps to come, whether or not any fits it.
  has_only_jobs = below.all(child => {
    child.likely.is_empty() or child.likely.any(step => overlap.is_in_job(@outline, step, depth))
  })

  if not is_adrift(@outline, process) or not has_only_jobs { return none }
  waits = evidence.any_wait_matches(@outline, depth, has_children)
  @shell_activity(process, waits, below)
}

// The likely steps of the sighting before the process.
pub fn Tracker.previous_steps(self, process: Process) -> List<Size> {
  @history.get(@count_before(process.lineage) - 1)?.likely else [first_step]
}

// For each step, whether it can follow those.
pub fn Tracker.likely_next(self, process: Process) -> List<Bool> {
  @outline.graph.after(@previous_steps(process))
}

// The steps that neither the order nor the read position shows a process to be past.
pub fn Tracker.steps_not_past(self, process: Process, with_traps: Bool = false) -> List<Size> {
  can_follow = @likely_next(process)
  var steps = List<Size>()
  for index, step in @outline.steps {
    if step.kind is :junction or not can_follow[index] { continue }
    if step.place.is_in_trap and not with_traps { continue }
    if @position?.is_not_past(step.place) else true { steps.push(index) }
  }

  steps
}

fn Tracker.leaf_activity(self, process: Process) -> Activity {
  claim result.process == process
  claim every truth: Truth {
    if @agrees_with(truth)
        and follows_outline(truth, @outline)
        and shows_leaf(truth, @outline, @position, process) {
      result.possible.has(step_of(truth, process.id))
    }
  }

  match process.role {
    :program(arguments) => @program_activity(process, arguments)
    :shell(state) => {
      matches = evidence.shell_matches(@outline, state, process.lineage.size, has_children: false)
      @shell_activity(process, matches, [])
    }
  }
}

// Narrows each activity by the one beside it, since all are running at once. A busy subshell may be
// starting or ending, and so be at no step at all, as may one that's adrift.
fn Tracker.keep_overlapping(self, edit activities: [Activity]) {
  spec leaves = (old activities).map(activity => activity.process)
  claim every truth: Truth {
    if has_true_steps(old activities, truth, leaves) and run_together(truth, @outline, leaves) {
      has_true_steps(activities, truth, leaves)
    }
  }

  for i in reverse 1..activities.size {
    (earlier, later) = (copy activities[i - 1], copy activities[i])
    if later.is_passing() or is_adrift(@outline, later.process) { continue }
    depth = shared_depth(earlier.process.lineage, later.process.lineage)
    activities[i - 1].narrow_to(
      overlap.still_running(@outline, earlier.possible, later.possible, depth),
      overlap.still_running(@outline, earlier.likely, later.likely, depth),
    )
  }

  for i in 1..activities.size {
    (earlier, later) = (copy activities[i - 1], copy activities[i])
    if earlier.is_passing() or is_adrift(@outline, earlier.process) or not earlier.is_recognized {
      continue
    }

    depth = shared_depth(earlier.process.lineage, later.process.lineage)
    activities[i].narrow_to(
      overlap.started_beside(@outline, earlier.possible, later.possible, depth),
      overlap.started_beside(@outline, earlier.likely, later.likely, depth),
    )
  }
}

// Only a guess can be narrowed to nothing. What was recognized is running, whatever's beside it.
fn Activity.narrow_to(edit self, take possible: List<Size>, likely: [Size]) {
  claim every step in likely {
    if (old possible).has(step) { @likely.has(step) }
  }

  if possible.is_empty() and @is_recognized { return }
  kept = Set.of(possible)
  @possible = possible
  @likely = likely.filter(step => kept.has(step))
  if @likely.is_empty() { @likely = @possible }
}

// Puts a shell at some of `matches`. `below` is what its children and their own children are doing.
fn Tracker.shell_activity(
  self,
  process: Process,
  take matches: List<Match>,
  below: [Activity],
) -> Activity {
  depth = process.lineage.size
  is_subshell = depth > 0
  activity = @after_history(
    process,
    @allowed(@free_of(matches, below, depth), process, is_own_child: is_subshell),
  )
  if below.is_empty() or not activity.likely.is_empty() or not @outline.runs_other_text {
    return activity
  }

  // No `wait` fits, but if its children can all be jobs, it may be at one that the outline lacks.
  if below.any(child => child.likely.is_empty()) { return activity }
  guesses = @free_of(evidence.hidden_waits(@outline, is_subshell), below, depth)
  Activity {
    ..@after_history(process, @allowed(guesses, process, is_own_child: false)),
    is_recognized: false,
  }
}

// The steps that a shell can have gone on to while all that's `below` it runs.
fn Tracker.free_of(self, take matches: List<Match>, below: [Activity], depth: Size) -> List<Match> {
  claim if below.is_empty() { result == old matches }

  for activity in below {
    if activity.likely.is_empty() { continue }
    free = overlap.free_shells(@outline, activity.likely)
    matches.retain(found => {
      place = @outline.steps[found.step].place
      free.has(place.subshell) and place.depth.can_reach(depth)
    })
  }

  matches
}

fn Tracker.program_activity(self, process: Process, arguments: [Text]) -> Activity {
  if @history.first_where(sighting => sighting.id == process.id) is some(sighting) {
    return Activity { process, likely: sighting.likely, possible: sighting.possible() }
  }

  matches = @allowed(evidence.program_matches(@outline, arguments), process, is_own_child: true)
  activity = @after_history(process, matches)
  if evidence.is_recognized(matches) and not activity.likely.is_empty() { return activity }

  is_own_child = not @outline.runs_other_text
  guesses = @allowed(evidence.stranger_matches(@outline, arguments), process, is_own_child)
  Activity { ..@after_history(process, guesses), is_recognized: false }
}

// For each step, whether the process can be there once one of `steps` has started. A shell is still
// at its child's command until it has collected that child.
fn Tracker.next_steps(self, process: Process, steps: [Size]) -> List<Bool> {
  claim result.size == @outline.graph.size()
  claim every to in 0..result.size {
    if any from in steps { @outline.graph.leads_to(from, to) } { result[to] }
  }

  var is_next = @outline.graph.after(steps)
  if process.role is :shell(:has_ended_child) {
    for step in steps { is_next[step] = true }
  }

  is_next
}

// For a process that isn't in the history itself, but has to come after what is.
fn Tracker.after_history(self, process: Process, matches: [Match]) -> Activity {
  claim result.process == process
  claim every truth: Truth {
    step = step_of(truth, process.id)
    if @agrees_with(truth)
        and follows_outline(truth, @outline)
        and has_fact(truth, process.id, process.lineage)
        and @outline.graph.leads_to(first_step, step)
        and has_step(matches, step) {
      result.possible.has(step)
    }
  }

  previous = @history.get(@count_before(process.lineage) - 1)
  can_follow = @next_steps(process, previous?.possible() else [first_step])
  likely_follows = @next_steps(process, previous?.likely else [first_step])
  possible = @ranked(matches.filter(found => can_follow[found.step]), process)
  preferred = possible.filter(found => likely_follows[found.step])
  likely = best(if preferred.is_empty() { possible } else { preferred })
  Activity { process, likely, possible: possible.map(found => found.step) }
}
