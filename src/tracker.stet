// Keeps the programs that have been seen, and narrows their steps by the order that they ran in.
part tracker_activities, tracker_truth, proofs/tracker

import ./counterparts { Counterparts }
import ./evidence { Match, best, has_step, is_adrift }
import ./graph { is_among }
import ./outline { Outline, Step, first_step }
import ./overlap
import ./processes {
  Lineage, Look, Process, ProcessId, ShellState, comes_before, is_before, is_below, shared_depth,
}
import ./read_position { ReadPosition }
import ./target { Target }

// A program that was recognized. `likely` has the best of its matches.
type Sighting { id: ProcessId, lineage: Lineage, matches: List<Match>, likely: List<Size> = [] }

fn Sighting.possible(self) -> List<Size> { @matches.map(found => found.step) }

pub type Tracker {
  pub readonly target: Target,
  pub readonly outline: Outline,
  sightings: List<Sighting> = [],  // in the order of `comes_before`
  position: ReadPosition? = none,
  latest: Look? = none,
}

pub fn Tracker.new(take target: Target) -> Tracker {
  claim every truth: Truth { result.agrees_with(truth) }

  outline = Outline.new(target.text, target.launch)
  Tracker { target, outline }
}

pub fn Tracker.observe(edit self, look: Look) -> List<Activity> {
  // However much passes unseen, no true step is dropped, either now or for the looks to come.
  claim every truth: Truth {
    if (old self).agrees_with(truth) and @could_see(truth, look) {
      @agrees_with(truth) and has_true_steps(result, truth, leaves_of(look))
    }
  }

  // A program that has finished since the last look still separates those that come after it.
  claim every truth: Truth {
    if (old self).agrees_with(truth) and @could_see(truth, look) {
      every sighting in old @sightings {
        has_process(look, sighting.id)
          or (not @sightings.is_empty() and all_follow(sighting, @sightings, truth, @outline))
      }
    }
  }

  @target.notice_edit(look)
  @position = ReadPosition.of(@target, @outline, look)
  @latest = look
  @record(look)
  if not @narrow_possible() {
    // No path fits, so an earlier program must have been mistaken for another.
    @sightings.clear()
    @record(look)
    _ = @narrow_possible()
  }

  @narrow_likely()
  @forget_finished(look)
  @activities(look)
}

// Outlines the script afresh if a sourced file has changed. What was seen outside it still counts.
pub fn Tracker.notice_changes(edit self) -> Counterparts? {
  outline = try @outline.updated()
  counterparts = Counterparts(@outline, outline)
  @sightings.retain(sighting => {
    not sighting.matches.any(
      found => evidence.is_specific(found) and counterparts.of([found.step]).is_empty()
    )
  })

  for edit sighting in @sightings {
    sighting.likely = counterparts.of(sighting.likely)
    carried = sighting.matches.flat_map(found => counterparts.of([found.step])
      .map(step => Match { ..found, step }))
    sighting.matches = Set.of(carried).keys()
  }

  @outline = outline
  counterparts
}

// What has outlived its program can only be found by having been seen before.
pub fn Tracker.inherited(self) -> List<Process> { @latest?.inherited() else [] }

pub fn Tracker.latest_look(self) -> read Look { @latest else panic("nothing has been observed") }

// `is_own_child` is false for the shell itself, and for a child that a sourced function may have
// started. bash doesn't rewind for one that comes from `eval` or `source`.
fn Tracker.allowed(
  self,
  take matches: List<Match>,
  process: Process,
  is_own_child: Bool,
) -> List<Match> {
  claim every found in old matches {
    if @outline.steps.get(found.step) is some(step)
        and can_be_read(@position, step, process, is_own_child) {
      result.has(found)
    }
  }

  position = @position else return matches
  matches.retain(found => {
    step = @outline.steps[found.step]
    has_rewound = is_own_child
      and step.kind is not :hidden
      and not step.place.is_under_hidden
      and not step.place.is_sourced
    position.allows(step.place, has_rewound, process.is_in_subshell())
  })

  matches
}

fn Tracker.ranked(self, take matches: List<Match>, process: Process) -> List<Match> {
  claim evidence.keeps_fits(old matches, result)

  evidence.rank_by_files(edit matches, @outline, process, @latest_look().shell())
  if process.role is :program(arguments) {
    evidence.rank_by_calls(edit matches, @outline, arguments)
  }

  matches
}

// A trap interrupts the script wherever it is, so what may be in one says nothing about the order.
fn Tracker.has_order(self, matches: [Match]) -> Bool {
  evidence.is_recognized(matches) and not matches.any(found => {
    @outline.steps[found.step].place.is_in_trap and evidence.is_specific(found)
  })
}

// A program keeps the matches that it had when it was first recognized, since it may go on to
// change its arguments or its files.
fn Tracker.record(edit self, look: Look) {
  claim every truth: Truth {
    if (old self).agrees_with(truth)
        and follows_outline(truth, @outline)
        and every process in look.processes {
          process.role is :shell(_) or shows_leaf(truth, @outline, @position, process)
        } {
      @agrees_with(truth)
    }
  }

  claim every sighting in old @sightings {
    has_process(look, sighting.id) or @sightings.has(sighting)
  }

  reachable = @outline.graph.after([first_step])
  for process in look.processes {
    invariant every truth: Truth {
      if (old self).agrees_with(truth)
          and follows_outline(truth, @outline)
          and every other in look.processes {
            other.role is :shell(_) or shows_leaf(truth, @outline, @position, other)
          } {
        @agrees_with(truth)
      }
    }

    :program(arguments) = process.role else continue
    var sighting = @take_sighting(process.id) else @new_sighting(process, arguments, reachable)
    sighting.matches = @allowed(sighting.matches, process, is_own_child: true)
    if @has_order(sighting.matches) { @remember(sighting) }
  }
}

fn Tracker.take_sighting(edit self, id: ProcessId) -> Sighting? {
  claim every known in old @sightings { known.id == id or @sightings.has(known) }
  claim every truth: Truth {
    if (old self).agrees_with(truth) {
      @agrees_with(truth)
        and (every known in @sightings { known.id != id })
        and if result is some(sighting) {
          sighting.id == id and is_right(sighting, truth, @outline)
        }
    }
  }

  @sightings.remove(try @sightings.find_where(known => known.id == id))
}

fn Tracker.new_sighting(self, process: Process, arguments: [Text], reachable: [Bool]) -> Sighting {
  claim result.id == process.id and result.lineage == process.lineage
  claim every step in 0..reachable.size {
    if reachable[step] and is_recognized_at(@outline, arguments, step) {
      is_found_at(@outline, result.matches, step)
    }
  }

  matches = evidence.program_matches(@outline, arguments).filter(found => reachable[found.step])
  Sighting { id: process.id, lineage: process.lineage, matches: @ranked(matches, process) }
}

fn Tracker.remember(edit self, take sighting: Sighting) {
  claim @sightings.has(old sighting) and every known in old @sightings { @sightings.has(known) }
  claim every truth: Truth {
    if (old self).agrees_with(truth)
        and follows_outline(truth, @outline)
        and is_right(old sighting, truth, @outline)
        and every known in old @sightings { known.id != old sighting.id } {
      @agrees_with(truth)
    }
  }

  at = @count_before(sighting.lineage)
  spec before = @sightings
  @sightings.insert(at, sighting)
  prove every truth: Truth {
    if is_true(before, truth, @outline)
        and follows_outline(truth, @outline)
        and is_right(old sighting, truth, @outline)
        and every known in before { known.id != old sighting.id } {
      is_true(@sightings, truth, @outline)
    }
  } by {
    insertion_is_true(before, at, old sighting, @sightings, truth, @outline)
  }
}

fn Tracker.count_before(self, lineage: Lineage) -> Size {
  claim is_place_for(lineage, @sightings, result)

  @sightings.partition_point(sighting => comes_before(sighting.lineage, lineage))
}

// Returns false, having changed nothing, if the sightings can't have happened in their order.
fn Tracker.narrow_possible(edit self) -> Bool {
  // So sightings that are true are never thrown away.
  claim every truth: Truth {
    if (old self).agrees_with(truth) { result and @agrees_with(truth) }
  }

  // What's left of each sighting is part of some run through them all.
  claim if result {
    every at, sighting in @sightings {
      every found in sighting.matches {
        @outline.graph.can_be(possible_steps(old @sightings), at, found.step)
      }
    }
  }

  claim @sightings.size == (old @sightings).size
  claim every truth: Truth {
    if (old self).agrees_with(truth) {
      every sighting in old @sightings { all_follow(sighting, @sightings, truth, @outline) }
    }
  }

  var candidates = @sightings.map(sighting => sighting.possible())
  spec all = candidates
  prove all == possible_steps(@sightings)
  @outline.graph.narrow(edit candidates)
  prove every truth: Truth {
    if @agrees_with(truth) { is_among(true_steps(@sightings, truth), candidates) }
  } by {
    prove @outline.graph.can_run(true_steps(@sightings, truth))
    prove is_among(true_steps(@sightings, truth), all)
  }

  if candidates.any(steps => steps.is_empty()) { return false }
  for i, steps in candidates {
    invariant has_same_programs(@sightings, old @sightings)
    invariant every j in 0..i {
      every found in @sightings[j].matches { candidates[j].has(found.step) }
    }

    invariant every truth: Truth {
      if (old self).agrees_with(truth) {
        every sighting in @sightings { has_step(sighting.matches, step_of(truth, sighting.id)) }
      }
    }

    kept = Set.of(steps)
    @sightings[i].matches.retain(found => kept.has(found.step))
    @sightings[i].likely.retain(step => kept.has(step))
  }

  prove every truth: Truth {
    if (old self).agrees_with(truth) {
      every sighting in old @sightings { all_follow(sighting, @sightings, truth, @outline) }
    }
  } by {
    narrowed_sightings_follow(old @sightings, @sightings, truth, @outline)
  }

  true
}

// The likely steps are narrowed among themselves. Otherwise one `eval` near the top, which could
// be any program, would keep the order from ever separating anything.
fn Tracker.narrow_likely(edit self) {
  claim has_same_programs(@sightings, old @sightings)
  claim every at, sighting in @sightings { sighting.matches == (old @sightings)[at].matches }

  // If the likeliest steps can have run in order, those that can stay joint, and the others go.
  claim every run: [Size] {
    if @outline.graph.can_run(run) and is_likeliest(run, old @sightings) {
      every at, sighting in @sightings {
        sighting.likely.has(run[at]) and every step in sighting.likely {
          any other: [Size] {
            @outline.graph.can_run(other)
              and is_likeliest(other, old @sightings)
              and other.get(at) == step
          }
        }
      }
    }
  }

  claim every truth: Truth {
    if (old self).agrees_with(truth) { @agrees_with(truth) }
  }

  var candidates = @sightings.map(sighting => {
    if sighting.likely.is_empty() { best(sighting.matches) } else { sighting.likely }
  })

  spec all = candidates
  prove every run: [Size] { is_likeliest(run, @sightings) == is_among(run, all) }
  @outline.graph.narrow(edit candidates)
  is_consistent = not candidates.any(steps => steps.is_empty())

  for i, steps in candidates {
    invariant every j in 0..i {
      if is_consistent { @sightings[j].likely == candidates[j] }
    }

    @sightings[i].likely = if is_consistent { steps } else { best(@sightings[i].matches) }
  }
}

// A finished program is only needed while the next one to start could come straight after it.
fn Tracker.forget_finished(edit self, look: Look) {
  claim every sighting in @sightings { (old @sightings).has(sighting) }
  claim @sightings.last() == (old @sightings).last()
  claim every sighting in old @sightings {
    if every id in sighting.lineage { has_process(look, id) } { @sightings.has(sighting) }
  }

  claim every truth: Truth {
    if (old self).agrees_with(truth) { @agrees_with(truth) }
  }

  living = Set.of(look.processes.map(process => process.id))
  for i in reverse 1..@sightings.size {
    lineage = @sightings[i - 1].lineage
    first_finished = lineage.find_where(id => not living.has(id)) else continue
    if is_below(@sightings[i].lineage, lineage[..first_finished]) { _ = @sightings.remove(i - 1) }
  }
}

// The likely steps of the sighting before the process.
pub fn Tracker.previous_steps(self, process: Process) -> List<Size> {
  @sightings.get(@count_before(process.lineage) - 1)?.likely else [first_step]
}

// For each step, whether it can follow those.
pub fn Tracker.likely_next(self, process: Process) -> List<Bool> {
  @outline.graph.after(@previous_steps(process))
}

// The steps that neither the order nor the read position shows a process to be past.
pub fn Tracker.steps_not_past(self, process: Process, with_traps: Bool = false) -> List<Size> {
  can_follow = @likely_next(process)
  var steps = List<Size>()
  for index, step in @outline.steps {
    if step.kind is :junction or not can_follow[index] { continue }
    if step.place.is_in_trap and not with_traps { continue }
    if @position?.is_not_past(step.place) else true { steps.push(index) }
  }

  steps
}
