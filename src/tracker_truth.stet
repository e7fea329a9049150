// What's really going on in a script, which the tracker's claims measure it against.
part of tracker

// Where a process is in the family, and the step that it's really at.
pub data Fact { lineage: Lineage, step: Size }

// It covers all the processes that have been seen, and may leave out any that passed unseen.
pub type Truth = Map<ProcessId, Fact>

spec fn step_of(truth: Truth, id: ProcessId) -> Size { truth.get(id)?.step else 0 }

spec fn is_outside_traps(outline: Outline, step: Size) -> Bool {
  step < outline.steps.size and not outline.steps[step].place.is_in_trap
}

// Whether the outline has a path from each process to each later one. A trap interrupts the
// script, so nothing has to follow from it.
spec fn follows_outline(truth: Truth, outline: Outline) -> Bool {
  every _, first in truth {
    every _, second in truth {
      if is_outside_traps(outline, first.step) and is_before(first.lineage, second.lineage) {
        outline.graph.leads_to(first.step, second.step)
      }
    }
  }
}

spec fn has_fact(truth: Truth, id: ProcessId, lineage: [ProcessId]) -> Bool {
  truth.get(id) is some(fact) and fact.lineage == lineage and (lineage.last() else id) == id
}

// Whether a program with these matches is recognized at `step`. A trap's program has to fit it by
// more than bare variables, or it can't be told from the rest of the script's.
spec fn is_found_at(outline: Outline, matches: [Match], step: Size) -> Bool {
  any found in matches {
    found.step == step and (is_outside_traps(outline, step) or evidence.is_specific(found))
  }
}

spec fn is_recognized_at(outline: Outline, arguments: [Text], step: Size) -> Bool {
  opaque

  if evidence.program_matches(outline, arguments) returns matches {
    is_found_at(outline, matches, step)
  }
}

// bash doesn't rewind for a child that hidden text or a sourced file starts.
spec fn can_be_read(position: ReadPosition?, step: Step, process: Process, is_child: Bool) -> Bool {
  if position is some(known) {
    has_rewound = is_child
      and step.kind is not :hidden
      and not step.place.is_under_hidden
      and not step.place.is_sourced
    known.explains(step.place, has_rewound, process.is_in_subshell())
  }
}

spec fn is_right(sighting: Sighting, truth: Truth, outline: Outline) -> Bool {
  has_fact(truth, sighting.id, sighting.lineage)
    and not sighting.lineage.is_empty()
    and is_outside_traps(outline, step_of(truth, sighting.id))
    and has_step(sighting.matches, step_of(truth, sighting.id))
}

// Whether each sighting still has its true step, and they're in an order that those can run in.
spec fn is_true(sightings: [Sighting], truth: Truth, outline: Outline) -> Bool {
  (every sighting in sightings { is_right(sighting, truth, outline) })
    and every i in 0..sightings.size {
      every j in i + 1..sightings.size {
        sightings[i].id != sightings[j].id
          and outline.graph.leads_to(
            step_of(truth, sightings[i].id),
            step_of(truth, sightings[j].id),
          )
      }
    }
}

// Whether all that the tracker remembers agrees with the truth.
pub spec fn Tracker.agrees_with(self, truth: Truth) -> Bool { is_true(@sightings, truth, @outline) }

spec fn possible_steps(sightings: [Sighting]) -> List<List<Size>> {
  sightings.map(sighting => sighting.matches.map(found => found.step))
}

// The programs, and the shells that have no children.
spec fn leaves_of(look: Look) -> List<Process> {
  look.processes.filter(process => process.role is :program(_) or not has_child(look, process))
}

spec fn has_child(look: Look, parent: Process) -> Bool {
  any other in look.processes {
    not other.lineage.is_empty() and other.lineage[..other.lineage.size - 1] == parent.lineage
  }
}

// Whether a leaf is at a step that fits all that's seen of it.
spec fn shows_leaf(
  truth: Truth,
  outline: Outline,
  position: ReadPosition?,
  process: Process,
) -> Bool {
  step = step_of(truth, process.id)
  is_child = not process.lineage.is_empty()
  has_fact(truth, process.id, process.lineage)
    and step < outline.steps.size
    and outline.graph.leads_to(first_step, step)
    and can_be_read(position, outline.steps[step], process, is_child)
    and match process.role {
      :program(arguments) => is_child and is_recognized_at(outline, arguments, step)
      :shell(_) => evidence.can_be_shell(outline, step, process.lineage.size)
    }
}

// Whether each of the leaves could have started while the one before it was running.
spec fn run_together(truth: Truth, outline: Outline, leaves: [Process]) -> Bool {
  every i in 1..leaves.size {
    overlap.can_overlap(
      outline,
      step_of(truth, leaves[i - 1].id),
      step_of(truth, leaves[i].id),
      shared_depth(leaves[i - 1].lineage, leaves[i].lineage),
    )
  }
}

// Whether the look could have been taken of a script that does as its outline says.
spec fn Tracker.could_see(self, truth: Truth, look: Look) -> Bool {
  follows_outline(truth, @outline)
    and (every leaf in leaves_of(look) { shows_leaf(truth, @outline, @position, leaf) })
    and run_together(truth, @outline, leaves_of(look))
}

// Whether the activities begin with one for each of the leaves, which has its true step.
spec fn has_true_steps(activities: [Activity], truth: Truth, leaves: [Process]) -> Bool {
  activities.size >= leaves.size and every i in 0..leaves.size {
    activities[i].process == leaves[i] and activities[i].possible.has(step_of(truth, leaves[i].id))
  }
}

// Whether each step of `run` was likely before, or for a new sighting, has a score that none beats.
spec fn is_likeliest(run: [Size], sightings: [Sighting]) -> Bool {
  run.size == sightings.size and every at, sighting in sightings {
    if sighting.likely.is_empty() {
      evidence.is_best(sighting.matches, run[at])
    } else {
      sighting.likely.has(run[at])
    }
  }
}

spec fn has_process(look: Look, id: ProcessId) -> Bool {
  any process in look.processes { process.id == id }
}

// Whether each sighting that can't have come before `earlier` only has steps that can follow it.
spec fn all_follow(
  earlier: Sighting,
  sightings: [Sighting],
  truth: Truth,
  outline: Outline,
) -> Bool {
  every later in sightings {
    later.id == earlier.id
      or outline.graph.leads_to(step_of(truth, later.id), step_of(truth, earlier.id))
      or every to in later.matches {
        any from in earlier.matches { outline.graph.leads_to(from.step, to.step) }
      }
  }
}
