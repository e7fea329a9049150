// What's really going on in a script, which the tracker's claims measure it against.
part of tracker

// Where a process is in the family, and the step that it's really at.
pub data Fact { lineage: Lineage, step: Size }

// It covers all the processes that have been seen, and may leave out any that passed unseen.
pub type Truth = Map<ProcessId, Fact>

spec fn step_of(truth: Truth, id: ProcessId) -> Size { truth.get(id)?.step else 0 }

spec fn has_step(matches: [Match], step: Size) -> Bool {
  any found in matches { found.step == step }
}

spec fn is_outside_traps(outline: Outline, step: Size) -> Bool {
  step < outline.steps.size and not outline.steps[step].place.is_in_trap
}

// Whether the outline has a path from each process to each later one. A trap interrupts the
// script, so nothing has to follow from it.
spec fn follows_outline(truth: Truth, outline: Outline) -> Bool {
  every _, first in truth {
    every _, second in truth {
      if is_outside_traps(outline, first.step) and is_before(first.lineage, second.lineage) {
        outline.graph.leads_to(first.step, second.step)
      }
    }
  }
}

spec fn has_fact(truth: Truth, id: ProcessId, lineage: [ProcessId]) -> Bool {
  truth.get(id) is some(fact) and fact.lineage == lineage and (lineage.last() else id) == id
}

// Whether a program with these matches is recognized at `step`. A trap's program has to fit it by
// more than bare variables, or it can't be told from the rest of the script's.
spec fn is_found_at(outline: Outline, matches: [Match], step: Size) -> Bool {
  any found in matches {
    found.step == step and (is_outside_traps(outline, step) or evidence.is_specific(found))
  }
}

spec fn is_recognized_at(outline: Outline, arguments: [Text], step: Size) -> Bool {
  opaque

  if evidence.program_matches(outline, arguments) returns matches {
    is_found_at(outline, matches, step)
  }
}

// Whether the program's arguments and the read position fit its true step.
spec fn shows_program(
  truth: Truth,
  outline: Outline,
  position: ReadPosition?,
  process: Process,
) -> Bool {
  step = step_of(truth, process.id)
  :program(arguments) = process.role else return true
  has_fact(truth, process.id, process.lineage)
    and not process.lineage.is_empty()
    and step < outline.steps.size
    and outline.graph.leads_to(first_step, step)
    and (position is none
      or (position is some(known) and known.explains(outline.steps[step].place, true)))
    and is_recognized_at(outline, arguments, step)
}

spec fn is_right(sighting: Sighting, truth: Truth, outline: Outline) -> Bool {
  has_fact(truth, sighting.id, sighting.lineage)
    and not sighting.lineage.is_empty()
    and is_outside_traps(outline, step_of(truth, sighting.id))
    and has_step(sighting.matches, step_of(truth, sighting.id))
}

// Whether each sighting still has its true step, and they're in an order that those can run in.
spec fn is_true(history: [Sighting], truth: Truth, outline: Outline) -> Bool {
  (every sighting in history { is_right(sighting, truth, outline) })
    and every i in 0..history.size {
      every j in i + 1..history.size {
        history[i].id != history[j].id
          and outline.graph.leads_to(step_of(truth, history[i].id), step_of(truth, history[j].id))
      }
    }
}

// Whether all that the tracker remembers agrees with the truth.
pub spec fn Tracker.agrees_with(self, truth: Truth) -> Bool { is_true(@history, truth, @outline) }

spec fn possible_steps(history: [Sighting]) -> List<List<Size>> {
  history.map(sighting => sighting.matches.map(found => found.step))
}
