// Which steps can be running at the same time. A shell waits for each command before it starts the
// next, unless the two are in a pipeline or the first is in the background.
import ./outline { Outline }

// Whether `later` can start while `earlier` is still running. Hidden text may have an `&` in it.
pub spec fn can_overlap(outline: Outline, earlier: Size, later: Size) -> Bool {
  first = outline.steps.get(earlier) else return false
  second = outline.steps.get(later) else return false
  first.place.job is not none
    or first.kind is :hidden
    or first.place.is_under_hidden
    or first.place.is_in_trap
    or second.place.is_in_trap
    or (first.place.pipeline is not none and first.place.pipeline == second.place.pipeline)
}

fn may_be_left_running(outline: Outline, index: Size) -> Bool {
  step = outline.steps[index]
  step.place.job is not none
    or step.place.is_in_trap
    or step.kind is :hidden
    or step.place.is_under_hidden
}

spec fn is_in_outline(outline: Outline, steps: [Size]) -> Bool {
  every step in steps { step < outline.steps.size }
}

fn pipelines_of(outline: Outline, steps: [Size]) -> Set<Size> {
  Set.of(steps.filter_map(step => outline.steps[step].place.pipeline))
}

fn is_in_any(outline: Outline, step: Size, pipelines: Set<Size>) -> Bool {
  outline.steps[step].place.pipeline is some(pipeline) and pipelines.has(pipeline)
}

// Those of `earlier` that can still be running once one of `later` has started.
pub fn still_running(outline: Outline, earlier: [Size], later: [Size]) -> List<Size> {
  claim every first in earlier {
    if any second in later { can_overlap(outline, first, second) } { result.has(first) }
  }

  claim if is_in_outline(outline, earlier + later) and not later.is_empty() {
    every first in result {
      earlier.has(first) and any second in later { can_overlap(outline, first, second) }
    }
  }

  if later.is_empty() or later.any(step => outline.steps[step].place.is_in_trap) { return earlier }
  pipelines = pipelines_of(outline, later)
  earlier.filter(step => may_be_left_running(outline, step) or is_in_any(outline, step, pipelines))
}

// Those of `later` that can have started while one of `earlier` is still running.
pub fn started_beside(outline: Outline, earlier: [Size], later: [Size]) -> List<Size> {
  claim every second in later {
    if any first in earlier { can_overlap(outline, first, second) } { result.has(second) }
  }

  claim if is_in_outline(outline, earlier + later) and not earlier.is_empty() {
    every second in result {
      later.has(second) and any first in earlier { can_overlap(outline, first, second) }
    }
  }

  if earlier.is_empty() or earlier.any(step => may_be_left_running(outline, step)) { return later }
  pipelines = pipelines_of(outline, earlier)
  later.filter(step => outline.steps[step].place.is_in_trap or is_in_any(outline, step, pipelines))
}

// The shells that go on by themselves while one of `steps` runs below them, since a background job
// is in between. None stands for the script's own shell.
pub fn free_shells(outline: Outline, steps: [Size]) -> Set<Size?> {
  var shells = Set<Size?>()
  for step in steps {
    job = outline.steps[step].place.job else continue
    shells.add(none)
    for frame in outline.frames_around(step) {
      if frame < job { shells.add(frame) }
    }
  }

  shells
}

// Those of `steps` that a shell at one of `own` would wait for, if they were running below it.
pub fn awaited(outline: Outline, own: [Size], steps: [Size]) -> List<Size> {
  shells = Set.of(own.map(step => outline.steps[step].place.subshell))
  steps.filter(step => not free_shells(outline, [step]).has_any(shells))
}
