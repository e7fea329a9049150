// Which steps can be running at the same time. A shell waits for each command before it starts the
// next, unless the two are in a pipeline or the first is in the background.
import ./outline { Outline }

fn may_be_left_running(outline: Outline, index: Size) -> Bool {
  step = outline.steps[index]
  step.place.job is not none or step.place.is_in_trap or step.kind is :hidden
}

fn pipelines_of(outline: Outline, steps: [Size]) -> Set<Size> {
  Set.of(steps.filter_map(step => outline.steps[step].place.pipeline))
}

fn is_in_any(outline: Outline, step: Size, pipelines: Set<Size>) -> Bool {
  outline.steps[step].place.pipeline is some(pipeline) and pipelines.has(pipeline)
}

// Those of `earlier` that can still be running once one of `later` has started.
pub fn still_running(outline: Outline, earlier: [Size], later: [Size]) -> List<Size> {
  if later.is_empty() or later.any(step => outline.steps[step].place.is_in_trap) { return earlier }
  pipelines = pipelines_of(outline, later)
  earlier.filter(step => may_be_left_running(outline, step) or is_in_any(outline, step, pipelines))
}

// Those of `later` that can have started while one of `earlier` is still running.
pub fn started_beside(outline: Outline, earlier: [Size], later: [Size]) -> List<Size> {
  if earlier.is_empty() or earlier.any(step => may_be_left_running(outline, step)) { return later }
  pipelines = pipelines_of(outline, earlier)
  later.filter(step => outline.steps[step].place.is_in_trap or is_in_any(outline, step, pipelines))
}

// The shells that go on by themselves while one of `steps` runs below them, since a background job
// is in between. None stands for the script's own shell.
pub fn free_shells(outline: Outline, steps: [Size]) -> Set<Size?> {
  var shells = Set<Size?>()
  for step in steps {
    job = outline.steps[step].place.job else continue
    shells.add(none)
    for frame in outline.frames_around(step) {
      if frame < job { shells.add(frame) }
    }
  }

  shells
}
