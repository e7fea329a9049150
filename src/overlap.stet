// Which steps can be running at the same time. A shell waits for each command before it starts the
// next, unless the two are in a pipeline or the first is in the background.
//
// `depth` is that of the nearest shell that's above both. A job or a pipeline that was started by a
// shell further up has them both inside it, and doesn't let them overlap.
import ./outline { Outline }

// Whether the step is in a job that a shell at that depth, or a deeper one, can have started.
pub fn is_in_job(outline: Outline, step: Size, depth: Size) -> Bool {
  outline.steps[step].place.job is some(job) and outline.frames[job].outer.depth.can_reach(depth)
}

// The outermost around the step that a shell at that depth, or a deeper one, can have started.
fn pipeline_of(outline: Outline, step: Size, depth: Size) -> Size? {
  if outline.steps[step].place.pipeline is none { return none }
  outline.frames_around(step).last_where(frame => {
    outline.frames[frame].kind is :pipeline and outline.frames[frame].outer.depth.can_reach(depth)
  })
}

spec fn share_pipeline(outline: Outline, first: Size, second: Size, depth: Size) -> Bool {
  if pipeline_of(outline, first, depth) returns one {
    if pipeline_of(outline, second, depth) returns other { one is not none and one == other }
  }
}

// Whether `later` can start while `earlier` is still running. Hidden text may have an `&` in it.
pub spec fn can_overlap(outline: Outline, earlier: Size, later: Size, depth: Size) -> Bool {
  first = outline.steps.get(earlier) else return false
  second = outline.steps.get(later) else return false
  (first.place.job is some(job)
      and outline.frames.get(job) is some(frame)
      and depth <= (frame.outer.depth.most else depth))
    or first.kind is :hidden
    or first.place.is_under_hidden
    or first.place.is_in_trap
    or second.place.is_in_trap
    or share_pipeline(outline, earlier, later, depth)
}

fn may_be_left_running(outline: Outline, index: Size, depth: Size) -> Bool {
  step = outline.steps[index]
  is_in_job(outline, index, depth)
    or step.place.is_in_trap
    or step.kind is :hidden
    or step.place.is_under_hidden
}

spec fn is_in_outline(outline: Outline, steps: [Size]) -> Bool {
  every step in steps { step < outline.steps.size }
}

fn pipelines_of(outline: Outline, steps: [Size], depth: Size) -> Set<Size> {
  Set.of(steps.filter_map(step => pipeline_of(outline, step, depth)))
}

fn is_in_any(outline: Outline, step: Size, pipelines: Set<Size>, depth: Size) -> Bool {
  pipeline_of(outline, step, depth) is some(pipeline) and pipelines.has(pipeline)
}

// Those of `earlier` that can still be running once one of `later` has started.
pub fn still_running(outline: Outline, earlier: [Size], later: [Size], depth: Size) -> List<Size> {
  claim every first in earlier {
    if any second in later { can_overlap(outline, first, second, depth) } { result.has(first) }
  }

  claim if is_in_outline(outline, earlier + later) and not later.is_empty() {
    every first in result {
      earlier.has(first) and any second in later { can_overlap(outline, first, second, depth) }
    }
  }

  if later.is_empty() or later.any(step => outline.steps[step].place.is_in_trap) { return earlier }
  pipelines = pipelines_of(outline, later, depth)
  earlier.filter(
    step => may_be_left_running(outline, step, depth) or is_in_any(outline, step, pipelines, depth)
  )
}

// Those of `later` that can have started while one of `earlier` is still running.
pub fn started_beside(outline: Outline, earlier: [Size], later: [Size], depth: Size) -> List<Size> {
  claim every second in later {
    if any first in earlier { can_overlap(outline, first, second, depth) } { result.has(second) }
  }

  claim if is_in_outline(outline, earlier + later) and not earlier.is_empty() {
    every second in result {
      later.has(second) and any first in earlier { can_overlap(outline, first, second, depth) }
    }
  }

  if earlier.is_empty() or earlier.any(step => may_be_left_running(outline, step, depth)) {
    return later
  }

  pipelines = pipelines_of(outline, earlier, depth)
  later.filter(
    step => outline.steps[step].place.is_in_trap or is_in_any(outline, step, pipelines, depth)
  )
}

// The shells that go on by themselves while one of `steps` runs below them, since they started a
// job that it's in. None stands for the script's own shell.
pub fn free_shells(outline: Outline, steps: [Size]) -> Set<Size?> {
  var shells = Set<Size?>()
  for step in steps {
    var next = outline.steps[step].place.job
    while next is some(job) {
      shells.add(outline.frames[job].outer.subshell)
      next = outline.frames[job].outer.job
    }
  }

  shells
}

// Those of `steps` that a shell at one of `own` would wait for, if they were running below it. If
// it's deep enough, it may also be their job's own shell, and not at any of `own`.
pub fn awaited(outline: Outline, own: [Size], steps: [Size], depth: Size) -> List<Size> {
  shells = Set.of(own.map(step => outline.steps[step].place.subshell))
  steps.filter(step => {
    job = outline.steps[step].place.job else return true
    depth > outline.frames[job].outer.depth.least
      or not free_shells(outline, [step]).has_any(shells)
  })
}
