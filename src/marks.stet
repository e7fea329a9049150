// The mark that each line of the script gets.
import ./outline { Outline }
import ./tracker { Activity }

// A line that earns several marks gets the last of them.
pub table Mark | sign: Str | is_running: Bool | meaning: Str {
  blank        | " "       | false            | ""
  again        | "~"       | false            | "in a later round"
  ahead        | "+"       | false            | "still to come"
  background   | "&"       | true             | "in the background"
  caller       | "->"      | true             | "called from here"
  joint        | "=?"      | true             | "joint candidate"
  current      | "=>"      | true             | "running now"
}

pub data LineMarks { mark: Mark = :blank, is_less_likely: Bool = false }

// A line, and then the lines of the calls and each `.` that led to it.
pub type Site = List<Int>

pub fn sites_of(outline: Outline, steps: [Size]) -> List<Site> {
  var sites = Set<Site>()
  for step in steps {
    calls =
      outline.frames_around(step).filter(frame => outline.frames[frame].kind is :call(_) | :file)
    sites.add(
      List<Int>() + [outline.steps[step].line] + calls.map(call => outline.frames[call].line)
    )
  }

  sites.keys()
}

pub fn is_in_background(outline: Outline, steps: [Size]) -> Bool {
  steps.all(step => outline.steps[step].place.job is not none)
}

// Whether each of the step's lines has that mark, or one that's later in the table.
spec fn is_marked(lines: [LineMarks], outline: Outline, index: Size, mark: Mark) -> Bool {
  step = outline.steps.get(index) else return false
  step.kind is :junction or every line in step.line..=step.last_line {
    1 <= line <= lines.size and Int(lines[line - 1].mark) >= Int(mark)
  }
}

spec fn is_within(outline: Outline, step: Size, job: Size?) -> Bool {
  if job is some(index) {
    outline.frames.get(index) is some(frame) and frame.first_step <= step < frame.end_step
  }
}

// A background job only leads to the rest of itself, since the script has gone on without it.
spec fn has_rest_marked(lines: [LineMarks], outline: Outline, from: Size) -> Bool {
  from < outline.steps.size and every to in 0..outline.graph.size() {
    if outline.graph.leads_to(from, to) and is_within(outline, to, outline.steps[from].place.job) {
      is_marked(lines, outline, to, :again)
    }
  }
}

spec fn is_still_to_come(outline: Outline, running: [Size], line: Int) -> Bool {
  any from in running {
    any to, step in outline.steps {
      outline.graph.leads_to(from, to) and step.line <= line <= step.last_line
    }
  }
}

spec fn only_rises(before: [LineMarks], after: [LineMarks]) -> Bool {
  after.size == before.size
    and every i in 0..before.size { Int(after[i].mark) >= Int(before[i].mark) }
}

fn raise(edit line: LineMarks, mark: Mark) {
  if Int(mark) > Int(line.mark) { line.mark = mark }
}

fn mark_step(edit lines: [LineMarks], outline: Outline, index: Size, mark: Mark) {
  claim only_rises(old lines, lines) and is_marked(lines, outline, index, mark)
  claim every at in 0..lines.size {
    lines[at].mark == (old lines)[at].mark
      or (lines[at].mark == mark
        and outline.steps[index].line <= at + 1 <= outline.steps[index].last_line)
  }

  step = outline.steps[index]
  if step.kind is :junction { return }
  for line in step.line..=step.last_line { raise(edit lines[line - 1], mark) }
}

// `steps` are all in the same background job, or in none.
fn mark_after(edit lines: [LineMarks], outline: Outline, steps: [Size], job: Size?) {
  claim only_rises(old lines, lines)
  claim every from in steps {
    every to in 0..outline.graph.size() {
      if outline.graph.leads_to(from, to) and is_within(outline, to, job) {
        is_marked(lines, outline, to, :again)
      }
    }
  }

  claim every at in 0..lines.size {
    lines[at].mark == (old lines)[at].mark or is_still_to_come(outline, steps, at + 1)
  }

  is_ahead = outline.forward_graph.after(steps)
  can_follow = outline.graph.after(steps)
  for step in 0..can_follow.size {
    if not can_follow[step] or (job is some(frame) and not outline.frames[frame].holds(step)) {
      continue
    }

    mark_step(edit lines, outline, step, if is_ahead[step] { :ahead } else { :again })
  }
}

fn mark_remaining(edit lines: [LineMarks], outline: Outline, activities: [Activity]) {
  claim every activity in activities {
    every step in activity.likely { has_rest_marked(lines, outline, step) }
  }

  claim lines.size == (old lines).size
  claim every at in 0..lines.size {
    lines[at].mark == (old lines)[at].mark
      or is_still_to_come(outline, activities.flat_map(activity => activity.likely), at + 1)
  }

  var by_job = Map<Size?, List<Size>>()
  likely = activities.flat_map(activity => activity.likely)
  for at, step in likely {
    invariant every _, steps in by_job {
      every done in steps { likely.has(done) }
    }

    invariant every done in likely[..at] {
      done < outline.steps.size
        and by_job.get(outline.steps[done].place.job) is some(steps)
        and steps.has(done)
    }

    by_job.get_or_insert(outline.steps[step].place.job, []).push(step)
  }

  for job, steps in by_job {
    invariant every at in 0..lines.size {
      lines[at].mark == (old lines)[at].mark or is_still_to_come(outline, likely, at + 1)
    }

    invariant every step in likely {
      if not _rest.has(outline.steps[step].place.job) { has_rest_marked(lines, outline, step) }
    }

    mark_after(edit lines, outline, steps, job)
  }
}

fn mark_activity(edit lines: [LineMarks], outline: Outline, activity: Activity) {
  claim only_rises(old lines, lines)
  claim every step in activity.likely { is_marked(lines, outline, step, :background) }
  claim every at in 0..lines.size {
    lines[at].mark == (old lines)[at].mark or lines[at].mark.is_running
  }

  sites = sites_of(outline, activity.likely)
  is_one_line = sites.all(site => site[0] == sites[0][0])
  is_background = is_in_background(outline, activity.likely)
  mark: Mark = if is_background { :background } else if is_one_line { :current } else { :joint }
  for step in activity.likely { mark_step(edit lines, outline, step, mark) }

  var callers = Map<Int, Int>()
  for site in sites {
    for line in Set.of(site[1..]) { callers.increment(line) }
  }

  for line, count in callers {
    call_mark: Mark = if count == sites.size { :caller } else { :joint }
    raise(edit lines[line - 1], if is_background { :background } else { call_mark })
  }

  for step in activity.possible { lines[outline.steps[step].line - 1].is_less_likely = true }
}

spec fn is_resumed(outline: Outline, resumed: [Size], line: Int) -> Bool {
  any index in resumed {
    outline.steps.get(index) is some(step) and step.line <= line <= step.last_line
  }
}

fn mark_resumed(edit lines: [LineMarks], outline: Outline, resumed: [Size]) {
  claim only_rises(old lines, lines)
  claim every step in resumed { is_marked(lines, outline, step, :ahead) }

  claim every at in 0..lines.size {
    lines[at].mark == (old lines)[at].mark or is_resumed(outline, resumed, at + 1)
  }

  for step in resumed { mark_step(edit lines, outline, step, :ahead) }
}

// The first line's marks are at index 0.
pub fn marks_of(
  outline: Outline,
  line_count: Size,
  activities: [Activity],
  resumed: [Size],
) -> List<LineMarks> {
  // Each joint candidate is marked as running, and all that can follow it is marked too.
  claim every activity in activities {
    every step in activity.likely {
      is_marked(result, outline, step, :background) and has_rest_marked(result, outline, step)
    }
  }

  // So is all that the script may go on with after a trap or a stop, which is what's `resumed`.
  claim every step in resumed { is_marked(result, outline, step, :ahead) }

  // No other line is marked as remaining.
  claim every at, line in result {
    if line.mark is :again | :ahead {
      is_still_to_come(outline, activities.flat_map(activity => activity.likely), at + 1)
        or is_resumed(outline, resumed, at + 1)
    }
  }

  var lines = List.filled(line_count, LineMarks {})
  mark_remaining(edit lines, outline, activities)
  mark_resumed(edit lines, outline, resumed)
  for activity in activities { mark_activity(edit lines, outline, activity) }
  for edit line in lines {
    if line.mark.is_running { line.is_less_likely = false }
  }

  lines
}
