// The mark that each line of the script gets.
import ./outline { Outline }
import ./tracker { Activity }

// A line that earns several marks gets the last of them.
pub table Mark | sign: Str | is_running: Bool | meaning: Str {
  blank        | " "       | false            | ""
  again        | "~"       | false            | "in a later round"
  ahead        | "+"       | false            | "still to come"
  background   | "&"       | true             | "in the background"
  caller       | "->"      | true             | "called from here"
  joint        | "=?"      | true             | "joint candidate"
  current      | "=>"      | true             | "running now"
}

pub data LineMarks { mark: Mark = :blank, is_less_likely: Bool = false }

// A line, and then the lines of the calls that led to it.
pub type Site = List<Int>

pub fn sites_of(outline: Outline, steps: [Size]) -> List<Site> {
  var sites = Set<Site>()
  for step in steps {
    calls = outline.frames_around(step).filter(frame => outline.frames[frame].kind is :call(_))
    sites.add(
      List<Int>() + [outline.steps[step].line] + calls.map(call => outline.frames[call].line)
    )
  }

  sites.keys()
}

pub fn is_in_background(outline: Outline, activity: Activity) -> Bool {
  activity.likely.all(step => outline.steps[step].place.job is not none)
}

fn raise(edit line: LineMarks, mark: Mark) {
  if Int(mark) > Int(line.mark) { line.mark = mark }
}

fn mark_step(edit lines: [LineMarks], outline: Outline, index: Size, mark: Mark) {
  step = outline.steps[index]
  if step.kind is :junction { return }
  for line in step.line..=step.last_line { raise(edit lines[line - 1], mark) }
}

// A background job only leads to the rest of itself, since the script has gone on without it.
fn mark_remaining(edit lines: [LineMarks], outline: Outline, activities: [Activity]) {
  var by_job = Map<Size?, List<Size>>()
  for step in activities.flat_map(activity => activity.likely) {
    by_job.get_or_insert(outline.steps[step].place.job, []).push(step)
  }

  for job, steps in by_job {
    is_ahead = outline.forward_graph.after(steps)
    for step, can_follow in outline.graph.after(steps) {
      if not can_follow or (job is some(frame) and not outline.frames[frame].holds(step)) {
        continue
      }

      mark_step(edit lines, outline, step, if is_ahead[step] { :ahead } else { :again })
    }
  }
}

fn mark_activity(edit lines: [LineMarks], outline: Outline, activity: Activity) {
  sites = sites_of(outline, activity.likely)
  is_one_line = sites.all(site => site[0] == sites[0][0])
  is_background = is_in_background(outline, activity)
  mark: Mark = if is_background { :background } else if is_one_line { :current } else { :joint }
  for step in activity.likely { mark_step(edit lines, outline, step, mark) }

  var callers = Map<Int, Int>()
  for site in sites {
    for line in Set.of(site[1..]) { callers.increment(line) }
  }

  for line, count in callers {
    call_mark: Mark = if count == sites.size { :caller } else { :joint }
    raise(edit lines[line - 1], if is_background { :background } else { call_mark })
  }

  for step in activity.possible { lines[outline.steps[step].line - 1].is_less_likely = true }
}

// The first line's marks are at index 0.
pub fn marks_of(outline: Outline, line_count: Size, activities: [Activity]) -> List<LineMarks> {
  var lines = List.filled(line_count, LineMarks {})
  mark_remaining(edit lines, outline, activities)
  for activity in activities { mark_activity(edit lines, outline, activity) }
  for edit line in lines {
    if line.mark.is_running { line.is_less_likely = false }
  }

  lines
}
