// The line that --until waits for, and whether the script has got that far.
import ./marks { is_in_background }
import ./outline { Frame, Outline, Step, first_step }
import ./processes { Process, is_below }
import ./prospects { Prospect }
import ./sources { script_index }

pub type Goal {
  steps: Set<Size>,  // the line's own, and all that's inside its loops and calls
  pub readonly is_in_script: Bool,
  is_in_trap: Bool,  // a trap can run it
}

// `name` is as the summary writes it: `12`, or `lib/common.sh:2`.
fn line_named(outline: Outline, name: Str) -> Int? {
  (index, digits) = match name.cut_last(':') {
    (path, some(digits)) => {
      sourced = outline.files.filter(index => index != script_index)
      (try sourced.first_where(index => outline.sources.files[index].name == path), digits)
    }
    (digits, none) => (script_index, digits)
  }

  file = outline.sources.files[index]
  number = try digits.parse_digits(10)
  if 1 <= number <= file.line_count { file.first_line + number - 1 } else { none }
}

fn is_on(step: Step, line: Int) -> Bool { step.line <= line <= step.last_line }

// The step before a call's frame is the call itself, which may have several lines.
fn is_opened_by(outline: Outline, frame: Frame, line: Int) -> Bool {
  match frame.kind {
    :repeat(_) => frame.line == line
    :call(_) | :file => is_on(outline.steps[frame.first_step - 1], line)
    :subshell | :pipeline => false
  }
}

// Returns none if there's no such line, or it can never run.
pub fn Goal.of(outline: Outline, name: Str) -> Goal? {
  line = try line_named(outline, name)
  var frames = Set<Size?>(), steps = Set<Size>()
  for index, frame in outline.frames {
    if frames.has(frame.parent) or is_opened_by(outline, frame, line) { frames.add(index) }
  }

  is_reachable = outline.graph.after([first_step])
  for index, step in outline.steps {
    if step.kind is :junction or not is_reachable[index] { continue }
    if is_on(step, line) or frames.has(step.place.frame) { steps.add(index) }
  }

  if steps.is_empty() { return none }
  Goal {
    steps,
    is_in_script: outline.sources.files[script_index].holds(line),
    is_in_trap: steps.any(step => outline.steps[step].place.is_in_trap),
  }
}

// Whether the line is running, whichever of the joint candidates is the true one.
pub fn Goal.is_running_in(self, prospect: Prospect) -> Bool {
  not prospect.may_be_elsewhere
    and not prospect.candidates.is_empty()
    and prospect.candidates.all(step => @steps.has(step))
}

// A program leads to nothing more once its shell has gone on to something else.
fn is_left_behind(process: Process, next: Process) -> Bool {
  shell = process.lineage[..process.lineage.size - 1]
  process.role is :program(_) and (next.lineage[..] == shell or is_below(next.lineage, shell))
}

spec fn Goal.comes_after(self, outline: Outline, from: Size) -> Bool {
  any to in @steps { outline.graph.leads_to(from, to) }
}

fn Goal.can_follow(self, outline: Outline, steps: [Size]) -> Bool {
  claim result == any from in steps { @comes_after(outline, from) }

  follows = outline.graph.after(steps)
  @steps.any(step => follows[step])
}

// Whether the line can run after one of `steps`, before the end of the job that it's in.
fn Goal.can_follow_in_job(self, outline: Outline, steps: [Size]) -> Bool {
  claim if steps.is_empty() { not result }

  steps.group_by(step => outline.steps[step].place.job).any((job, own) => {
    end = outline.frames[job else panic("it's in a job")].end_step
    outline.graph.after_until(own, end - 1).any(step => @steps.has(step))
  })
}

spec fn is_job(outline: Outline, step: Size) -> Bool {
  outline.steps.get(step) is some(found) and found.place.job is not none
}

// Whether it has no place, or the line is still to come after a trap, a stop or a foreground
// candidate.
spec fn Goal.is_ahead_of(self, outline: Outline, prospect: Prospect) -> Bool {
  prospect.candidates.is_empty()
    or (any step in prospect.resumed { @steps.has(step) })
    or any step in prospect.candidates {
      not @steps.has(step) and not is_job(outline, step) and @comes_after(outline, step)
    }
}

spec fn has_no_job(outline: Outline, prospect: Prospect) -> Bool {
  every step in prospect.candidates { not is_job(outline, step) }
}

// Whether the process may have yet to come to the line. If the latest one is a job, nothing shows
// where the script's own shell is, so that may be anywhere after it.
fn Goal.may_be_ahead_of(self, outline: Outline, prospect: Prospect, is_latest: Bool) -> Bool {
  claim if @is_ahead_of(outline, prospect) { result }
  claim if result and has_no_job(outline, prospect) { @is_ahead_of(outline, prospect) }

  if prospect.candidates.is_empty() or prospect.resumed.any(step => @steps.has(step)) {
    return true
  }

  others = prospect.candidates.filter(step => not @steps.has(step))
  if is_latest and is_in_background(outline, prospect.candidates) {
    return @can_follow(outline, others)
  }

  @can_follow(outline, others.filter(step => outline.steps[step].place.job is none))
    or @can_follow_in_job(outline, others.filter(step => outline.steps[step].place.job is not none))
}

// Whether the line is running or can't run any more, whichever candidates are the true ones.
// `prospects` are in the order of `comes_before`.
pub fn Goal.is_reached(self, outline: Outline, prospects: [Prospect]) -> Bool {
  spec is_running = any prospect in prospects {
    not prospect.may_be_elsewhere
      and not prospect.candidates.is_empty()
      and every step in prospect.candidates { @steps.has(step) }
  }

  // The wait never ends while the script or a subshell may still be on its way to the line.
  claim if result and not is_running {
    not prospects.is_empty() and every at, prospect in prospects {
      if @is_ahead_of(outline, prospect) {
        prospect.process.role is :program(_)
          and if prospects.get(at + 1) is some(next) {
            is_left_behind(prospect.process, next.process)
          } else {
            prospect.process.lineage.is_empty()
          }
      }
    }
  }

  // A line that a trap has cut off only ends the wait by running, unless a trap can run it.
  spec is_cut_off = not @is_in_trap
    and prospects.last() is some(last)
    and any step in last.cut_off { @steps.has(step) }
  claim if is_cut_off { result == is_running }

  // Otherwise the wait doesn't go on once the line is running, or every candidate is past it.
  claim if is_running { result }
  claim if not is_cut_off and not prospects.is_empty() and every prospect in prospects {
    has_no_job(outline, prospect) and not @is_ahead_of(outline, prospect)
  } {
    result
  }

  if prospects.any(prospect => @is_running_in(prospect)) { return true }
  latest = prospects.last() else return false
  if not @is_in_trap and latest.cut_off.any(step => @steps.has(step)) { return false }
  if not latest.process.has_left_script() and @may_be_ahead_of(outline, latest, is_latest: true) {
    return false
  }

  for at in 1..prospects.size {
    prospect = prospects[at - 1]
    if is_left_behind(prospect.process, prospects[at].process) { continue }
    if @may_be_ahead_of(outline, prospect, is_latest: false) { return false }
  }

  true
}
