// The line that --until waits for.
import ./outline { Frame, Outline, Step, first_step }
import ./sources { script_index }

// The steps that keep the line running: its own, and all that's inside its loops and calls.
pub type Goal { steps: Set<Size> }

// `name` is as the summary writes it: `12`, or `lib/common.sh:2`.
fn line_named(outline: Outline, name: Str) -> Int? {
  (index, digits) = match name.cut_last(':') {
    (path, some(digits)) => {
      sourced = outline.files.filter(index => index != script_index)
      (try sourced.first_where(index => outline.sources.files[index].name == path), digits)
    }
    (digits, none) => (script_index, digits)
  }

  file = outline.sources.files[index]
  number = try digits.parse_digits(10)
  if 1 <= number <= file.line_count { file.first_line + number - 1 } else { none }
}

fn is_on(step: Step, line: Int) -> Bool { step.line <= line <= step.last_line }

// The step before a call's frame is the call itself, which may have several lines.
fn is_opened_by(outline: Outline, frame: Frame, line: Int) -> Bool {
  match frame.kind {
    :repeat(_) => frame.line == line
    :call(_) | :file => is_on(outline.steps[frame.first_step - 1], line)
    :subshell | :pipeline => false
  }
}

// Returns none if there's no such line, or it can never run.
pub fn Goal.of(outline: Outline, name: Str) -> Goal? {
  line = try line_named(outline, name)
  var frames = Set<Size?>(), steps = Set<Size>()
  for index, frame in outline.frames {
    if frames.has(frame.parent) or is_opened_by(outline, frame, line) { frames.add(index) }
  }

  is_reachable = outline.graph.after([first_step])
  for index, step in outline.steps {
    if step.kind is :junction or not is_reachable[index] { continue }
    if is_on(step, line) or frames.has(step.place.frame) { steps.add(index) }
  }

  if steps.is_empty() { none } else { Goal { steps } }
}
