// Matches one process against the steps of the outline, without regard to order.
import ./outline { Outline, Step }
import ./overlap
import ./processes { Process, ShellState }
import ./redirections
import ./signature { Fit, Reading, file_name, readings_of }
import ./traces { has_token }

// How well the command fits, and then how well its redirections and calls do. A low score makes a
// step less likely, and never rules it out.
pub type Score = (Int, Int)

pub data Match { step: Size, score: Score }

pub spec fn has_step(matches: [Match], step: Size) -> Bool {
  any found in matches { found.step == step }
}

pub spec fn is_best(matches: [Match], step: Size) -> Bool {
  any found in matches {
    found.step == step and every other in matches { other.score <= found.score }
  }
}

// All the steps that have the best score, so that a tie is never broken here.
pub fn best(matches: [Match]) -> List<Size> {
  claim every step: Size { result.has(step) == is_best(matches, step) }

  top = matches.max_by(found => found.score)?.score else return []
  matches.filter(found => found.score == top).map(found => found.step)
}

// Ranking drops no step, and leaves alone how well its command fits.
pub spec fn keeps_fits(before: [Match], after: [Match]) -> Bool {
  after.size == before.size and every i in 0..before.size {
    after[i].step == before[i].step and after[i].score.0 == before[i].score.0
  }
}

// Adds what the process's open files say to each score.
pub fn rank_by_files(edit matches: [Match], outline: Outline, process: Process, shell: Process) {
  claim keeps_fits(old matches, matches)

  for edit found in matches {
    step = outline.steps[found.step]
    may_differ = step.place.is_under_hidden or process.role is :shell(:has_ended_child)
    found.score.1 += redirections.score(step.streams, process, shell, may_differ)
  }
}

// How many of the fixed words that were passed down to a step show up in its arguments, more often
// than in its own text.
fn passed_words(outline: Outline, step: Size, arguments: [Text]) -> Int {
  :program(signatures) = outline.steps[step].kind else return 0
  if signatures[0].words.all(word => word.literal() is not none) { return 0 }
  own = signatures[0].words.map(word => word.pieces())
  outline.frames_around(step).sum(frame => {
    :call(words) = outline.frames[frame].kind else return 0
    words[1..].filter_map(word => word.literal()).count(text => {
      written =
        own.count(pieces => pieces.any(piece => piece is :text(known) and has_token(known, text)))
      arguments.count(argument => has_token(argument, text)) > written
    })
  })
}

// Tells `draw ground` from `draw roof`, when both lead to one line. This says nothing about other
// lines, so the best call for each line keeps its score.
pub fn rank_by_calls(edit matches: [Match], outline: Outline, arguments: [Text]) {
  claim keeps_fits(old matches, matches)

  counts = matches.map(found => passed_words(outline, found.step, arguments))
  var most = Map<Int, Int>()
  for at, found in matches {
    edit line_most = most.get_or_insert(outline.steps[found.step].line, 0)
    line_most = max(line_most, counts[at])
  }

  for at in 0..matches.size {
    matches[at].score.1 += counts[at] - most[outline.steps[matches[at].step].line]
  }
}

fn fit_of(step: Step, readings: [Reading]) -> Fit? {
  match step.kind {
    :program(signatures) =>
      signatures.filter_map(signature => signature.fit(readings)).max_by(fit => Int(fit))
    :hidden => :hidden
    :junction | :builtin(_) => none
  }
}

pub spec fn can_be_program(outline: Outline, step: Size) -> Bool {
  step < outline.steps.size and outline.steps[step].kind is :program(_) | :hidden
}

// The steps that a program with these arguments can be.
pub fn program_matches(outline: Outline, arguments: [Text]) -> List<Match> {
  claim every found in result { can_be_program(outline, found.step) }

  readings = readings_of(arguments)
  var matches = List<Match>()
  for index, step in outline.steps {
    var fit = fit_of(step, readings) else continue
    if fit is :anything and passed_words(outline, index, arguments) > 0 { fit = :wildcard }
    matches.push(Match { step: index, score: (Int(fit), 0) })
  }

  matches
}

// Whether the first program can be in a process substitution that the second was given.
pub fn can_be_given(outline: Outline, child: [Text], program: [Text]) -> Bool {
  jobs = program_matches(outline, child).filter_map(found => if is_specific(found) {
    outline.steps[found.step].place.job
  } else {
    none
  })

  not jobs.is_empty() and program_matches(outline, program).any(found => jobs.any(job => {
    frame = outline.frames[job]
    frame.line == outline.steps[found.step].line and frame.end_step <= found.step
  }))
}

// A program that only fits steps that any program would fit may have come from anywhere.
pub fn is_recognized(matches: [Match]) -> Bool { matches.any(found => is_specific(found)) }

pub fn is_specific(found: Match) -> Bool { found.score.0 > Int(Fit.anything) }

fn is_passed_fixed_words(outline: Outline, step: Size) -> Bool {
  for frame in outline.frames_around(step) {
    :call(words) = outline.frames[frame].kind else continue
    return words[1..].any(word => word.literal() is not none)
  }

  false
}

// For a program that isn't recognized. Any command may have turned into it, or be a function from
// another file that runs it. Either way, some of its arguments were probably passed along. An
// inner script shows only its path.
pub fn stranger_matches(outline: Outline, arguments: [Text]) -> List<Match> {
  claim every step in 0..outline.steps.size {
    if can_be_program(outline, step) { has_step(result, step) }
  }

  given = Set.of(arguments)
  readings = readings_of(arguments)
  var matches = List<Match>()
  for index, step in outline.steps {
    shared = match step.kind {
      :program(signatures) => {
        words = signatures[0].words
        has_name =
          arguments is [path] and path.has('/') and file_name(path) == file_name(words[0].source())
        words[1..].count(word => word.literal() is some(text) and given.has(text))
          + if has_name { 1 } else { 0 }
      }
      :hidden => 0
      :junction | :builtin(_) => continue
    }

    fits = fit_of(step, readings) == :anything and not is_passed_fixed_words(outline, index)
    matches.push(Match { step: index, score: (2 * shared + if fits { 1 } else { 0 }, 0) })
  }

  matches
}

// Whether it's a stopped shell, and nothing shows just where it had got to. One that seems to have
// been reading may have been passing through a `read` that the outline doesn't have.
pub fn is_adrift(outline: Outline, process: Process) -> Bool {
  process.is_stopped
    and (process.doubt is not none
      or process.role is :shell(:running | :has_ended_child)
      or (process.role is :shell(:blocked) and outline.runs_other_text))
}

fn waits_for_input(builtin: Str) -> Bool {
  builtin is "read" | "mapfile" | "readarray" | "select" | "substitution"
}

// How well a step explains a shell that isn't waiting for a command in the foreground.
fn idle_rank(step: Step, state: ShellState, has_children: Bool) -> Int? {
  if step.kind is :junction { return none }
  if state is :waiting_for_child and has_children {
    return if step.kind == :builtin("wait") { 1 } else { none }
  }

  :builtin(name) = step.kind else {
    is_opening = state is :writing and step.streams.any((_, stream) => stream is :file(_, _))
    return if is_opening { 1 } else { 0 }
  }

  if state is :running | :waiting_for_child | :writing { return 1 }

  // Some kernels don't say what a process is blocked on, so it may be a child after all.
  if waits_for_input(name) or (name == "wait" and has_children) { 1 } else { 0 }
}

// Whether a shell that's `depth` forks below the script's own can run the step. A subshell may also
// be a fork that's about to become one of its parent's programs.
fn is_at_depth(step: Step, depth: Size) -> Bool {
  step.place.depth.least <= depth
    and (step.kind is not :builtin(_) or step.place.depth.can_reach(depth))
}

pub spec fn can_be_shell(outline: Outline, step: Size, depth: Size) -> Bool {
  found = outline.steps.get(step) else return false
  found.kind is not :junction
    and is_at_depth(found, depth)
    and ((found.place.subshell is not none) == (depth > 0)
      or (depth > 0 and can_be_program(outline, step)))
}

// Whether a shell can be at the step by itself. That includes a program that it's about to become.
fn is_own_step(step: Step, depth: Size, has_children: Bool) -> Bool {
  is_subshell = depth > 0
  is_about_to_start = is_subshell and not has_children and step.kind is not :builtin(_)
  ((step.place.subshell is not none) == is_subshell or is_about_to_start)
    and is_at_depth(step, depth)
}

// The steps that a shell in that state can be at.
pub fn shell_matches(
  outline: Outline,
  state: ShellState,
  depth: Size,
  has_children: Bool,
) -> List<Match> {
  claim every step in 0..outline.steps.size {
    if not has_children and can_be_shell(outline, step, depth) { has_step(result, step) }
  }

  if state is :has_ended_child { return any_wait_matches(outline, depth, has_children) }
  var matches = List<Match>()
  for index, step in outline.steps {
    if not is_own_step(step, depth, has_children) { continue }
    rank = idle_rank(step, state, has_children) else continue
    matches.push(Match { step: index, score: (rank, 0) })
  }

  matches
}

// For a stopped shell that may have been waiting for anything, including a command below it.
pub fn any_wait_matches(outline: Outline, depth: Size, has_children: Bool) -> List<Match> {
  claim every step in 0..outline.steps.size {
    if not has_children and can_be_shell(outline, step, depth) { has_step(result, step) }
  }

  var matches = List<Match>()
  for index, step in outline.steps {
    can_wait = match step.kind {
      :junction => continue
      :builtin(name) => waits_for_input(name) or name == "wait"
      :program(_) | :hidden => true
    }

    is_awaited = step.kind is not :builtin(_) and not overlap.is_in_job(outline, index, depth)
    if is_awaited or is_own_step(step, depth, has_children) {
      matches.push(Match { step: index, score: (if can_wait { 1 } else { 0 }, 0) })
    }
  }

  matches
}

// The steps that may have a `wait` in them. Any command may be a function from another file.
pub fn hidden_waits(outline: Outline, is_subshell: Bool) -> List<Match> {
  var matches = List<Match>()
  for index, step in outline.steps {
    if step.kind is :program(_) | :hidden and (step.place.subshell is not none) == is_subshell {
      matches.push(Match { step: index, score: (0, 0) })
    }
  }

  matches
}
