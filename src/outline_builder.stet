// Lays out each kind of command as steps.
part of outline

type Destination = after_loop(levels: Int) | next_round(levels: Int) | after_call | after_shell

// A `break` or the like, which is linked once the step that it leads to exists.
type Jump { from: Size, to: Destination }

type Builder {
  outline: Outline,
  at: Size = 0,  // the step that the next one follows
  place: Place = Place {},
  streams: Frozen<Streams> = Frozen.of(Streams()),
  scope: Scope = Scope {},
  jumps: List<Jump> = [],
  functions: Map<Text, Function> = Map(),
  replaced: Map<Text, List<Definition>> = Map(),  // since a trap was set, which may have run them
  latest_uses: Map<Text, Size> = Map(),  // the step where each command's name was last used
  latest_variable_use: Size = 0,  // and where a variable last stood for one
  outdated_use: Size = 0,  // the latest of those whose name has been given a definition since
  open_calls: List<OpenCall> = [],
  traps: List<Trap> = [],
  evaluation: Evaluation? = none,  // that the command being laid out is written in
  nesting: Int = 0,  // of the command that's being laid out, counting through calls
  sure_nesting: Int = 0,  // of the innermost command that's sure to run
  unread_steps: Map<Size, Reason?> = Map(),  // what can't be parsed has no reason
  unread_doubt: Doubt = :nothing,  // what a function from an unread file may change
  greatest_doubt: Doubt = :nothing,  // so far, where a `cd` counts too
  has_skipped_call: Bool = false,  // since the outline was too large
  source_lines: Set<Int> = Set(),  // that have been laid out
  finder: Finder,
  guesses: List<Guess> = [],
  trap_steps: List<Size> = [],
  repeated_bytes: Int = 0,  // of files that have been laid out more than once
  word_count: Int = 0,  // in all the steps so far
  other_size: Int = 0,  // of what's under hidden text, or while that's laid out, of all the rest
}

fn Builder.link(edit self, from: Size, to: Size) {
  @outline.graph.link(from, to)
  if from < to { @outline.forward_graph.link(from, to) }
}

fn Builder.add_unlinked(edit self, take kind: Kind, line: Int, last_line: Int) -> Size {
  @outline.steps.push(Step { kind, line, last_line, place: @place, streams: @streams })
  _ = @outline.forward_graph.add_step()
  @outline.graph.add_step()
}

fn Builder.add_junction(edit self) -> Size { @add_unlinked(:junction, 0, 0) }

fn Builder.point(self) -> Point { @outline.steps[@at].point }

// Says what the variables are after the step that was just added.
fn Builder.move_to(edit self, point: Point) { @outline.steps[@at].point = point }

fn Builder.meeting_of(edit self, steps: [Size]) -> Point {
  @outline.history.meet(steps.map(step => @outline.steps[step].point))
}

fn Builder.add_step(edit self, take kind: Kind, line: Int, last_line: Int) {
  step = @add_unlinked(kind, line, last_line)
  @outline.steps[step].point = @point()
  @link(@at, step)
  @at = step
}

// Hidden text can run any number of commands, so the step can follow itself.
fn Builder.add_hidden(edit self, line: Int, last_line: Int) {
  @add_step(:hidden, line, last_line)
  @link(@at, @at)
}

// Carries on from a junction that the current step and each of `others` lead to.
fn Builder.join(edit self, others: [Size]) {
  @add_step(:junction, 0, 0)
  for other in others { @link(other, @at) }
  @move_to(@meeting_of(others + [@at]))
}

fn Builder.start_statement(edit self, last_line: Int) {
  @place.statement = @outline.statement_ends.size
  @outline.statement_ends.push(last_line)
}

// Returns the place that `leave` goes back to.
fn Builder.enter(edit self, take kind: FrameKind, line: Int) -> Place {
  outer = @place
  start = @outline.steps.size
  @place.frame = @outline.frames.size
  @outline.frames.push(Frame {
    kind,
    line,
    parent: outer.frame,
    outer,
    first_step: start,
    end_step: start,
  })

  outer
}

fn Builder.leave(edit self, outer: Place) {
  frame = @place.frame else panic("no frame was entered")
  @outline.frames[frame].end_step = @outline.steps.size
  @place = outer
}

fn Builder.add_all(edit self, commands: [Command], ending: Ending = :no) {
  last_ending = if commands.size == 1 { ending } else { ending.inner() }
  for at, command in commands {
    @add(command, if at == commands.size - 1 { last_ending } else { :no })
  }
}

fn Builder.add(edit self, command: Command, ending: Ending = :no) {
  @nesting += 1
  @add_substitutions(command)
  outer = @streams
  if not command.redirects.is_empty() {
    point = @point()
    @streams.edit_value(streams => redirections.redirect(edit streams, command.redirects, point))
  }

  inside = ending_inside(command, ending)
  match command.form {
    :simple(simple) => @add_simple(simple, command)
    :pipeline(members) => @add_pipeline(members, command.line)
    :chain(commands) => @add_chain(commands, inside)
    :background(commands) => {
      forks = @forks_of_job(commands[0])
      @add_subshell(commands, command.line, forks, is_background: true, input: :unknown)
    }
    :group(commands) => @add_all(commands, inside)
    :subshell(commands) => {
      forks = @forks_of_parentheses(command, ending)
      @add_subshell(commands, command.line, forks, is_background: false)
    }
    :branches(branches, otherwise) => @add_branches(branches, otherwise, inside)
    :cases(arms) => @add_cases(arms, command.line, inside)
    :repeat(repeat) => @add_rounds(repeat, command.line)
    :function(name, body) => @define(name, body, command.line)
  }

  @undo_redirects(command, outer)
  @nesting -= 1
}

// A redirection ends with its command, unless that's `exec` by itself.
fn Builder.undo_redirects(edit self, command: Command, outer: Streams) {
  if command.form is :simple(simple) and simple.words[..] is [word] and word.literal() == "exec" {
    return
  }

  for redirect in command.redirects {
    @streams.edit_value(streams => {
      _ = streams.swap_remove(redirect.descriptor)
      if outer.get(redirect.descriptor) is some(stream) { streams[redirect.descriptor] = stream }
    })
  }
}

// Shells differ in the order that they expand a command's parts, so any order is allowed.
fn Builder.add_substitutions(edit self, command: Command) {
  var substitutions = copy command.substitutions
  for redirect in command.redirects {
    if redirect.target is :document(index) {
      substitutions.extend(@outline.sources.documents[index])
    }
  }

  if @evaluation is some(text) { substitutions.retain(inner => not text.expanded.has(inner)) }
  if substitutions.is_empty() { return }
  @join([])
  (start, depth) = (@at, @place.depth)
  for inner in substitutions {
    first = @outline.steps.size
    @place.depth = depth.plus(@forks_before_substitution(command))
    input: Stream? = if inner.is_background { :unknown } else { none }
    @add_subshell(
      inner.commands,
      command.line,
      one_fork,
      inner.is_background,
      input,
      output: input else :pipe,
      ending: :last,
    )
    @place.depth = depth

    // A job can outlive the subshell with its output open, and the shell goes on reading that.
    has_job = @outline.steps[first..].any(step => step.place.job != @place.job)
    if has_job and not inner.is_background {
      @add_step(:builtin("substitution"), command.line, command.line)
    }
  }

  if substitutions.size > 1 { @link(@at, start) }
}

// Ends a shell, where all the jumps from `first_jump` on stop.
fn Builder.end_shell(edit self, first_jump: Size) {
  @join(@jumps.split_off(first_jump).map(jump => jump.from))
}

fn Builder.add_subshell(
  edit self,
  commands: [Command],
  line: Int,
  forks: Forks,
  is_background: Bool,
  input: Stream? = none,
  output: Stream? = none,
  ending: Ending = :alone,
) {
  outer_streams = @streams
  if input is some(stream) { @streams.edit_value(streams => streams[0] = stream) }
  if output is some(stream) { @streams.edit_value(streams => streams[1] = stream) }

  outer = @enter(:subshell, line)
  @place.subshell = @place.frame
  @place.depth = outer.depth.plus(forks)
  if is_background { @place.job = @place.frame }
  (first_jump, outer_point) = (@jumps.size, @point())
  @add_all(commands, ending)
  @end_shell(first_jump)
  @move_to(outer_point)
  @leave(outer)
  @streams = outer_streams
}

fn Builder.add_pipeline(edit self, members: [Command], line: Int) {
  outer = @enter(:pipeline, line)
  @place.pipeline = outer.pipeline else @place.frame
  for i in 0..members.size {
    input: Stream? = if i > 0 { :pipe } else { none }
    output: Stream? = if i < members.size - 1 { :pipe } else { none }
    forks = if output is none and @outline.settings.may_run_last_part {
      perhaps_a_fork
    } else {
      one_fork
    }

    @add_subshell(members[i..=i], line, forks, is_background: false, input, output)
  }

  @leave(outer)
}

// The steps let any command be skipped, but in `a && v=1 && b`, the history has `v` set for `b`.
fn Builder.add_chain(edit self, commands: [Command], ending: Ending) {
  @add(commands[0])
  var succeeded = @point(), failed = @point()
  for at, command in commands[1..] {
    (start, skipping) = if command.follows_failure {
      (failed, succeeded)
    } else {
      (succeeded, failed)
    }

    @move_to(start)
    skipped_from = @at
    @add(command, if at == commands.size - 2 { ending } else { :no })
    ran = @point()
    either = @outline.history.meet([ran, skipping])
    succeeded = if command.follows_failure { either } else { ran }
    failed = if command.follows_failure { ran } else { either }
    @join([skipped_from])
    @move_to(either)
  }
}

fn Builder.add_branches(edit self, branches: [Branch], otherwise: [Command], ending: Ending) {
  var ends = List<Size>()
  for branch in branches {
    @add_all(branch.condition)
    decision = @at
    @add_all(branch.body, ending)
    ends.push(replace(edit @at, decision))
  }

  @add_all(otherwise, ending)
  @join(ends)
}

fn Builder.add_cases(edit self, arms: [Arm], line: Int, ending: Ending) {
  @add_step(:builtin("case"), line, line)
  var ends = List<Size>()
  for arm in arms {
    decision = @at
    @add_all(arm.body, ending)
    if arm.falls_through { @join([decision]) } else { ends.push(replace(edit @at, decision)) }
  }

  @join(ends)
  if arms.last() is some(arm) and arm.is_default and not arm.falls_through {
    @move_to(@meeting_of(ends))
  }
}

fn Builder.add_loop(edit self, repeat: Loop, line: Int) {
  outer = @enter(:repeat(repeat.header), line)
  first_jump = @jumps.size
  @join([])
  start = @at
  list = if repeat.header is :items(_, words) { joined(words) } else { none }
  round = @outline.history.start_round(@point(), loops.variables_of(repeat.header), list)
  @move_to(round)
  match repeat.header {
    :condition(commands) => @add_all(commands)
    :items(_, _) | :counter(_) => @add_step(:builtin("for"), line, line)
    :menu(_) => @add_step(:builtin("select"), line, line)
  }

  var breaks: List<Size> = [@at], continues = List<Size>()
  @add_all(repeat.body)
  for jump in @jumps.split_off(first_jump) {
    // There may be fewer loops than `break 3` names, so it can end at any of them.
    match jump.to {
      :after_loop(levels) => {
        breaks.push(jump.from)
        if levels > 1 { @jumps.push(Jump { ..jump, to: :after_loop(levels - 1) }) }
      }
      :next_round(levels) => {
        continues.push(jump.from)
        if levels > 1 { @jumps.push(Jump { ..jump, to: :next_round(levels - 1) }) }
      }
      :after_call | :after_shell => @jumps.push(jump)
    }
  }

  @join(continues)
  @link(@at, start)
  @outline.history.end_round(@point(), round)
  @leave(outer)
  @join(breaks)
}

fn is_builtin(name: Str) -> Bool {
  name is ":" | "[" | "alias" | "bg" | "break" | "caller" | "cd" | "command" | "continue"
    | "declare" | "dirs" | "disown" | "echo" | "exit" | "export" | "false" | "fg" | "getopts"
    | "hash" | "jobs" | "kill" | "let" | "local" | "mapfile" | "popd" | "printf" | "pushd" | "pwd"
    | "read" | "readarray" | "readonly" | "return" | "set" | "shift" | "shopt" | "test" | "times"
    | "trap" | "true" | "type" | "typeset" | "ulimit" | "umask" | "unalias" | "unset" | "wait"
}

fn Builder.add_simple(edit self, simple: Simple, command: Command) {
  @word_count += simple.words.size + 1
  start = @at
  call = @add_call(simple, command)
  if call is not :certain {
    call_end = replace(edit @at, start)
    @add_plain(simple, command)
    if call is :possible { @join([call_end]) }
  }

  @assign(simple, command)
  if hides_assignments(simple) { @doubt(:anything) }
}

// The variables of the loop that's being laid out, if `simple` is a `read` that gives them items.
fn Builder.items_read_by(self, simple: Simple) -> List<Text> {
  if simple.words.first()?.source() != "read" { return [] }
  frame = @place.frame else return []
  :repeat(header) = @outline.frames[frame].kind else return []
  loops.variables_of(header)
}

// The line whose file is the one that's running. For a trap's own text, none is.
fn Builder.own_line(self, command: Command) -> Int {
  if @place.is_in_trap and @open_calls.is_empty() { 0 } else { command.line }
}

fn Builder.set(edit self, take assignment: Assignment, expanded_at: Point, command: Command) {
  is_move = assignment.name == working_folder and @place.subshell is none
  is_local = @scope.locals.has(assignment.name) and @open_calls.any(open => open.file is none)
  writing = Writing { line: @own_line(command), is_local }
  @move_to(@outline.history.set(@point(), assignment, expanded_at, writing))
  if is_move {
    @outline.moves.push(@point())
    @greatest_doubt = greater_doubt(@greatest_doubt, :folder)
  }
}

fn Builder.doubt(edit self, doubt: Doubt) {
  if doubt is :nothing { return }
  @move_to(@outline.history.doubt(@point(), doubt))
  @greatest_doubt = greater_doubt(@greatest_doubt, doubt)
  if @place.subshell is none { @outline.may_move_unseen = true }
}

// Gives the current step a point of its own.
fn Builder.mark(edit self) -> Point {
  @move_to(@outline.history.mark(@point()))
  @point()
}

fn Builder.assign(edit self, simple: Simple, command: Command) {
  (start, items) = (@point(), @items_read_by(simple))
  for assignment in take assignments_of(simple, edit @scope) {
    if items.has(assignment.name) { continue }
    if assignment.name == "IFS" { @outline.settings.sets_separators = true }
    if assignment.name == parameters { @outline.settings.changes_arguments = true }

    // A builtin's operands are all expanded before it sets any variable.
    expanded_at = if simple.words.is_empty() { @point() } else { start }
    @set(assignment, expanded_at, command)
  }
}

// Adds a command that doesn't call one of the script's functions.
fn Builder.add_plain(edit self, simple: Simple, command: Command) {
  words = without_prefix(simple.words)
  name = if words.first() is some(first) { first.literal() } else { ":" }
  if name is some("." | "source") { return @add_source(simple, words, command) }
  if name == "eval" { return @add_eval(words[1..], command) }
  if name is some(builtin) and (is_builtin(builtin) or (builtin == "exec" and words.size == 1)) {
    @add_command(:builtin(builtin), command)
    if builtin == "shift" {
      count = if words.get(1) is some(word) { Size.of(word.source().to_int() else -1) } else { 1 }
      @move_to(@outline.history.shift(@point(), count))
    }

    if builtin == "trap" { @note_trap(words[1..], command.line) }
    return @add_jump(builtin, words.get(1))
  }

  @add_program(simple, command)
}

fn Builder.is_in_loop(self) -> Bool {
  var next = @place.frame
  while next is some(frame) {
    if @outline.frames[frame].kind is not :file { return @outline.frames[frame].kind is :repeat(_) }
    next = @outline.frames[frame].parent
  }

  false
}

fn Builder.add_jump(edit self, builtin: Str, operand: read Word?) {
  levels = if operand is some(word) { word.source().to_int() else Int.max_value() } else { 1 }
  to: Destination = match builtin {
    "break" => :after_loop(levels)
    "continue" => :next_round(levels)
    "return" => :after_call
    "exit" => :after_shell
    else => return
  }

  @jumps.push(Jump { from: @at, to })

  // Out of place, such a command may do nothing, and then the next one follows it.
  is_certain = match to {
    :after_loop(_) | :next_round(_) => @is_in_loop()
    :after_call => not @open_calls.is_empty()
    :after_shell => true
  }

  if is_certain { @at = @add_junction() }
}
