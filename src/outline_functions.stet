// Functions and traps. A function's body is laid out afresh at each call, so that a step knows
// where it was called from and what comes after it.
part of outline

// Past these limits a call becomes a hidden step, which is less precise but rules nothing out.
const max_inlined_size = 200_000  // in steps and words
const max_inlined_nesting = 300

// Calls through variables stop being followed sooner, to leave room for those that are by name.
const max_guessing_size = 50_000

type Definition { line: Int, body: Frozen<List<Command>> }

// There's more than one definition if the script may have run any of them.
type Function { definitions: List<Definition> = [], is_certain: Bool = false }

type Trap { text: Text, line: Int, is_in_subshell: Bool, is_for_exit: Bool, is_for_signal: Bool }

// A trap's steps are between `start` and `end`. If it always exits, nothing leads to
// `returns_from`.
type TrapLayout { start: Size, returns_from: Size, end: Size }

// A call whose body is being laid out, or a file that's being sourced.
type OpenCall {
  callees: Set<Text>,
  is_by_name: Bool,
  file: Size? = none,
  passed: Set<Text> = Set(),  // the functions that its arguments name
  start: Size = 0,
  point: Point = unreached,
  reentries: List<(Size, Point)> = [],  // the hidden steps inside it that may run it again
}

// Whether a command calls one of the script's functions.
type Call = no | possible | certain

// A definition that's outside every other command is sure to run, and replaces those before it.
fn Builder.add_outermost(edit self, command: Command, ending: Ending = :no) {
  if command.form is :function(name, _) {
    earlier =
      replace(edit @functions.get_or_insert(name, Function {}), Function { is_certain: true })
    if not @traps.is_empty() {
      @replaced.get_or_insert(name, []).append(earlier.definitions)
    }
  }

  outer = replace(edit @sure_nesting, @nesting + 1)
  @add(command, ending)
  @sure_nesting = outer
}

fn Builder.define(edit self, name: Str, body: [Command], line: Int) {
  edit function = @functions.get_or_insert(name, Function {})
  if function.definitions.any(known => known.line == line and known.body[..] == body) { return }
  function.definitions.push(Definition { line, body: Frozen.of(copy body) })
  latest_use = max(@latest_uses.get(name) else 0, @latest_variable_use)
  @outdated_use = max(@outdated_use, latest_use)
}

fn Builder.size(self) -> Int { @outline.steps.size + @word_count - @other_size }

// What hidden text may call is counted apart, so that it never takes the room of the other calls.
fn Builder.switch_budget(edit self) { @other_size = @size() }

fn Builder.is_too_large(self) -> Bool {
  @size() > max_inlined_size or @nesting > max_inlined_nesting
}

fn Builder.note_skipped_call(edit self) {
  @has_skipped_call = true
  @doubt(:anything)
}

// If a loop defines a function after it has used the name, its later rounds are laid out afresh.
fn Builder.add_rounds(edit self, repeat: Loop, line: Int) {
  loop {
    start = @outline.steps.size
    @add_loop(repeat, line)
    if @outdated_use <= start { return }
    if @is_too_large() { return @add_hidden(line, line) }
  }
}

fn without_timing(words: [Word]) -> [Word] {
  if words.size < 2 or words[0].literal() != "time" { return words }
  if words[1].literal() == "-p" { words[2..] } else { words[1..] }
}

// Adds the steps that the command runs if it's a call.
fn Builder.add_call(edit self, simple: Simple, command: Command) -> Call {
  words = without_timing(simple.words)
  may_be_in_loop = @place.frame is not none
  if words.is_empty() or (@functions.is_empty() and not may_be_in_loop) { return :no }
  name = words[0].literal() else {
    @latest_variable_use = @outline.steps.size
    if @functions.is_empty() { return :no }
    @add_variable_call(simple, words, command)
    return :possible
  }

  @latest_uses[name] = @outline.steps.size
  is_certain = (@functions.get(name) else return :no).is_certain
  call = @call_by_name(words)
  same = @open_calls.find_where(open => {
    open.is_by_name and open.callees == call.callees and open.passed == call.passed
  })

  if @is_too_large() or same is not none {
    @add_unfollowed(words, same, command)
    return :certain
  }

  @add_callees(call, simple, words, command)
  if is_certain { :certain } else { :possible }
}

// Adds a call that's too large to lay out, or that's the same as one that's open.
fn Builder.add_unfollowed(edit self, words: [Word], same: Size?, command: Command) {
  @add_hidden(command.line, command.last_line)
  @outline.unshown_words[@at] = words
  if same is some(open) { @reenter(open) } else { @note_skipped_call() }
}

fn Builder.call_by_name(self, words: [Word]) -> OpenCall {
  OpenCall {
    callees: Set.of([words[0].source()]),
    is_by_name: true,
    passed: @functions_among(words[1..]),
  }
}

// The current step stands for hidden text, which may run an open call's body and then carry on.
fn Builder.reenter(edit self, open: Size) {
  @link(@at, @open_calls[open].start)
  @outline.history.add_detour(@point(), @open_calls[open].point)
  point = @mark()
  @open_calls[open].reentries.push((@at, point))
}

// Parameters hand on the functions that the innermost call was passed.
fn Builder.functions_among(self, words: [Word]) -> Set<Text> {
  var names = Set.of(words.filter_map(word => word.literal()).filter(name => @functions.has(name)))
  if words.any(word => word.is_parameter()) and @open_calls.last() is some(open) {
    names.add_all(open.passed)
  }

  names
}

// The functions that a command's name can turn out to be, going by how it's written.
fn Builder.functions_like(self, words: [Word]) -> List<Text> {
  pieces = words[0].pieces()
  has_fixed_arguments = words[1..].any(word => has_text(word.pieces()))
  var pattern = Pattern.new()
  add_pieces(edit pattern, pieces)
  @functions.keys().filter(function => {
    if has_text(pieces) { return pattern.matches(function) }
    @outline.sources.names.may_be_in_variable(function, has_fixed_arguments)
  })
}

// A wrapper, as in `retry export_plot`, calls the function that it was passed. Any other variable
// may name many, so those that are already being laid out aren't laid out again.
fn Builder.add_variable_call(edit self, simple: Simple, words: [Word], command: Command) {
  @add_hidden(command.line, command.last_line)
  hidden = @at
  if @size() > max_guessing_size or @is_too_large() { return @note_skipped_call() }
  var callees = @functions_among(words[..1]), reentered = Set<Size>()
  if callees.is_empty() {
    // One that's named after a sourced function gets other arguments, and is laid out with those.
    handed = Set.of(@handed_functions(words).map(at => words[at].source()))
    for name in @functions_like(words).filter(name => not handed.has(name)) {
      if @open_calls.find_last_where(open => open.callees.has(name)) is some(open) {
        if reentered.add(open) { @reenter(open) }
      } else {
        callees.add(name)
      }
    }
  }

  if callees.is_empty() { return }
  @add_callees(OpenCall { callees, is_by_name: false }, simple, words, command)
  @join([hidden])
}

// Lays out a call that runs any one of its callees.
fn Builder.add_callees(edit self, call: OpenCall, simple: Simple, words: [Word], command: Command) {
  definitions = call.callees.keys().flat_map(name => @functions[name].definitions)
  @add_step(:builtin("call"), command.line, command.last_line)
  outer = @enter(:call(words), command.line)
  start = @mark()
  @open_calls.push(OpenCall { ..call, start: @at, point: start })
  outer_locals = replace(edit @scope.locals, Set())
  outer_conversions = @scope.conversions
  for assignment in take leading_assignments(simple, @scope) {
    @scope.locals.add(assignment.name)
    @set(assignment, @point(), command)
  }

  // The name may be the first of several parameters, as in `"$@"`.
  @set(passing(if call.is_by_name { words[1..] } else { words }), start, command)
  if not call.is_by_name { @move_to(@outline.history.shift(@point(), 1)) }
  evaluation = @evaluation.take()
  @add_bodies(definitions)
  @evaluation = evaluation
  locals = replace(edit @scope.locals, outer_locals)
  @scope.conversions = outer_conversions
  @move_to(@outline.history.end_call(@point(), start, locals))
  @close_call()
  @leave(outer)
}

fn Builder.close_call(edit self) {
  finished = @open_calls.pop() else panic("the call is open")
  for (step, point) in finished.reentries {
    @link(@at, step)
    @outline.history.add_detour(@point(), point)
  }

  places = finished.reentries.map(((step, _)) => @outline.steps[step].place)
  if places.any(place => place.is_under_hidden or place.subshell != @place.subshell) {
    @deepen_call()
  }

  if places.any(place => place.is_under_hidden) {
    for edit step in @outline.steps[finished.start..] { step.place.is_under_hidden = true }
  }

  if places.any(place => place.is_sourced) {
    for edit step in @outline.steps[finished.start..] { step.place.is_sourced = true }
  }
}

fn Builder.add_bodies(edit self, definitions: [Definition]) {
  (start, first_jump) = (@at, @jumps.size)
  var ends = List<Size>()
  for definition in definitions {
    @at = start
    @add_all(definition.body)
    ends.push(@at)
  }

  @join(ends + @take_returns(first_jump))
}

// The steps that return, among the jumps from `first_jump` on.
fn Builder.take_returns(edit self, first_jump: Size) -> List<Size> {
  var returns = List<Size>()
  for jump in @jumps.split_off(first_jump) {
    if jump.to is :after_call { returns.push(jump.from) } else { @jumps.push(jump) }
  }

  returns
}

type Quoting = unquoted | single | double

// The text that a trap or `eval` is given. What's expanded on the way is kept out of the text's
// single quotes, and apart from the letters after it, so that it's still a gap when that's parsed.
fn evaluated_text(word: Word) -> Text {
  var text = "", quoting = Quoting.unquoted, is_escaped = false
  for part in word.parts {
    source = Word { parts: [part] }.source()
    if part is :expansion(_, _) {
      gap = if variable_of(source) is some(name) { "$\{{name}}" } else { source }
      text += if quoting is :single { "'\"{gap}\"'" } else { gap }
      continue
    }

    text += source
    for c in source.bytes {
      if replace(edit is_escaped, false) { continue }
      match (quoting, c) {
        (:single, '\'') | (:double, '"') => quoting = :unquoted
        (:unquoted, '\'') => quoting = :single
        (:unquoted, '"') => quoting = :double
        (:unquoted | :double, '\\') => is_escaped = true
        else => {}
      }
    }
  }

  text
}

fn Builder.add_text(edit self, text: Str, line: Int) {
  for statement in @outline.sources.parse(text, line) { @add_all(statement.commands) }
}

fn Builder.note_trap(edit self, operands: [Word], line: Int) {
  texts = operands.map(evaluated_text).filter(text => text != "--")
  [text, _, ..] = texts[..] else return
  if text.starts_with("-") { return }
  exits = texts[1..].count(signal => signal.upper_ascii() is "EXIT" | "0")
  (is_for_exit, is_for_signal) = (exits > 0, exits < texts.size - 1)
  is_in_subshell = @place.subshell is not none
  @trap_steps.push(@at)
  @traps.push_unique(Trap { text, line, is_in_subshell, is_for_exit, is_for_signal })
}

// Leads to the point from each one where a trap may have been set.
fn Builder.add_trap_detours(edit self, point: Point) {
  has_subshells = @traps.any(trap => trap.is_in_subshell)
  var can_interrupt = @outline.graph.after(@trap_steps)
  for step in @trap_steps { can_interrupt[step] = true }
  for at in 0..can_interrupt.size {
    if can_interrupt[at] and (has_subshells or @outline.steps[at].place.subshell is none) {
      @outline.history.add_detour(@outline.steps[at].point, point)
    }
  }
}

// A trap can run at any time. It's laid out after the script's end, which every step leads to.
fn Builder.add_traps(edit self) {
  @place.is_in_trap = true
  for name, definitions in @replaced { @functions[name].definitions.extend(definitions) }
  first = @at
  any_time = @mark()
  var layouts = List<TrapLayout>()
  while layouts.size < @traps.size {
    trap = copy @traps[layouts.size]
    start = @at
    point = @mark()
    @outline.history.add_detour(any_time, point)
    @place.depth = if trap.is_in_subshell { any_forks } else { no_fork }
    @add_text(trap.text, trap.line)
    returns_from = @at
    @end_shell(0)
    @link(start, @at)
    layouts.push(TrapLayout { start, returns_from, end: @at })
  }

  // Signals come in any order, and can come again.
  can_repeat = @traps.any(trap => trap.is_in_subshell or trap.is_for_signal)
  if @traps.size > 1 or can_repeat { @link(@at, first) }
  if not @guesses.is_empty() { @add_trap_detours(any_time) }
  @note_trap_outcomes(layouts)
}

// Sets `can_resume` and `can_end` for each trap's steps. The script goes on after a subshell's
// trap, and after one for a signal unless that always exits. One that's also for EXIT can do
// either.
fn Builder.note_trap_outcomes(edit self, layouts: [TrapLayout]) {
  is_reached = @outline.graph.after([first_step])
  for at, layout in layouts {
    trap = @traps[at]
    can_resume = trap.is_in_subshell or (trap.is_for_signal and is_reached[layout.returns_from])
    for edit step in @outline.steps[layout.start + 1..layout.end] {
      step.place.can_resume = can_resume
      step.place.can_end = not can_resume or (trap.is_for_exit and not trap.is_in_subshell)
    }
  }
}
