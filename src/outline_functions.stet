// Functions and traps. A function's body is laid out afresh at each call, so that a step knows
// where it was called from and what comes after it.
part of outline

// Past these limits a call becomes a hidden step, which is less precise but rules nothing out.
const max_inlined_size = 200_000  // in steps and words
const max_inlined_depth = 300

type Definition { line: Int, body: Frozen<List<Command>> }

// There's more than one definition if the script may have run any of them.
type Function { definitions: List<Definition> = [], is_certain: Bool = false }

type Trap { text: Text, line: Int, can_repeat: Bool }

// Whether a command calls one of the script's functions.
type Call = no | possible | certain

// A definition that's outside every other command is sure to run, and replaces those before it.
fn Builder.add_outermost(edit self, command: Command) {
  if command.form is :function(name, _) {
    earlier =
      replace(edit @functions.get_or_insert(name, Function {}), Function { is_certain: true })
    if not @traps.is_empty() {
      @replaced.get_or_insert(name, []).append(earlier.definitions)
    }
  }

  @add(command)
}

fn Builder.define(edit self, name: Str, body: [Command], line: Int) {
  edit function = @functions.get_or_insert(name, Function {})
  if function.definitions.any(known => known.line == line and known.body[..] == body) { return }
  function.definitions.push(Definition { line, body: Frozen.of(copy body) })
  @outdated_use = max(@outdated_use, @latest_uses.get(name) else 0)
}

fn Builder.is_too_large(self) -> Bool {
  @outline.steps.size + @word_count > max_inlined_size or @depth > max_inlined_depth
}

// If a loop defines a function after it has used the name, its later rounds are laid out afresh.
fn Builder.add_rounds(edit self, repeat: Loop, line: Int) {
  loop {
    start = @outline.steps.size
    @add_loop(repeat, line)
    if @outdated_use <= start { return }
    if @is_too_large() { return @add_hidden(line, line) }
  }
}

fn without_timing(words: [Word]) -> [Word] {
  if words.size < 2 or words[0].literal() != "time" { return words }
  if words[1].literal() == "-p" { words[2..] } else { words[1..] }
}

// Adds the steps that the command runs if it's a call.
fn Builder.add_call(edit self, simple: Simple, command: Command) -> Call {
  words = without_timing(simple.words)
  may_be_in_loop = @place.frame is not none
  if words.is_empty() or (@functions.is_empty() and not may_be_in_loop) { return :no }
  name = words[0].literal() else {
    if @functions.is_empty() { return :no }
    @add_hidden(command.line, command.last_line)
    return :possible
  }

  @latest_uses[name] = @outline.steps.size
  if not @functions.has(name) { return :no }
  if @is_too_large() or @open_calls.has(name) {
    @add_hidden(command.line, command.last_line)
    return :certain
  }

  function = copy @functions[name]
  @add_step(:builtin("call"), command.line, command.last_line)
  outer = @enter(:call(words), command.line)
  @open_calls.push(name)
  start = @point()
  outer_locals = replace(edit @scope.locals, Set())
  outer_conversions = @scope.conversions
  for assignment in take leading_assignments(simple, @scope) {
    @scope.locals.add(assignment.name)
    @move_to(@outline.history.set(@point(), assignment, @point()))
  }

  @move_to(@outline.history.set(@point(), passing(words[1..]), start))
  @add_bodies(function.definitions)
  locals = replace(edit @scope.locals, outer_locals)
  @scope.conversions = outer_conversions
  @move_to(@outline.history.end_call(@point(), start, locals))
  _ = @open_calls.pop()
  @leave(outer)
  if function.is_certain { :certain } else { :possible }
}

fn Builder.add_bodies(edit self, definitions: [Definition]) {
  (start, first_jump) = (@at, @jumps.size)
  var ends = List<Size>()
  for definition in definitions {
    @at = start
    @add_all(definition.body)
    ends.push(@at)
  }

  for jump in @jumps.split_off(first_jump) {
    if jump.to is :after_call { ends.push(jump.from) } else { @jumps.push(jump) }
  }

  @join(ends)
}

fn Builder.note_trap(edit self, operands: [Word], line: Int) {
  texts = operands.map(word => word.source()).filter(text => text != "--")
  [text, _, ..] = texts[..] else return
  can_repeat = @place.subshell is not none or texts[1..].any(signal => signal is not "EXIT" | "0")
  if not text.starts_with("-") { @traps.push_unique(Trap { text, line, can_repeat }) }
}

// A trap can run at any time. It's laid out after the script's end, which every step leads to.
fn Builder.add_traps(edit self) {
  @place.is_in_trap = true
  for name, definitions in @replaced { @functions[name].definitions.extend(definitions) }
  first = @at
  var done = 0
  while @traps.get(done) is some(trap) {
    script = parser.parse(trap.text, trap.line, replace(edit @documents, []))
    @documents = script.documents
    start = @at
    for statement in script.statements { @add_all(statement.commands) }
    @end_shell(0)
    @link(start, @at)
    done += 1
  }

  // Signals come in any order, and can come again.
  if @traps.size > 1 or @traps.any(trap => trap.can_repeat) { @link(@at, first) }
}
