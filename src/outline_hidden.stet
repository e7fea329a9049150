// Calls that hidden text makes to the script's functions.
part of outline

// The text of an `eval`. The commands in `expanded` have run before that text is read.
type Evaluation { expanded: List<Substitution> }

// Adds a hidden step, and then what it may run any number of times, after `forks` of its own.
fn Builder.add_hidden_calls(
  edit self,
  command: Command,
  forks: Forks,
  add_calls: fn(edit Builder),
) {
  @add_hidden(command.line, command.last_line)
  (hidden, depth) = (@at, @place.depth)
  @place.depth = depth.plus(forks)
  is_outermost = not replace(edit @place.is_under_hidden, true)
  if is_outermost { @switch_budget() }
  add_calls(edit self)
  if is_outermost { @switch_budget() }
  @place.is_under_hidden = not is_outermost
  @place.depth = depth
  @join([hidden])
  @link(@at, hidden)
}

// Whether the command that has this name can be a function from a file that's unread.
pub fn Outline.may_be_sourced(self, name: Word) -> Bool {
  if not @has_unread_file or name.pieces().any(piece => piece is :text(text) and text.has('/')) {
    return false
  }

  not (name.literal() is some(text) and (is_builtin(text) or text is "builtin" | "exec"))
}

// Where the arguments name the script's functions, if a sourced function may be given them.
fn Builder.handed_functions(edit self, words: [Word]) -> List<Size> {
  if not @outline.may_be_sourced(words[0]) { return [] }
  var places = List<Size>()
  for at in 1..words.size {
    name = words[at].literal() else continue
    if @place.frame is not none { @latest_uses[name] = @outline.steps.size }
    if @functions.has(name) { places.push(at) }
  }

  places
}

// What a command may change in the shell, if it isn't a program after all.
fn Builder.doubt_after(self, words: [Word]) -> Doubt {
  name = words.first() else return :nothing
  if @unread_doubt is not :nothing and @outline.may_be_sourced(name) { return @unread_doubt }
  if @outline.sources.names.has_folder_change() and name.literal() is none {
    :folder
  } else {
    :nothing
  }
}

// Adds a command that's a program, unless it's a function from another file.
fn Builder.add_program(edit self, simple: Simple, command: Command) {
  kind = Kind.program(signatures_of(simple.words, @outline.settings.globs_can_vanish))
  words = without_timing(simple.words)
  handed = if words.is_empty() { [] } else { @handed_functions(words) }
  if handed.is_empty() {
    @add_command(kind, command)
    return @doubt(@doubt_after(words))
  }

  first_jump = @jumps.size
  @add_hidden_calls(command, any_forks, (edit builder) => {
    // The helper's own programs are likeliest to be taken for this step, so it leads to the calls.
    builder.add_command(kind, command)
    builder.doubt(builder.doubt_after(words))
    for at in handed { builder.add_handed_call(simple, words[at..], command) }
  })

  // The helper may use a subshell, and then the script goes on even if the function exits.
  for jump in copy @jumps[first_jump..] { @link(jump.from, @at) }
}

// `words` begins with the function's name.
fn Builder.add_handed_call(edit self, simple: Simple, words: [Word], command: Command) {
  if @is_too_large() { return }
  @word_count += words.size
  call = @call_by_name(words)
  same = @open_calls.find_last_where(open => {
    open.callees == call.callees and open.passed == call.passed
  })

  if same is some(open) { return @reenter(open) }
  skipped_from = @at
  @add_callees(call, simple, words, command)
  @join([skipped_from])
}

// Variables can add anything to the text of an `eval`, so its commands are left to its hidden step.
fn Builder.add_command(edit self, take kind: Kind, command: Command) {
  if @evaluation is none { return @add_step(kind, command.line, command.last_line) }
  @add_step(:junction, command.line, command.last_line)
  if kind is :program(signatures) { @outline.unshown_words[@at] = signatures[0].words }
}

// The text is laid out as if it were in the script, for the sake of its calls.
fn Builder.add_eval(edit self, operands: [Word], command: Command) {
  @outline.runs_other_text = true
  texts = operands.map(evaluated_text)
  text = texts[if texts.first() == "--" { 1 } else { 0 }..].join(" ")
  outer = replace(edit @evaluation, Evaluation { expanded: command.substitutions })
  is_written_out = operands.all(word => word.parts.all(part => part is not :expansion(_, _)))
  @add_hidden_calls(command, if is_written_out { no_fork } else { any_forks }, (edit builder) => {
    if builder.is_too_large() { return builder.note_skipped_call() }
    if not is_written_out { builder.doubt(:anything) }
    builder.add_text(text, command.line)
    if not is_written_out { builder.doubt(:anything) }
  })

  @evaluation = outer
}
