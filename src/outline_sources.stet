// Sourced files. One that's read is laid out at each `.` line, much as a function's body is.
part of outline

// Past this, a file that's sourced again becomes a hidden step, as a call that's too large does.
const max_repeated_bytes = 2_000_000
const bytes_per_command = 100  // however short it is
const bytes_per_repeat = 400   // for finding its path, even if it's recursive

fn weight_of(file: File) -> Int {
  file.text.size + bytes_per_command * file.statements.sum(statement => statement.commands.size)
}

fn Builder.is_dash(self) -> Bool { @outline.sources.launch?.dialect == :dash }

// What a `.` seemed to be given, before the rest of the script was known.
type Guess { line: Int, request: Request, answer: Answer }

fn Builder.guess_path(edit self, word: Word, command: Command) -> Answer {
  if @outline.sources.doubted.has((command.line, word)) { return :unread(:unknown_path) }
  request = Request { word, spot: Spot { at: @point(), line: @own_line(command) } }
  answer = @finder.find(@outline, request)
  if answer != :unread(:unknown_path) {
    @guesses.push(Guess { line: command.line, request, answer })
  }

  answer
}

// A later assignment or a later round can put a path in doubt. Returns whether any has been.
fn Builder.doubt_paths(edit self) -> Bool {
  if @guesses.is_empty() { return false }
  var finder = Finder.checking(@outline)
  wrong = @guesses.filter(guess => finder.find(@outline, guess.request) != guess.answer)
  @outline.relies_on_folder = finder.relies_on_folder
  for guess in wrong {
    @outline.sources.doubted.add((guess.line, guess.request.word))
  }

  not wrong.is_empty()
}

// `words` begins with the `.` or `source`.
fn Builder.add_source(edit self, simple: Simple, words: [Word], command: Command) {
  @source_lines.add(command.line)
  operands = words[if words.get(1)?.literal() == "--" { 2 } else { 1 }..]
  sets_search = simple.assignments.any(word => assigned_name(word) == "PATH")
  if operands.is_empty() or sets_search or (@is_dash() and words[0].literal() == "source") {
    return @add_unread(:unknown_path, command)
  }

  found = match @guess_path(operands[0], command) {
    :found(known) => known
    :unread(reason) => return @add_unread(reason, command)
  }

  // dash ignores the words after the path.
  given = if @is_dash() { operands[..1] } else { operands }
  match @outline.sources.open(found.path) {
    :file(index) => @add_file(index, found.written, simple, given, command)
    :unread(reason) => @add_unread(reason, command)
  }
}

fn Builder.add_unread(edit self, reason: Reason, command: Command) {
  doubt: Doubt = match reason {
    :unknown_path => :anything
    :irregular | :unopened | :missing | :changed => :settings
    :absent => :nothing
  }

  @add_unread_text(command.line, command.last_line, doubt)
  @unread_steps[@at] = reason
}

fn Builder.add_unread_text(edit self, line: Int, last_line: Int, doubt: Doubt) {
  @add_hidden(line, last_line)
  @unread_steps[@at] = none
  @doubt(doubt)
  if doubt is not :nothing { @unread_doubt = :settings }
}

// Gives the lines their notes, and returns whether the script may source any text that's unread.
fn Builder.note_unread(edit self) -> Bool {
  var is_any_unread =
    @has_skipped_call and not @source_lines.has_all(@outline.sources.names.source_lines)
  if @unread_steps.is_empty() and not is_any_unread { return false }
  is_reached = @outline.graph.after([first_step])
  for step, note in @unread_steps {
    if not is_reached[step] { continue }
    is_any_unread = true
    if note is some(reason) {
      _ = @outline.unread_sources.get_or_insert(@outline.steps[step].line, reason)
    }
  }

  if is_any_unread { @outline.runs_other_text = true }
  is_any_unread
}

// `words` are the path and then the file's own arguments. Without any, it keeps its caller's.
fn Builder.add_file(
  edit self,
  index: Size,
  written: Str,
  simple: Simple,
  words: [Word],
  command: Command,
) {
  file = copy @outline.sources.files[index]
  has_arguments = words.size > 1
  passed = if has_arguments {
    @functions_among(words[1..])
  } else {
    @open_calls.last()?.passed else Set()
  }

  is_repeat = @outline.files.has(index)
  if is_repeat { @repeated_bytes += bytes_per_repeat }
  same = @open_calls.find_where(open => open.file == index and open.passed == passed)
  if @nesting > max_inlined_nesting or same is not none {
    return @add_unfollowed(words, same, command)
  }

  if is_repeat and @repeated_bytes > max_repeated_bytes {
    // It can't do more than was done the last time.
    @add_hidden(command.line, command.last_line)
    @outline.unshown_words[@at] = words
    return @doubt(@greatest_doubt)
  }

  if is_repeat { @repeated_bytes += weight_of(file) } else { @outline.files.push(index) }

  @add_step(:builtin("."), command.line, command.last_line)
  outer = @enter(if has_arguments { :call(words) } else { :file }, command.line)
  @place.is_sourced = true
  start = @mark()
  @open_calls.push(OpenCall {
    callees: Set(),
    is_by_name: false,
    file: index,
    passed,
    start: @at,
    point: start,
  })

  @outline.written_paths.get_or_insert(index, []).push((start, written))
  leading = leading_assignments(simple, @scope)
  for assignment in leading { @set(assignment, @point(), command) }

  if has_arguments { @set(passing(words[1..]), start, command) }

  evaluation = @evaluation.take()
  @add_statements(file)
  @evaluation = evaluation

  // dash keeps the assignments that were written before the `.`.
  if not @is_dash() and (has_arguments or not leading.is_empty()) {
    names = Set.of(leading.map(assignment => assignment.name))
    @move_to(@outline.history.end_call(@point(), start, names))
  }

  @close_call()
  @leave(outer)
}

// A file's commands are sure to run if its `.` is, until one of them may return.
fn Builder.add_statements(edit self, file: Frozen<File>) {
  first_jump = @jumps.size
  var is_sure = @nesting == @sure_nesting
  for statement in file.statements {
    for command in statement.commands {
      own_jumps = @jumps.size
      if is_sure { @add_outermost(command) } else { @add(command) }
      is_sure = is_sure and not @jumps[own_jumps..].any(jump => jump.to is :after_call)
    }
  }

  if file.unread_from is some(line) { @add_unread_text(line, line, :anything) }
  @join(@take_returns(first_jump))
}
