// Reads sh and bash scripts. This file has the cursor, lists and simple commands.
part parser_words, parser_compounds

import ./syntax {
  Arm, Branch, Command, Form, Header, Loop, Redirect, Script, Simple, Statement, Substitution,
  RedirectTarget,
}
import ./words { Part, Word, is_name, name_bytes }

type Unreadable {}

// A here-document whose text starts after the next line break.
type PendingDocument { index: Size, delimiter: Text, strips_tabs: Bool, is_expanded: Bool }

type Parser {
  text: Text,
  first_line: Int,
  line_breaks: List<Size>,
  at: Size = 0,
  substitutions: List<Substitution> = [],  // those of the command that's being read
  pending: List<PendingDocument> = [],
  documents: List<List<Substitution>> = [],
}

fn Parser.new(text: Str, first_line: Int) -> Parser {
  var line_breaks = List<Size>()
  for at, byte in text.bytes {
    if byte == '\n' { line_breaks.push(at) }
  }

  Parser { text, first_line, line_breaks }
}

// Like a shell, this keeps the statements that come before one that it can't read.
// If the text is a piece of another script, its here-documents are numbered after that one's.
pub fn parse(
  text: Str,
  first_line: Int = 1,
  take documents: List<List<Substitution>> = [],
) -> Script {
  var parser = Parser { ..Parser.new(text, first_line), documents }, statements = List<Statement>()
  var unread_from: Int? = none
  loop {
    parser.skip_blanks()
    if parser.is_done() { break }
    if parser.eat("\n") { continue }

    line = parser.line()
    statement = parser.statement() catch _ {
      unread_from = line
      break
    }

    statements.push(statement)
  }

  Script { statements, documents: take parser.documents, unread_from }
}

fn Parser.is_done(self) -> Bool { @at == @text.size }

fn Parser.peek(self) -> u8? { @text.get(@at) }

fn Parser.sees(self, token: Str) -> Bool { @text.bytes[@at..].starts_with(token) }

fn Parser.eat(edit self, token: Str) -> Bool {
  if not @sees(token) { return false }
  @at += token.size
  true
}

fn Parser.require_token(edit self, token: Str) {
  if not @eat(token) { fail Unreadable {} }
}

fn Parser.line_at(self, at: Int) -> Int {
  @first_line + @line_breaks.partition_point(line_break => line_break < at)
}

fn Parser.line(self) -> Int { @line_at(@at) }

// The line of the last byte that was read.
fn Parser.last_line(self) -> Int { @line_at(@at - 1) }

fn Parser.end_of_line(self) -> Size { @at + @text.bytes[@at..].find_or_end('\n') }

fn Parser.skip_spaces(edit self) {
  while @eat(" ") or @eat("\t") or @eat("\\\n") {}
}

// Skips spaces and a comment, but not the line break after them.
fn Parser.skip_blanks(edit self) {
  @skip_spaces()
  if @sees("#") { @at = @end_of_line() }
}

fn Parser.eat_line_break(edit self) -> Bool {
  if not @eat("\n") { return false }
  for document in replace(edit @pending, []) { @read_document(document) }
  true
}

fn Parser.skip_lines(edit self) {
  @skip_blanks()
  while @eat_line_break() { @skip_blanks() }
}

fn Parser.statement(edit self) -> Statement {
  var commands = List<Command>()
  loop {
    commands.push(@list_item())
    @skip_blanks()
    if @is_done() or @eat_line_break() { return Statement { commands, last_line: @last_line() } }
  }
}

// Reads commands as far as whatever closes the block, and leaves that for the caller.
fn Parser.block(edit self) -> List<Command> {
  var commands = List<Command>()
  loop {
    @skip_lines()
    if @is_done() or @sees_closer() { return commands }
    commands.push(@list_item())
  }
}

fn Parser.list_item(edit self) -> Command {
  var commands: List<Command> = [@pipeline()]
  loop {
    follows_failure = @eat("||")
    if not follows_failure and not @eat("&&") { break }
    @skip_lines()
    commands.push(Command { ..@pipeline(), follows_failure })
  }

  command = if commands.size == 1 {
    commands.remove(0)
  } else {
    joined(commands, all => :chain(all))
  }

  if @eat("&") { return joined([command], all => :background(all)) }
  if not @sees_closer() { _ = @eat(";") }
  command
}

fn joined(take commands: List<Command>, form_of: fn(take List<Command>) -> Form) -> Command {
  (line, last_line) = (commands[0].line, commands[commands.size - 1].last_line)
  Command { form: form_of(commands), line, last_line }
}

fn Parser.pipeline(edit self) -> Command {
  has_prefix = @skip_prefixes()
  var commands: List<Command> = [@command()]
  while not @sees("||") and @eat("|") {
    if @eat("&") {
      commands[commands.size - 1].redirects.push(Redirect { descriptor: 2, target: :same_as(1) })
    }

    @skip_lines()
    commands.push(@command())
  }

  whole = if commands.size == 1 {
    commands.remove(0)
  } else {
    joined(commands, all => :pipeline(all))
  }

  Command { ..whole, has_prefix }
}

fn Parser.command(edit self) -> Command {
  max_depth 100

  @skip_blanks()
  outer = replace(edit @substitutions, [])
  line = @line()
  var redirects = List<Redirect>()
  var form = Form.simple(Simple {})
  if @compound() is some(compound) {
    form = compound
    @skip_blanks()
    while @eat_redirect(edit redirects) { @skip_blanks() }
  } else {
    form = :simple(@simple(edit redirects))
  }

  substitutions = replace(edit @substitutions, outer)
  Command { form, line, last_line: @last_line(), redirects, substitutions }
}

// The variable that a word such as `name=value`, `name+=value` or `name[1]=value` sets.
pub fn assigned_name(word: Word) -> Str? {
  some(:plain(text)) = word.parts.first() else return none
  end = text.skip(0, name_bytes)
  is_assignment = text[end..].starts_with("=")
    or text[end..].starts_with("+=")
    or (text[end..].starts_with("[") and word.source().contains("="))
  if end > 0 and is_assignment { text[..end] } else { none }
}

fn Parser.simple(edit self, edit redirects: List<Redirect>) -> Simple {
  start = @at
  var simple = Simple {}
  loop {
    @skip_blanks()
    if @eat_redirect(edit redirects) { continue }
    word = @word() else break
    if simple.words.is_empty() and assigned_name(word) is not none {
      simple.assignments.push(word)
    } else {
      simple.words.push(word)
    }
  }

  if @at == start or @sees("(") { fail Unreadable {} }
  simple
}

const digits = ascii_set("0123456789")

// Longer ones come first.
const redirect_operators: List<Text> = [
  "&>>", "<<<", "<<-", "&>", "<<", "<>", "<&", ">>", ">|", ">&", "<", ">",
]

fn Parser.eat_redirect(edit self, edit redirects: List<Redirect>) -> Bool {
  digits_end = @text.skip(@at, digits)
  rest = @text.bytes[digits_end..]
  if rest.starts_with("<(") or rest.starts_with(">(") { return false }
  operator =
    redirect_operators.first_where(operator => rest.starts_with(operator)) else return false
  if operator.starts_with("&") and digits_end > @at { return false }

  descriptor = @text[@at..digits_end].to_int() else if operator.starts_with("<") { 0 } else { 1 }
  @at = digits_end + operator.size
  @skip_spaces()
  word = @word() else fail Unreadable {}
  target: RedirectTarget = match operator[..] {
    "<<" | "<<-" => :document(@await_document(word, strips_tabs: operator == "<<-"))
    "<<<" => :unknown
    "<&" | ">&" => if word.source().to_int() is some(other) { :same_as(other) } else { :unknown }
    else => :file(word)
  }

  redirects.push(Redirect { descriptor, target })
  if operator.starts_with("&") {
    redirects.push(Redirect { descriptor: 2, target: :same_as(1) })
  }

  true
}

fn Parser.await_document(edit self, delimiter: Word, strips_tabs: Bool) -> Size {
  index = @documents.size
  is_expanded = not delimiter.parts.any(part => part is :quoted(_))
  @documents.push([])
  @pending.push(PendingDocument { index, delimiter: delimiter.source(), strips_tabs, is_expanded })
  index
}

fn Parser.read_document(edit self, document: PendingDocument) {
  (start, first_line) = (@at, @line())
  var end = @at
  while not @is_done() {
    line_end = @end_of_line()
    var indent_end = @at
    if document.strips_tabs { indent_end = @text.skip(@at, "\t") }
    @at = min(line_end + 1, @text.size)
    if @text[indent_end..line_end] == document.delimiter { break }
    end = @at
  }

  if not document.is_expanded { return }
  @documents[document.index] = @inside(copy @text[start..end], first_line, (edit inner) => {
    while not inner.is_done() { inner.skip_unit() }
    replace(edit inner.substitutions, [])
  })
}

// Parses text that has been lifted out of the script, such as what's between backquotes.
fn Parser.inside<R: Owned>(
  edit self,
  text: Str,
  first_line: Int,
  read_all: fn(edit Parser) -> R fails Unreadable | TooDeep,
) -> R {
  var inner = Parser.new(text, first_line)
  swap(edit inner.documents, edit @documents)
  found = read_all(edit inner) catch e {
    swap(edit inner.documents, edit @documents)
    fail e
  }

  swap(edit inner.documents, edit @documents)
  found
}
