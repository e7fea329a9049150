// Which of a loop's items a command's arguments could have come from.
import ./loop_lists { wildcards }
import ./outline { Settings, Step }
import ./read_fields { separator_bytes }
import ./signature { readings_of }
import ./template { Slot, Token, has_value, matches, slots, tokens_of }
import ./words { Word }

// One way to take a process's arguments as a step's words. A wrapper or an interpreter adds others.
pub type Command {
  pub readonly tokens: List<Token>,
  pub readonly text: Text,
  pub readonly is_without_folder: Bool,  // the same as another, but for its program's folder
  settings: Settings,
  has_unquoted_glob: Bool,  // some glob has the variable in it, unquoted
}

// A word's tokens, and how often it has something unquoted, which can split it.
type Written { tokens: List<Token>, is_glob: Bool, unquoted_values: Int, unquoted_others: Int }

fn Written.of(word: Word, step: Step, variables: [Text]) -> Written {
  var tokens = tokens_of(word.pieces(), word.is_glob(), step.origins, variables)
  tokens.push(if word.is_one_argument() { :text("\0") } else { :split })
  unquoted_values = tokens.count(token => token is :gap(:value(_), true))
  unquoted_others = word.parts.count(part => part is :expansion(_, true)) - unquoted_values
  Written { tokens, is_glob: word.is_glob(), unquoted_values, unquoted_others }
}

fn Written.has_variable(self) -> Bool { @tokens.any(token => token is :gap(:value(_) | :trace, _)) }

// Where globs can vanish, each that has the variable gets a version that's sure to have it. In the
// first version they have all vanished, and left only what was split off them.
fn versions_of(words: [Written], settings: Settings) -> List<List<Token>> {
  if not settings.globs_can_vanish { return [words.flat_map(word => word.tokens)] }
  var choices: List<Size?> = [none]
  for at, word in words {
    if word.is_glob and word.has_variable() { choices.push(at) }
  }

  choices.map(kept => {
    var version = List<Token>()
    for at, word in words {
      if not word.is_glob or at == kept {
        version.extend(word.tokens)
      } else if kept is not none or not word.has_variable() or word.unquoted_others > 0 {
        version += [:gap(:anything, true), :split]
      }
    }

    version
  })
}

pub fn commands_of(
  variables: [Text],
  step: Step,
  arguments: [Text],
  settings: Settings,
) -> List<Command> {
  :program(signatures) = step.kind else return []
  readings = readings_of(arguments)
  var commands = List<Command>()
  for signature in signatures {
    words = signature.words.map(word => Written.of(word, step, variables))
    has_unquoted_glob = words.any(word => word.is_glob and word.unquoted_values > 0)
    versions = versions_of(words, settings)
    var last_count = 0
    for reading in readings {
      var fitting = versions.filter(tokens => matches(tokens, reading.text))
      if fitting.is_empty() { continue }

      // If all that has the variable may have vanished, the other versions rule nothing out.
      if not has_value(fitting[0]) { fitting.retain(tokens => not has_value(tokens)) }
      is_without_folder = replace(edit last_count, reading.arguments.size) == reading.arguments.size
      commands += fitting.map(tokens => Command {
        tokens,
        text: reading.text,
        is_without_folder,
        settings,
        has_unquoted_glob,
      })
    }
  }

  commands
}

const blanks = ascii_set(" \t\n")

// Whether the shell may split the value, or expand it as a glob, where it isn't quoted.
pub fn Command.may_change(self, value: Str) -> Bool {
  separators = if @settings.sets_separators { separator_bytes } else { blanks }
  value.bytes.any(c => separators.has(c) or wildcards.has(c))
}

fn Command.unquoted(self, value: Str) -> List<Token> {
  if not @may_change(value) { return [:text(value)] }
  Word { parts: [:plain(value)] }.pieces().flat_map(piece => {
    :text(text) = piece else return List<Token>() + [:gap(:anything, true)]
    text.char_list().map(c => {
      letter = "{c}"
      if not @may_change(letter) or wildcards.has(letter[0]) { return :text(letter) }
      if @settings.sets_separators { :text_or_split(letter) } else { :split }
    })
  })
}

// A variable whose value is none can hold anything.
fn Command.filled(self, values: [Text?]) -> List<Token> {
  var tokens = List<Token>()
  for token in @tokens {
    if token is :gap(:value(variable), can_split) and values[variable] is some(value) {
      if can_split { tokens += @unquoted(value) } else { tokens.push(:text(value)) }
    } else {
      tokens.push(token)
    }
  }

  tokens
}

// Whether a value that's unquoted may be missing, as part of a glob that matched nothing.
fn Command.may_have_lost(self, values: [Text?]) -> Bool {
  if not @settings.globs_can_vanish { return false }
  if @has_unquoted_glob and values.any(value => value is some(text) and @may_change(text)) {
    return true
  }

  @tokens.any(token => {
    token is :gap(:value(variable), true) and values[variable]?.find_in(wildcards) is not none
  })
}

pub fn Command.fits(self, values: [Text?]) -> Bool {
  @may_have_lost(values) or matches(@filled(values), @text)
}

pub fn Command.has_unquoted_value(self) -> Bool {
  @has_unquoted_glob or @tokens.any(token => token is :gap(:value(_), true))
}

// Where a variable can be, given the `known` ones.
pub fn Command.slots(self, variable: Size, known: [Text?]) -> List<Slot> {
  slots(@filled(known), @text, :value(variable))
}
