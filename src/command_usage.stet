// Which of a loop's items a command's arguments could have come from.
import ./loop_lists { wildcards }
import ./outline { Settings }
import ./read_fields { blanks, separator_bytes }
import ./signature { readings_of, signatures_of }
import ./template {
  Cuts, Slot, Token, has_value, holds, is_cut_as, letters_of, matches, slots, tokens_of,
}
import ./words { Part, Word }

// One way to take a process's arguments as a step's words. A wrapper or an interpreter adds others.
pub type CommandUsage {
  pub readonly tokens: List<Token>,
  pub readonly text: Text,
  pub readonly is_without_folder: Bool,  // the same as another, but for its program's folder
  settings: Settings,
  globs: List<Written>,  // those that have the variable itself in them
}

// A word's tokens, and how often it has something unquoted, which can split it.
type Written { tokens: List<Token>, is_glob: Bool, unquoted_values: Int, unquoted_others: Int }

fn Written.of(word: Word) -> Written {
  var tokens = tokens_of(word.pieces(), word.is_glob())
  tokens.push(if word.is_one_argument() { :text("\0") } else { :split })
  unquoted_values = tokens.count(token => token is :gap(:value(_), true))
  unquoted_others = word.parts.count(part => part.can_split()) - unquoted_values
  Written { tokens, is_glob: word.is_glob(), unquoted_values, unquoted_others }
}

fn Written.has_variable(self) -> Bool { @tokens.any(token => token is :gap(:value(_) | :trace, _)) }

// Where globs can vanish, each that has the variable gets a version that's sure to have it. In the
// first version they have all vanished, and left only what was split off them.
fn versions_of(words: [Written], settings: Settings) -> List<List<Token>> {
  if not settings.globs_can_vanish { return [words.flat_map(word => word.tokens)] }
  var choices: List<Size?> = [none]
  for at, word in words {
    if word.is_glob and word.has_variable() { choices.push(at) }
  }

  choices.map(kept => {
    var version = List<Token>()
    for at, word in words {
      if not word.is_glob or at == kept {
        version.extend(word.tokens)
      } else if kept is not none or not word.has_variable() or word.unquoted_others > 0 {
        version += [:gap(:anything, true), :split]
      }
    }

    version
  })
}

pub fn command_usages_of(
  written: [Word],
  arguments: [Text],
  settings: Settings,
) -> List<CommandUsage> {
  if written.is_empty() { return [] }
  readings = readings_of(arguments)
  var commands = List<CommandUsage>()
  for signature in signatures_of(written, settings.globs_can_vanish) {
    words = signature.words.map(word => Written.of(word))
    globs = words.filter(word => word.is_glob and has_value(word.tokens))
    versions = versions_of(words, settings)
    var last_count = 0
    for reading in readings {
      var fitting = versions.filter(tokens => matches(tokens, reading.text))
      if fitting.is_empty() { continue }

      // If all that has the variable may have vanished, the other versions rule nothing out.
      if not has_value(fitting[0]) { fitting.retain(tokens => not has_value(tokens)) }
      is_without_folder = replace(edit last_count, reading.arguments.size) == reading.arguments.size
      commands += fitting.map(tokens => CommandUsage {
        tokens,
        text: reading.text,
        is_without_folder,
        settings,
        globs,
      })
    }
  }

  commands
}

// Whether the item reaches the arguments just as it is. Either it's always quoted and in no glob,
// or it has nothing that the shell would split at, expand or tidy.
pub spec fn CommandUsage.is_left_whole(self, item: Str) -> Bool {
  is_quoted = @globs.is_empty() and every token in @tokens { token is not :gap(:value(_), true) }
  not item.bytes.has('\0')
    and (is_quoted or every c in item.bytes {
      not wildcards.has(c)
        and (c != '/' or @globs.is_empty())
        and not (if @settings.sets_separators { separator_bytes.has(c) } else { blanks.has(c) })
    })
}

spec fn CommandUsage.has_item_at(self, item: Str, cuts: Cuts) -> Bool {
  is_cut_as(@tokens, @text, cuts) and every i, token in @tokens {
    if holds(token, :value(0)) {
      @text.bytes[cuts.places[i]..cuts.places[i + 1]] == item.bytes
    }
  }
}

// Whether the arguments can be the command's words with the item for the loop's variable, and
// anything in the other gaps.
pub spec fn CommandUsage.comes_from(self, item: Str) -> Bool {
  any cuts: Cuts { @has_item_at(item, cuts) }
}

// Whether the shell may split the value, or expand it as a glob, where it isn't quoted.
fn CommandUsage.is_unstable(self, value: Str) -> Bool {
  separators = if @settings.sets_separators { separator_bytes } else { blanks }
  value.bytes.any(c => separators.has(c) or wildcards.has(c))
}

fn CommandUsage.has_unquoted_value(self) -> Bool {
  @tokens.any(token => token is :gap(:value(_), true))
}

// Whether an unquoted value may be missing, as part of a glob that matched nothing.
fn CommandUsage.may_have_lost(self, value: Str) -> Bool {
  if not @settings.globs_can_vanish { return false }
  (@is_unstable(value) and @globs.any(word => word.unquoted_values > 0))
    or (value.find_in(wildcards) is not none and @has_unquoted_value())
}

// bash tidies doubled slashes in what a glob becomes.
fn CommandUsage.may_merge_slashes(self, value: Str) -> Bool {
  not @globs.is_empty() and (value.starts_with("/") or value.ends_with("/") or value.contains("//"))
}

// If it's false, a value that fits has its letters in the arguments.
pub fn CommandUsage.may_hide(self, value: Str) -> Bool {
  (@has_unquoted_value() and value.find_in(wildcards) is not none) or @may_have_lost(value)
}

fn CommandUsage.expanded(self, value: Str, can_split: Bool) -> List<Token> {
  claim if @is_left_whole(value) and (not can_split or @has_unquoted_value()) {
    result.size == 1 and result[0] is :text(text) and text == value
  }

  is_unstable = can_split and @is_unstable(value)
  may_merge = @may_merge_slashes(value)
  if not is_unstable and not may_merge { return [:text(value)] }

  part: Part = if is_unstable { :plain(value) } else { :quoted(value) }
  Word { parts: [part] }.pieces().flat_map(piece => {
    :text(text) = piece else return List<Token>() + [:gap(:anything, true)]
    text.char_list().map(c => {
      letter = "{c}"
      if c == '/' and may_merge { return :slash }
      if not is_unstable or not @is_unstable(letter) or c == '[' { return :text(letter) }
      if @settings.sets_separators { :text_or_split(letter) } else { :split }
    })
  })
}

spec fn is_filled(tokens: [Token], item: Str, filled: [Token]) -> Bool {
  filled.size == tokens.size and every i, token in tokens {
    if holds(token, :value(0)) {
      filled[i] is :text(text) and text == item
    } else {
      filled[i] == token
    }
  }
}

// A variable whose value is none can hold anything.
fn CommandUsage.filled(self, values: [Text?]) -> List<Token> {
  claim if values.size == 1 and values[0] is none { result == @tokens }
  claim if values.size == 1 and values[0] is some(item) and @is_left_whole(item) {
    is_filled(@tokens, item, result)
  }

  var tokens = List<Token>()
  for token in @tokens {
    if token is :gap(:value(variable), can_split) and values[variable] is some(value) {
      tokens += @expanded(value, can_split)
    } else {
      tokens.push(token)
    }
  }

  tokens
}

pub fn CommandUsage.fits(self, values: [Text?]) -> Bool {
  claim if values.size == 1 and values[0] is some(item) and @is_left_whole(item) {
    result == @comes_from(item)
  }

  values.any(value => value is some(text) and @may_have_lost(text))
    or matches(@filled(values), @text)
}

// Where a variable can be, given the `known` ones.
pub fn CommandUsage.slots(self, variable: Size, known: [Text?]) -> List<Slot> {
  slots(@filled(known), @text, :value(variable))
}

// The letters that an item can have, if there are as many as one of `counts`.
pub fn CommandUsage.spellings(self, counts: Set<Size>) -> Set<List<u8>> {
  claim every item: Text {
    if @comes_from(item) and counts.has(letters_of(item).size) { result.has(letters_of(item)) }
  }

  slot = @slots(0, [none]).min_by(slot => slot.choices())
    else panic("the command doesn't use the variable")
  slot.spellings(@text, counts)
}
