// Which of a loop's items a running command could have come from.
import ./file_usage { OpenFile, open_files }
import ./origins { Origins }
import ./outline { Step }
import ./processes { Process }
import ./procfs
import ./signature { readings_of }
import ./template { Slot, Token, has_value, matches, slots, tokens_of, traces_in }
import ./traces { stem_of, stems_in }
import ./words { Word }

// One way to take a process's arguments as a step's words. A wrapper or an interpreter adds others.
type Command {
  tokens: List<Token>,
  text: Text,
  is_without_folder: Bool,  // it's the same as another, but for the folder of the program's name
}

// What a step's running process shows of a loop's variables.
pub type Usage {
  commands: List<Command> = [],  // these and the files have a variable itself
  files: List<OpenFile> = [],
  traces: List<List<u8>> = [],  // what was made from one, which only counts if none shows itself
}

fn command_tokens(words: [Word], origins: Origins, variables: [Text]) -> List<Token> {
  words.flat_map(word => {
    ending: Token = if word.is_one_argument() { :text("\0") } else { :split }
    tokens_of(word.pieces(), word.is_glob(), origins, variables) + [ending]
  })
}

// `shell` is the pid of the one that started the process.
pub fn usage_of(variables: [Text], step: Step, process: Process, shell: Int) -> Usage {
  var usage = Usage {}
  :program(signatures) = step.kind else return usage
  :program(arguments) = process.role else return usage
  readings = readings_of(arguments)
  for signature in signatures {
    tokens = command_tokens(signature.words, step.origins, variables)
    var last_count = 0
    for reading in readings {
      if not matches(tokens, reading.text) { continue }
      if has_value(tokens) {
        is_without_folder =
          replace(edit last_count, reading.arguments.size) == reading.arguments.size
        usage.commands.push(Command { tokens, text: reading.text, is_without_folder })
      } else {
        usage.traces += traces_in(tokens, reading.text)
      }
    }
  }

  usage.files = open_files(variables, step, process, content => content is :value(_))
  for file in open_files(variables, step, process, content => content is :trace) {
    usage.traces += file.traces(procfs.working_folder(shell))
  }

  usage
}

fn Usage.shows_value(self) -> Bool { not @commands.is_empty() or not @files.is_empty() }

pub fn Usage.shows_item(self) -> Bool { @shows_value() or not @traces.is_empty() }

// The shell splits an unquoted value at its blanks, and expands it if it's a glob.
const unstable_bytes = ascii_set(" \t\n*?[")

fn unquoted(value: Str) -> List<Token> {
  if value.find_in(unstable_bytes) is none { return [:text(value)] }
  Word { parts: [:plain(value)] }.pieces().flat_map(piece => {
    :text(text) = piece else return List<Token>() + [:gap(:anything, true)]
    text.char_list().map(c => if c is ' ' | '\t' | '\n' { :split } else { :text("{c}") })
  })
}

// A variable whose value is none can hold anything.
fn filled(tokens: [Token], values: [Text?]) -> List<Token> {
  tokens.flat_map(token => {
    :gap(:value(variable), can_split) = token else return List<Token>() + [token]
    value = values[variable] else return List<Token>() + [token]
    if can_split { unquoted(value) } else { List<Token>() + [:text(value)] }
  })
}

fn Usage.fits(self, values: [Text?]) -> Bool {
  @files.all(file => file.fits(values))
    and (@commands.is_empty()
      or @commands.any(command => matches(filled(command.tokens, values), command.text)))
}

// For a line that gave the variables these values. A command that doesn't show them fits any line.
// `lines_with` finds other items, since a name doesn't count inside a longer one's.
pub fn Usage.fits_line<E>(self, values: [Text], lines_with: fn(Str) -> List<Text> fails E) -> Bool {
  if @shows_value() { return @fits(values.map(value => some(value))) }
  @traces.is_empty() or values.any(value => {
    stem = stem_of(value.trim())
    is_named = not stems_in(@traces, [value.trim()]).is_empty()
    is_named and stems_in(@traces, lines_with(stem) + [value.trim()]).has(stem.bytes)
  })
}

// Each part of the arguments that has the size of an item, and is where the variable could be.
fn Usage.spellings(self, items: [Text]) -> Set<List<u8>> {
  var sizes = Set<Size>(), found = Set<List<u8>>()
  for item in items { sizes.add(item.size) }
  for command in @commands {
    slot = slots(command.tokens, command.text, :value(0)).min_by(slot => slot.choices())
      else panic("the command doesn't use the variable")
    ends = Set.of(slot.ends)
    for start in slot.starts {
      for size in sizes {
        if ends.has(start + size) { found.add(command.text.bytes[start..start + size]) }
      }
    }
  }

  found
}

fn first_different(items: [Text], limit: Size, is_wanted: fn(Text) -> Bool) -> Set<Text> {
  var found = Set<Text>()
  for item in items {
    if found.size == limit { break }
    if not found.has(item) and is_wanted(item) { found.add(item) }
  }

  found
}

// The items that fit a loop with one variable, or the first `limit` different ones.
pub fn Usage.fitting(self, items: [Text], limit: Size) -> Set<Text> {
  if not @shows_value() {
    stems = stems_in(@traces, items)
    return first_different(items, limit, item => stems.has(stem_of(item).bytes))
  }

  // There can be a million items and as many arguments, so most are ruled out by one lookup.
  spellings = @spellings(items)
  is_unquoted = @commands.any(command => command.tokens.has(:gap(:value(0), true)))
  first_different(items, limit, item => {
    may_fit = @commands.is_empty()
      or spellings.has(item.bytes)
      or (is_unquoted and item.find_in(unstable_bytes) is not none)
    may_fit and @fits([item])
  })
}

// Paths that the variable may hold, which say where to look for a glob's other files.
pub fn Usage.samples(self) -> List<Text> {
  @commands.flat_map(command => {
    slots(command.tokens, command.text, :value(0)).flat_map(slot => slot.samples(command.text))
  })
}

// A slot, and the arguments or the path that it's in.
type Use { slot: Slot, text: Text }

fn narrowest(uses: [Use]) -> Use? { copy uses.min_by(use => use.slot.choices()) }

// Every use of a variable has its value, so for each command it's enough to search one.
fn Usage.uses_to_search(self, variable: Size, known: [Text?]) -> List<Use> {
  in_files =
    @files.flat_map(file => file.slots(variable).map(slot => Use { slot, text: file.path }))
  in_commands = @commands.filter_map(command => {
    if command.is_without_folder { return none }
    found = slots(filled(command.tokens, known), command.text, :value(variable))
    if found.is_empty() { return none }
    narrowest(found.map(slot => Use { slot, text: command.text }) + in_files)
  })

  if in_commands.is_empty() and narrowest(in_files) is some(use) { [use] } else { in_commands }
}

// The values that fit a variable, given the `known` ones. If there are several, only some are
// found. Returns none if the variable doesn't show itself.
pub fn Usage.values(self, variable: Size, known: [Text?], is_one_field: Bool) -> Set<Text>? {
  uses = @uses_to_search(variable, known)
  if uses.is_empty() { return none }
  var values = Set<Text>(), tried = copy known
  for use in uses {
    values.add_all(use.slot.values(use.text, is_one_field, value => {
      tried[variable] = value
      @fits(tried)
    }))
  }

  values
}
