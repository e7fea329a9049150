// Which of a loop's items a running command could have come from.
import ./command_usage { CommandUsage, command_usages_of }
import ./file_usage { OpenFile, could_open, open_files }
import ./outline { Outline }
import ./processes { Process }
import ./procfs
import ./spellings as substitution { Round, Spelling, with_item, with_text }
import ./template { Slot, has_value, letters_of, traces_in }
import ./traces { stem_of, stems_in }

// What a step's running process shows of a loop's variables.
pub type Usage {
  commands: List<CommandUsage> = [],  // these and the files have a variable itself
  files: List<OpenFile> = [],
  traces: List<List<u8>> = [],  // what was made from one, which only counts if none shows itself
}

// A step that the process may be at, and the round of the loop that it's in.
pub data Candidate { step: Size, round: Round }

// `odd_files` counts the open files that the variables' text doesn't explain.
type Account { usage: Usage, odd_files: Int = 0 }

// There's one for each way that the step's variables may have been set, if the arguments allow it.
fn accounts_of(
  outline: Outline,
  candidate: Candidate,
  process: Process,
  shell: Int,
) -> List<Account> {
  (step, round) = (outline.steps[candidate.step], candidate.round)
  :program(_) = step.kind else return [Account { usage: Usage {} }]
  :program(arguments) = process.role else return [Account { usage: Usage {} }]
  written = with_item(outline, step, round)
  own_commands = command_usages_of(written.words, arguments, outline.settings)
  is_recognized = not own_commands.is_empty()

  // Another variable may have been set in an earlier round, so it only counts if there's no better.
  direct = usage_of(written, own_commands, process, shell, round.variables.size)
  if direct.shows_value() { return [Account { usage: direct }] }

  with_text(outline, step, round).filter_map(way => {
    commands = command_usages_of(way.words, arguments, outline.settings)
    if is_recognized and commands.is_empty() { return none }
    odd_files = process.descriptors.count(file => {
      way.files.get(file.number) is some(word)
        and word != written.files[file.number]
        and not could_open(word, file, shell)
    })

    Account { usage: usage_of(way, commands, process, shell, round.variables.size), odd_files }
  })
}

// An item fits if it fits any of these. A file may have been renamed, so it only rules an account
// out if another explains more. `shell` is the pid of the one that started the process.
pub fn usages_of(
  outline: Outline,
  candidates: [Candidate],
  process: Process,
  shell: Int,
) -> List<Usage> {
  accounts = candidates.flat_map(candidate => accounts_of(outline, candidate, process, shell))
  fewest = accounts.map(account => account.odd_files).min() else return [Usage {}]
  var usages = List<Usage>()
  for account in accounts {
    if account.odd_files == fewest { usages.push_unique(account.usage) }
  }

  usages
}

fn usage_of(
  spelling: Spelling,
  take commands: List<CommandUsage>,
  process: Process,
  shell: Int,
  variable_count: Size,
) -> Usage {
  var usage = Usage {}
  for command in take commands {
    if has_value(command.tokens) {
      usage.commands.push(command)
    } else {
      usage.traces += traces_in(command.tokens, command.text)
    }
  }

  for file in take open_files(spelling.files, process, shell, content => content is :value(_)) {
    usage.files.push(file)

    // A file that no value fits along with the arguments has been renamed, or is behind a link.
    if not usage.commands.is_empty() and not usage.has_values(variable_count) {
      _ = usage.files.pop()
    }
  }

  for file in open_files(spelling.files, process, shell, content => content is :trace) {
    usage.traces += file.traces(procfs.working_folder(shell))
  }

  usage
}

fn Usage.shows_value(self) -> Bool { not @commands.is_empty() or not @files.is_empty() }

pub fn Usage.shows_item(self) -> Bool { @shows_value() or not @traces.is_empty() }

fn Usage.fits(self, values: [Text?]) -> Bool {
  claim if @has_no_files() and values.size == 1 and values[0] is some(item) and @comes_from(item) {
    result
  }

  @files.all(file => file.fits(values))
    and (@commands.is_empty() or @commands.any(command => command.fits(values)))
}

// For a line that gave the variables these values. A command that doesn't show them fits any line.
// `lines_with` finds other items, since a name doesn't count inside a longer one's.
pub fn Usage.fits_line<E>(self, values: [Text], lines_with: fn(Str) -> List<Text> fails E) -> Bool {
  if @shows_value() { return @fits(values.map(value => some(value))) }
  @traces.is_empty() or values.any(value => {
    stem = stem_of(value.trim())
    is_named = not stems_in(@traces, [value.trim()]).is_empty()
    is_named and stems_in(@traces, lines_with(stem) + [value.trim()]).has(stem.bytes)
  })
}

// Whether the arguments can have come from the item, with nothing split off it or expanded.
pub spec fn Usage.comes_from(self, item: Str) -> Bool {
  any command in @commands { command.is_left_whole(item) and command.comes_from(item) }
}

pub spec fn Usage.has_no_files(self) -> Bool { @files.is_empty() }

// The letters that an item can have, if it's to be where the variable is in the arguments.
fn Usage.spellings(self, items: [Text]) -> Set<List<u8>> {
  claim every item in items {
    if @comes_from(item) { result.has(letters_of(item)) }
  }

  var counts = Set<Size>(), found = Set<List<u8>>()
  for item in items { counts.add(letters_of(item).size) }
  prove every item in items { counts.has(letters_of(item).size) }
  for at, command in @commands {
    invariant every done in @commands[..at] {
      every item in items {
        if done.comes_from(item) { found.has(letters_of(item)) }
      }
    }

    found.add_all(command.spellings(counts))
  }

  found
}

fn first_different(items: [Text], limit: Size, is_wanted: fn(Text) -> Bool) -> Set<Text> {
  var found = Set<Text>()
  for item in items {
    if found.size == limit { break }
    if not found.has(item) and is_wanted(item) { found.add(item) }
  }

  found
}

// The items that fit a loop with one variable, or the first `limit` different ones.
pub fn Usage.fitting(self, items: [Text], limit: Size) -> Set<Text> {
  claim if @has_no_files() and result.size != limit {
    every item in items {
      if @comes_from(item) { result.has(item) }
    }
  }

  if not @shows_value() {
    stems = stems_in(@traces, items)
    return first_different(items, limit, item => stems.has(stem_of(item).bytes))
  }

  if @commands.is_empty() {
    names = @files[0].first_names()
    return first_different(items, limit, item => @files[0].may_fit(item, names) and @fits([item]))
  }

  // There can be a million items and as many arguments, so most are ruled out by one lookup.
  spellings = @spellings(items)
  var found = Set<Text>()
  for at, item in items {
    invariant every done in items[..at] {
      if @has_no_files() and @comes_from(done) { found.has(done) }
    }

    if found.size == limit { break }
    if found.has(item) { continue }
    may_fit = spellings.has(letters_of(item)) or @commands.any(command => command.may_hide(item))
    if may_fit and @fits([item]) { found.add(item) }
  }

  found
}

// Paths that the variable may hold, which say where to look for a glob's other files.
pub fn Usage.samples(self) -> List<Text> {
  @commands.flat_map(command => {
    command.slots(0, [none]).flat_map(slot => slot.samples(command.text))
  })
}

// A slot, and the arguments or the path that it's in. `elsewhere` has the other uses' letters.
type Search { slot: Slot, text: Text, elsewhere: List<List<u8>> = [] }

// Every use of a variable has its value, so for each command it's enough to search the narrowest.
fn Usage.searches(self, variable: Size, known: [Text?]) -> List<Search> {
  in_files =
    @files.flat_map(file => file.slots(variable).map(slot => Search { slot, text: file.path }))
  in_file = in_files.min_by(search => search.slot.choices())
  in_commands = @commands.filter_map(command => {
    if command.is_without_folder { return none }
    found = command.slots(variable, known)
    narrowest = try found.find_min_by(slot => slot.choices())
    var elsewhere = found.map(slot => slot.letters(command.text))
    if in_file is some(search) and search.slot.choices() < found[narrowest].choices() {
      return Search { ..search, elsewhere }
    }

    _ = elsewhere.remove(narrowest)
    Search { slot: found[narrowest], text: command.text, elsewhere }
  })

  if in_commands.is_empty() and in_file is some(search) { [search] } else { in_commands }
}

// The values that fit a variable, given the `known` ones. If there are several, only some are
// found. Returns none if the variable doesn't show itself.
pub fn Usage.values(self, variable: Size, known: [Text?], is_one_field: Bool) -> Set<Text>? {
  searches = @searches(variable, known)
  if searches.is_empty() { return none }
  var values = Set<Text>(), tried = copy known
  for search in searches {
    values.add_all(search.slot.values(search.text, is_one_field, search.elsewhere, value => {
      tried[variable] = value
      @fits(tried)
    }))
  }

  values
}

fn Usage.has_values(self, variable_count: Size) -> Bool {
  unknown: List<Text?> = List.filled(variable_count, none)
  for variable in 0..variable_count {
    if @values(variable, unknown, is_one_field: false) is some(values) and values.is_empty() {
      return false
    }
  }

  true
}
