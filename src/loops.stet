// Guesses which item each loop has got to.
import ./loop_input { Input, current_line }
import ./loop_lists { Surroundings, has_glob, list_of, wildcards }
import ./outline { Frame, Outline }
import ./parser { assigned_name }
import ./procfs
import ./read_fields { default_separators, splits_of }
import ./removals { may_remove_item }
import ./spellings { Round }
import ./syntax { Command, Header }
import ./tracker { Activity, Tracker }
import ./usage { Candidate, Usage, usages_of }
import ./words { Word, is_name }

// There's a number for each value, and the list's first item is number 1.
pub data Rank { numbers: List<Int>, count: Int }

// There's more than one value if nothing tells them apart. If earlier items may have left the
// list, there's no rank, but it may be known how many are `following`.
pub data LoopItem { line: Int, values: List<Text>, rank: Rank? = none, following: Size? = none }

// If more items than this fit, none is shown.
const max_items_named = 6

// The `read` in a loop's condition.
type LineReader { descriptor: Int, variables: List<Text>, assignments: List<Word> }

// What IFS is for the `read`, if that's known.
fn LineReader.separators(self, outline: Outline) -> Text? {
  own = @assignments.last_where(word => assigned_name(word) == "IFS") else {
    return if outline.settings.sets_separators { none } else { default_separators }
  }

  try (try own.literal()).strip_prefix("IFS=")
}

const options_with_values = ascii_set("adinNptu")

fn reader_in(commands: [Command]) -> LineReader? {
  for command in commands {
    if command.form is :chain(links) and reader_in(links) is some(reader) { return reader }
    :simple(simple) = command.form else continue
    words = simple.words.map(word => word.source())
    if words.first() != "read" { continue }

    var reader = LineReader { descriptor: 0, variables: [], assignments: simple.assignments }
    var at = 1
    while words.get(at) is some(word) {
      at += 1
      if is_name(word) { reader.variables.push(word) }
      if not word.starts_with("-") { continue }

      // An option's value is the rest of its word, or else the next word.
      option = word.find_in(options_with_values) else continue
      var value = word[option + 1..]
      if value.is_empty() {
        value = try words.get(at)
        at += 1
      }

      if word[option] == 'u' { reader.descriptor = try value.to_int() }
    }

    for redirect in command.redirects {
      if redirect.descriptor != reader.descriptor { continue }
      :same_as(other) = redirect.target else return none
      reader.descriptor = other
    }

    return reader
  }

  none
}

pub fn variables_of(header: Header) -> List<Text> {
  match header {
    :condition(commands) => reader_in(commands)?.variables else []
    :items(variable, _) | :menu(variable) | :counter(some(variable)) => [variable]
    :counter(none) => []
  }
}

fn loops_around(outline: Outline, step: Size) -> List<Size> {
  outline.frames_around(step).filter(frame => outline.frames[frame].kind is :repeat(_))
}

// The pid of the shell that started the process.
fn parent_of(tracker: Tracker, activity: Activity) -> Int {
  lineage = activity.process.lineage
  (lineage.get(lineage.size - 2) else tracker.target.shell).pid
}

// Whether the shell that's asked for its folder may have left the one where the loop began. For a
// loop in a subshell, that may be an inner subshell. What comes after the loop only counts if the
// shell has left a job behind in another folder.
fn may_have_moved(outline: Outline, activity: Activity, frame: Frame, shell: Int) -> Bool {
  own = outline.steps[frame.first_step].place
  is_job = activity.likely.any(step => outline.steps[step].place.job != own.job)
  is_left =
    is_job and procfs.working_folder(activity.process.id.pid) != procfs.working_folder(shell)
  for index in frame.first_step..(if is_left { outline.steps.size } else { frame.end_step }) {
    step = outline.steps[index]
    is_asked =
      step.place.subshell == own.subshell or (own.subshell is not none and frame.holds(index))
    if is_asked and step.kind is :builtin("cd" | "pushd" | "popd") { return true }
  }

  false
}

fn surroundings_of(tracker: Tracker, activity: Activity, frame: Frame) -> Surroundings {
  outline = tracker.outline
  is_in_subshell = outline.steps[frame.first_step].place.subshell is not none
  is_in_call =
    outline.frames_around(frame.first_step).any(outer => outline.frames[outer].kind is :call(_))
  has_arguments = not is_in_call and not outline.settings.changes_arguments
  pid = if is_in_subshell { parent_of(tracker, activity) } else { tracker.target.shell.pid }
  Surroundings {
    pid,
    has_moved: may_have_moved(outline, activity, frame, pid),
    arguments: if has_arguments { tracker.target.arguments } else { none },
    settings: outline.settings,
  }
}

// A glob in an unknown folder has a list for each folder that the arguments suggest.
fn lists_of(words: [Word], usages: [Usage], around: Surroundings) -> List<List<Text>> {
  if list_of(words, around) is some(items) { return [items] }
  by_folder = Map.of(
    usages.flat_map(usage => usage.samples()),
    sample => ("{sample.cut_last('/').0}", sample),
  )
  by_folder.filter_map((_, sample) => list_of(words, Surroundings { ..around, sample }))
}

type Listed { items: List<Text>, fitting: Set<Text> }

// An item fits if it fits any of the usages. Returns none if the list isn't known, or nothing in it
// fits.
fn listed(words: [Word], usages: [Usage], around: Surroundings) -> Listed? {
  claim if result is some(found) and found.fitting.size <= max_items_named {
    every item in found.items {
      if any usage in usages { usage.has_no_files() and usage.comes_from(item) } {
        found.fitting.has(item)
      }
    }
  }

  if not usages.all(usage => usage.shows_item()) { return none }
  var lists = lists_of(words, usages, around), fitting = Set<Text>()
  all = if lists.size == 1 { lists[0] } else { lists.join([]) }
  prove every items in lists {
    every item in items { all.has(item) }
  }

  for at, usage in usages {
    invariant if fitting.size <= max_items_named {
      every done in usages[..at] {
        every item in all {
          if done.has_no_files() and done.comes_from(item) { fitting.has(item) }
        }
      }
    }

    fitting.add_all(usage.fitting(all, max_items_named + 1))
  }

  lists.retain(items => items.any(item => fitting.has(item)))
  if lists.size == 1 { Listed { items: lists.remove(0), fitting } } else { none }
}

// An item that's in the list twice has no one place, and then no places are given.
fn named_items(line: Int, items: [Text], fitting: Set<Text>, can_shrink: Bool) -> LoopItem? {
  claim (result is none) == (fitting.size > 6)
  claim if result is some(named) {
    (every item: Text {
      named.values.has(item) == (items.has(item) and fitting.has(item))
    })
      and if named.rank is some(rank) {
        rank.count == items.size
          and rank.numbers.size == named.values.size
          and every i, number in rank.numbers { items.get(number - 1) == named.values[i] }
      }
  }

  // A list that can shrink gives no places. A count is of what follows the only item that fits.
  claim if result is some(named) {
    (named.rank is none or not can_shrink)
      and if named.following is some(count) {
        can_shrink
          and count < items.size
          and every at, item in items { fitting.has(item) == (at + 1 + count == items.size) }
      }
  }

  if fitting.size > max_items_named { return none }
  var values = List<Text>(), numbers = List<Int>()
  for at, item in items {
    invariant every number in numbers { 1 <= number <= at and fitting.has(items[number - 1]) }

    if not fitting.has(item) { continue }
    values.push_unique(item)
    numbers.push(at + 1)
  }

  if can_shrink {
    following = if numbers[..] is [number] { Size(items.size - number) } else { none }
    return LoopItem { line, values, following }
  }

  rank = if numbers.size == values.size { Rank { numbers, count: items.size } } else { none }
  LoopItem { line, values, rank }
}

fn input_item(
  tracker: Tracker,
  activity: Activity,
  frame: Frame,
  reader: LineReader,
  usages: [Usage],
) -> LoopItem? {
  steps = tracker.outline.steps
  start = steps[frame.first_step]

  // The loop has read on since it left a job in the background.
  if activity.likely.any(step => steps[step].place.job != start.place.job) { return none }

  at_step = steps[activity.likely[0]].streams
  input = Input { number: reader.descriptor, at_loop: start.streams, at_step }
  var scripts = tracker.outline.sources.identities()
  if tracker.target.script_input is some(script) { scripts.push(script.identity) }
  found = try current_line(tracker.latest_look(), activity.process, input, scripts)

  // A command that reads the loop's input moves the position too, so the line has to fit.
  splits = splits_of(found.text, reader.separators(tracker.outline), reader.variables.size)
  fits = splits.any(values => {
    usages.any(usage => usage.fits_line(values, part => found.lines_with(part)))
  }) catch _ {
    return none  // As in `current_line`, a file that can't be read has no line.
  }

  if not fits { return none }
  rank = Rank { numbers: [found.number], count: found.count }
  LoopItem { line: frame.line, values: [found.text], rank }
}

// Whether the loop can only give the variable a value that isn't empty and has no blanks.
fn is_one_field(outline: Outline, header: Header, variable: Size) -> Bool {
  match header {
    :counter(_) => true
    :menu(_) => false
    :condition(commands) => {
      reader_in(commands) is some(reader)
        and variable < reader.variables.size - 1
        and reader.separators(outline) == default_separators
    }
    :items(_, words) => {
      not outline.settings.sets_separators and words.all(word => word.parts.all(part => match part {
        :plain(text) => text.find_in(wildcards) is none
        :quoted(_) | :token(_) => false
        :expansion(source, _) => source != "$@"
      }))
    }
  }
}

// The values of those variables that only one value fits.
fn sole_values(outline: Outline, header: Header, usages: [Usage]) -> List<Text> {
  var known: List<Text?> = variables_of(header).map(_ => none)
  for variable in 0..known.size {
    is_whole = is_one_field(outline, header, variable)
    each = usages.filter_map(usage => usage.values(variable, known, is_whole))
    values = Set.of(each.flat_map(found => found.keys()))
    if each.size == usages.size and values.size == 1 { known[variable] = values.key_at(0) }
  }

  known.filter_map(value => value)
}

// A joint candidate may be in another call's copy of the loop.
fn copy_around(outline: Outline, step: Size, frame: Frame, variables: [Text]) -> read Frame? {
  if frame.holds(step) { return frame }
  outline.frames[
    try loops_around(outline, step).first_where(index => {
      other = outline.frames[index]
      other.line == frame.line
        and other.kind is :repeat(header)
        and variables_of(header) == variables
    })
  ]
}

fn item_of(tracker: Tracker, activity: Activity, frame: Frame) -> LoopItem? {
  :repeat(header) = frame.kind else panic("the frame isn't a loop")
  outline = tracker.outline
  variables = variables_of(header)
  var candidates = List<Candidate>(), copies = Map<Round, Frame>()
  for step in activity.likely {
    own = try copy_around(outline, step, frame, variables)
    round = Round { start: outline.steps[own.first_step].point, variables }
    if not copies.has(round) { copies[round] = own }
    candidates.push(Candidate { step, round })
  }

  usages = usages_of(outline, candidates, activity.process, parent_of(tracker, activity))
  match header {
    :items(_, words) => if listed(words, usages, surroundings_of(tracker, activity, frame))
        is some(found) {
      can_shrink =
        has_glob(words) and copies.any((round, own) => may_remove_item(outline, own, round))
      return named_items(frame.line, found.items, found.fitting, can_shrink)
    }
    :condition(commands) => {
      item = input_item(tracker, activity, frame, try reader_in(commands), usages)
      if item is not none { return item }
    }
    :counter(_) | :menu(_) => {}
  }

  value = sole_values(outline, header, usages).join(" ")
  if value.is_empty() { none } else { LoopItem { line: frame.line, values: [value] } }
}

// For the loops that all of an activity's joint candidates are in, outermost first.
pub fn items_of(tracker: Tracker, activity: Activity) -> List<LoopItem> {
  outline = tracker.outline
  first = activity.likely.first() else return []
  loops_around(outline, first).reversed().filter_map(frame => {
    line = outline.frames[frame].line
    is_shared = activity.likely.all(step => {
      loops_around(outline, step).any(other => outline.frames[other].line == line)
    })

    if is_shared { item_of(tracker, activity, outline.frames[frame]) } else { none }
  })
}
