// Writes a loop's item into a step's words, along with the text of the variables made from it.
// Any other expansion is left as it is, so it can be anything.
import ./assignments { parameters }
import ./choices { Choices, Phrase, Use, use_of }
import ./history { History, Point, Setter }
import ./mentions { mentions_in }
import ./outline { Outline, Step }
import ./template { Content }
import ./variable_text { Position, as_text, assigned_text }
import ./words { Word, checked_variable_of, joined, unknown_part, variable_of }

// Past these limits a variable can be anything. The first is for all that one of a command's
// variables goes through, and the others for what's added to one command or assignment.
const max_assignments = 500
const max_ways = 100
const max_gaps = 50
const max_bytes = 10_000

// Where a loop's round begins, and the variables that then have its item.
pub data Round { start: Point, variables: List<Text> }

// One way to write out a step. The files are by their descriptors.
pub data Spelling { words: List<Word>, files: Map<Int, Word> }

// Each text that a variable may have.
type Ways = List<Word>

type Follower {
  history: read History,
  round: Round,
  sets_separators: Bool,
  follows_all: Bool = false,     // and not just what's made from this round's item
  open: Set<Point> = Set(),      // the assignments that are being followed
  repeated: Set<Point> = Set(),  // those of them that have been found to use their own result
  known: Map<Point, Ways> = Map(),
  earlier: Map<Text, List<Setter>> = Map(),  // of each variable as the round begins
  followed: Int = 0,
}

fn Follower.new(outline: Outline, round: Round) -> Follower {
  Follower { history: outline.history, round, sets_separators: outline.settings.sets_separators }
}

fn holding(content: Content) -> Word { Word { parts: [:token(:gap(content, false))] } }

fn unknown_text() -> Word { Word { parts: [unknown_part()] } }

fn Follower.wants(self, ways: [Word]) -> Bool {
  ways.any(way => @follows_all or way.parts.any(part => part is :token(:gap(_, _))))
}

// What the assignment at a point gives its variable. In an inner loop it may add to its own result,
// and then it gives what it gave the first time, with anything around that.
fn Follower.assigned(edit self, point: Point) -> Ways {
  if @known.get(point) is some(ways) { return ways }
  if @open.has(point) {
    @repeated.add(point)
    return []
  }

  list = if @follows_all { @history.list_at(point) } else { none }
  (assignment, at) = (@history.assignment_at(point) else list) else return [unknown_text()]
  if @followed == max_assignments { return [unknown_text()] }
  @followed += 1

  is_call = assignment.name == parameters
  if not is_call { @open.add(point) }
  position: Position = if is_call or list is not none { :arguments } else { :value }
  var ways = @versions([Phrase { word: assignment.value, at, position }]).flat_map(words => {
    if list is not none { return words[0].split().map(as_text) }
    [if is_call { words[0] } else { assigned_text(words[0]) }]
  })

  _ = @open.swap_remove(point)
  if @repeated.swap_remove(point) and not @follows_all {
    for edit way in ways { way.parts = [unknown_part()] + way.parts + [unknown_part()] }
  }

  if @repeated.is_empty() { @known[point] = ways }
  ways
}

// What was set before this round can't have its item.
fn Follower.left_over(self, setter: Setter) -> Word {
  (assignment, _) = @history.assignment_at(setter.point) else return unknown_text()
  assigned_text(assignment.value)
}

// Returns none for a variable that wasn't made from the item. A path that doesn't set the variable
// adds no way of its own, since the script's conditions have most likely ruled it out.
fn Follower.ways_of(edit self, name: Str, at: Point) -> Ways? {
  if at < @round.start { return none }
  var setters = Set.of(@history.setters(name, at, @round.start))
  if @follows_all
      and not @round.variables.has(name)
      and setters.any(setter => setter.point == @round.start) {
    if not @earlier.has(name) { @earlier[name] = @history.setters_before(name, @round.start) }
    setters.extend(@earlier[name])
  }

  var ways = Set<Word>(), may_be_left_over = false
  for setter in setters {
    if setter.point != @round.start {
      for way in @assigned(setter.point) {
        ways.add(if setter.shifted == 0 { way } else { joined(shifted(way, setter.shifted)) })
      }
    } else if @round.variables.find(name) is some(variable) {
      ways.add(holding(:value(variable)))
    } else {
      may_be_left_over = true
    }
  }

  // It's only set from an assignment that's being followed, whose own ways allow for that.
  if ways.is_empty() and not setters.is_empty() and not may_be_left_over { return [] }
  if not @wants(ways.keys()) { return none }
  if may_be_left_over and not @follows_all {
    for setter in @history.setters_before(name, @round.start) {
      if not setters.has(setter) { ways.add(@left_over(setter)) }
    }
  }

  ways.keys()
}

fn shifted(arguments: Word, count: Size) -> List<Word> {
  var words = arguments.split()
  words.remove_range(0, min(count, words.size))
  words
}

// Each of a call's words counts as one parameter.
fn Follower.variable(edit self, name: Str, at: Point) -> Ways? {
  number = name.to_int() else return @ways_of(name, at)
  ways = (try @ways_of(parameters, at)).map(arguments => {
    as_text(arguments.split().get(number - 1) else Word { parts: [] })
  })

  if @wants(ways) { Set.of(ways).keys() } else { none }
}

fn Follower.is_from_item(edit self, name: Str, at: Point) -> Bool {
  @variable(name, at) is some(ways) and not ways.is_empty()
}

fn Follower.expansion(edit self, source: Str, at: Point) -> Ways? {
  if source is "$@" | "$*" | `${@}` | `${*}` { return @ways_of(parameters, at) }
  if variable_of(source) is some(name) { return @variable(name, at) }
  if @follows_all { return @variable(try checked_variable_of(source), at) }
  is_trace = mentions_in(source).any(mention => {
    @is_from_item(mention.name, at) and not mention.index.any(name => @is_from_item(name, at))
  })

  if is_trace { [holding(:trace)] } else { none }
}

// A variable takes the place of a gap, so a plain copy adds none.
fn added_gaps(way: Word) -> Int {
  way.parts.count(part => part is :expansion(_, _) | :token(:gap(_, _))) - 1
}

fn bytes_in(way: Word) -> Int {
  way.parts.sum(part => match part {
    :plain(text) | :quoted(text) | :token(:text_or_split(text)) => text.size
    :expansion(_, _) | :token(_) => 0
  })
}

// The phrases' words, for each way that their variables may have been set.
fn Follower.versions(edit self, phrases: [Phrase], is_command: Bool = false) -> List<List<Word>> {
  var uses = Map<Use, List<Text>>()
  for phrase in phrases {
    for part in phrase.word.parts {
      if part is :expansion(source, _) {
        uses.get_or_insert(use_of(source, phrase.at), []).push(source)
      }
    }
  }

  var choices = Choices.new(), gaps = 0, bytes = 0
  for use, sources in uses {
    if is_command {
      @followed = 0
      @known.clear()
    }

    ways = @expansion(sources[0], use.at) else continue
    more_gaps = sources.size * (ways.map(added_gaps).max() else 0)
    more_bytes = sources.size * (ways.map(bytes_in).max() else 0)
    if choices.version_count * ways.size > max_ways
        or gaps + more_gaps > max_gaps
        or bytes + more_bytes > max_bytes {
      continue
    }

    choices.add(use, ways)
    gaps += more_gaps
    bytes += more_bytes
  }

  List.filled_by(choices.version_count, version => {
    phrases.map(phrase => choices.written(phrase, version, @sets_separators))
  })
}

// The step's words come first, and then its files.
fn phrases_of(history: History, step: Step) -> List<Phrase> {
  words = if step.kind is :program(signatures) { signatures[0].words } else { [] }
  var phrases: List<Phrase> = [Phrase { word: joined(words), at: step.point, position: :arguments }]
  for _, stream in step.streams.value {
    if stream is :file(word, at) { phrases.push(Phrase { word, at, position: :file }) }
  }

  // A variable has the same text in the words and in a file, if nothing can have set it between.
  for edit phrase in phrases { phrase.at = history.earliest_like(phrase.at) }
  phrases
}

fn spelling_of(step: Step, words: [Word]) -> Spelling {
  var files = Map<Int, Word>()
  for descriptor, stream in step.streams.value {
    if stream is :file(_, _) { files[descriptor] = words[files.size + 1] }
  }

  Spelling { words: words[0].split(), files }
}

// The step with the item wherever it uses the loop's variable by its own name.
pub fn with_item(outline: Outline, step: Step, round: Round) -> Spelling {
  var follower = Follower.new(outline, round)
  spelling_of(step, phrases_of(outline.history, step).map(phrase => Word {
    parts: phrase.word.parts.map(part => {
      :expansion(source, can_split) = part else return part
      name = variable_of(source) else return part
      variable = round.variables.find(name) else return part
      is_item = follower.ways_of(name, phrase.at) == [holding(:value(variable))]
      if is_item { :token(:gap(:value(variable), can_split)) } else { part }
    }),
  }))
}

// The step with the text of each variable that was made from the item, in each way that it may be.
pub fn with_text(outline: Outline, step: Step, round: Round) -> List<Spelling> {
  var follower = Follower.new(outline, round)
  follower.versions(phrases_of(outline.history, step), is_command: true)
    .map(words => spelling_of(step, words))
}

// Whether any of the steps may turn into a command that's wanted, in any round. All their variables
// are written out, including an inner loop's, and one that still has an earlier round's item.
pub fn may_become(
  outline: Outline,
  steps: [Size],
  round: Round,
  is_wanted: fn([Word]) -> Bool,
) -> Bool {
  var follower = Follower { ..Follower.new(outline, round), follows_all: true }
  for step in steps {
    word = joined(outline.words_of(step))
    follower.followed = 0
    versions =
      follower.versions([Phrase { word, at: outline.steps[step].point, position: :arguments }])
    if versions.any(version => is_wanted(version[0].split())) { return true }
  }

  false
}
