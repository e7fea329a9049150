// What happens to a script's variables along each of its paths, so that a variable can be traced
// back from a command to the assignments that may have set it. It's only used to guess the item.
import ./assignments { Assignment, parameters }
import ./words { Word }

// A point of the script, which is just after one of the events.
pub type Point = Size

// Nothing has been set here. It's also the point of a step that can't be reached.
pub const beginning: Point = 0

// `shift` is followed this far.
const max_shifted = 64

type Event =
  | meeting  // of several paths
  | set(Assignment, expanded_at: Point)
  | shift(count: Size?)
  | end_of_call(start: Point, locals: Set<Text>)
  | round(variables: List<Text>, list: Word?, changed: Set<Text>)  // the last are set by its body

type Entry { event: Event, previous: List<Point> }

pub type History { entries: List<Entry> = [Entry { event: :meeting, previous: [] }] }

pub fn History.new() -> History { History {} }

fn History.add(edit self, take event: Event, take previous: List<Point>) -> Point {
  @entries.push(Entry { event, previous })
  @entries.size - 1
}

pub fn History.meet(edit self, points: [Point]) -> Point {
  different = Set.of(points.filter(point => point != beginning)).keys()
  if different.size > 1 { @add(:meeting, different) } else { different.first() else beginning }
}

pub fn History.set(edit self, at: Point, take assignment: Assignment, expanded_at: Point) -> Point {
  @add(:set(assignment, expanded_at), [at])
}

pub fn History.shift(edit self, at: Point, count: Size?) -> Point { @add(:shift(count), [at]) }

// The parameters and the `locals` go back to what they were at `start`.
pub fn History.end_call(edit self, at: Point, start: Point, take locals: Set<Text>) -> Point {
  if at == beginning { beginning } else { @add(:end_of_call(start, locals), [at]) }
}

pub fn History.start_round(
  edit self,
  at: Point,
  take variables: List<Text>,
  take list: Word?,
) -> Point {
  @add(:round(variables, list, Set()), [at])
}

// All that was added since `round` is the loop's body, which leads back to it from `at`.
pub fn History.end_round(edit self, at: Point, round: Point) {
  var names = Set<Text>()
  for entry in @entries[round + 1..] {
    match entry.event {
      :set(assignment, _) => names.add(assignment.name)
      :round(variables, _, _) => names.extend(variables)
      :meeting | :shift(_) | :end_of_call(_, _) => {}
    }
  }

  @entries[round].previous.push(at)
  if edit @entries[round].event is :round(_, _, changed) { changed = names }
}

// Where a variable may have got its value. For the parameters, some may have been shifted off
// since.
pub data Source { point: Point, shifted: Size = 0 }

// The assignment there, and the point that its value was expanded at. A loop's variable has none.
pub fn History.assignment_at(self, point: Point) -> (Assignment, Point)? {
  if @entries[point].event is :set(assignment, at) { (assignment, at) } else { none }
}

// For a round of a `for` loop, its variable with all the words of its list.
pub fn History.list_at(self, point: Point) -> (Assignment, Point)? {
  entry = @entries[point]
  :round(variables, some(list), _) = entry.event else return none
  (Assignment { name: variables[0], value: list }, entry.previous[0])
}

fn History.search(self, name: Str, starts: [Point], round: Point) -> List<Source> {
  var pending = starts.map(point => Source { point }), seen = Set<Source>(), found = List<Source>()
  while pending.pop() is some(source) {
    if source.shifted > max_shifted or not seen.add(source) { continue }
    entry = @entries[source.point]
    match entry.event {
      :set(assignment, _) if assignment.name == name => found.push(source)
      :round(variables, _, _) if source.point == round or variables.has(name) => found.push(source)
      :end_of_call(start, locals) if name == parameters or locals.has(name) => {
        pending.push(Source { ..source, point: start })
      }
      :shift(count) if name == parameters => for dropped in (count else 0)..=(count
          else max_shifted) {
        pending.push(Source { point: entry.previous[0], shifted: source.shifted + dropped })
      }
      else => for point in entry.previous { pending.push(Source { ..source, point }) }
    }
  }

  found
}

// The sources of a variable at a point inside a loop. The loop's `round` is among them if the
// variable may not have been set since the round began.
pub fn History.sources(self, name: Str, at: Point, round: Point) -> List<Source> {
  :round(_, _, changed) = @entries[round].event else panic("no round begins there")
  if changed.has(name) { @search(name, [at], round) } else { [Source { point: round }] }
}

// The sources of what a variable holds when a round begins.
pub fn History.sources_before(self, name: Str, round: Point) -> List<Source> {
  @search(name, @entries[round].previous, round).filter(source => source.point != round)
}
