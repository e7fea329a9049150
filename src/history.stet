// What happens to a script's variables along each of its paths, so that a variable can be traced
// back from a command to the assignments that may have set it. It's used to guess the item, and
// to find sourced files.
import ./assignments { Assignment, parameters, physical_option, working_folder }
import ./words { Word }

// A point of the script, which is just after one of the events.
pub type Point = Size

// The point of a step that can't be reached, where nothing has been set.
pub const unreached: Point = 0

pub const beginning: Point = 1

// `shift` is followed this far.
const max_shifted = 64

// What text that isn't seen may have changed. Each includes those before it.
pub type Doubt =
  | nothing
  | folder
  | settings  // any variable but one that's made from the path of the script or of its own file
  | anything

pub fn greater_doubt(first: Doubt, second: Doubt) -> Doubt {
  if Int(first) > Int(second) { first } else { second }
}

// Where an assignment is written, and whether it's to a function's own variable.
pub data Writing { line: Int, is_local: Bool }

type Event =
  | meeting  // of several paths
  | set(Assignment, expanded_at: Point, Writing)
  | unseen(Doubt)
  | shift(count: Size?)
  | end_of_call(start: Point, locals: Set<Text>)
  | round(variables: List<Text>, list: Word?, changed: Set<Text>)  // the last are set by its body

// `same_as` is an earlier point, if no variable has been set on the way from there.
type Entry { event: Event, previous: List<Point>, same_as: Point? = none }

pub type History {
  entries: List<Entry> = List.filled(2, Entry { event: :meeting, previous: [] }),
  detours: Map<Point, List<Point>> = Map(),  // what else a point can follow, by recursion or a trap
}

pub fn History.new() -> History { History {} }

fn History.add(edit self, take event: Event, take previous: List<Point>) -> Point {
  sets_nothing = match event {
    :meeting | :unseen(_) => true
    :set(assignment, _, _) =>
      assignment.name == working_folder or assignment.name == physical_option
    :shift(_) | :end_of_call(_, _) | :round(_, _, _) => false
  }

  same_as = if sets_nothing { @common_earliest(previous) } else { none }
  @entries.push(Entry { event, previous, same_as })
  @entries.size - 1
}

// A path that has set nothing yet doesn't count.
fn History.common_earliest(self, points: [Point]) -> Point? {
  var common = beginning
  for point in points {
    earliest = @earliest_like(point)
    if earliest <= beginning { continue }
    if common != beginning and common != earliest { return none }
    common = earliest
  }

  common
}

// The first point that's known to have the same variables as this one.
pub fn History.earliest_like(self, point: Point) -> Point { @entries[point].same_as else point }

pub fn History.meet(edit self, points: [Point]) -> Point {
  different = Set.of(points.filter(point => point != unreached)).keys()
  if different.size > 1 { @add(:meeting, different) } else { different.first() else unreached }
}

pub fn History.set(
  edit self,
  at: Point,
  take assignment: Assignment,
  expanded_at: Point,
  writing: Writing,
) -> Point {
  @add(:set(assignment, expanded_at, writing), [at])
}

// A point of its own for a detour to lead to.
pub fn History.mark(edit self, at: Point) -> Point {
  if at == unreached { unreached } else { @add(:meeting, [at]) }
}

pub fn History.doubt(edit self, at: Point, doubt: Doubt) -> Point {
  if at == unreached { unreached } else { @add(:unseen(doubt), [at]) }
}

pub fn History.add_detour(edit self, from: Point, to: Point) {
  if to != unreached { @detours.get_or_insert(to, []).push(from) }
}

pub fn History.shift(edit self, at: Point, count: Size?) -> Point { @add(:shift(count), [at]) }

// The parameters and the `locals` go back to what they were at `start`.
pub fn History.end_call(edit self, at: Point, start: Point, take locals: Set<Text>) -> Point {
  if at == unreached { unreached } else { @add(:end_of_call(start, locals), [at]) }
}

pub fn History.start_round(
  edit self,
  at: Point,
  take variables: List<Text>,
  take list: Word?,
) -> Point {
  @add(:round(variables, list, Set()), [at])
}

// All that was added since `round` is the loop's body, which leads back to it from `at`.
pub fn History.end_round(edit self, at: Point, round: Point) {
  var names = Set<Text>()
  for entry in @entries[round + 1..] {
    match entry.event {
      :set(assignment, _, _) => names.add(assignment.name)
      :round(variables, _, _) => names.extend(variables)
      :meeting | :unseen(_) | :shift(_) | :end_of_call(_, _) => {}
    }
  }

  @entries[round].previous.push(at)
  if edit @entries[round].event is :round(_, _, changed) { changed = names }
}

// Where a variable may have got its value. For the parameters, some may have been shifted off
// since.
pub data Setter { point: Point, shifted: Size = 0 }

// The assignment there, and the point that its value was expanded at. A loop's variable has none.
pub fn History.assignment_at(self, point: Point) -> (Assignment, Point)? {
  if @entries[point].event is :set(assignment, at, _) { (assignment, at) } else { none }
}

// For a round of a `for` loop, its variable with all the words of its list.
pub fn History.list_at(self, point: Point) -> (Assignment, Point)? {
  entry = @entries[point]
  :round(variables, some(list), _) = entry.event else return none
  (Assignment { name: variables[0], value: list }, entry.previous[0])
}

fn History.search(self, name: Str, starts: [Point], round: Point) -> List<Setter> {
  var pending = starts.map(point => Setter { point }), seen = Set<Setter>(), found = List<Setter>()
  while pending.pop() is some(setter) {
    if setter.shifted > max_shifted or not seen.add(setter) { continue }
    entry = @entries[setter.point]
    match entry.event {
      :set(assignment, _, _) if assignment.name == name => found.push(setter)
      :round(variables, _, _) if setter.point == round or variables.has(name) => found.push(setter)
      :end_of_call(start, locals) if name == parameters or locals.has(name) => {
        pending.push(Setter { ..setter, point: start })
      }
      :shift(count) if name == parameters => for dropped in (count else 0)..=(count
          else max_shifted) {
        pending.push(Setter { point: entry.previous[0], shifted: setter.shifted + dropped })
      }
      else => for point in entry.previous { pending.push(Setter { ..setter, point }) }
    }
  }

  found
}

// The setters of a variable at a point inside a loop. The loop's `round` is among them if the
// variable may not have been set since the round began.
pub fn History.setters(self, name: Str, at: Point, round: Point) -> List<Setter> {
  :round(_, _, changed) = @entries[round].event else panic("no round begins there")
  if changed.has(name) { @search(name, [at], round) } else { [Setter { point: round }] }
}

// The setters of a variable as a round begins.
pub fn History.setters_before(self, name: Str, round: Point) -> List<Setter> {
  @search(name, @entries[round].previous, round).filter(setter => setter.point != round)
}

pub fn History.line_at(self, point: Point) -> Int {
  :set(_, _, writing) = @entries[point].event else panic("nothing is set there")
  writing.line
}

// How many places in the text set each variable, other than as a function's own.
pub fn History.set_counts(self) -> Map<Text, Int> {
  var counts = Map<Text, Int>(), seen = Set<(Assignment, Int)>()
  for entry in @entries {
    match entry.event {
      :set(assignment, _, writing) => if not writing.is_local
          and seen.add((assignment, writing.line)) {
        counts.increment(assignment.name)
      }
      :round(variables, _, _) => for name in variables { counts.increment(name) }
      :meeting | :unseen(_) | :shift(_) | :end_of_call(_, _) => {}
    }
  }

  counts
}

// Where a variable may last have been set. It's inherited if some path leaves it as the job had it.
pub data Origins {
  points: Set<Point> = Set(),
  is_inherited: Bool = false,
  doubt: Doubt = :nothing,  // the greatest since then
}

// Unlike an item's setters, these go by every path. `known` has those of some other points.
pub fn History.origins(self, name: Str, at: Point, known: Map<Point, Origins>) -> Origins {
  var pending: List<Point> = [at], seen = Set<Point>(), found = Origins {}
  while pending.pop() is some(point) {
    if not seen.add(point) { continue }
    if known.get(point) is some(earlier) {
      found.points.add_all(earlier.points)
      found.is_inherited = found.is_inherited or earlier.is_inherited
      found.doubt = greater_doubt(found.doubt, earlier.doubt)
      continue
    }

    if point == beginning { found.is_inherited = true }
    entry = @entries[point]
    if entry.event is :unseen(doubt) { found.doubt = greater_doubt(found.doubt, doubt) }
    match entry.event {
      :set(assignment, _, _) if assignment.name == name => found.points.add(point)
      :round(variables, _, _) if variables.has(name) => found.points.add(point)
      :end_of_call(start, locals) if locals.has(name) => pending.push(start)
      else => {
        pending.extend(entry.previous)
        if @detours.get(point) is some(others) { pending.extend(others) }
      }
    }
  }

  found
}
