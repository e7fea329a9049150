// Guesses which item each loop has got to.
import ./clues { Clues, clues_to }
import ./outline { Outline }
import ./syntax { Command, Header }
import ./tracker { Activity }
import ./words { is_name }

pub data LoopItem { line: Int, value: Text }

// The `read` in a loop's condition.
type LineReader { descriptor: Int, variables: List<Text> }

const options_with_values = ascii_set("adinNptu")

fn reader_in(commands: [Command]) -> LineReader? {
  for command in commands {
    if command.form is :chain(links) and reader_in(links) is some(reader) { return reader }
    :simple(simple) = command.form else continue
    words = simple.words.map(word => word.source())
    if words.first() != "read" { continue }

    var reader = LineReader { descriptor: 0, variables: [] }
    for at in 1..words.size {
      previous = words[at - 1]
      option = if previous.starts_with("-") { previous[previous.size - 1] } else { ' ' }
      if option == 'u' { reader.descriptor = try words[at].to_int() }
      if is_name(words[at]) and not options_with_values.has(option) {
        reader.variables.push(words[at])
      }
    }

    for redirect in command.redirects {
      if redirect.descriptor != reader.descriptor { continue }
      :same_as(other) = redirect.target else return none
      reader.descriptor = other
    }

    return reader
  }

  none
}

pub fn variables_of(header: Header) -> List<Text> {
  match header {
    :condition(commands) => reader_in(commands)?.variables else []
    :items(variable, _) | :menu(variable) | :counter(some(variable)) => [variable]
    :counter(none) => []
  }
}

fn loops_around(outline: Outline, step: Size) -> List<Size> {
  outline.frames_around(step).filter(frame => outline.frames[frame].kind is :repeat(_))
}

// The clues that all of an activity's joint candidates agree on.
fn shared_clues(outline: Outline, activity: Activity, variable: Str) -> Clues {
  each = activity.likely.map(step => clues_to(variable, outline.steps[step], activity.process))
  Clues {
    values: each[0].values.filter(value => each.all(clues => clues.values.has(value))),
    traces: each[0].traces.filter(trace => each.all(clues => clues.traces.has(trace))),
  }
}

fn item_of(outline: Outline, activity: Activity, frame: Size) -> LoopItem? {
  :repeat(header) = outline.frames[frame].kind else panic("the frame isn't a loop")
  line = outline.frames[frame].line
  values = variables_of(header).filter_map(variable => {
    copy shared_clues(outline, activity, variable).values.first()
  })

  if values.is_empty() { none } else { LoopItem { line, value: values.join(" ") } }
}

// For the loops that all of an activity's joint candidates are in, outermost first.
pub fn items_of(outline: Outline, activity: Activity) -> List<LoopItem> {
  first = activity.likely.first() else return []
  loops_around(outline, first).reversed().filter_map(frame => {
    line = outline.frames[frame].line
    is_shared = activity.likely.all(step => {
      loops_around(outline, step).any(other => outline.frames[other].line == line)
    })

    if is_shared { item_of(outline, activity, frame) } else { none }
  })
}
