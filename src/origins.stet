// Which variables were made from a loop's, so that its item can be followed into a command.
// This goes by the order of the text, and it's only used to guess the item.
import ./assignments { Assignment }
import ./mentions { mentions_in }
import ./words { Word }

// `line` is the loop's, since another loop may use the same name.
pub data LoopVariable { name: Text, line: Int }

// A copy has the very value of its one source.
pub data Origin { sources: Set<LoopVariable>, is_copy: Bool }

pub type Origins { by_name: Map<Text, Origin> = Map() }

pub fn Origins.new() -> Origins { Origins {} }

pub fn Origins.of_variable(self, name: Str) -> Origin {
  @by_name.get(name) else Origin { sources: Set(), is_copy: false }
}

pub fn Origins.of_word(self, word: Word) -> Origin {
  if word.variable() is some(name) { return @of_variable(name) }
  var sources = Set<LoopVariable>()
  for part in word.parts {
    :expansion(source, _) = part else continue
    for mention in mentions_in(source) {
      var kept = @of_variable(mention.name).sources
      for name in mention.index { kept = kept.difference(@of_variable(name).sources) }
      sources.add_all(kept)
    }
  }

  Origin { sources, is_copy: false }
}

pub fn Origins.add_loop_variable(edit self, name: Str, line: Int) {
  @by_name[name] = Origin { sources: Set.of([LoopVariable { name, line }]), is_copy: true }
}

fn Origins.reset(edit self, name: Str) { _ = @by_name.swap_remove(name) }

pub fn Origins.assign(edit self, assignment: Assignment) {
  name = assignment.name
  origin = @of_word(assignment.value)
  if origin.sources.is_empty() { @reset(name) } else { @by_name[name] = origin }
}

const parameters: List<Text> = ["1", "2", "3", "4", "5", "6", "7", "8", "9"]

// Sets `$1` and so on for a call.
pub fn Origins.pass(edit self, arguments: [Word]) {
  origins = arguments.first_items(parameters.size).map(word => @of_word(word))
  for at, name in parameters {
    if origins.get(at) is some(origin) { @by_name[name] = origin } else { @reset(name) }
  }
}

pub fn Origins.shift(edit self) {
  for at, name in parameters {
    next = @by_name.get("{at + 2}") else {
      @reset(name)
      continue
    }

    @by_name[name] = next
  }
}

pub fn Origins.restore_parameters(edit self, caller: Origins) {
  for name in parameters {
    if caller.by_name.get(name) is some(origin) { @by_name[name] = origin } else { @reset(name) }
  }
}
