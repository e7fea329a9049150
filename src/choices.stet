// Writes words out with their variables' text in place, once for each combination of the ways that
// those variables may have been set.
part proofs/choices

import ./history { Point }
import ./variable_text { Position, is_kept_whole, placed }
import ./words { Part, Values, Word, is_quoted, variable_of }

// A word, or several that are joined, and the point where the shell expands it.
pub data Phrase { word: Word, at: Point, position: Position }

// A variable has one value at a point, however often it's used there and however it's written.
pub data Use { name: Text, at: Point }

pub fn use_of(source: Str, at: Point) -> Use { Use { name: variable_of(source) else source, at } }

// Version n has way number n / stride, counting round.
type Choice { ways: List<Word>, stride: Int }

// The number of one way for each variable.
type Picks = Map<Use, Size>

spec fn are_picks_from(choices: Map<Use, Choice>, picks: Picks) -> Bool {
  every use, choice in choices { picks.get(use) is some(pick) and pick < choice.ways.size }
}

spec fn has_picks(choices: Map<Use, Choice>, version: Int, picks: Picks) -> Bool {
  every use, choice in choices {
    choice.stride > 0
      and choice.ways.size > 0
      and picks.get(use) is some(pick)
      and version / choice.stride % choice.ways.size == pick
  }
}

// No combination is left out.
spec fn has_every_combination(choices: Map<Use, Choice>, count: Int) -> Bool {
  every picks: Picks {
    if are_picks_from(choices, picks) {
      any version in 0..count { has_picks(choices, version, picks) }
    }
  }
}

pub type Choices { by_use: Map<Use, Choice> = Map(), pub readonly version_count: Size = 1 }
  claim has_every_combination(@by_use, @version_count)
  claim come_round(@by_use, @version_count)

pub fn Choices.new() -> Choices {
  prove every picks: Picks { has_picks(Map(), 0, picks) }
  Choices {}
}

pub fn Choices.add(edit self, use: Use, take ways: List<Word>) {
  require not @by_use.has(use)
  claim @by_use.get(use) is some(choice) and choice.ways == old ways
  claim every other: Use {
    other == use or @by_use.get(other) == (old @by_use).get(other)
  }

  stride = @version_count
  spec before = @by_use
  @version_count *= ways.size
  @by_use[use] = Choice { ways, stride }
  proof adding_keeps_combinations(before, stride, use, @by_use, @version_count)
}

// The way that's picked for a part, if that's one of the variables.
spec fn Choices.picked(self, picks: Picks, part: Part, at: Point) -> Word? {
  :expansion(source, _) = part else return none
  use = use_of(source, at)
  (try @by_use.get(use)).ways.get(try picks.get(use))
}

// What the shell makes of the parts, if their variables were set in the ways that are picked.
spec fn Choices.value_of(self, picks: Picks, parts: [Part], at: Point, values: Values) -> [u8] {
  parts.flat_map(part => if @picked(picks, part, at) is some(way) {
    values.of(way.parts)
  } else {
    values.of_part(part)
  })
}

// Whether the phrase's variables are all quoted, and hold text.
spec fn Choices.are_kept_whole(self, picks: Picks, phrase: Phrase) -> Bool {
  every part in phrase.word.parts {
    if @picked(picks, part, phrase.at) is some(way) {
      is_kept_whole(part, phrase.position) and is_quoted(way.parts)
    }
  }
}

pub fn Choices.written(self, phrase: Phrase, version: Size, sets_separators: Bool) -> Word {
  // It has the value that the shell would give the word, whatever the item and the other variables.
  claim every picks: Picks, values: Values {
    if has_picks(@by_use, version, picks) and @are_kept_whole(picks, phrase) {
      values.of(result.parts) == @value_of(picks, phrase.word.parts, phrase.at, values)
    }
  }

  var parts = List<Part>()
  for at, part in phrase.word.parts {
    invariant every picks: Picks, values: Values {
      if has_picks(@by_use, version, picks) and @are_kept_whole(picks, phrase) {
        values.of(parts) == @value_of(picks, phrase.word.parts[..at], phrase.at, values)
      }
    }

    if part is :expansion(source, _) and @by_use.get(use_of(source, phrase.at)) is some(choice) {
      way = choice.ways[version / choice.stride % choice.ways.size]

      parts += placed(way, phrase.word.parts[..=at], phrase.position, sets_separators)
    } else {
      parts.push(part)
    }
  }

  Word { parts }
}
