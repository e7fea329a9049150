// Draws loops whose commands are hard to take apart, and compares the item that's reported with a
// slow model of the rule, which shares nothing with the code.
import random
import system { FakeDisk }
import ./fake_looks { said_of, tracker_of }

with Fs, Disk, FileInfo, FileControl = FakeDisk.new()

type Bit = text(Text) | item | other

// `options` is an unquoted variable, so it's any number of arguments.
type Word = quoted(List<Bit>) | options

fn draw_value(edit rng: random.Rng, letters: Str) -> Text {
  var value = ""
  for _ in 0..=rng.below(3) { value += letters[rng.below(letters.size)..].first_bytes(1) }
  value
}

// The model takes exponential time in the number of words.
const max_words = 5

fn draw_words(edit rng: random.Rng, letters: Str) -> List<Word> {
  var words = List<Word>()
  while not words.any(word => word is :quoted(bits) and bits.has(:item)) or rng.below(3) == 0 {
    if words.size == max_words { words.clear() }
    var bits = List<Bit>()
    for _ in 0..=rng.below(4) {
      bits.push(match rng.below(3) {
        0 => :text(draw_value(edit rng, letters).first_bytes(1))
        1 => :item
        else => :other
      })
    }

    words.push(if rng.below(3) == 0 { :options } else { :quoted(bits) })
  }

  words
}

fn source_of(words: [Word]) -> Text {
  words
    .map(word => {
      :quoted(bits) = word else return "$options"
      texts = bits.map(bit => match bit {
        :text(text) => text
        :item => `${plot}`
        :other => `${other}`
      })

      "\"{texts.join("")}\""
    })
    .join(" ")
}

fn expand(words: [Word], item: Str, edit rng: random.Rng, letters: Str) -> List<Text> {
  var arguments = List<Text>()
  for word in words {
    :quoted(bits) = word else {
      for _ in 0..rng.below(4) { arguments.push(draw_value(edit rng, letters)) }
      continue
    }

    var argument = ""
    for bit in bits {
      argument += match bit {
        :text(text) => text
        :item => item
        :other => draw_value(edit rng, letters)
      }
    }

    arguments.push(argument)
  }

  arguments
}

fn could_spell(bits: [Bit], item: Str, text: Str) -> Bool {
  match bits.first() else return text.is_empty() {
    :text(known) => text.starts_with(known) and could_spell(bits[1..], item, text[known.size..])
    :item => text.starts_with(item) and could_spell(bits[1..], item, text[item.size..])
    :other => {
      could_spell(bits[1..], item, text)
        or (not text.is_empty() and could_spell(bits, item, text[1..]))
    }
  }
}

fn could_become(words: [Word], item: Str, arguments: [Text]) -> Bool {
  word = words.first() else return arguments.is_empty()
  if word is :options and could_become(words[1..], item, arguments) { return true }
  first = arguments.first() else return false
  :quoted(bits) = word else return could_become(words, item, arguments[1..])
  could_spell(bits, item, first) and could_become(words[1..], item, arguments[1..])
}

fn answer(list: Str, words: [Word], arguments: [Text]) -> Text {
  var tracker = tracker_of("for plot in {list}; do render {source_of(words)}; done")
  said_of(edit tracker, "render {arguments.join(" ")}").cut_text("; ").1 else ""
}

test "the items that are named are those that fit, and the true one is among them" (seed: u32) {
  set_time_limit(120s)
  var rng = random.new(seed)
  for _ in 0..4 {
    var items = List<Text>()
    for _ in 0..=rng.below(30) { items.push_unique(draw_value(edit rng, "12-/")) }
    words = draw_words(edit rng, "12-/")
    truth = items[rng.below(items.size)]
    arguments = expand(words, truth, edit rng, "12-/")

    fitting = items.filter(item => could_become(words, item, arguments))
    expect fitting.has(truth)
    numbers = fitting.map(item => "{(items.find(item) else panic("not listed")) + 1}")
    named = "likely item {numbers.join(" or ")} of {items.size}: {fitting.join(" or ")}"
    expect answer(items.join(" "), words, arguments) == if fitting.size <= 6 { named } else { "" }
  }
}

test "with no list that helps, the true value is shown just when no other fits" (seed: u32) {
  set_time_limit(120s)
  var rng = random.new(seed)
  for _ in 0..4 {
    words = draw_words(edit rng, "12-")
    truth = draw_value(edit rng, "12-")
    arguments = expand(words, truth, edit rng, "12-")

    var values = Set<Text>()
    for argument in arguments {
      for end in 0..=argument.size {
        for start in 0..=end { values.add(argument[start..end]) }
      }
    }

    has_rival = values.any(value => value != truth and could_become(words, value, arguments))
    list = if rng.below(2) == 0 { `"${plots[@]}"` } else { "'gone'" }
    expect answer(list, words, arguments) == if has_rival { "" } else { "likely item: {truth}" }
  }
}
