// Draws a command, and then moves its text into variables. The answer mustn't change.
import random
import system { FakeDisk }
import ./fake_looks { look_of, program, tracker_of }
import ./loops { LoopItem }
import ./processes { Descriptor, Process }

with Fs, Disk, FileInfo, FileControl = FakeDisk.new()

const item = `${plot}`
const trimmed = `${plot%.dwg}`
const other = `${other}`
const bit_choices: List<Text> = ["1", "2", "-", "/", " ", "*", item, item, trimmed, other]
const values: List<Text> = ["1", "2", "12", "21", "1-2", "1/2", "1 2", "2-"]

type Word { bits: List<Text>, is_quoted: Bool }

fn pick(edit rng: random.Rng, choices: [Text]) -> Text { choices[rng.below(choices.size)] }

fn draw_word(edit rng: random.Rng) -> Word {
  var bits = List<Text>()
  for _ in 0..=rng.below(5) { bits.push(pick(edit rng, bit_choices)) }
  Word { bits, is_quoted: rng.below(3) > 0 }
}

fn Word.source(self) -> Text {
  if @is_quoted { "\"{@bits.join("")}\"" } else { @bits.join("") }
}

fn Word.expand(self, truth: Str, edit rng: random.Rng) -> List<Text> {
  var text = ""
  for bit in @bits {
    is_open = bit == other or (bit == "*" and not @is_quoted)
    text += if is_open { pick(edit rng, values) } else if bit.size > 1 { truth } else { bit }
  }

  if @is_quoted { [text] } else { text.words().map(word => "{word}") }
}

// Each sets NAME to TEXT, or to a DECOY that can't fit.
const settings: List<Text> = [
  `NAME=TEXT`,
  `NAME=$other; export NAME=TEXT`,
  `NAME=TEXT; (NAME=$other); NAME=$other | :`,
  `NAME=TEXT; NAME_f() { local NAME; NAME=$other; }; NAME_f`,
  `NAME_f() { local text="$2"; NAME=$text; }; NAME_f "$other" TEXT`,
  `NAME_f() { shift 2; NAME="$*"; }; NAME_f -a -b TEXT`,
  `NAME_f() { NAME=$given; }; given=TEXT NAME_f`,
  `NAME_f() { NAME=TEXT; [ "$a" ] && return; NAME=DECOY; }; NAME_f`,
  `NAME=$other; if [ "$a" ]; then NAME=TEXT; else NAME=DECOY; fi`,
  `NAME=$other; case $a in a) NAME=DECOY;; *) NAME=TEXT;; esac`,
  `NAME=$other; [ "$a" ] && NAME=TEXT || NAME=DECOY`,
  `NAME=TEXT; [ "$a" ] || { NAME=$other; continue; }`,
]

// Puts each use of the item in a variable, with some of the text around it.
fn Word.hide(edit self, decoy: Str, edit setup: List<Text>, edit rng: random.Rng) {
  var at = 0
  while at < @bits.size {
    if @bits[at].size == 1 or @bits[at] == other {
      at += 1
      continue
    }

    (start, end) = (rng.below(at + 1), at + 1 + rng.below(@bits.size - at))
    name = "v{setup.size}"
    text = Word { bits: @bits[start..end], is_quoted: true }.source()
    setting = pick(edit rng, settings).replace("NAME", name).replace("DECOY", decoy)
    setup.push(setting.replace("TEXT", text))
    @bits.remove_range(start, end)
    @bits.insert(start, "$\{{name}}")
    at = start + 1
  }
}

// Each runs `render` with the words that follow.
const runners: List<Text> = [
  "render",
  `run() { render "$@"; }; run`,
  `run() { shift; "$@"; }; run -v nice render`,
]

fn body_of(runner: Str, words: [Word], log: Word?) -> Text {
  redirection = if log is some(file) { "> {file.source()}.log" } else { "" }
  "{runner} {words.map(word => word.source()).join(" ")} {redirection}"
}

fn answer(list: Str, body: Str, process: Process) -> List<LoopItem> {
  var tracker = tracker_of("for plot in {list}; do {body}; done")
  activities = tracker.observe(look_of([process]))
  loops.items_of(tracker, activities[0])
}

test "the answer is the same as with the variables' text in the command" (seed: u32) {
  set_time_limit(120s)
  var rng = random.new(seed), words = List<Word>(), log: Word? = none, setup = List<Text>()
  truth = pick(edit rng, values)
  var process = program([2], "render"), arguments: List<Text> = ["render"]
  for _ in 0..=rng.below(2) { words.push(draw_word(edit rng)) }
  for word in words { arguments += word.expand(truth, edit rng) }
  process.role = :program(arguments)
  if rng.below(3) == 0 {
    file = Word { ..draw_word(edit rng), is_quoted: true }
    path = "/job/{file.expand(truth, edit rng)[0]}.log"
    process.descriptors.push(Descriptor { number: 1, kind: :regular, identity: (1, 2), path })
    log = file
  }

  list = pick(edit rng, [values.map(value => "'{value}'").join(" "), `"${plots[@]}"`])
  expected = answer(list, body_of("render", words, log), process)
  for _ in 0..=rng.below(2) {
    for edit word in words { word.hide("cover", edit setup, edit rng) }

    // A folder before the item may be a link, so any name would fit there.
    if edit log is some(file) { file.hide(item + "cover", edit setup, edit rng) }
  }

  body = (setup + [body_of(pick(edit rng, runners), words, log)]).join("; ")
  expect answer(list, body, process) == expected
}
