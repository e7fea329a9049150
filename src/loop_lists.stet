// Works out the list of a `for` loop, where that can be done without running anything.
import glob
import ./job_files
import ./outline { Settings }
import ./parser
import ./read_fields { blanks }
import ./syntax { Redirect }
import ./words { Word }

// A longer list isn't worked out, so its item is shown without a place in it.
const max_items = 1_000_000

pub data Surroundings {
  pid: Int,                 // of the shell that runs the loop
  arguments: List<Text>?,   // what `"$@"` is, if that's known
  has_moved: Bool = false,  // the shell may be in another folder than when the loop began
  settings: Settings = Settings {},
  sample: Text? = none,  // what seems to be one of the items
}

fn Surroundings.can_find(self, path: Str) -> Bool { path.starts_with("/") or not @has_moved }

pub fn list_of(words: [Word], around: Surroundings) -> List<Text>? {
  var items = List<Text>()
  for word in words {
    items += try (expand(word, around)
      else if words.size == 1 { beside_sample(word, around) } else { none })
    if items.size > max_items { return none }
  }

  items
}

fn expand(word: Word, around: Surroundings) -> List<Text>? {
  if word.literal() is some(text) { return [text] }
  if word.parts[..] is [:quoted(""), :expansion("$@" | `${@}`, _)] { return around.arguments }
  if word.parts[..] is [:expansion(source, true)] {
    is_arguments = source is "$@" | "$*" | `${@}`
    text = if is_arguments { around.arguments?.join("\n") } else { output_of(source, around) }
    return items_in(try text, around.settings)
  }

  var items = List<Text>()
  for pattern in try without_braces(try glob_of(word)) {
    items += try files_matching(pattern, around)
    if items.size > max_items { return none }
  }

  items
}

// Scripts put all sorts of things in IFS, but hardly ever these.
const plain_punctuation = ascii_set("\n._-/")

// How the shell splits an unquoted expansion, if that's sure and leaves no glob.
fn items_in(text: Str, settings: Settings) -> List<Text>? {
  is_plain =
    text.bytes.all(c => c >= 128 or c.is_letter() or c.is_digit() or plain_punctuation.has(c))
  if text.find_in(wildcards) is not none or (settings.sets_separators and not is_plain) {
    return none
  }

  text.split_in(blanks).filter_map(item => if item.is_empty() { none } else { "{item}" })
}

// None if the word has an expansion in it.
fn glob_of(word: Word) -> Text? {
  var pattern = ""
  for part in word.parts {
    match part {
      :plain(text) => pattern += text
      :quoted(text) => pattern += glob.escape(text)
      :expansion(_, _) | :token(_) => return none
    }
  }

  if pattern.starts_with("~") { none } else { pattern }
}

// For `"$folder"/*.dwg`, the folder is the one that the current item is in.
fn beside_sample(word: Word, around: Surroundings) -> List<Text>? {
  some(:plain(ending)) = word.parts.last() else return none
  (folders, some(name)) = ending.cut_last('/') else return none
  if Word { parts: word.parts[..word.parts.size - 1] + [:plain(folders)] }.is_glob() { return none }
  (folder, some(_)) = (try around.sample).cut_last('/') else return none
  if word.parts.size == 1 or name.has('{') or name.find_in(wildcards) is none { return none }
  files_matching("{glob.escape(folder)}/{name}", around)
}

fn steps_between(first: Int, step: Int, last: Int) -> List<Int>? {
  if step == 0 { return none }
  count = (i128(last) - i128(first)) / i128(step) + 1
  if count < 1 or count > max_items { return none }
  List.filled_by(Int(count), i => Int(i128(first) + i128(i) * i128(step)))
}

fn numbers(first: Int, step: Int, last: Int, width: Size) -> List<Text>? {
  (try steps_between(first, step, last)).map(number => number.zero_pad(width))
}

// bash pads a range in braces to the width of a bound that starts with a zero.
fn range_of(text: Str) -> List<Text>? {
  bounds = text.split_text("..").list()
  if bounds.size is not 2 | 3 { return none }
  step = Int.of(try (bounds.get(2) else "1").parse_digits(10)) else return none
  if bounds[0].bytes is [from] and bounds[1].bytes is [to] and from.is_letter() and to.is_letter() {
    codes = try steps_between(Int(from), if from <= to { step } else { -step }, Int(to))
    letters = codes.map(code => u8(code))
    return if letters.all(c => c.is_letter()) { letters.map(c => "{Char(c)}") } else { none }
  }

  (first, last) = (try bounds[0].to_int(), try bounds[1].to_int())
  is_padded = bounds[..2].any(bound => bound.trim_prefix("-").bytes is ['0', _, ..])
  width = if is_padded { max(bounds[0].size, bounds[1].size) } else { 0 }
  numbers(first, if first <= last { step } else { -step }, last, width)
}

// The library expands lists such as `{a,b}`, so each range is first written out as one.
fn without_braces(pattern: Str) -> List<Text>? {
  var listed = "", rest = pattern, count = 1
  while rest.cut('}') is (before, some(after)) {
    rest = after
    (start, inside) = before.cut_last('{')
    if not start.ends_with(`\`) and inside is some(text) and range_of(text) is some(items) {
      count += items.size - 1
      if count > max_items { return none }
      listed += if items.size == 1 { start + items[0] } else { "{start}\{{items.join(",")}}" }
    } else {
      listed += before + "}"
    }
  }

  glob.expand_braces(listed + rest, max_items)
}

// The words of a simple command, if they're all fixed. `< FILE` by itself stands for `cat FILE`.
fn fixed_words(command: Str) -> List<Text>? {
  script = parser.parse(command)
  [statement] = script.statements[..] else return none
  [only] = statement.commands[..] else return none
  :simple(simple) = only.form else return none
  if simple.words.is_empty()
      and only.redirects[..] is [Redirect { descriptor: 0, target: :file(file) }] {
    return ["cat", try file.literal()]
  }

  words = simple.words.filter_map(word => word.literal())
  if only.redirects.is_empty() and words.size == simple.words.size { words } else { none }
}

// `seq` and `cat` are imitated here, and never run.
fn output_of(source: Str, around: Surroundings) -> Text? {
  command = try (source.strip_prefix("$(")?.strip_suffix(")")
    else source.strip_prefix("`")?.strip_suffix("`"))
  words = try fixed_words(command)
  match words[..] {
    ["cat", path] if around.can_find(path) => job_files.file_text(around.pid, path)
    ["seq", "-w", ..] => sequence(words[2..], is_padded: true)?.join("\n")
    ["seq", ..] => sequence(words[1..], is_padded: false)?.join("\n")
    else => none
  }
}

fn sequence(operands: [Text], is_padded: Bool) -> List<Text>? {
  values = operands.filter_map(operand => operand.to_int())
  if values.size < operands.size { return none }
  width = if is_padded { operands.map(operand => operand.size).max() else 0 } else { 0 }
  match values[..] {
    [last] => numbers(1, 1, last, width)
    [first, last] => numbers(first, 1, last, width)
    [first, step, last] => numbers(first, step, last, width)
    else => none
  }
}

pub const wildcards = ascii_set("*?[")

pub fn has_glob(words: [Word]) -> Bool {
  words.any(
    word => word.parts.any(part => part is :plain(text) and text.find_in(wildcards) is not none)
  )
}

fn unescaped(pattern: Str) -> Text {
  pattern.split_text(`\\`).map(piece => piece.replace(`\`, "")).join(`\`)
}

// The files that match now, in the order of their bytes. The shell may have seen others.
fn files_matching(pattern: Str, around: Surroundings) -> List<Text>? {
  if pattern.find_in(wildcards) is none { return [unescaped(pattern)] }
  if around.settings.changes_globs or not around.can_find(pattern) { return none }
  options = glob.Options { literal_leading_dot: true }
  var paths: List<Text> = [""]
  for at, name in pattern.split('/') {
    slash = if at == 0 { "" } else { "/" }
    if name.find_in(wildcards) is none {
      for edit path in paths { path += slash + unescaped(name) }
      continue
    }

    paths = paths.flat_map(folder => {
      job_files.names_in(around.pid, folder + slash)
        .filter(entry => glob.fnmatch(name, entry, options) catch _ { false })
        .map(entry => folder + slash + entry)
    })
  }

  paths.filter(path => job_files.has_path(around.pid, path)).sorted()
}
