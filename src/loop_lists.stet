// Works out the list of a `for` loop, where that can be done without running anything.
import glob
import ./outline { Settings }
import ./procfs
import ./read_fields { blanks }
import ./words { Word }

// A longer list isn't worked out, so its item is shown without a place in it.
const max_items = 1_000_000

pub data Surroundings {
  pid: Int,                 // of the shell that runs the loop
  arguments: List<Text>?,   // what `"$@"` is, if that's known
  has_moved: Bool = false,  // the shell may be in another folder than when the loop began
  settings: Settings = Settings {},
  sample: Text? = none,  // what seems to be one of the items
}

fn Surroundings.can_find(self, path: Str) -> Bool { path.starts_with("/") or not @has_moved }

pub fn list_of(words: [Word], around: Surroundings) -> List<Text>? {
  var items = List<Text>()
  for word in words {
    items += try (expand(word, around)
      else if words.size == 1 { beside_sample(word, around) } else { none })
    if items.size > max_items { return none }
  }

  items
}

fn expand(word: Word, around: Surroundings) -> List<Text>? {
  if word.literal() is some(text) { return [text] }
  if word.parts[..] is [:quoted(""), :expansion("$@" | `${@}`, _)] { return around.arguments }
  if word.parts[..] is [:expansion(source, true)] {
    is_arguments = source is "$@" | "$*" | `${@}`
    text = if is_arguments { around.arguments?.join("\n") } else { output_of(source, around) }
    return items_in(try text, around.settings)
  }

  var items = List<Text>()
  for pattern in try without_braces(try glob_of(word)) {
    items += try files_matching(pattern, around)
    if items.size > max_items { return none }
  }

  items
}

// Scripts put all sorts of things in IFS, but hardly ever these.
const plain_punctuation = ascii_set("\n._-/")

// How the shell splits an unquoted expansion, if that's sure and leaves no glob.
fn items_in(text: Str, settings: Settings) -> List<Text>? {
  is_plain =
    text.bytes.all(c => c >= 128 or c.is_letter() or c.is_digit() or plain_punctuation.has(c))
  if text.find_in(wildcards) is not none or (settings.sets_separators and not is_plain) {
    return none
  }

  text.split_in(blanks).filter_map(item => if item.is_empty() { none } else { "{item}" })
}

// None if the word has an expansion in it.
fn glob_of(word: Word) -> Text? {
  var pattern = ""
  for part in word.parts {
    match part {
      :plain(text) => pattern += text
      :quoted(text) => pattern += glob.escape(text)
      :expansion(_, _) | :token(_) => return none
    }
  }

  if pattern.starts_with("~") { none } else { pattern }
}

// For `"$folder"/*.dwg`, the folder is the one that the current item is in.
fn beside_sample(word: Word, around: Surroundings) -> List<Text>? {
  some(:plain(ending)) = word.parts.last() else return none
  (folders, some(name)) = ending.cut_last('/') else return none
  if Word { parts: word.parts[..word.parts.size - 1] + [:plain(folders)] }.is_glob() { return none }
  (folder, some(_)) = (try around.sample).cut_last('/') else return none
  if word.parts.size == 1 or name.has('{') or name.find_in(wildcards) is none { return none }
  files_matching("{glob.escape(folder)}/{name}", around)
}

fn numbers(first: Int, step: Int, last: Int, width: Size) -> List<Text>? {
  if step == 0 { return none }
  count = (i128(last) - i128(first)) / i128(step) + 1
  if count < 1 or count > max_items { return none }
  List.filled_by(Int(count), i => Int(i128(first) + i128(i) * i128(step)).zero_pad(width))
}

// bash pads a range in braces to the width of a bound that starts with a zero.
fn range_of(text: Str) -> List<Text>? {
  bounds = text.split_text("..").list()
  if bounds.size is not 2 | 3 { return none }
  (first, last) = (try bounds[0].to_int(), try bounds[1].to_int())
  step = Int.of(try (bounds.get(2) else "1").parse_digits(10)) else return none
  is_padded = bounds[..2].any(bound => bound.size > 1 and bound.starts_with("0"))
  width = if is_padded { max(bounds[0].size, bounds[1].size) } else { 0 }
  numbers(first, if first <= last { step } else { -step }, last, width)
}

const max_alternatives = 1000

// Handles lists such as `{a,b}`, or one range such as `{1..40}`.
fn without_braces(pattern: Str) -> List<Text>? {
  if glob.expand_braces(pattern, max_alternatives) is some(patterns) { return patterns }
  (before, some(rest)) = pattern.cut('{') else return none
  (range, some(after)) = rest.cut('}') else return none
  if after.has('{') { return none }
  (try range_of(range)).map(number => "{before}{number}{after}")
}

// `seq` and `cat` are imitated here, and never run.
fn output_of(source: Str, around: Surroundings) -> Text? {
  command = try (source.strip_prefix("$(")?.strip_suffix(")")
    else source.strip_prefix("`")?.strip_suffix("`"))
  words = command.replace("<", "cat ").words().list()
  match words[..] {
    ["cat", path] if around.can_find(path) => procfs.file_text(around.pid, path)
    ["seq", "-w", ..] => sequence(words[2..], is_padded: true)?.join("\n")
    ["seq", ..] => sequence(words[1..], is_padded: false)?.join("\n")
    else => none
  }
}

fn sequence(operands: [Str], is_padded: Bool) -> List<Text>? {
  values = operands.filter_map(operand => operand.to_int())
  if values.size < operands.size { return none }
  width = if is_padded { operands.map(operand => operand.size).max() else 0 } else { 0 }
  match values[..] {
    [last] => numbers(1, 1, last, width)
    [first, last] => numbers(first, 1, last, width)
    [first, step, last] => numbers(first, step, last, width)
    else => none
  }
}

pub const wildcards = ascii_set("*?[")

fn unescaped(pattern: Str) -> Text {
  pattern.split_text(`\\`).map(piece => piece.replace(`\`, "")).join(`\`)
}

// The files that match now, in the order of their bytes. The shell may have seen others.
fn files_matching(pattern: Str, around: Surroundings) -> List<Text>? {
  if pattern.find_in(wildcards) is none { return [unescaped(pattern)] }
  if around.settings.changes_globs or not around.can_find(pattern) { return none }
  options = glob.Options { literal_leading_dot: true }
  var paths: List<Text> = [""]
  for at, name in pattern.split('/') {
    slash = if at == 0 { "" } else { "/" }
    if name.find_in(wildcards) is none {
      for edit path in paths { path += slash + unescaped(name) }
      continue
    }

    paths = paths.flat_map(folder => {
      procfs.names_in(around.pid, folder + slash)
        .filter(entry => glob.fnmatch(name, entry, options) catch _ { false })
        .map(entry => folder + slash + entry)
    })
  }

  paths.filter(path => procfs.has_path(around.pid, path)).sorted()
}
