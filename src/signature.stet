// What a command's process looks like in /proc, with its variables as wildcards.
import ./pattern { Pattern }
import ./words { Piece, Word, add_pieces, has_text }

// How well a process fits a command, from worst to best.
pub type Fit =
  | hidden    // the command runs text that isn't in the script, so it could be anything
  | anything  // the command is nothing but variables
  | wildcard  // the arguments fit, but the program's name is a variable
  | indirect  // it fits once an interpreter or a folder is taken off the front
  | exact

pub type Signature {
  pub readonly words: List<Word>,
  pattern: Pattern,  // for the arguments, each followed by a zero byte
  merged: Pattern?,  // for the same with single slashes, if bash may merge some
  count: Size?,      // of the arguments, if that's known
  best_fit: Fit,
}

fn with_single_slashes(text: Str) -> Text {
  var single = ""
  for c in text.chars {
    if c != '/' or not single.ends_with("/") { single.push_char(c) }
  }

  single
}

// Drops each slash that follows another, or that would if the variables between them were empty.
fn without_spare_slashes(pieces: [Piece]) -> List<Piece> {
  var kept = List<Piece>(), is_after_slash = false
  for piece in pieces {
    if piece is :text(text) {
      single = with_single_slashes(text)
      kept.push(:text(if is_after_slash { single.trim_prefix("/") } else { single }))
      is_after_slash = text.ends_with("/")
    } else {
      kept.push(piece)
      if piece is :gap(none) { is_after_slash = false }
    }
  }

  kept
}

// bash merges the slashes that come after a glob, which may also be in an unquoted variable.
fn may_merge_slashes(word: Word) -> Bool {
  if word.is_one_argument() { return false }
  pieces = word.pieces()
  after_glob = pieces[pieces.find(:gap(none)) else pieces.size..]
  word.source().contains("//")
    or (word.is_glob() and without_spare_slashes(after_glob) != after_glob)
}

fn pattern_of(words: [Word], globs_can_vanish: Bool, is_merged: Bool) -> Pattern {
  var pattern = Pattern.new()
  for word in words {
    pieces = if is_merged { without_spare_slashes(word.pieces()) } else { word.pieces() }
    is_present =
      word.is_one_argument() or (has_text(pieces) and not (globs_can_vanish and word.is_glob()))
    if is_present {
      add_pieces(edit pattern, pieces)
      pattern.add_text("\0")
    } else {
      pattern.add_gap()
    }
  }

  pattern
}

fn Signature.new(words: [Word], globs_can_vanish: Bool) -> Signature {
  pattern = pattern_of(words, globs_can_vanish, is_merged: false)
  merged = if words.any(may_merge_slashes) {
    pattern_of(words, globs_can_vanish, is_merged: true)
  } else {
    none
  }

  count = if words.all(word => word.is_one_argument()) { words.size } else { none }
  best_fit: Fit = match words.find_where(word => has_text(word.pieces())) {
    some(0) => :exact
    some(_) => :wildcard
    none => :anything
  }

  Signature { words, pattern, merged, count, best_fit }
}

pub fn file_name(path: Str) -> Str { path.cut_last('/').1 else path }

// These may turn into the program that their arguments name, or aren't programs at all.
pub fn is_wrapper(name: Str) -> Bool {
  file_name(name) is "chrt" | "command" | "env" | "exec" | "ionice" | "nice" | "nohup" | "setsid"
    | "stdbuf" | "sudo" | "taskset" | "time"
}

// One for the command as it's written, and one for each program that a wrapper may turn into.
// `globs_can_vanish` is for scripts that use bash's nullglob.
pub fn signatures_of(words: [Word], globs_can_vanish: Bool) -> List<Signature> {
  require not words.is_empty()

  var signatures: List<Signature> = [Signature.new(words, globs_can_vanish)]
  if not is_wrapper(words[0].source()) { return signatures }
  for i in 1..words.size {
    text = words[i].source()
    if text.starts_with("-") or text.has('=') or text.bytes.all(c => c.is_digit()) { continue }
    signatures.push(Signature.new(words[i..], globs_can_vanish))

    previous = words[i - 1].source()
    is_mask = file_name(previous) == "taskset"
    may_be_option_value = is_mask or previous.starts_with("-") or words[i].literal() is none
    if not may_be_option_value and not is_wrapper(text) { break }
  }

  signatures
}

// One guess at the arguments that the shell gave to a process.
pub type Reading { pub readonly arguments: List<Text>, pub readonly text: Text, is_exact: Bool }

fn Reading.new(take arguments: List<Text>, is_exact: Bool) -> Reading {
  text = arguments.join("\0") + "\0"
  Reading { arguments, text, is_exact }
}

// As in `#!/usr/bin/env -S python3 -u`, which leaves `python3 -u` before the script's path.
const max_interpreter_words = 3

// The kernel puts a script's interpreter in front of it, and names the script by its path.
pub fn readings_of(arguments: [Text]) -> List<Reading> {
  var readings: List<Reading> = [Reading.new(arguments, is_exact: true)]
  for first, path in arguments.first_items(max_interpreter_words + 1) {
    if not path.has('/') { continue }
    var rest = copy arguments[first..]
    if first > 0 { readings.push(Reading.new(rest, is_exact: false)) }
    rest[0] = file_name(path)
    readings.push(Reading.new(rest, is_exact: false))
  }

  readings
}

fn Signature.accepts(self, reading: Reading) -> Bool {
  if @count is some(count) and count != reading.arguments.size { return false }
  @pattern.matches(reading.text)
    or (@merged is some(merged) and merged.matches(with_single_slashes(reading.text)))
}

pub fn Signature.fit(self, readings: [Reading]) -> Fit? {
  reading = try readings.first_where(reading => @accepts(reading))
  if @best_fit is :exact and not reading.is_exact { :indirect } else { @best_fit }
}
