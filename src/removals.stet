// Whether a loop may take its own files away, by giving its item to `mv` or `rm`.
import ./outline { Frame, Outline }
import ./signature { file_name, is_wrapper }
import ./spellings { Round, may_become }
import ./traces { has_token }
import ./words { Part, Word, without_prefix }

type Remover = mv | rm

// What an expansion holds may not be known, as with `$MV` or `$(command -v mv)`.
fn remover_named(word: Word) -> Remover? {
  if word.literal() is some(text) { return Remover.from_name(file_name(text)) }
  source = word.source().lower_ascii()
  Remover.all.first_where(remover => has_token(source, remover.name))
}

// Whether a command with this name may run one that's among its arguments.
fn is_launcher(outline: Outline, name: Word) -> Bool {
  text = name.literal() else return true
  is_wrapper(text)
    or file_name(text) is "busybox" | "doas" | "flock" | "git" | "svn" | "timeout"
    or outline.may_be_sourced(name)
}

// `"$f"{,.old}` is two words.
fn without_braces(word: Word) -> List<Word> {
  some(:plain(text)) = word.parts.last() else return [word]
  list = text.strip_prefix(`{`)?.strip_suffix("}") else return [word]
  start = word.parts[..word.parts.size - 1]
  list.split(',').map(ending => Word { parts: start + [:plain(ending)] })
}

const options_with_values = ascii_set("tS")

// The operands of `mv`, other than its destination.
fn moved_among(arguments: [Word]) -> List<Word> {
  var files = List<Word>(), has_target = false, is_value = false, is_past_options = false
  for word in arguments {
    text = word.source()
    if replace(edit is_value, false) { continue }
    if is_past_options or not text.starts_with("-") {
      files.push(word)
    } else if text.starts_with("--") {
      is_past_options = text == "--"
      has_target = has_target or text.starts_with("--t")
      is_value = (text.starts_with("--t") or text.starts_with("--su")) and not text.has('=')
    } else if text.find_in(options_with_values) is some(option) {
      has_target = has_target or text[option] == 't'
      is_value = option == text.size - 1
    }
  }

  if not has_target and files.size > 1 { _ = files.pop() }
  files
}

// The words that a command gives to `mv` or `rm` to take away.
fn removed_by(outline: Outline, command: [Word]) -> List<Word> {
  words = without_prefix(command)
  at = words.find_where(word => remover_named(word) is not none) else return []
  if at > 0 and not is_launcher(outline, words[0]) { return [] }
  arguments = words[at + 1..].flat_map(without_braces)
  if remover_named(words[at]) == :mv { moved_among(arguments) } else { arguments }
}

// The expansion that a word consists of. `./"$f"` and `"$f"/` are the same file as `"$f"`.
fn sole_expansion(word: Word) -> Part? {
  pieces = word.pieces()
  var rest = pieces[..]
  if rest.first() is some(:text("./")) { rest = rest[1..] }
  if rest.last() is some(:text("/")) { rest = rest[..rest.size - 1] }
  if rest is [:gap(part)] { part } else { none }
}

fn is_item(word: Word) -> Bool { sole_expansion(word) is some(:token(:gap(:value(_), _))) }

// Following variables takes time, so it's only done for a command that may turn out to remove.
fn may_be_removal(words: [Word]) -> Bool {
  words[0].literal() is none
    or words.any(word => word.is_parameter() or remover_named(word) is not none)
}

// Whether the script has a removal that a call's argument could reach.
fn removes_variable(outline: Outline) -> Bool {
  any step in 0..outline.steps.size {
    removed_by(outline, outline.words_of(step)).any(word => sole_expansion(word) is not none)
  }
}

pub fn may_remove_item(outline: Outline, frame: Frame, round: Round) -> Bool {
  var commands = List<Size>(), unfollowed_calls = List<Size>()
  for step in frame.first_step..frame.end_step {
    words = outline.words_of(step)
    if words.is_empty() { continue }
    if outline.steps[step].kind is :hidden {
      unfollowed_calls.push(step)
    } else if may_be_removal(words) {
      commands.push(step)
    }
  }

  may_become(outline, commands, round, words => removed_by(outline, words).any(is_item))
    or (may_become(outline, unfollowed_calls, round, words => words.any(is_item))
      and removes_variable(outline))
}
