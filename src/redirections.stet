// Compares the files that a process has open with a step's redirections.
//
// This only ever ranks steps. A file may have been renamed or reached through a link, and a program
// may move its descriptors, so a mismatch proves nothing.
import ./history { Point }
import ./pattern { Pattern }
import ./processes { Descriptor, Process }
import ./syntax { Redirect }
import ./words { Piece, Word, add_pieces, has_text }

// A file's word was expanded where the redirection is written, which may be outside a loop or a
// call.
pub type Stream = file(Word, Point) | pipe | unknown

// What the script has done to each descriptor. The others are as the script inherited them.
pub type Streams = Map<Int, Stream>

pub fn redirect(edit streams: Streams, redirects: [Redirect], at: Point) {
  for change in redirects {
    streams[change.descriptor] = match change.target {
      :file(word) => if is_another_descriptor(word.source()) { :unknown } else { :file(word, at) }
      :same_as(other) => streams.get(other) else :unknown
      :document(_) | :unknown => :unknown
    }
  }
}

pub fn is_another_descriptor(path: Str) -> Bool {
  ["/dev/std", "/dev/fd/", "/dev/tcp/", "/proc/", "<(", ">("].any(start => path.starts_with(start))
}

// The pieces of a path that come after its last slash.
pub fn last_name(pieces: [Piece]) -> List<Piece> {
  for at, piece in reverse pieces {
    if piece is :text(text) and text.cut_last('/').1 is some(name) {
      var rest = copy pieces[at + 1..]
      if not name.is_empty() { rest.insert(0, :text(name)) }
      return rest
    }
  }

  pieces
}

// A script's paths are mostly relative, and /proc's are whole.
fn is_end_of(pieces: [Piece], path: Str) -> Bool {
  var pattern = Pattern.new(), rest = copy pieces
  pattern.add_gap()
  if edit rest.first() is some(:text(text)) { text = "/" + text.trim_prefix("./").trim_prefix("/") }

  add_pieces(edit pattern, rest)
  pattern.matches(path)
}

// Above 0 if the file is the one that `word` names, and below 0 if it seems not to be.
pub fn file_score(word: Word, file: Descriptor) -> Int {
  path = file.path else return if file.kind is :pipe { -1 } else { 0 }
  pieces = word.pieces()
  if not has_text(pieces) { return 0 }
  if not is_end_of(last_name(pieces), path) { return -1 }

  // The script's own output may well go to /dev/null too, so that's no sign of a redirection.
  if file.kind is :other { return 0 }
  if is_end_of(pieces, path) { 2 } else { 1 }
}

const standard_descriptors = 3

// `shell` is the script's own, which keeps a copy of all that it inherited.
fn stream_score(streams: Streams, file: Descriptor, shell: Process) -> Int {
  match streams.get(file.number) {
    some(:file(word, _)) => file_score(word, file)
    some(:pipe) => if file.kind is :pipe { 0 } else { -1 }
    some(:unknown) => 0
    none => {
      is_inherited = shell.descriptors.any(kept => kept.identity == file.identity)
      if is_inherited or file.number >= standard_descriptors { 0 } else { -1 }
    }
  }
}

// A mismatch doesn't count if the files `may_differ`, as under hidden text, which can make
// redirections of its own, or for a shell whose child had them.
pub fn score(streams: Streams, process: Process, shell: Process, may_differ: Bool) -> Int {
  scores = process.descriptors.map(file => stream_score(streams, file, shell))
  scores.filter(points => points > 0 or not may_differ).sum()
}
