// The script, and the files that it has been found to source.
//
// Their lines are numbered in one series, with each file's after those of the one before it. So a
// line's number says which file it's in, and the script's lines keep their own numbers.
import ./function_names { FunctionNames }
import ./job_disk { Reason, Version }
import ./launch { Launch }
import ./parser
import ./syntax { Statement, Substitution }
import ./words { Word }

pub data File {
  name: Text,  // as it's shown
  text: Text,
  first_line: Int,
  line_count: Size,
  statements: List<Statement>,
  unread_from: Int?,
}

pub fn File.holds(self, line: Int) -> Bool { @first_line <= line < @first_line + @line_count }

pub fn lines_of(text: Str) -> List<Str> { text.trim_suffix("\n").split('\n').list() }

// The script is the first of the files.
pub const script_index: Size = 0

pub type Outcome = file(index: Size) | unread(Reason)

pub type Sources {
  pub readonly launch: Launch?,
  pub readonly files: List<Frozen<File>> = [],
  pub readonly line_count: Size = 0,
  pub readonly documents: List<List<Substitution>> = [],
  pub readonly names: FunctionNames = FunctionNames.new(),
  pub doubted: Set<(Int, Word)> = Set(),  // paths that turned out not to be sure, and their lines
  by_path: Map<Text, Outcome> = Map(),
  by_version: Map<Version, Size> = Map(),
}
  // No line is in two files, so a mark or a name can't stray into another.
  claim every at, file in @files {
    1 <= file.first_line
      and file.first_line + file.line_count <= @line_count + 1
      and every earlier in @files[..at] {
        earlier.first_line + earlier.line_count <= file.first_line
      }
  }

pub fn Sources.new(script: Str, take launch: Launch?) -> Sources {
  var sources = Sources { launch }
  _ = sources.add("", script)
  sources
}

// Parses the text of a trap or an `eval`.
pub fn Sources.parse(edit self, text: Str, line: Int) -> List<Statement> {
  script = parser.parse(text, line, replace(edit @documents, []))
  @documents = take script.documents
  script.statements
}

fn Sources.add(edit self, name: Str, take text: Text) -> Size {
  (first_line, first_document) = (@line_count + 1, @documents.size)
  script = parser.parse(text, first_line, replace(edit @documents, []))
  @names.add(script.statements, script.documents[first_document..])
  @documents = take script.documents
  line_count = text.trim_suffix("\n").count("\n") + 1
  @line_count += line_count
  @files.push(Frozen.of(File {
    name,
    text,
    first_line,
    line_count,
    statements: take script.statements,
    unread_from: script.unread_from,
  }))

  @files.size - 1
}

pub fn Sources.mention(self, text: Str) -> Bool { @files.any(file => file.text.contains(text)) }

// One file can have several paths, and one of them may be the script's own.
fn Sources.load(edit self, path: Str) -> Size {
  launch = copy @launch else fail Reason.unknown_path
  entry = launch.disk.find(path)
  version = Version.of(entry.stat)
  if @by_version.get(version) is some(index) { return index }

  text = launch.disk.text_of(entry)
  if launch.is_script_edited { fail Reason.unknown_path }
  name = entry.path.trim_prefix(launch.script_folder() else "")
  is_script = entry.path == launch.script and text == @files[script_index].text
  index = if is_script { script_index } else { @add(name, text) }
  @by_version[version] = index
  index
}

// `path` is a whole one. It's only looked up the first time.
pub fn Sources.open(edit self, path: Str) -> Outcome {
  if @by_path.get(path) is some(known) { return known }
  outcome = Outcome.file(@load(path)) catch reason { :unread(reason) }
  @by_path[path] = outcome
  outcome
}

pub fn Sources.identities(self) -> List<(Int, Int)> {
  @by_version.map((version, _) => version.identity)
}

// Whether there was a file at the path, which has changed or gone.
pub fn Sources.has_lost(self, path: Str) -> Bool {
  @by_path.get(path) is some(:unread(:changed | :missing))
}

// The paths whose files are no longer the ones that were read.
pub fn Sources.changes(self) -> List<(Text, Reason)> {
  launch = @launch else return []
  @by_path.filter_map((path, outcome) => {
    :file(index) = outcome else return none
    entry = launch.disk.find(path) catch reason {
      return (path, if reason is :absent { Reason.missing } else { reason })
    }

    if @by_version.get(Version.of(entry.stat)) == index { none } else { (path, Reason.changed) }
  })
}

// Those files stay unread, even if they're put back.
pub fn Sources.update(edit self, changes: [(Text, Reason)], take folder: Text?) {
  for (path, reason) in changes { @by_path[path] = :unread(reason) }
  if edit @launch is some(launch) { launch.folder = folder }
}
