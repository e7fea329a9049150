// Works out the path that a `.` is given, from the script's text and how the job was started.
// Nothing is run, and whatever is in any doubt fails with `unknown_path`.
part source_folders

import ./assignments { physical_option, working_folder }
import ./history { Origins, Point }
import ./job_disk { Entry, JobDisk, Reason }
import ./launch { Launch }
import ./outline { Outline }
import ./parser { assigned_name }
import ./syntax { Command, Simple }
import ./words { Word, is_name, without_prefix }

// Where a word is expanded. The line says which file `BASH_SOURCE` names.
pub data Spot { at: Point, line: Int }

pub data Request { word: Word, spot: Spot }

// `written` is what the file's own `BASH_SOURCE` will be.
pub data Found { written: Text, path: Text }

// No variable that a job starts with is longer, so only one that multiplies is.
const max_value_bytes = 1 << 17

// A finder remembers its answers, so it only sees the loops that were finished when it was asked.
pub type Finder {
  start: Text?,  // the folder that the job started in
  set_counts: Map<Text, Int> = Map(),
  origins: Map<Text, Map<Point, Origins>> = Map(),
  values: Map<(Point, Bool), Text> = Map(),
  failures: Map<Text, Reason> = Map(),  // of the paths that were tried on the PATH
  can_trap_move: Bool = false,
  pub readonly relies_on_folder: Bool = false,  // that the shell is in now
  skips_assignments: Bool = false,              // those that may not have run
}

// For an outline that's still being laid out, so that its answers are only guesses.
pub fn Finder.new(outline: Outline) -> Finder {
  Finder { start: outline.sources.launch?.start_folder }
}

pub fn Finder.checking(outline: Outline) -> Finder {
  can_trap_move = outline.steps.any(
    step => step.place.can_resume and step.kind is :builtin("cd" | "pushd" | "popd")
  )
  Finder { ..Finder.new(outline), set_counts: outline.history.set_counts(), can_trap_move }
}

fn launch_of(outline: Outline) -> read Launch {
  outline.sources.launch else fail Reason.unknown_path
}

fn Finder.origins_of(edit self, outline: Outline, name: Str, at: Point) -> Origins {
  edit known = @origins.get_or_insert(name, Map())
  found = outline.history.origins(name, at, known)
  known[at] = found
  found
}

fn Finder.assigned(edit self, outline: Outline, point: Point) -> Text {
  max_depth 200  // a value that's made from itself ends here too

  if @values.get((point, @skips_assignments)) is some(known) { return known }
  (assignment, at) = outline.history.assignment_at(point) else fail Reason.unknown_path
  spot = Spot { at, line: outline.history.line_at(point) }
  value = if assignment.name == working_folder {
    @destination(outline, assignment.value.split(), spot)
  } else {
    @expanded(outline, assignment.value, spot, is_argument: false)
  }

  @values[(point, @skips_assignments)] = value
  value
}

// The shell sets these, whatever the job was started with.
fn is_shells_own(name: Str) -> Bool {
  name.starts_with("BASH")
    or name is "_" | "FUNCNAME" | "LINENO" | "OLDPWD" | "OPTARG" | "OPTIND" | "PPID" | "RANDOM"
      | "REPLY" | "SECONDS" | "SHLVL"
}

fn is_from_own_path(outline: Outline, point: Point) -> Bool {
  (assignment, _) = outline.history.assignment_at(point) else return false
  ["$0", `${0`, "BASH_SOURCE"].any(name => assignment.value.source().contains(name))
}

// Whether text that wasn't seen may have set the variable. Scripts don't set the first few that
// way.
fn is_in_doubt(outline: Outline, name: Str, origins: Origins) -> Bool {
  if name == working_folder or name is "HOME" | "IFS" | "CDPATH" { return false }
  match origins.doubt {
    :nothing | :folder => false
    :settings =>
      origins.points.is_empty() or not origins.points.all(point => is_from_own_path(outline, point))
    :anything => true
  }
}

fn Finder.inherited(self, outline: Outline, name: Str) -> Text? {
  launch = launch_of(outline)
  if launch.is_environment_late and (@set_counts.has(name) or outline.sources.mention("{name}=")) {
    fail Reason.unknown_path
  }

  (launch.environment else fail Reason.unknown_path).get(name)
}

// The value that every path to the point gives a variable, or none if it's never been set.
fn Finder.value_at(edit self, outline: Outline, name: Str, at: Point) -> Text? {
  origins = @origins_of(outline, name, at)
  if is_in_doubt(outline, name, origins) { fail Reason.unknown_path }
  var values = Set<Text>()
  for point in origins.points { values.add(@assigned(outline, point)) }
  if origins.is_inherited and name == working_folder {
    values.add(@start else fail Reason.unknown_path)
  } else if origins.is_inherited and name == "IFS" {
    values.add(" \t\n")
  } else if origins.is_inherited {
    if @inherited(outline, name) is some(value) {
      values.add(value)
    } else if values.is_empty() {
      return none
    } else if @skips_assignments {
      return ""
    }
  }

  if values.size != 1 { fail Reason.unknown_path }
  values.key_at(0)
}

// What the script or its file was called, by whatever started or sourced it.
fn own_path(outline: Outline, spot: Spot) -> Text {
  launch = launch_of(outline)
  if launch.dialect is not :bash or spot.line == 0 { fail Reason.unknown_path }
  if outline.sourced_as(spot.line, spot.at) is some(path) { return path }

  // bash may have found a bare name on the PATH.
  name = launch.name else fail Reason.unknown_path
  is_whole = name.has('/') or (launch.start_folder is some(start) and launch.leads_to_script(start))
  if launch.script is none or not is_whole { fail Reason.unknown_path }
  name
}

fn Finder.variable(edit self, outline: Outline, name: Str, spot: Spot) -> Text {
  if name is "BASH_SOURCE" | "BASH_SOURCE[0]" { return own_path(outline, spot) }
  if name == "0" and not @set_counts.has("BASH_ARGV0") {
    return launch_of(outline).name else fail Reason.unknown_path
  }

  if name == "PWD" and not @set_counts.has(name) { return @folder_at(outline, spot.at) }
  is_set = not @origins_of(outline, name, spot.at).points.is_empty()
  is_set_elsewhere = (@set_counts.get(name) else 0) > if is_set { 1 } else { 0 }
  if (is_set_elsewhere and name != "PATH") or is_shells_own(name) { fail Reason.unknown_path }
  value = @value_at(outline, name, spot.at) else fail Reason.unknown_path

  // `${name:=text}` can be anywhere, but only sets what's empty.
  if value.is_empty() and outline.sources.mention("\{{name}:=") { fail Reason.unknown_path }
  value
}

fn folder_part(path: Str) -> Str {
  (before, name) = path.trim_end_chars("/").cut_last('/')
  folder = if name is none { "" } else { before.trim_end_chars("/") }
  if not folder.is_empty() { folder } else if path.starts_with("/") { "/" } else { "." }
}

// The command, if it has that name and the script hasn't made it a function.
fn named(outline: Outline, command: Command, name: Str) -> read Simple {
  :simple(simple) = command.form else fail Reason.unknown_path
  if simple.words.first()?.literal() != name or outline.sources.names.defines(name) {
    fail Reason.unknown_path
  }

  simple
}

// The operands of a command whose output is wanted.
fn operands_of(outline: Outline, command: Command, name: Str) -> [Word] {
  if command.redirects.any(redirect => redirect.descriptor != 2) { fail Reason.unknown_path }
  named(outline, command, name).words[1..]
}

fn Finder.operand(edit self, outline: Outline, words: [Word], spot: Spot) -> Text {
  has_marker = words.first()?.literal() == "--"
  [word] = words[if has_marker { 1 } else { 0 }..] else fail Reason.unknown_path
  text = @expanded(outline, word, spot, is_argument: true)
  if text == "-" or (text.starts_with("-") and not has_marker) { fail Reason.unknown_path }
  text
}

// The one command in `$(…)` or between backquotes.
fn command_in(source: Str) -> Command? {
  script = parser.parse(source)
  [statement] = script.statements[..] else return none
  [substitution] = statement.commands[0].substitutions[..] else return none
  if substitution.commands[..] is [command] { command } else { none }
}

fn Finder.output(edit self, outline: Outline, source: Str, spot: Spot) -> Text {
  command = command_in(source) else fail Reason.unknown_path
  :chain(links) = command.form
    else return folder_part(@operand(outline, operands_of(outline, command, "dirname"), spot))

  // Only to bash is `&>` a redirection.
  [move, print] = links[..] else fail Reason.unknown_path
  if print.follows_failure or (source.contains("&>") and launch_of(outline).dialect is not :bash) {
    fail Reason.unknown_path
  }

  simple = named(outline, move, "cd")
  folder = @destination(outline, simple.assignments + simple.words, spot)
  match operands_of(outline, print, "pwd").map(word => word.source())[..] {
    [] | ["-L"] => folder
    ["-P"] => real_folder(outline, folder)
    else => fail Reason.unknown_path
  }
}

fn Finder.expansion(edit self, outline: Outline, source: Str, spot: Spot) -> Text {
  if source.starts_with("`") or (source.starts_with("$(") and not source.starts_with("$((")) {
    return @output(outline, source, spot).trim_end_chars("\n")
  }

  inside = source.strip_prefix(`${`)?.strip_suffix("}") else source.trim_prefix("$")
  name = inside.trim_suffix("%/*")
  is_parameter = name != "0" and name.get(0)?.is_digit() == true
  if is_parameter or not (is_name(name) or name == "BASH_SOURCE[0]") { fail Reason.unknown_path }
  value = @variable(outline, name, spot)
  if name == inside { value } else { value.cut_last('/').0 }
}

// A tilde counts at the start of a word, and in an assignment after a colon too.
fn Finder.with_home(
  edit self,
  outline: Outline,
  text: Str,
  is_first: Bool,
  at: Point,
  is_argument: Bool,
) -> Text {
  var parts = List<Text>()
  for i, part in if is_argument { [text] } else { text.split(':').list() } {
    rest = if i > 0 or is_first { part.strip_prefix("~") } else { none }
    if rest is some(path) {
      if not path.is_empty() and not path.starts_with("/") { fail Reason.unknown_path }
      parts.push((@value_at(outline, "HOME", at) else fail Reason.unknown_path) + path)
    } else {
      parts.push(part)
    }
  }

  parts.join(":")
}

const glob_bytes = ascii_set(`*?[\`)

// An argument has to stay one word, so it isn't split or taken for a glob.
fn Finder.expanded(edit self, outline: Outline, word: Word, spot: Spot, is_argument: Bool) -> Text {
  max_depth 200

  if is_argument and word.is_glob() { fail Reason.unknown_path }
  var text = ""
  for i, part in word.parts {
    match part {
      :quoted(known) => text += known
      :plain(known) => {
        // What's quoted or expanded after a tilde keeps it as it is.
        if known.ends_with("~") and i + 1 < word.parts.size { fail Reason.unknown_path }
        text += @with_home(outline, known, is_first: i == 0, spot.at, is_argument)
      }
      :expansion(source, can_split) => {
        value = @expansion(outline, source, spot)
        if is_argument and can_split {
          separators = @value_at(outline, "IFS", spot.at) else fail Reason.unknown_path
          if value.bytes.any(c => glob_bytes.has(c) or c.is_space() or separators.has(c)) {
            fail Reason.unknown_path
          }
        }

        text += value
      }
      :token(_) => fail Reason.unknown_path
    }

    if text.size > max_value_bytes { fail Reason.unknown_path }
  }

  text
}

fn Finder.locate(edit self, outline: Outline, request: Request, skips_assignments: Bool) -> Found {
  @skips_assignments = skips_assignments
  written = @expanded(outline, request.word, request.spot, is_argument: true)
  if written.is_empty() or written.starts_with("-") { fail Reason.unknown_path }
  if not written.has('/') { return @search(outline, written, request.spot.at) }
  @found_at(outline, written, request.spot.at)
}

pub type Answer = found(Found) | unread(Reason)

// A variable's one assignment may not have run. That's no matter if there's no file without it.
pub fn Finder.find(edit self, outline: Outline, request: Request) -> Answer {
  {
    found = @locate(outline, request, skips_assignments: false)
    other = @locate(outline, request, skips_assignments: true)
    if other != found and not launch_of(outline).disk.lacks(other.path) { fail Reason.unknown_path }
    Answer.found(found)
  } catch e {
    :unread(if e is Reason(reason) { reason } else { :unknown_path })
  }
}
